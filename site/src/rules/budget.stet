// Divides a season's hours among the jobs that are due.
import ./history { Year }
import ./job { Hold, Job, Waiting, finishes, total_hours }
import ./parts {
  can_have_a_part, could_have_a_part, has_a_true_part_at_most, has_true_part, largest_part,
}
import ./survey { Status }

part proofs/budget

// The jobs that have hours, and the rest in their usual order.
pub data Division { funded: List<Job> = [], unfunded: List<Job> }

// The hours go out in six turns. In each, the jobs go in the order given, and one that doesn't fit
// is passed over, so that a smaller one can use the hours. Only one job gets a part.
pub fn divide(statuses: [Status], now: Year, jobs: [Job], budget: Int) -> Division {
  proved require is_upstream_first(jobs) and lists_all_upstream(jobs)
  proved require every job in jobs { job.part is none }
  claim result.shares_out(jobs, budget)
  claim result.starts_are_ready()
  claim result.has_true_reasons(budget)
  claim puts_promises_first(jobs, result.funded, budget)
  claim has_true_part(statuses, now, result.funded, result.waiting(), budget)

  // 1. Promises come first, since someone is owed that work.
  var division = promises_kept(jobs, budget)

  // 2. Follow-ups are next, since earlier work slides back without them.
  division.fund_whole(:follow_ups, budget)

  // 3. A promise that doesn't fit whole takes the part, before new starts can use up the hours.
  division.fund_a_part(:promised, statuses, now, budget)

  // 4. New starts add to later seasons' work, so they wait until every follow-up has its hours.
  division.fund_whole(:starts, budget)

  // 5. A promise may have missed turn 3 by waiting for a start upstream, so it's asked again.
  division.fund_a_part(:promised, statuses, now, budget)

  // 6. Any other part comes last. It stops no seed, so it mustn't cost a whole job its hours.
  division.fund_a_part(:all, statuses, now, budget)
  division
}

// Once every turn is over, a job that nothing else holds up waits because it doesn't fit.
pub fn Division.waiting(self) -> List<Waiting> {
  @unfunded.map(job => Waiting { job, hold: @hold_on(job) else :too_long })
}

// The jobs that a turn is for.
type Group = promised | follow_ups | starts | all

fn Group.has(self, job: Job) -> Bool {
  match self {
    :promised => job.is_promised
    :follow_ups => job.work.is_follow_up
    :starts => job.work == :start
    :all => true
  }
}

// Each promised job gets its hours together with the jobs that it still waits for, or not at all.
fn promises_kept(jobs: [Job], budget: Int) -> Division {
  proved require is_upstream_first(jobs) and lists_all_upstream(jobs)
  proved require every job in jobs { job.part is none }
  claim result.funds_only_promises(jobs, budget)
  claim result.shares_out(jobs, budget)
  claim puts_promises_first(jobs, result.funded, budget)

  var division = Division { unfunded: jobs }
  for done, promise in jobs {
    invariant division.funds_only_promises(jobs, budget)
    invariant every seen in jobs[..done] {
      is_kept_if_it_can_be(seen, jobs, division.funded, budget)
    }

    if not promise.is_promised { continue }
    funded = division.funded + division.unfunded.filter(job => promise.needs(job))
    if total_hours(funded) <= budget and promise.after.all(above => finishes(funded, above)) {
      next = Division { funded, unfunded: division.unfunded.filter(job => not promise.needs(job)) }
      proof keeps_one_more(jobs, promise, division, next, budget)
      division = next
    } else {
      proof cannot_be_kept(jobs, promise, division, budget)
    }
  }

  division
}

// Gives hours to each whole job of the group that fits, and that nothing holds up.
fn Division.fund_whole(edit self, group: Group, budget: Int) {
  proved require @is_sound(budget) and group is :follow_ups | :starts
  claim @is_sound(budget) and @follows(old self) and @is_done_with(group, budget)
  claim @has_parts_of(old self)

  var passed_over = List<Job>()
  spec before = self
  for done, job in copy @unfunded {
    invariant @unfunded == before.unfunded
    invariant is_permutation(@funded + passed_over, before.funded + @unfunded[..done])
    invariant every it in before.funded { @funded.has(it) }
    invariant every it in @funded { before.funded.has(it) or @unfunded.has(it) }
    invariant every it in passed_over { @unfunded[..done].has(it) }
    invariant is_upstream_first(passed_over)
    invariant before.funded.sum(it => it.hours) <= @funded.sum(it => it.hours) <= max(0, budget)
    invariant @has_parts_of(before)
    invariant every it in @funded { @is_ready(it) }

    // A reason to wait stays true, since no start waits for one that's still to come.
    invariant every it in passed_over {
      not group.has(it)
        or it.hours + @funded.sum(other => other.hours) > budget
        or (it.yields_to_follow_ups() and @has_a_follow_up_short())
        or any above in it.after {
          not finishes(@funded, above) and every later in done..@unfunded.size {
            @unfunded[later].work.is_follow_up or @unfunded[later].at != above
          }
        }
    }

    invariant every it in @unfunded[..done] { group.has(it) or passed_over.has(it) }

    if group.has(job) and @fits(job, budget) and @hold_on(job) is none {
      @funded.push(job)
    } else {
      passed_over.push(job)
    }
  }

  prove if group == :starts {
    every it in @unfunded { it.work == :start or passed_over.has(it) }
  }

  spec was_short = @has_a_follow_up_short()
  @unfunded = passed_over
  prove if group == :starts { @has_a_follow_up_short() == was_short }
}

// Unless there's a part already, it goes to the group's first marked treatment that waits only
// because it doesn't fit.
fn Division.fund_a_part(edit self, group: Group, statuses: [Status], now: Year, budget: Int) {
  proved require @is_sound(budget) and has_a_true_part_at_most(statuses, now, @funded, budget)
  claim @is_sound(budget) and @follows(old self)
  claim has_a_true_part_at_most(statuses, now, @funded, budget)
  claim every earlier: Group {
    if (old self).is_done_with(earlier, budget) { @is_done_with(earlier, budget) }
  }

  claim if group == :all and every job in @funded { job.part is none } {
    every job in @unfunded {
      not could_have_a_part(statuses, now, job, budget - @funded.sum(it => it.hours))
        or job.hours + @funded.sum(it => it.hours) <= budget
        or @hold_on(job) is not none
    }
  }

  if @funded.any(job => job.part is not none) { return }
  unplanned = budget - total_hours(@funded)
  place = @unfunded.find_where(
    job => group.has(job)
      and can_have_a_part(statuses, now, job, unplanned)
      and not @fits(job, budget)
      and @hold_on(job) is none
  ) else return
  @funded.push(largest_part(statuses, now, @unfunded.remove(place), unplanned))
}

fn Division.fits(self, job: Job, budget: Int) -> Bool { job.hours + total_hours(@funded) <= budget }

// What would keep the job waiting even if it fitted.
fn Division.hold_on(self, job: Job) -> Hold? {
  if job.after.first_where(above => not finishes(@funded, above)) is some(above) {
    return :upstream(above)
  }

  if job.yields_to_follow_ups() and @has_a_follow_up_short() { :follow_ups_first } else { none }
}

fn Division.has_a_follow_up_short(self) -> Bool {
  @unfunded.any(job => job.work.is_follow_up)
    or @funded.any(job => job.work.is_follow_up and job.part is not none)
}

// The rest is what `divide` requires and claims. It's kept apart from the code that it checks.

// Only starts wait for other jobs, and never for a start that's later in the list.
pub spec fn is_upstream_first(jobs: [Job]) -> Bool {
  every place, job in jobs {
    every other_place, other in jobs {
      if job.work.is_follow_up {
        job.after.is_empty()
      } else {
        not job.after.has(other.at) or other.work.is_follow_up or other_place < place
      }
    }
  }
}

// A job waits for all that the jobs upstream of it wait for.
pub spec fn lists_all_upstream(jobs: [Job]) -> Bool {
  every job in jobs {
    every other in jobs {
      if is_needed_for(job, other) {
        every above in other.after { job.after.has(above) }
      }
    }
  }
}

// It keeps within the hours, and lists just these jobs, or parts of them.
pub spec fn Division.shares_out(self, jobs: [Job], budget: Int) -> Bool {
  @funded.sum(job => job.hours) <= max(0, budget)
    and (every job in @funded {
      jobs.has(job) or any whole in jobs { job.is_part_of(whole) }
    })
    and (every job in @unfunded { jobs.has(job) })
    and every at: Size { @times_listed(at) == jobs.count(job => job.at == at) }
}

pub spec fn Division.times_listed(self, at: Size) -> Int {
  @funded.count(job => job.at == at) + @unfunded.count(job => job.at == at)
}

// Each job that's funded is ready, and so is each that's only said not to fit.
pub spec fn Division.starts_are_ready(self) -> Bool {
  (every job in @funded { @is_ready(job) })
    and every held in @waiting() { held.hold != :too_long or @is_ready(held.job) }
}

// Its patches upstream are seen to, and it's started while earlier work is left to slide back only
// for the sake of a promise.
pub spec fn Division.is_ready(self, job: Job) -> Bool {
  (every above in job.after { finishes(@funded, above) })
    and (job.work.is_follow_up
      or job.is_promised
      or is_owed(@funded, job)
      or not is_a_follow_up_short(@funded, @unfunded))
}

// A follow-up is waiting, or gets only a part.
pub spec fn is_a_follow_up_short(funded: [Job], unfunded: [Job]) -> Bool {
  unfunded.any(job => job.work.is_follow_up)
    or funded.any(job => job.work.is_follow_up and job.part is not none)
}

// No job is held without cause, so a plan can't keep within its hours by refusing everything.
pub spec fn Division.has_true_reasons(self, budget: Int) -> Bool {
  every held in @waiting() {
    match held.hold {
      :too_long => held.job.hours + @funded.sum(job => job.hours) > budget
      :follow_ups_first => held.job.work == :start
        and not held.job.is_promised
        and is_a_follow_up_short(@funded, @unfunded)
      :upstream(above) => held.job.after.has(above) and not finishes(@funded, above)
    }
  }
}

pub spec fn puts_promises_first(jobs: [Job], funded: [Job], budget: Int) -> Bool {
  every job in jobs { is_kept_if_it_can_be(job, jobs, funded, budget) }
}

// A promised job goes short only if it needs one that's been left out of `jobs`, or if it wouldn't
// fit even with the hours of all the work that no promise needs.
spec fn is_kept_if_it_can_be(job: Job, jobs: [Job], funded: [Job], budget: Int) -> Bool {
  not job.is_promised
    or finishes(funded, job.at)
    or (any above in job.after { not finishes(jobs, above) })
    or hours_to_keep(job, jobs, funded) > budget
}

// What it would take to keep this promise, as well as those that are kept.
spec fn hours_to_keep(promise: Job, jobs: [Job], funded: [Job]) -> Int {
  jobs.sum(job => if is_needed_for(promise, job) or is_owed(funded, job) { job.hours } else { 0 })
}

// A promised job that's funded whole needs this one.
pub spec fn is_owed(funded: [Job], job: Job) -> Bool {
  any kept in funded {
    kept.is_promised and kept.part is none and is_needed_for(kept, job)
  }
}

// The promise can't be kept unless this job is done.
spec fn is_needed_for(promise: Job, job: Job) -> Bool {
  job.at == promise.at or any above in promise.after { job.at == above }
}
