// Divides a season's hours among the jobs that are due.
import ./history { Year }
import ./job { Hold, Job, Waiting, finishes, total_hours }
import ./parts {
  can_have_a_part, could_have_a_part, has_a_true_part_at_most, has_true_part, largest_part,
}
import ./survey { Status }

part proofs/budget

pub data Division { funded: List<Job> = [], waiting: List<Waiting> = [] }

// The jobs that have hours so far, and the rest in their usual order.
data Line { funded: List<Job> = [], unfunded: List<Job> }

// In each turn, the jobs go in the order given. One that doesn't fit is passed over, so that a
// smaller one can use what's left.
pub fn divide(statuses: [Status], now: Year, jobs: [Job], budget: Int) -> Division {
  proved require is_upstream_first(jobs) and lists_all_upstream(jobs)
  proved require every job in jobs { job.part is none }
  claim result.shares_out(jobs, budget)
  claim result.starts_are_ready()
  claim result.has_true_reasons(budget)
  claim puts_promises_first(jobs, result.funded, budget)
  claim has_true_part(statuses, now, result.funded, result.waiting, budget)

  var line = promises_kept(jobs, budget)
  line.fund(:follow_ups, budget)
  line.give_a_part(statuses, now, budget, to_promised_only: true)
  line.fund(:starts, budget)
  line.give_a_part(statuses, now, budget, to_promised_only: true)
  line.give_a_part(statuses, now, budget, to_promised_only: false)
  line.with_reasons(budget)
}

// Each promised job gets its hours together with the jobs that it still waits for, or not at all.
fn promises_kept(jobs: [Job], budget: Int) -> Line {
  proved require is_upstream_first(jobs) and lists_all_upstream(jobs)
  proved require every job in jobs { job.part is none }
  claim result.funds_only_promises(jobs, budget)
  claim puts_promises_first(jobs, result.funded, budget)

  var line = Line { unfunded: jobs }
  for done, promise in jobs {
    invariant line.funds_only_promises(jobs, budget)
    invariant every seen in jobs[..done] { is_kept_if_it_can_be(seen, jobs, line.funded, budget) }

    if not promise.is_promised { continue }
    funded = line.funded + line.unfunded.filter(job => promise.needs(job))
    if total_hours(funded) <= budget and promise.after.all(above => finishes(funded, above)) {
      next = Line { funded, unfunded: line.unfunded.filter(job => not promise.needs(job)) }
      proof keeps_one_more(jobs, promise, line, next, budget)
      line = next
    } else {
      proof cannot_be_kept(jobs, promise, line, budget)
    }
  }

  line
}

type Turn = follow_ups | starts

fn turn_of(job: Job) -> Turn {
  if job.work.is_follow_up { :follow_ups } else { :starts }
}

// Gives hours to each whole job of that turn that fits, and that nothing holds up.
fn Line.fund(edit self, turn: Turn, budget: Int) {
  proved require @is_sound(budget)
  claim @is_sound(budget) and @follows(old self) and @is_done_with(turn, budget)
  claim @has_parts_of(old self)

  var passed_over = List<Job>()
  spec before = self
  for done, job in copy @unfunded {
    invariant @unfunded == before.unfunded
    invariant is_permutation(@funded + passed_over, before.funded + @unfunded[..done])
    invariant every it in before.funded { @funded.has(it) }
    invariant every it in @funded { before.funded.has(it) or @unfunded.has(it) }
    invariant every it in passed_over { @unfunded[..done].has(it) }
    invariant is_upstream_first(passed_over)
    invariant before.funded.sum(it => it.hours) <= @funded.sum(it => it.hours) <= max(0, budget)
    invariant @has_parts_of(before)
    invariant every it in @funded { @is_ready(it) }

    // A reason to wait stays true, since no start waits for one that's still to come.
    invariant every it in passed_over {
      turn_of(it) != turn
        or it.hours + @funded.sum(other => other.hours) > budget
        or (it.yields_to_follow_ups() and @has_a_follow_up_short())
        or any above in it.after {
          not finishes(@funded, above) and every later in done..@unfunded.size {
            @unfunded[later].work.is_follow_up or @unfunded[later].at != above
          }
        }
    }

    invariant every it in @unfunded[..done] { turn_of(it) == turn or passed_over.has(it) }

    if turn_of(job) == turn and @fits(job, budget) and @hold_on(job) is none {
      @funded.push(job)
    } else {
      passed_over.push(job)
    }
  }

  prove if turn == :starts {
    every it in @unfunded { it.work == :start or passed_over.has(it) }
  }

  spec was_short = @has_a_follow_up_short()
  @unfunded = passed_over
  prove if turn == :starts { @has_a_follow_up_short() == was_short }
}

// Unless there's a part already, it goes to the first marked treatment that waits only because it
// doesn't fit.
fn Line.give_a_part(edit self, statuses: [Status], now: Year, budget: Int, to_promised_only: Bool) {
  proved require @is_sound(budget) and has_a_true_part_at_most(statuses, now, @funded, budget)
  claim @is_sound(budget) and @follows(old self)
  claim has_a_true_part_at_most(statuses, now, @funded, budget)
  claim every turn: Turn {
    if (old self).is_done_with(turn, budget) { @is_done_with(turn, budget) }
  }

  claim if not to_promised_only and every job in @funded { job.part is none } {
    every job in @unfunded {
      not could_have_a_part(statuses, now, job, budget - @funded.sum(it => it.hours))
        or job.hours + @funded.sum(it => it.hours) <= budget
        or @hold_on(job) is not none
    }
  }

  if @funded.any(job => job.part is not none) { return }
  unplanned = budget - total_hours(@funded)
  place = @unfunded.find_where(
    job => (job.is_promised or not to_promised_only)
      and can_have_a_part(statuses, now, job, unplanned)
      and not @fits(job, budget)
      and @hold_on(job) is none
  ) else return
  @funded.push(largest_part(statuses, now, @unfunded.remove(place), unplanned))
}

// Once every turn is over, a job that nothing else holds up is left because it doesn't fit.
fn Line.with_reasons(self, budget: Int) -> Division {
  proved require @is_sound(budget) and every turn: Turn { @is_done_with(turn, budget) }
  claim result.funded == @funded and result.starts_are_ready() and result.has_true_reasons(budget)
  claim every at: Size { result.times_listed(at) == @times_listed(at) }
  claim every held in result.waiting {
    @unfunded.has(held.job) and (held.hold != :too_long or @hold_on(held.job) is none)
  }

  waiting = @unfunded.map(job => Waiting { job, hold: @hold_on(job) else :too_long })
  Division { funded: @funded, waiting }
}

fn Line.fits(self, job: Job, budget: Int) -> Bool { job.hours + total_hours(@funded) <= budget }

// What would keep the job waiting even if it fitted.
fn Line.hold_on(self, job: Job) -> Hold? {
  if job.after.first_where(above => not finishes(@funded, above)) is some(above) {
    return :upstream(above)
  }

  if job.yields_to_follow_ups() and @has_a_follow_up_short() { :follow_ups_first } else { none }
}

fn Line.has_a_follow_up_short(self) -> Bool {
  @unfunded.any(job => job.work.is_follow_up)
    or @funded.any(job => job.work.is_follow_up and job.part is not none)
}

// It keeps within the hours, and lists just these jobs, or parts of them.
pub spec fn Division.shares_out(self, jobs: [Job], budget: Int) -> Bool {
  @funded.sum(job => job.hours) <= max(0, budget)
    and (every job in @funded {
      jobs.has(job) or any whole in jobs { job.is_part_of(whole) }
    })
    and (every held in @waiting { jobs.has(held.job) })
    and every at: Size { @times_listed(at) == jobs.count(job => job.at == at) }
}

// Only starts wait for other jobs, and never for a start that's later in the list.
pub spec fn is_upstream_first(jobs: [Job]) -> Bool {
  every place, job in jobs {
    every other_place, other in jobs {
      if job.work.is_follow_up {
        job.after.is_empty()
      } else {
        not job.after.has(other.at) or other.work.is_follow_up or other_place < place
      }
    }
  }
}

// A job waits for all that the jobs upstream of it wait for.
pub spec fn lists_all_upstream(jobs: [Job]) -> Bool {
  every job in jobs {
    every other in jobs {
      if is_needed_for(job, other) {
        every above in other.after { job.after.has(above) }
      }
    }
  }
}

pub spec fn Division.times_listed(self, at: Size) -> Int {
  @funded.count(job => job.at == at) + @waiting.count(held => held.job.at == at)
}

// A follow-up is waiting, or gets only a part.
pub spec fn is_a_follow_up_short(funded: [Job], waiting: [Waiting]) -> Bool {
  waiting.any(held => held.job.work.is_follow_up)
    or funded.any(job => job.work.is_follow_up and job.part is not none)
}

// Its patches upstream are seen to, and it's started while earlier work is left to slide back only
// for the sake of a promise.
pub spec fn Division.is_ready(self, job: Job) -> Bool {
  (every above in job.after { finishes(@funded, above) })
    and (job.work.is_follow_up
      or job.is_promised
      or is_owed(@funded, job)
      or not is_a_follow_up_short(@funded, @waiting))
}

// That's so of each job that's funded, and each that's only said not to fit.
pub spec fn Division.starts_are_ready(self) -> Bool {
  (every job in @funded { @is_ready(job) })
    and every held in @waiting { held.hold != :too_long or @is_ready(held.job) }
}

// The promise can't be kept unless this job is done.
spec fn is_needed_for(promise: Job, job: Job) -> Bool {
  job.at == promise.at or any above in promise.after { job.at == above }
}

// A promised job that's funded whole needs this one.
pub spec fn is_owed(funded: [Job], job: Job) -> Bool {
  any kept in funded {
    kept.is_promised and kept.part is none and is_needed_for(kept, job)
  }
}

// What it would take to keep this promise, as well as those that are kept.
spec fn hours_to_keep(promise: Job, jobs: [Job], funded: [Job]) -> Int {
  jobs.sum(job => if is_needed_for(promise, job) or is_owed(funded, job) { job.hours } else { 0 })
}

// A promised job goes short only if it needs one that's been left out of `jobs`, or if it wouldn't
// fit even with the hours of all the work that no promise needs.
spec fn is_kept_if_it_can_be(job: Job, jobs: [Job], funded: [Job], budget: Int) -> Bool {
  not job.is_promised
    or finishes(funded, job.at)
    or (any above in job.after { not finishes(jobs, above) })
    or hours_to_keep(job, jobs, funded) > budget
}

pub spec fn puts_promises_first(jobs: [Job], funded: [Job], budget: Int) -> Bool {
  every job in jobs { is_kept_if_it_can_be(job, jobs, funded, budget) }
}

// No job is held without cause, so a plan can't keep within its hours by refusing everything.
pub spec fn Division.has_true_reasons(self, budget: Int) -> Bool {
  every held in @waiting {
    match held.hold {
      :too_long => held.job.hours + @funded.sum(job => job.hours) > budget
      :follow_ups_first => held.job.work == :start
        and not held.job.is_promised
        and is_a_follow_up_short(@funded, @waiting)
      :upstream(above) => held.job.after.has(above) and not finishes(@funded, above)
    }
  }
}
