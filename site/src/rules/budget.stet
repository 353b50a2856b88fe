// Divides a season's hours among the jobs that are due.
import ./effort { Estimate }
import ./patch { Area }
import ./survey { Work }

// `at` is the patch's position in the stream. A new start has to wait until each of the patches in
// `after` is getting its whole job. If a job has a `part`, its hours are for just that.
pub data Job {
  key at: Size,
  work: Work,
  hours: Estimate,
  after: List<Size>,
  is_aside: Bool,
  is_promised: Bool,
  part: Part? = none,
}

pub data Part { area: Area, hours_to_finish: Estimate }

pub fn Job.hours_to_finish(self) -> Estimate { @part?.hours_to_finish else @hours }

// Whether it has to wait while a follow-up is short of hours.
pub fn Job.yields_to_follow_ups(self) -> Bool { @work == :start and not @is_promised }

// Whether the other job is this one, or one upstream that this one waits for.
pub fn Job.needs(self, other: Job) -> Bool { other.at == @at or @after.has(other.at) }

pub spec fn Job.is_part_of(self, whole: Job) -> Bool {
  @part is not none and whole == Job { ..self, hours: @hours_to_finish(), part: none }
}

// Why a job got no hours.
pub type Hold = upstream(Size) | follow_ups_first | too_long

pub data Waiting { job: Job, hold: Hold }
pub data Division { funded: List<Job> = [], waiting: List<Waiting> = [] }

pub fn total_hours(jobs: [Job]) -> Int { jobs.sum(job => job.hours) }

// Whether the patch gets the whole of the job that's due there.
pub fn finishes(jobs: [Job], at: Size) -> Bool {
  claim result == any job in jobs { job.at == at and job.part is none }

  jobs.any(job => job.at == at and job.part is none)
}

pub spec fn treats(jobs: [Job], at: Size) -> Bool {
  jobs.any(job => job.at == at and job.work.is_treatment and job.part is none)
}

// Gives hours to the promised jobs, then to the follow-ups and then to the new starts, each in the
// order given. A job that doesn't fit is passed over, so that a smaller one can use what's left.
pub fn divide(jobs: [Job], spare: Int) -> Division {
  proved require is_upstream_first(jobs) and every job in jobs { job.part is none }
  claim result.shares_out(jobs, spare)
  claim result.starts_are_ready()
  claim result.has_true_reasons(spare)
  claim puts_promises_first(jobs, result.funded, spare)

  promised = jobs.filter(job => job.is_promised).map(job => job.at)
  hoped_for = divide_with(promised, jobs, spare)
  if hoped_for.sees_to_upstream() { return hoped_for }

  // A promise can't put a start below a patch that would reseed it. So the promises are tried one
  // at a time, and one that would do that gets only its usual turn.
  var leaders = List<Size>(), division = divide_with([], jobs, spare)
  for at in promised {
    // A trial is kept only if it's safe, so there's always a safe division to fall back on.
    invariant division.starts_are_ready()

    leaders.push(at)

    // Putting a job first changes nothing if it has its hours already.
    if finishes(division.funded, at) { continue }
    trial = divide_with(leaders, jobs, spare)
    if trial.sees_to_upstream() { division = trial } else { _ = leaders.pop() }
  }

  division
}

// The promised jobs at `leaders` take their hours before it's known what upstream will get.
fn divide_with(leaders: [Size], jobs: [Job], spare: Int) -> Division {
  proved require is_upstream_first(jobs) and every job in jobs { job.part is none }
  claim result.shares_out(jobs, spare) and result.has_true_reasons(spare)
  claim result.is_ready_but_for(jobs.filter(job => job.leads(leaders)))
  claim every left in result.waiting {
    if left.job.leads(leaders) { left.job.hours + promised_hours(result.funded) > spare }
  }

  (first, rest) = first_in_line(leaders, jobs, spare)
  share_the_rest(first, rest, spare)
}

fn Job.leads(self, leaders: [Size]) -> Bool { @is_promised and leaders.has(@at) }

// The leaders that fit, and then all the other jobs.
fn first_in_line(leaders: [Size], jobs: [Job], spare: Int) -> (List<Job>, List<Job>) {
  proved require is_upstream_first(jobs)
  claim is_permutation(result.0 + result.1, jobs) and is_upstream_first(result.1)
  claim result.0.sum(job => job.hours) <= max(0, spare)
    and every job in result.0 { job.leads(leaders) }
  claim every job in result.1 {
    if job.leads(leaders) { job.hours + result.0.sum(it => it.hours) > spare }
  }

  var first = List<Job>(), rest = List<Job>()
  for done, job in jobs {
    invariant is_permutation(first + rest, jobs[..done]) and is_upstream_first(rest)

    if job.leads(leaders) and job.hours + total_hours(first) <= spare {
      first.push(job)
    } else {
      rest.push(job)
    }
  }

  (first, rest)
}

fn share_the_rest(first: [Job], jobs: [Job], spare: Int) -> Division {
  proved require is_upstream_first(jobs) and first.sum(job => job.hours) <= max(0, spare)
  proved require every job in first { job.is_promised and job.part is none }
  proved require every job in jobs { job.part is none }
  claim result.funded.sum(job => job.hours) <= max(0, spare)
  claim result.has_true_reasons(spare) and result.is_ready_but_for(first)
  claim every job in result.funded { first.has(job) or jobs.has(job) }
  claim every job in first { result.funded.has(job) }
  claim every job in jobs { result.lists(job) }
  claim every at: Size {
    result.times_listed(at) == first.count(job => job.at == at) + jobs.count(job => job.at == at)
  }

  claim every left in result.waiting { jobs.has(left.job) }
  claim promised_hours(result.funded) >= first.sum(job => job.hours)

  var division = Division { funded: first }
  for done, job in jobs {
    invariant every seen in jobs[..done] { seen.work == :start or division.lists(seen) }
    invariant every left in division.waiting { left.hold == :too_long }
    invariant division.has_no_parts() and division.is_ready_but_for(first)
    invariant every left in division.waiting { left.job.work != :start }
    invariant every it in division.funded { it.work != :start or first.has(it) }
    invariant every at: Size {
      division.times_listed(at)
        == first.count(it => it.at == at)
          + jobs[..done].count(it => it.at == at and it.work != :start)
    }

    if job.work != :start { division.offer(job, spare) }
  }

  for done, job in jobs {
    invariant division.has_true_reasons(spare) and division.is_ready_but_for(first)
    invariant division.has_no_parts()
    invariant every left in division.waiting {
      if left.hold is :upstream(above) {
        every later in done..jobs.size { jobs[later].work != :start or jobs[later].at != above }
      }
    }

    invariant every at: Size {
      division.times_listed(at)
        == first.count(it => it.at == at)
          + jobs.count(it => it.at == at and it.work != :start)
          + jobs[..done].count(it => it.at == at and it.work == :start)
    }

    if job.work == :start { division.offer(job, spare) }
  }

  division
}

// Whether each promised job that's funded has all the work that it needs upstream.
fn Division.sees_to_upstream(self) -> Bool {
  @funded.all(job => not job.is_promised or job.after.all(above => finishes(@funded, above)))
}

// It keeps within the hours, and lists just these jobs.
pub spec fn Division.shares_out(self, jobs: [Job], spare: Int) -> Bool {
  @funded.sum(job => job.hours) <= max(0, spare)
    and (every job in @funded { jobs.has(job) })
    and (every left in @waiting { jobs.has(left.job) })
    and (every job in jobs { @lists(job) })
    and every at: Size { @times_listed(at) == jobs.count(job => job.at == at) }
}

// Only starts wait for other jobs, and never for a start that's later in the list.
pub spec fn is_upstream_first(jobs: [Job]) -> Bool {
  every place, job in jobs {
    every other_place, other in jobs {
      if job.work != :start {
        job.after.is_empty()
      } else {
        not job.after.has(other.at) or other.work != :start or other_place < place
      }
    }
  }
}

pub spec fn Division.lists(self, job: Job) -> Bool {
  @funded.has(job) or @waiting.any(left => left.job == job)
}

pub spec fn Division.times_listed(self, at: Size) -> Int {
  @funded.count(job => job.at == at) + @waiting.count(left => left.job.at == at)
}

pub spec fn Division.has_no_parts(self) -> Bool {
  (every job in @funded { job.part is none }) and every left in @waiting { left.job.part is none }
}

// A follow-up is waiting, or gets only a part.
pub spec fn is_a_follow_up_short(funded: [Job], waiting: [Waiting]) -> Bool {
  waiting.any(left => left.job.work != :start)
    or funded.any(job => job.work != :start and job.part is not none)
}

// Its patches upstream are seen to, and only a promise starts it while earlier work is left to
// slide back.
pub spec fn Division.is_ready(self, job: Job) -> Bool {
  (every above in job.after { finishes(@funded, above) })
    and (job.work != :start or job.is_promised or not is_a_follow_up_short(@funded, @waiting))
}

// That's so of each job that's funded, and each that's only said not to fit.
pub spec fn Division.starts_are_ready(self) -> Bool {
  (every job in @funded { @is_ready(job) })
    and every left in @waiting { left.hold != :too_long or @is_ready(left.job) }
}

spec fn Division.is_ready_but_for(self, first: [Job]) -> Bool {
  (every job in @funded { first.has(job) or @is_ready(job) })
    and every left in @waiting { left.hold != :too_long or @is_ready(left.job) }
}

// The hours of the promised jobs that are whole.
pub spec fn promised_hours(jobs: [Job]) -> Int {
  jobs.sum(job => if job.is_promised and job.part is none { job.hours } else { 0 })
}

// A promised job that's funded whole needs this one.
pub spec fn is_owed(funded: [Job], job: Job) -> Bool {
  any kept in funded { kept.is_promised and kept.part is none and kept.needs(job) }
}

// What it would take to keep this promise, as well as those that are kept.
spec fn hours_to_keep(promise: Job, jobs: [Job], funded: [Job]) -> Int {
  jobs.sum(job => if promise.needs(job) or is_owed(funded, job) { job.hours } else { 0 })
}

// A promised job goes short only if it needs one that's been left out of `jobs`, or if it wouldn't
// fit even with the hours of all the work that no promise needs.
pub spec fn puts_promises_first(jobs: [Job], funded: [Job], spare: Int) -> Bool {
  every job in jobs {
    if job.is_promised and not finishes(funded, job.at) {
      (any above in job.after { not finishes(jobs, above) })
        or hours_to_keep(job, jobs, funded) > spare
    }
  }
}

// No job is held without cause, so a plan can't keep within its hours by refusing everything.
pub spec fn Division.has_true_reasons(self, spare: Int) -> Bool {
  every left in @waiting {
    match left.hold {
      :too_long => left.job.hours + @funded.sum(job => job.hours) > spare
      :follow_ups_first => left.job.work == :start
        and not left.job.is_promised
        and is_a_follow_up_short(@funded, @waiting)
      :upstream(above) => left.job.after.has(above) and not finishes(@funded, above)
    }
  }
}

fn Division.offer(edit self, job: Job, spare: Int) {
  if @hold_for(job, spare) is some(hold) {
    @waiting.push(Waiting { job, hold })
  } else {
    @funded.push(job)
  }
}

fn Division.hold_for(self, job: Job, spare: Int) -> Hold? {
  if job.after.first_where(above => not finishes(@funded, above)) is some(above) {
    return :upstream(above)
  }

  if job.yields_to_follow_ups() and @waiting.any(it => it.job.work != :start) {
    return :follow_ups_first
  }

  if job.hours + @funded.sum(other => other.hours) > spare { return :too_long }
  none
}
