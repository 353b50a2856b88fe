// Divides a season's hours among the jobs that are due.
import ./effort { Estimate }
import ./survey { Work }

// `at` is the patch's position in the stream. A new start has to wait until each of the patches in
// `after` is being visited.
pub data Job { key at: Size, work: Work, hours: Estimate, after: List<Size>, is_aside: Bool }

// Why a job got no hours.
pub type Hold = upstream(Size) | follow_ups_first | too_long

pub data Waiting { job: Job, hold: Hold }
pub data Division { funded: List<Job> = [], waiting: List<Waiting> = [] }

pub fn total_hours(jobs: [Job]) -> Int { jobs.sum(job => job.hours) }

pub fn visits(jobs: [Job], at: Size) -> Bool { jobs.any(job => job.at == at) }

pub fn treats(jobs: [Job], at: Size) -> Bool {
  jobs.any(job => job.at == at and job.work.is_treatment)
}

// Gives hours to the follow-ups and then to the new starts, each in the order given. A job that
// doesn't fit is passed over, so that a smaller one can use what's left.
pub fn divide(jobs: [Job], spare: Int) -> Division {
  claim result.funded.sum(job => job.hours) <= max(0, spare)
  claim every job in result.funded { jobs.has(job) }
  claim every job in jobs { result.lists(job) }

  claim every job in result.funded {
    every above in job.after { visits(result.funded, above) }
  }

  // Nothing new is started while earlier work is left to slide back.
  claim if result.funded.any(job => job.work == :start) {
    every left in result.waiting { left.job.work == :start }
  }

  claim result.has_true_reasons(spare)

  var division = Division {}
  for at, job in jobs {
    invariant every seen in jobs[..at] { seen.work == :start or division.lists(seen) }

    if job.work != :start { division.offer(job, spare) }
  }

  for job in jobs {
    invariant division.has_true_reasons(spare)

    if job.work == :start { division.offer(job, spare) }
  }

  division
}

pub spec fn Division.lists(self, job: Job) -> Bool {
  @funded.has(job) or @waiting.any(left => left.job == job)
}

// No job is held without cause, so a plan can't keep within its hours by refusing everything.
pub spec fn Division.has_true_reasons(self, spare: Int) -> Bool {
  every left in @waiting {
    match left.hold {
      :too_long => left.job.hours + @funded.sum(job => job.hours) > spare
      :follow_ups_first => @waiting.any(other => other.job.work != :start)
      :upstream(above) => left.job.after.has(above)
    }
  }
}

fn Division.offer(edit self, job: Job, spare: Int) {
  if @hold_for(job, spare) is some(hold) {
    @waiting.push(Waiting { job, hold })
  } else {
    @funded.push(job)
  }
}

fn Division.hold_for(self, job: Job, spare: Int) -> Hold? {
  if job.after.first_where(above => not visits(@funded, above)) is some(above) {
    return :upstream(above)
  }

  if job.work == :start and @waiting.any(it => it.job.work != :start) { return :follow_ups_first }
  if job.hours + @funded.sum(other => other.hours) > spare { return :too_long }
  none
}
