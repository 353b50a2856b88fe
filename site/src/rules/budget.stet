// Divides a season's hours among the jobs that are due.
import ./effort { Estimate }
import ./patch { Area }
import ./survey { Work }

// `at` is the patch's position in the stream. A new start has to wait until each of the patches in
// `after` is getting its whole job. If a job has a `part`, its hours are for just that.
pub data Job {
  key at: Size,
  work: Work,
  hours: Estimate,
  after: List<Size>,
  is_aside: Bool,
  part: Part? = none,
}

pub data Part { area: Area, hours_to_finish: Estimate }

pub fn Job.hours_to_finish(self) -> Estimate { @part?.hours_to_finish else @hours }

// Why a job got no hours.
pub type Hold = upstream(Size) | follow_ups_first | too_long

pub data Waiting { job: Job, hold: Hold }
pub data Division { funded: List<Job> = [], waiting: List<Waiting> = [] }

pub fn total_hours(jobs: [Job]) -> Int { jobs.sum(job => job.hours) }

pub fn visits(jobs: [Job], at: Size) -> Bool {
  claim result == any job in jobs { job.at == at }

  jobs.any(job => job.at == at)
}

pub spec fn treats(jobs: [Job], at: Size) -> Bool {
  jobs.any(job => job.at == at and job.work.is_treatment)
}

// Gives hours to the follow-ups and then to the new starts, each in the order given. A job that
// doesn't fit is passed over, so that a smaller one can use what's left.
pub fn divide(jobs: [Job], spare: Int) -> Division {
  proved require is_upstream_first(jobs)
  claim result.funded.sum(job => job.hours) <= max(0, spare)
  claim every job in result.funded { jobs.has(job) }
  claim every left in result.waiting { jobs.has(left.job) }
  claim every job in jobs { result.lists(job) }
  claim every at: Size { result.times_listed(at) == jobs.count(job => job.at == at) }

  claim every job in result.funded {
    every above in job.after { visits(result.funded, above) }
  }

  // Nothing new is started while earlier work is left to slide back.
  claim if result.funded.any(job => job.work == :start) {
    every left in result.waiting { left.job.work == :start }
  }

  claim result.has_true_reasons(spare)

  var division = Division {}
  for done, job in jobs {
    invariant every seen in jobs[..done] { seen.work == :start or division.lists(seen) }
    invariant every left in division.waiting { left.hold == :too_long }
    invariant every at: Size {
      division.times_listed(at) == jobs[..done].count(it => it.at == at and it.work != :start)
    }

    if job.work != :start { division.offer(job, spare) }
  }

  for done, job in jobs {
    invariant division.has_true_reasons(spare)
    invariant every left in division.waiting {
      if left.hold is :upstream(above) {
        every later in done..jobs.size { jobs[later].work != :start or jobs[later].at != above }
      }
    }

    invariant every at: Size {
      division.times_listed(at)
        == jobs.count(it => it.at == at and it.work != :start)
          + jobs[..done].count(it => it.at == at and it.work == :start)
    }

    if job.work == :start { division.offer(job, spare) }
  }

  division
}

// Only starts wait for other jobs, and never for a start that's later in the list.
pub spec fn is_upstream_first(jobs: [Job]) -> Bool {
  every place, job in jobs {
    every other_place, other in jobs {
      if job.work != :start {
        job.after.is_empty()
      } else {
        not job.after.has(other.at) or other.work != :start or other_place < place
      }
    }
  }
}

pub spec fn Division.lists(self, job: Job) -> Bool {
  @funded.has(job) or @waiting.any(left => left.job == job)
}

pub spec fn Division.times_listed(self, at: Size) -> Int {
  @funded.count(job => job.at == at) + @waiting.count(left => left.job.at == at)
}

// No job is held without cause, so a plan can't keep within its hours by refusing everything.
pub spec fn Division.has_true_reasons(self, spare: Int) -> Bool {
  every left in @waiting {
    match left.hold {
      :too_long => left.job.hours + @funded.sum(job => job.hours) > spare
      :follow_ups_first =>
        left.job.work == :start and @waiting.any(other => other.job.work != :start)
      :upstream(above) => left.job.after.has(above) and not visits(@funded, above)
    }
  }
}

fn Division.offer(edit self, job: Job, spare: Int) {
  if @hold_for(job, spare) is some(hold) {
    @waiting.push(Waiting { job, hold })
  } else {
    @funded.push(job)
  }
}

fn Division.hold_for(self, job: Job, spare: Int) -> Hold? {
  if job.after.first_where(above => not visits(@funded, above)) is some(above) {
    return :upstream(above)
  }

  if job.work == :start and @waiting.any(it => it.job.work != :start) { return :follow_ups_first }
  if job.hours + @funded.sum(other => other.hours) > spare { return :too_long }
  none
}
