// The visit that's due at one patch, as the plan lists it.
import ./effort { Estimate }
import ./patch { Area }
import ./survey { Work }

// `at` is the patch's position in the stream. A new start has to wait until each of the patches in
// `after` is getting its whole job. If a job has a `part`, its hours are for just that.
pub data Job {
  key at: Size,
  work: Work,
  hours: Estimate,
  after: List<Size>,
  is_aside: Bool,
  is_promised: Bool,
  part: Part? = none,
}

pub data Part { area: Area, hours_to_finish: Estimate }

pub fn Job.hours_to_finish(self) -> Estimate { @part?.hours_to_finish else @hours }

// Whether, in its own turn, it has to wait while a follow-up is short of hours.
pub fn Job.yields_to_follow_ups(self) -> Bool { @work == :start and not @is_promised }

// Whether the other job is this one, or one upstream that this one waits for.
pub fn Job.needs(self, other: Job) -> Bool { other.at == @at or @after.has(other.at) }

// Why a job got no hours.
pub type Hold = upstream(Size) | follow_ups_first | too_long

pub data Waiting { job: Job, hold: Hold }

pub fn total_hours(jobs: [Job]) -> Int { jobs.sum(job => job.hours) }

// Whether the patch gets the whole of the job that's due there.
pub fn finishes(jobs: [Job], at: Size) -> Bool {
  claim result == any job in jobs { job.at == at and job.part is none }

  jobs.any(job => job.at == at and job.part is none)
}

pub spec fn treats(jobs: [Job], at: Size) -> Bool {
  jobs.any(job => job.at == at and job.work.is_treatment and job.part is none)
}

pub spec fn Job.is_part_of(self, whole: Job) -> Bool {
  @part is not none and whole == Job { ..self, hours: @hours_to_finish(), part: none }
}
