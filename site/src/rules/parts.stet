// The part of a treatment that the hours allow, when they don't cover all of it.
import ./history { Year }
import ./job { Job, Part, Waiting }
import ./patch { Area }
import ./survey { Status }

pub fn can_have_a_part(statuses: [Status], now: Year, job: Job, unplanned: Int) -> Bool {
  status = statuses[job.at]
  status.patch.allows_parts
    and job.work.is_treatment
    and status.patch.area_left(now) > 1
    and status.part_hours(1, now) <= unplanned
}

pub fn largest_part(statuses: [Status], now: Year, job: Job, unplanned: Int) -> Job {
  proved require can_have_a_part(statuses, now, job, unplanned)

  status = statuses[job.at]
  area = most_that_fits(status, now, unplanned)
  Job {
    ..job,
    hours: status.part_hours(area, now),
    part: Part { area, hours_to_finish: job.hours },
  }
}

// There's one part at most, and only if the hours can't finish every job that's funded. If there's
// none, no job that waits could have had one.
pub spec fn has_true_part(
  statuses: [Status],
  now: Year,
  funded: [Job],
  waiting: [Waiting],
  budget: Int,
) -> Bool {
  unplanned = budget - funded.sum(job => job.hours)
  has_a_true_part_at_most(statuses, now, funded, budget)
    and if every job in funded { job.part is none } {
      every held in waiting {
        held.hold != :too_long or not could_have_a_part(statuses, now, held.job, unplanned)
      }
    }
}

pub spec fn has_a_true_part_at_most(
  statuses: [Status],
  now: Year,
  funded: [Job],
  budget: Int,
) -> Bool {
  if every job in funded { job.part is none } { return true }
  unplanned = budget - funded.sum(job => job.hours)
  funded.count(job => job.part is not none) == 1
    and funded.sum(job => job.hours_to_finish()) > budget
    and every job in funded {
      is_as_large_as_fits(statuses, now, job, unplanned + job.hours)
    }
}

pub spec fn could_have_a_part(statuses: [Status], now: Year, job: Job, unplanned: Int) -> Bool {
  status = statuses.get(job.at) else return false
  (status.patch.allows_parts and job.work.is_treatment)
    and (status.patch.area_left(now) > 1 and status.part_hours(1, now) <= unplanned)
}

// A part is of a marked treatment, and another square meter would either finish it or not fit.
spec fn is_as_large_as_fits(statuses: [Status], now: Year, job: Job, unplanned: Int) -> Bool {
  part = job.part else return true
  status = statuses.get(job.at) else return false
  status.patch.allows_parts
    and job.work.is_treatment
    and job.hours == status.part_hours(part.area, now)
    and part.area < status.patch.area_left(now)
    and (part.area + 1 == status.patch.area_left(now)
      or status.part_hours(part.area + 1, now) > unplanned)
}

// One square meter fits, and all that's left doesn't. More ground never takes fewer hours.
fn most_that_fits(status: Status, now: Year, unplanned: Int) -> Area {
  spec area_left = status.patch.area_left(now)
  proved require area_left > 1 and status.part_hours(1, now) <= unplanned
  claim result < area_left and status.part_hours(result, now) <= unplanned
  claim result + 1 == area_left or status.part_hours(result + 1, now) > unplanned

  var fits: Area = 1, too_much: Area = status.patch.area_left(now)
  while too_much - fits > 1 {
    // The answer is always from `fits` up to just below `too_much`.
    invariant fits < too_much <= area_left and status.part_hours(fits, now) <= unplanned
    invariant too_much == area_left or status.part_hours(too_much, now) > unplanned

    middle: Area = (fits + too_much) / 2
    if status.part_hours(middle, now) <= unplanned { fits = middle } else { too_much = middle }
  }

  fits
}
