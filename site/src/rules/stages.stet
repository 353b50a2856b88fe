// Gives the hours that whole jobs have left to a part of one more.
import ./budget { Division, Job, Part, Waiting, total_hours }
import ./history { Year }
import ./patch { Area }
import ./survey { Status }

// `whole` divides the `spare` hours among whole jobs, which wait in the usual order. A promised
// job is first in line for the part.
pub fn with_a_part(statuses: [Status], now: Year, whole: Division, spare: Int) -> Division {
  proved require whole.has_no_parts() and whole.has_true_reasons(spare) and whole.starts_are_ready()
  spec used = whole.funded.sum(job => job.hours)
  claim result.funded.sum(job => job.hours) <= max(used, spare)
  claim result.has_true_reasons(spare) and result.starts_are_ready()

  // Nothing changes, but that one job moves from waiting to being funded in part.
  claim every job in result.funded {
    whole.funded.has(job) or whole.waiting.any(left => job.is_part_of(left.job))
  }

  claim every left in result.waiting { whole.waiting.has(left) }
  claim every at: Size { result.times_listed(at) == whole.times_listed(at) }
  claim has_true_part(statuses, now, result.funded, result.waiting, spare)

  unplanned = spare - total_hours(whole.funded)
  first = whole.waiting.find_where(left => can_have_a_part(statuses, now, left, unplanned))
    else return whole
  place = whole.waiting.find_where(
    left => left.job.is_promised and can_have_a_part(statuses, now, left, unplanned)
  ) else first
  var division = whole
  job = division.waiting.remove(place).job
  status = statuses[job.at]
  area = most_that_fits(status, now, unplanned)
  part = Part { area, hours_to_finish: job.hours }
  division.funded.push(Job { ..job, hours: status.part_hours(area, now), part })
  division
}

// There's one part at most, and only if the hours can't finish every job that's funded. If there's
// none, no job that waits could have had one.
pub spec fn has_true_part(
  statuses: [Status],
  now: Year,
  funded: [Job],
  waiting: [Waiting],
  spare: Int,
) -> Bool {
  unplanned = spare - funded.sum(job => job.hours)
  if every job in funded { job.part is none } {
    return every left in waiting { not could_have_a_part(statuses, now, left, unplanned) }
  }

  funded.count(job => job.part is not none) == 1
    and funded.sum(job => job.hours_to_finish()) > spare
    and every job in funded {
      is_as_large_as_fits(statuses, now, job, unplanned + job.hours)
    }
}

spec fn could_have_a_part(statuses: [Status], now: Year, left: Waiting, unplanned: Int) -> Bool {
  status = statuses.get(left.job.at) else return false
  (status.patch.is_staged and left.job.work.is_treatment and left.hold == :too_long)
    and (status.patch.area_left(now) > 1 and status.part_hours(1, now) <= unplanned)
}

// A part is of a marked treatment, and another square meter would either finish it or not fit.
spec fn is_as_large_as_fits(statuses: [Status], now: Year, job: Job, unplanned: Int) -> Bool {
  part = job.part else return true
  status = statuses.get(job.at) else return false
  status.patch.is_staged
    and job.work.is_treatment
    and job.hours == status.part_hours(part.area, now)
    and part.area < status.patch.area_left(now)
    and (part.area + 1 == status.patch.area_left(now)
      or status.part_hours(part.area + 1, now) > unplanned)
}

fn can_have_a_part(statuses: [Status], now: Year, left: Waiting, unplanned: Int) -> Bool {
  status = statuses[left.job.at]
  status.patch.is_staged
    and left.job.work.is_treatment
    and left.hold == :too_long
    and status.patch.area_left(now) > 1
    and status.part_hours(1, now) <= unplanned
}

// One square meter fits, and all that's left doesn't. More ground never takes fewer hours.
fn most_that_fits(status: Status, now: Year, unplanned: Int) -> Area {
  spec left = status.patch.area_left(now)
  proved require left > 1 and status.part_hours(1, now) <= unplanned
  claim result < left and status.part_hours(result, now) <= unplanned
  claim result + 1 == left or status.part_hours(result + 1, now) > unplanned

  var fits: Area = 1, too_much: Area = status.patch.area_left(now)
  while too_much - fits > 1 {
    // The answer is always from `fits` up to just below `too_much`.
    invariant fits < too_much <= left and status.part_hours(fits, now) <= unplanned
    invariant too_much == left or status.part_hours(too_much, now) > unplanned

    middle: Area = (fits + too_much) / 2
    if status.part_hours(middle, now) <= unplanned { fits = middle } else { too_much = middle }
  }

  fits
}
