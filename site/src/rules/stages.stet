// Gives the hours that whole jobs have left to a part of one more.
import ./budget { Division, Job, Part, Waiting }
import ./history { Year }
import ./patch { Area }
import ./survey { Status }

// `spare` is what the whole jobs have left. They wait in the order that hours are given.
pub fn with_a_part(statuses: [Status], now: Year, take division: Division, spare: Int) -> Division {
  place = division.waiting.find_where(
    left => can_have_a_part(statuses[left.job.at], now, left, spare)
  ) else return division
  job = division.waiting.remove(place).job
  status = statuses[job.at]
  area = most_that_fits(status, now, spare)
  part = Part { area, hours_to_finish: job.hours }
  division.funded.push(Job { ..job, hours: status.part_hours(area, now), part })
  division
}

fn can_have_a_part(status: Status, now: Year, left: Waiting, spare: Int) -> Bool {
  status.patch.is_staged
    and left.job.work.is_treatment
    and left.hold == :too_long
    and status.patch.area_left(now) > 1
    and status.part_hours(1, now) <= spare
}

// One square meter fits, and all that's left doesn't. More ground never takes fewer hours.
fn most_that_fits(status: Status, now: Year, spare: Int) -> Area {
  var fits: Area = 1, too_much: Area = status.patch.area_left(now)
  while too_much - fits > 1 {
    middle: Area = (fits + too_much) / 2
    if status.part_hours(middle, now) <= spare { fits = middle } else { too_much = middle }
  }

  fits
}
