import ./helpers { Sketch, patch, sketched_board, visit }
import ./history { Visit }

// The season's visits from its last full treatment on, if it had one.
fn latest_visits(patch: Patch, year: Int) -> List<Visit> {
  made = patch.history.visits.filter(it => it.year == year).sorted_by(it => Int(it.month))
  made[(made.find_last_where(it => it.finding == :treated) else 0)..]
}

fn model_covered(patch: Patch, year: Int) -> Int {
  total = latest_visits(patch, year).sum(it => if it.finding is :part(area) { area } else { 0 })
  if total >= patch.area { patch.area - 1 } else { total }
}

// A slow model of README.md's rule on gaining ground, which follows each square meter. It gives the
// seasons of control of each that's left in `now`.
fn model_left(patch: Patch, now: Int) -> List<Int> {
  var meters = List.filled(patch.area, 0), has_plants = true
  for year in patch.history.found_in..now {
    made = latest_visits(patch, year)
    seen = made.filter(it => it.finding != :empty)
    if not made.is_empty() {
      has_plants = not seen.is_empty() or year == patch.history.found_in
    }

    is_finished = seen.last()?.finding == :treated or (not has_plants and not made.is_empty())
    covered = if is_finished { patch.area } else { model_covered(patch, year) }
    for at in 0..patch.area {
      if at < covered { meters[at] += 1 } else if has_plants and meters[at] > 0 { meters[at] -= 1 }
    }
  }

  second_pass = latest_visits(patch, now).count(it => it.finding == :treated)
  meters[model_covered(patch, now)..].map(control => control + second_pass)
}

// Adds up exact fractions, which is possible for up to 20 seasons of control.
fn model_hours(meters: [Int], rate: Int) -> Int {
  exact = meters.sum(control => rate * (1 << (20 - control)))
  max(exact.ceil_div(100 * (1 << 20)), meters.size.ceil_div(500))
}

test "what's left, and any part of it, costs what its square meters add up to" (
  drawn: Sketch,
  rate: Rate,
  wanted: u16,
) {
  board = sketched_board([drawn], 0)
  site = board.stream.patches[0]
  for year in site.history.found_in..=board.season + 1 {
    (ground, meters) = (ground_left(site, year), model_left(site, year))
    expect (ground.area(), ground.hours(rate)) == (meters.size, model_hours(meters, rate))
    area = Int(wanted) % meters.size + 1
    expect ground.split(area).0.hours(rate) == model_hours(meters[..area], rate)
  }
}

test "ground is gained and lost by the square meter, over many seasons of parts" (
  parts: List<u8>,
  rate: Rate,
) {
  var site = patch(1, area: 230)
  for at, area in parts[..min(parts.size, 18)] {
    if area >= 230 {
      site.history.visits.push(visit(2020 + at, :treated))
    } else if area > 0 {
      site.history.visits.push(visit(2020 + at, :part(area)))
    }

    expect ground_left(site, 2021 + at).hours(rate)
      == model_hours(model_left(site, 2021 + at), rate)
  }
}

test "each season of control halves a treatment, down to the hours for inspecting it" {
  untouched = Ground { strips: [Strip { area: 620, control: 0 }] }
  expect [0, 1, 2, 3, 9].map(seasons => untouched.gaining(seasons).hours(4)) == [25, 13, 7, 4, 2]
}

test "a job is rounded up once, however small the fraction that's over" {
  halves = Ground { strips: [Strip { area: 25, control: 1 }, Strip { area: 12, control: 0 }] }
  expect halves.hours(4) == 1
  worn = Ground { strips: [Strip { area: 1, control: 1000 }, Strip { area: 25, control: 0 }] }
  expect worn.hours(4) == 2
}
