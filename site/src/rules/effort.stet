// Estimates of how long a visit takes, in whole volunteer hours.
import ./patch { Area, Patch }
import ./species { Rate }

pub const area_inspected_in_an_hour = 500

pub type Estimate = Int where it >= 1

// Some of a patch's ground, which has been knocked back for `control` seasons.
data Strip { area: Area, control: Int }

// Ground to treat, in the order that the crew comes to it. They start from the same end each
// season.
pub type Ground { strips: List<Strip> }

pub fn inspection_hours(area: Int) -> Estimate { area.ceil_div(area_inspected_in_an_hour) }

pub fn Ground.area(self) -> Int { @strips.sum(strip => strip.area) }

// Each season of control halves a square meter's cost, but all the ground still has to be walked.
pub fn Ground.hours(self, rate: Rate) -> Estimate {
  // Rounding up at each halving comes to the same as rounding the exact total up once, since only
  // whole numbers are added in between. It also needs no large powers of two.
  var hundredths = 0
  for control in reverse 0..=(@strips.map(strip => strip.control).max() else 0) {
    area = @strips.sum(strip => if strip.control == control { strip.area } else { 0 })
    hundredths = hundredths.ceil_div(2) + area * rate
  }

  max(hundredths.ceil_div(100), inspection_hours(@area()))
}

// The first `area` square meters, and the rest.
pub fn Ground.split(self, area: Int) -> (Ground, Ground) {
  var near = List<Strip>(), far = List<Strip>(), wanted = area
  for strip in @strips {
    taken = min(wanted, strip.area)
    wanted -= taken
    if taken > 0 { near.push(Strip { ..strip, area: taken }) }
    if taken < strip.area { far.push(Strip { ..strip, area: strip.area - taken }) }
  }

  (Ground { strips: near }, Ground { strips: far })
}

// The same ground with more seasons of control, or with fewer, down to none.
pub fn Ground.gaining(self, seasons: Int) -> Ground {
  Ground {
    strips: @strips.map(strip => Strip { ..strip, control: max(0, strip.control + seasons) }),
  }
}

// How far the patch has been knocked back as `year` begins. Ground gains a season for each that it
// was treated or empty, and loses one for each that its plants were left to grow.
pub fn ground_at_start_of(patch: Patch, year: Int) -> Ground {
  history = patch.history
  var ground = Ground { strips: [Strip { area: patch.area, control: 0 }] }
  for earlier in history.found_in..year {
    match history.season(earlier) {
      :treated(_) | :empty => ground = ground.gaining(1)
      :standing | :skipped => if history.last_known(earlier).had_plants() {
        (covered, rest) = ground.split(patch.area_covered(earlier))
        ground = Ground { strips: covered.gaining(1).strips + rest.gaining(-1).strips }
      }
    }
  }

  ground
}

// The ground that a season's parts haven't covered. After a full treatment, a second pass has that
// much more control.
pub fn ground_left(patch: Patch, year: Int) -> Ground {
  is_second_pass = patch.history.visits.any(it => it.year == year and it.finding == :treated)
  (_, rest) = ground_at_start_of(patch, year).split(patch.area_covered(year))
  rest.gaining(if is_second_pass { 1 } else { 0 })
}

expect [1, 500, 501].map(area => inspection_hours(area)) == [1, 1, 2]
