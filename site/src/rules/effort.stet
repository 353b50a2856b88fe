// Estimates of how long a visit takes, in whole volunteer hours.
import ./history { History }
import ./patch { Area }
import ./species { Rate }

pub const area_inspected_in_an_hour = 500

pub type Estimate = Int where it >= 1

pub fn inspection_hours(area: Area) -> Estimate { area.ceil_div(area_inspected_in_an_hour) }

// Each season of control halves the work, but the whole patch still has to be walked.
pub fn treatment_hours(area: Area, rate: Rate, seasons_of_control: Int) -> Estimate {
  var hours = (area * rate).ceil_div(100)
  for _ in 0..seasons_of_control { hours = hours.ceil_div(2) }
  max(hours, inspection_hours(area))
}

// How far the patch has been knocked back as `year` begins. It gains a season for each that it was
// treated or empty, and loses one for each that its plants were left to grow.
pub fn seasons_of_control(history: History, year: Int) -> Int {
  var seasons = 0
  for earlier in history.found_in..year {
    match history.season(earlier) {
      :treated(_) | :empty => seasons += 1
      :standing | :skipped => if history.last_known(earlier).had_plants() {
        seasons = max(0, seasons - 1)
      }
    }
  }

  seasons
}

expect [1, 500, 501].map(area => inspection_hours(area)) == [1, 1, 2]
expect [0, 1, 2, 3, 9].map(seasons => treatment_hours(620, 4, seasons)) == [25, 13, 7, 4, 2]
