// The board that's saved in this browser, and all that's worked out from it.
import locale
import storage
import time
import ./example { example_board }
import ./rules/board { Board, read_board }
import ./rules/forecast
import ./rules/history { Year, earliest_year, latest_year }
import ./rules/months { Month }
import ./rules/plan { plan_season }
import ./rules/survey { Status, survey }

var today = local_today()

// The example needs some years of history behind it.
pub live this_year: Year = Int(@today.year).clamp(earliest_year + 10, latest_year)

live store = storage.slot("weed-board", example_board(@this_year), from_text: read_board)

pub live board = @store.value
pub live season = @board.season
pub live statuses = survey(@board)
pub live plan = plan_season(@board)
pub live outlook = forecast.forecast(@board, @plan, @month)

// How far the open season has got. Stewards close it when they like, so it may not be this year.
pub live month: Month = if @season == @this_year {
  Month.all[@today.month - 1]
} else if @season > @this_year {
  :january
} else {
  :december
}

fn local_today() -> time.Date { locale.local_date(Clock.now()) else time.date(Clock.now()) }

// A board may be left open for weeks.
task follow_the_calendar {
  loop {
    await sleep(1h)
    @today = local_today()
  }
}

pub fn status_of(id: Int) -> Status? { @statuses.first_where(status => status.patch.id == id) }

pub fn name_at(at: Size) -> Text { @statuses.get(at)?.patch.name else "" }

// Which of the style sheet's eight colors a species has.
pub fn hue_of(species: Int) -> Int {
  (@board.species.find_where(it => it.id == species) else 0) % 8
}
