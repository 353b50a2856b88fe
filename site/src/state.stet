// The board that's saved in this browser, and all that's worked out from it.
import locale
import storage
import time
import extra/undo
import ./example { example_board }
import ./rules/board { Board, Refusal, read_board }
import ./rules/forecast
import ./rules/history { Hours, Year, earliest_year, latest_year }
import ./rules/months { Month }
import ./rules/plan { plan_season }
import ./rules/survey { Status, overdue_above, survey }

const board_key = "weed-board"

var today = local_today()
var steps = undo.History<Board>.new(max_steps: 100)

// Whether the last thing that was done here was to change the hours.
var is_changing_hours = false

// The example needs some years of history behind it.
pub live this_year: Year = Int(@today.year).clamp(earliest_year + 10, latest_year)

live store = storage.slot(
  board_key,
  example_board(@this_year),
  from_text: read_board,
  on.outside_change: @steps.clear(),
)

pub live board = @store.value
pub live is_unreadable = @store.is_unreadable
pub live can_undo = @steps.can_undo()
pub live can_redo = @steps.can_redo()
pub live season = @board.season
pub live statuses = survey(@board)
pub live plan = plan_season(@board)
pub live outlook = forecast.forecast(@board, @plan, @month)

// How far the open season has got. Stewards close it when they like, so it may not be this year.
pub live month: Month = if @season == @this_year {
  Month.all[@today.month - 1]
} else if @season > @this_year {
  :january
} else {
  :december
}

fn local_today() -> time.Date { locale.local_date(Clock.now()) else time.date(Clock.now()) }

// A board may be left open for weeks.
task follow_the_calendar {
  loop {
    await sleep(1h)
    @today = local_today()
  }
}

// The text of each saved board that can't be read, oldest first. One stays under the board's own
// key until the next save, when the slot moves it to ".unread", or to ".unread.2" and so on.
pub fn unreadable_boards() -> List<Text> {
  var keys = Storage.keys(:local).filter(key => key.starts_with("{board_key}.unread"))
  keys.sort_by(key => key.size)
  if @is_unreadable { keys.push(board_key) }
  keys.filter_map(key => Storage.get(:local, key))
}

// Makes a change to the newest saved board, as one step that can be undone.
pub fn change(make_change: pure fn(edit Board) fails Refusal) fails Refusal {
  before = @store.change(saved => {
    was = copy saved
    make_change(edit saved)
    was
  })

  if before == @board { return }
  @steps.record(before)
  @is_changing_hours = false
}

// A run of changes to the hours, as from the slider, is one step.
pub fn set_hours(hours: Hours) {
  if hours == @board.hours { return }
  if not @is_changing_hours or not @can_undo { @steps.record(@board) }
  @store.change(saved => saved.hours = hours)
  @is_changing_hours = true
}

fn restore(take version: Board) {
  @store.set(version)
  @is_changing_hours = false
}

pub fn undo_change() {
  var restored = copy @board
  if @steps.undo(edit restored) { restore(restored) }
}

// Undoes the latest step if it's the one that led from `before` to `after`, and says whether it
// was.
pub fn take_back(before: Board, after: Board) -> Bool {
  var restored = copy @board
  if restored != after or not @steps.undo(edit restored) { return false }
  if restored != before {
    @steps.redo(edit restored)
    return false
  }

  restore(restored)
  true
}

pub fn redo_change() {
  var restored = copy @board
  if @steps.redo(edit restored) { restore(restored) }
}

pub fn status_of(id: Int) -> Status? { @statuses.first_where(status => status.patch.id == id) }

pub fn name_at(at: Size) -> Text { @statuses.get(at)?.patch.name else "" }

pub fn is_overdue(status: Status) -> Bool { status.patch.is_overdue(@season, @month) }

// The names of the overdue patches that could reseed this one.
pub fn overdue_kin(status: Status) -> List<Text> {
  overdue_above(@board, status, @month).map(from => name_at(from))
}

// Which of the style sheet's eight colors a species has.
pub fn hue_of(species: Int) -> Int {
  (@board.species.find_where(it => it.id == species) else 0) % 8
}
