// What it means to move a card. A column says what's known about a patch, so most moves ask for the
// visit that would put the card there.
import widgets/dialog
import widgets/toasts
import ./dialogs
import ./example { example_board }
import ./rules/board { Board, Refusal }
import ./rules/history { Stage, hours_in }
import ./rules/removal { losses }
import ./rules/survey { Status }
import ./state
import ./words

pub fn move_card(id: Int, to: Stage) {
  status = state.status_of(id) else return
  if to == status.stage {
    return toasts.show("Cards in a column stay in stream order, upstream first.")
  }

  match to {
    :found => dialogs.open(:visit(id, :standing))
    :treated => dialogs.open(:visit(id, :treated))
    :watching => start_watching(status)
    :cleared => clear(status)
  }
}

fn start_watching(status: Status) {
  (id, name) = (status.patch.id, status.patch.name)
  if status.stage == :cleared {
    apply("{name} is being watched again.", board => board.watch_again(id))
  } else if status.patch.history.season(state.season).had_plants() {
    refuse(
      "{name} had plants this season, so its first empty season can't be before {state.season + 1}."
    )
  } else {
    dialogs.open(:visit(id, :empty))
  }
}

fn clear(status: Status) {
  (id, name) = (status.patch.id, status.patch.name)
  if not status.has_full_run {
    return refuse("{name} can't be cleared yet. It has {words.run_progress(status)} in a row.")
  }

  caution = if status.is_resupplied() { " Seed is still reaching it from upstream." } else { "" }
  overdue = state.overdue_kin(status)
  warning = if overdue.is_empty() { "" } else { " May be resupplied by {words.names(overdue)}." }
  apply("{name} is cleared.{caution}{warning}", board => board.mark_cleared(id))
}

pub fn set_aside(id: Int, is_aside: Bool) {
  name = state.board.patch(id)?.name else return
  news = if is_aside {
    "{name} is set aside until next season."
  } else {
    "{name} is no longer set aside."
  }

  apply(news, board => board.set_aside(id, is_aside))
}

pub fn promise(id: Int, is_promised: Bool) {
  name = state.board.patch(id)?.name else return
  news = if is_promised {
    "{name} is promised for {state.season}."
  } else {
    "{name} is no longer promised."
  }

  apply(news, board => board.promise(id, is_promised))
}

pub fn allow_parts(id: Int) {
  name = state.board.patch(id)?.name else return
  apply("{name} can be worked in stages.", board => board.allow_parts(id))
}

pub action remove_patch(id: Int) {
  skip if running

  // The board can change while the question is open, and then the answer may be to the wrong one.
  var accepted: Text? = none
  while warning_on_removing(id) is some(warning) and warning != accepted {
    title = "Remove {state.board.patch(id)?.name else return}?"
    if not await dialog.confirm(title, detail: warning, accept: "Remove it", is_destructive: true) {
      return
    }

    accepted = warning
  }

  patch = copy (state.board.patch(id) else return)
  worked = hours_in(patch.history.visits, state.season)
  stay = if worked == 1 { "stays" } else { "stay" }
  kept = if worked > 0 {
    " {words.hours(worked)} {stay} counted as worked in {state.season}."
  } else {
    ""
  }

  dialogs.close_sheet()
  discard("Removed {patch.name} and its links.{kept}", board => board.remove_patch(id))
}

// Tries the removal on a copy of the board, and warns if any patch would lose its own species
// upstream.
fn warning_on_removing(id: Int) -> Text? {
  var after = copy state.board
  after.remove_patch(id) catch _ { return none }
  lost = losses(state.board.stream, after.stream)
  if lost.cut_off.is_empty() { return none }
  names = words.names(lost.cut_off.map(at => state.name_at(at)), most: lost.cut_off.size)
  gap = if lost.is_stream_cut {
    " The stream would also be cut. To keep it whole, cancel and link around the gap first."
  } else {
    ""
  }

  "{names} would lose an upstream patch of the same species. Seed from there, past or future, will no longer be counted.{gap}"
}

pub fn remove_visit(id: Int, visit_id: Int) {
  discard("Removed the visit.", board => board.remove_visit(id, visit_id))
}

pub fn remove_species(id: Int) {
  discard("Removed the species.", board => board.remove_species(id))
}

pub fn may_replace_board(detail: Str) -> Bool {
  await dialog.confirm(
    "Replace {state.board.name}?",
    detail: detail,
    accept: "Replace it",
    is_destructive: true,
  )
}

pub fn replace_board(news: Str, next: Board) {
  dialogs.close()
  discard(news, board => board = next)
}

pub action load_example() {
  skip if running

  if await may_replace_board("To keep it, cancel and download a backup first.") {
    replace_board("Loaded the example.", example_board(state.this_year))
  }
}

pub fn reopen_season() {
  apply("The {state.season - 1} season is open again.", board => board.reopen_season())
}

// Makes a change that loses something, and offers to undo it.
pub fn discard(news: Str, make_change: pure fn(edit Board) fails Refusal) {
  before = copy state.board
  state.change(make_change) catch refusal { return refuse(words.explain(refusal)) }
  if state.board == before { toasts.show(news) } else { offer_undo(news, before) }
}

// The toast can outlast later changes, and its button mustn't undo one of those instead.
action offer_undo(news: Text, before: Board) {
  overlap if running

  after = copy state.board
  if not await toasts.show_with_button(news, "Undo that") { return }
  if not state.take_back(before, after) {
    refuse("The board has changed since then. Step back with Undo at the top of the page.")
  }
}

// Makes a change that has no form of its own, and says how it went.
pub fn apply(news: Str, make_change: pure fn(edit Board) fails Refusal) {
  state.change(make_change) catch refusal { return refuse(words.explain(refusal)) }
  toasts.show(news, kind: :success)
}

fn refuse(reason: Str) { toasts.show(reason, kind: :warning, duration: 8s) }
