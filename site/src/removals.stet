// Removing a patch, a visit or a species.
import widgets/dialog
import ./changes
import ./dialogs
import ./rules/history { hours_in }
import ./rules/removal { losses }
import ./state
import ./words

pub action remove_patch(id: Int) {
  skip if running

  // The board can change while the question is open, and then the answer may be to the wrong one.
  var accepted: Text? = none
  while warning_on_removing(id) is some(warning) and warning != accepted {
    title = "Remove {state.board.patch(id)?.name else return}?"
    if not await dialog.confirm(title, detail: warning, accept: "Remove it", is_destructive: true) {
      return
    }

    accepted = warning
  }

  patch = copy (state.board.patch(id) else return)
  worked = hours_in(patch.history.visits, state.season)
  stay = if worked == 1 { "stays" } else { "stay" }
  kept = if worked > 0 {
    " {words.hours(worked)} {stay} counted as worked in {state.season}."
  } else {
    ""
  }

  dialogs.close_sheet()
  changes.discard("Removed {patch.name} and its links.{kept}", board => board.remove_patch(id))
}

// Tries the removal on a copy of the board, and warns if any patch would lose its own species
// upstream.
fn warning_on_removing(id: Int) -> Text? {
  var after = copy state.board
  after.remove_patch(id) catch _ { return none }
  lost = losses(state.board.stream, after.stream)
  if lost.cut_off.is_empty() { return none }
  names = words.names(lost.cut_off.map(at => state.name_at(at)), most: lost.cut_off.size)
  gap = if lost.is_stream_cut {
    " The stream would also be cut. To keep it whole, cancel and link around the gap first."
  } else {
    ""
  }

  "{names} would lose an upstream patch of the same species. Seed from there, past or future, will no longer be counted.{gap}"
}

pub fn remove_visit(id: Int, visit_id: Int) {
  changes.discard("Removed the visit.", board => board.remove_visit(id, visit_id))
}

pub fn remove_species(id: Int) {
  changes.discard("Removed the species.", board => board.remove_species(id))
}
