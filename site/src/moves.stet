// What it means to move a card. A column says what's known about a patch, so most moves ask for the
// visit that would put the card there.
import widgets/toasts
import ./changes
import ./dialogs
import ./rules/history { Stage }
import ./rules/survey { Status }
import ./state
import ./words

pub fn move_card(id: Int, to: Stage) {
  status = state.status_of(id) else return
  if to == status.stage {
    return toasts.show("Cards in a column stay in stream order, upstream first.")
  }

  match to {
    :found => dialogs.open(:visit(id, :standing))
    :treated => dialogs.open(:visit(id, :treated))
    :watching => start_watching(status)
    :cleared => clear(status)
  }
}

fn start_watching(status: Status) {
  (id, name) = (status.patch.id, status.patch.name)
  if status.stage == :cleared {
    changes.apply("{name} is being watched again.", board => board.watch_again(id))
  } else if status.patch.history.season(state.season).had_plants() {
    changes.refuse(
      "{name} had plants this season, so its first empty season can't be before {state.season + 1}."
    )
  } else {
    dialogs.open(:visit(id, :empty))
  }
}

fn clear(status: Status) {
  (id, name) = (status.patch.id, status.patch.name)
  if not status.has_full_run {
    return changes.refuse(
      "{name} can't be cleared yet. It has {words.run_progress(status)} in a row."
    )
  }

  caution = if status.is_resupplied() { " Seed is still reaching it from upstream." } else { "" }
  overdue = state.overdue_kin(status)
  warning = if overdue.is_empty() { "" } else { " May be resupplied by {words.names(overdue)}." }
  changes.apply("{name} is cleared.{caution}{warning}", board => board.mark_cleared(id))
}
