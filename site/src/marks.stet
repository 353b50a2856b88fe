// The marks that a steward puts on a patch from its row in the plan.
import ./changes
import ./state

pub fn set_aside(id: Int, is_aside: Bool) {
  name = state.board.patch(id)?.name else return
  news = if is_aside {
    "{name} is set aside until next season."
  } else {
    "{name} is no longer set aside."
  }

  changes.apply(news, board => board.set_aside(id, is_aside))
}

pub fn promise(id: Int, is_promised: Bool) {
  name = state.board.patch(id)?.name else return
  news = if is_promised {
    "{name} is promised for {state.season}."
  } else {
    "{name} is no longer promised."
  }

  changes.apply(news, board => board.promise(id, is_promised))
}

pub fn allow_parts(id: Int) {
  name = state.board.patch(id)?.name else return
  changes.apply("{name} can be worked in stages.", board => board.allow_parts(id))
}
