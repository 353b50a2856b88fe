// Makes a change to the board, and says in a toast how it went.
import widgets/toasts
import ./rules/board { Board, Refusal }
import ./state
import ./words

pub fn apply(news: Str, make_change: pure fn(edit Board) fails Refusal) {
  state.change(make_change) catch refusal { return refuse(words.explain(refusal)) }
  toasts.show(news, kind: :success)
}

// This is for a change that loses something, so its toast offers to undo it.
pub fn discard(news: Str, make_change: pure fn(edit Board) fails Refusal) {
  before = copy state.board
  state.change(make_change) catch refusal { return refuse(words.explain(refusal)) }
  if state.board == before { toasts.show(news) } else { offer_undo(news, before) }
}

// The toast can outlast later changes, and its button mustn't undo one of those instead.
action offer_undo(news: Text, before: Board) {
  overlap if running

  after = copy state.board
  if not await toasts.show_with_button(news, "Undo that") { return }
  if not state.take_back(before, after) {
    refuse("The board has changed since then. Step back with Undo at the top of the page.")
  }
}

pub fn refuse(reason: Str) { toasts.show(reason, kind: :warning, duration: 8s) }
