// Replacing the whole board, with a new one, a backup or the example.
import widgets/dialog
import ./changes
import ./dialogs
import ./example { example_board }
import ./rules/board { Board }
import ./state

pub fn may_replace_board(detail: Str) -> Bool {
  await dialog.confirm(
    "Replace {state.board.name}?",
    detail: detail,
    accept: "Replace it",
    is_destructive: true,
  )
}

pub fn replace_board(news: Str, next: Board) {
  dialogs.close()
  changes.discard(news, board => board = next)
}

pub action load_example() {
  skip if running

  if await may_replace_board("To keep it, cancel and download a backup first.") {
    replace_board("Loaded the example.", example_board(state.this_year))
  }
}
