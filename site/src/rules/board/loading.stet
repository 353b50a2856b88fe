// Reading a board that was saved in the browser, or in a backup.
part of board

// Reads a saved board. A file may have been edited by hand, so it's tested against Board's claims.
pub fn read_board(saved: Str) -> Board? { json.try_decode<Board>(saved) }

// No steward could use up this many ids, and it leaves room for any that are given out later.
const most_ids = 1_000_000_000_000

pub fn read_backup(file: Str) -> Board? {
  board = try read_board(file)
  if board.next_id <= most_ids { board } else { none }
}
