import ../rules/helpers { Sketch, sketched_board, visit }

test "what the form says of a season's seed is what the board goes by" (
  drawn: Sketch,
  years_ago: u8,
  month: Month,
  finding: Finding,
) {
  var board = sketched_board([drawn], 0)
  status = survey(board)[0]
  year = max(board.season - years_ago % 3, status.patch.history.found_in)
  made = visit(year, finding, month: month)
  said = effect(board, status, made)
  is_refused = finding == :empty and month is :january | :february | :march | :november | :december
  expect said.contains("growing months, Apr–Oct") == is_refused
  if not is_refused { board.log_visit(status.patch.id, made) }

  has_seeded = board.stream.patches[0].seeded_in(year)
  if finding != :empty { expect said.contains("in time") == not has_seeded }
  expect said.contains("will set seed") == (finding == :standing and has_seeded)
}
