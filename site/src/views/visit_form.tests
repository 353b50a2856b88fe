import test_tabs { css }
import ../helpers { open_board, saved_board }
import ../rules/helpers as sketches { Sketch, sketched_board }

with test_tabs

test "what the form says of a season's seed is what the board goes by" (
  drawn: Sketch,
  years_ago: u8,
  month: Month,
  finding: Finding,
) {
  board = sketched_board([drawn], 0)
  year = max(board.season - years_ago % 3, board.stream.patches[0].history.found_in)
  tab = open_board(board)
  tab.click("Log a visit to Patch 0")
  tab.click(finding.label)
  tab.type("Season", "{year}")
  tab.type("Month", month.label)
  said = tab.texts(css(".effect"))[0]
  tab.click("Save visit")

  has_seeded = saved_board(tab).stream.patches[0].seeded_in(year)
  if finding != :empty { expect said.contains("in time") == not has_seeded }
  expect said.contains("will set seed") == (finding == :standing and has_seeded)
}
