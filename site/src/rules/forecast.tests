import ./budget
import ./helpers { Sketch, board_of, patch, sketched_board }
import ./plan { plan_season }

fn ahead(board: Board, month: Month = :may) -> List<List<Int>> {
  forecast(board, plan_season(board), month).commitments.map(it => it.hours)
}

test "a new start commits to treatments while seed lasts, and then to its inspections" {
  expect ahead(board_of([patch(1)])) == [[8, 1, 1]]
  expect ahead(board_of([patch(1, species: 2)])) == [[12, 6, 3, 2, 1, 1, 1, 1, 1]]
}

test "starting after the seed has fallen costs another season" {
  expect ahead(board_of([patch(1)]), month: :july) == [[8, 4, 1, 1]]
}

test "an inspection that gets no hours loses the run" {
  watched = [patch(1, "TTTTTEE", species: 4)]
  expect ahead(board_of(watched, season: 2027, hours: 1)).is_empty()
  expect ahead(board_of(watched, season: 2027, hours: 0)) == [[1, 1, 1]]
}

test "a start that waits isn't in the forecast, but says what it would add" {
  board = board_of([patch(1, to: [2]), patch(2, "T", to: [3]), patch(3)], hours: 0)
  outlook = forecast(board, plan_season(board), :may)
  expect outlook.commitments
    == [Commitment { at: 1, is_new: false, hours: [8, 4, 1, 1], is_open_ended: true }]
  expect outlook.if_started.map(it => (it.hours, it.is_open_ended))
    == [([8, 1, 1], false), ([8, 4, 1, 1], true)]
}

test "each season's load tells new starts from earlier work" {
  board = board_of([patch(1), patch(2, "T")], season: 2021)
  expect forecast(board, plan_season(board), :may)
      .loads(2021)
      .map(it => (it.year, it.earlier_work, it.new_starts))
    == [(2022, 1, 8), (2023, 1, 1), (2024, 0, 1)]
}

test "the forecast comes true if each season's plan is followed" (
  sketches: List<Sketch>,
  month: Month,
) {
  var board = sketched_board(sketches, 100_000)
  for it in copy board.stream.patches { board.set_aside(it.id, false) }
  loads = forecast(board, plan_season(board), month).loads(board.season)
  for job in plan_season(board).jobs { carry_out(edit board, job, month) }

  for load in loads {
    board.close_season(100_000)
    jobs = plan_season(board).jobs
    expect (board.season, budget.total_hours(jobs)) == (load.year, load.total())
    for job in jobs { carry_out(edit board, job, :may) }
  }

  // By then there's nothing left to do, and every patch can be cleared.
  board.close_season(100_000)
  expect plan_season(board).jobs.is_empty()
  for it in copy board.stream.patches { board.mark_cleared(it.id) }
}
