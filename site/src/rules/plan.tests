import ./forecast { carry_out }
import ./helpers { Sketch, board_of, holds, id_of, patch, proposed, sketched_board, visit }
import ./history { Visit }
import ./months { Month }

test "follow-ups are given hours before new starts" {
  patches = [patch(1), patch(2, "T"), patch(3, "TE")]
  expect proposed(board_of(patches[..2], season: 2021, hours: 24))
    == ["Patch 1 start 16", "Patch 2 retreatment 8"]
  expect proposed(board_of(patches[..2], season: 2021, hours: 23)) == ["Patch 2 retreatment 8"]
  expect proposed(board_of(patches, season: 2022, hours: 16)) == ["Patch 3 inspection 1"]
}

test "carrying on gets hours after spot checks, and before new starts" {
  patches = [patch(1, area: 25), patch(2, "-P"), patch(3, "LEEE", species: 2)]
  expect proposed(board_of(patches, season: 2024, hours: 18))
    == ["Patch 1 start 1", "Patch 2 carry_on 16", "Patch 3 spot_check 1"]
  short = board_of(patches, season: 2024, hours: 16)
  expect proposed(short) == ["Patch 3 spot_check 1"]
    and holds(short) == [:too_long, :follow_ups_first]
}

test "a start waits until the patch above it is finished, and not just begun" {
  var board = board_of([patch(1, "P", to: [2]), patch(2, area: 25)])
  expect proposed(board) == ["Patch 1 carry_on 12", "Patch 2 start 1"]
  board.set_aside(id_of(board, 1), true)
  expect proposed(board).is_empty() and holds(board) == [:upstream(0)]
}

test "nothing is started while a follow-up goes without, unless that's set aside" {
  var board = board_of([patch(1, area: 50), patch(2, "T")], season: 2021, hours: 7)
  expect proposed(board).is_empty() and holds(board) == [:too_long, :follow_ups_first]
  board.set_aside(id_of(board, 2), true)
  expect proposed(board) == ["Patch 1 start 2"]
  board.close_season(100)
  expect plan_season(board).set_aside.is_empty()
}

test "a patch waits for its own species upstream, and for no other" {
  patches = [patch(1, to: [2]), patch(2, species: 2, to: [3], area: 50), patch(3, area: 50)]
  board = board_of(patches, hours: 15)
  expect proposed(board) == ["Patch 2 start 3"] and holds(board) == [:too_long, :upstream(0)]
}

test "the start that protects finished work goes first" {
  patches = [patch(1, to: [2]), patch(2), patch(3, to: [4]), patch(4, "TE")]
  expect proposed(board_of(patches, season: 2021, hours: 16)) == ["Patch 3 start 16"]
}

test "hours that have been logged aren't proposed again" {
  var board = board_of([patch(1), patch(2)], hours: 32)
  board.log_visit(id_of(board, 1), Visit { ..visit(2020, :treated), hours: 17 })
  expect proposed(board).is_empty() and plan_season(board).unplanned() == 15
  board.hours = 10
  expect proposed(board).is_empty() and plan_season(board).unplanned() == -7
}

test "a species is always worked from the top down" (sketches: List<Sketch>, hours: u8) {
  board = sketched_board(sketches, hours)
  jobs = plan_season(board).jobs
  for place, job in jobs {
    expect jobs[place..].all(later => not board.stream.kin_above(job.at).has(later.at))
  }
}

test "a patch that needs no visit doesn't bring its species forward" {
  long_gone = patch(1, "TEEEEEEEE", species: 3, seeding: [:april])
  (knotweed, mustard) =
    (patch(2, species: 3, seeding: [:september]), patch(3, species: 2, seeding: [:june]))
  expect proposed(board_of([long_gone, knotweed, mustard], season: 2029))
    == ["Patch 3 start 24", "Patch 2 start 80"]
}

test "each due job is listed once, and waits only on a patch that the plan doesn't finish" (
  sketches: List<Sketch>,
  hours: u8,
) {
  board = sketched_board(sketches, hours)
  plan = plan_season(board)
  listed = (plan.jobs + plan.set_aside + plan.waiting.map(it => it.job)).map(job => job.at)
  for at, status in survey(board) {
    expect listed.count(it => it == at) == if status.due is none { 0 } else { 1 }
  }

  for held in plan.waiting {
    if held.hold is :upstream(above) {
      expect not plan.jobs.any(job => job.at == above and job.part is none)
    }
  }
}

test "a start waits for a treated patch upstream whose inspection is set aside" {
  var board = board_of([patch(1, "TT", to: [2]), patch(2)], season: 2022)
  expect proposed(board) == ["Patch 1 inspection 1", "Patch 2 start 16"]
  board.set_aside(id_of(board, 1), true)
  expect proposed(board).is_empty() and holds(board) == [:upstream(0)]
}

test "a start doesn't wait for a patch upstream that was last found empty" {
  var board = board_of([patch(1, "TE", to: [2]), patch(2)], season: 2022)
  board.set_aside(id_of(board, 1), true)
  expect proposed(board) == ["Patch 2 start 16"]
}

test "if the plan is followed, no start is reseeded by a patch that went untreated" (
  sketches: List<Sketch>,
  hours: u8,
  month: Month,
) {
  var board = sketched_board(sketches, hours)
  (now, jobs) = (board.season, plan_season(board).jobs)
  for job in jobs { carry_out(edit board, job, month) }
  for job in jobs.filter(it => it.work == :start) {
    for above in board.stream.kin_above(job.at).map(at => board.stream.patches[at]) {
      expect above.history.season(now) is :treated(_) or not above.seeded_in(now)
    }
  }
}
