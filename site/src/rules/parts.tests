import ./board { Board, Details }
import ./forecast { carry_out }
import ./helpers {
  Sketch, board_of, details_of, holds, id_of, patch, proposed, sketched_board, visit,
}
import ./plan { plan_season }
import ./species { Species }
import ./survey { survey }

fn follow_the_plan(edit board: Board) {
  for job in plan_season(board).jobs { carry_out(edit board, job, :may) }
  board.close_season(board.hours)
}

fn big_above_small() -> Board {
  board_of([patch(1, to: [2], area: 3000, allows_parts: true), patch(2, area: 50)], hours: 50)
}

test "a patch that's too big for a season is won over several, while the one below waits" {
  var board = big_above_small()
  for part in ["start 50 for 1250", "carry_on 50 for 1875", "carry_on 50 for 2500"] {
    expect proposed(board) == ["Patch 1 {part}"] and holds(board) == [:upstream(0)]
    follow_the_plan(edit board)
  }

  expect proposed(board) == ["Patch 1 carry_on 45", "Patch 2 start 2"]
}

test "a season with no visit loses the ground that a part gained" {
  var board = big_above_small()
  follow_the_plan(edit board)
  board.close_season(50)
  expect proposed(board) == ["Patch 1 carry_on 50 for 1250"]
}

test "a follow-up that gets only a part still holds up new starts, unless it's set aside" {
  var board =
    board_of([patch(1, "T", area: 1000), patch(2, species: 2, area: 50)], season: 2021, hours: 12)
  expect proposed(board).is_empty()
  board.allow_parts(id_of(board, 1))
  expect proposed(board) == ["Patch 1 retreatment 12 for 600"]
    and holds(board) == [:follow_ups_first]
  board.set_aside(id_of(board, 1), true)
  expect proposed(board) == ["Patch 2 start 3"]
}

test "the part goes to the first marked treatment of which a square meter fits" {
  patches = [(1, 50), (2, 500), (3, 500)].map(
    ((id, area)) => patch(id, species: id, area: area, allows_parts: true)
  )
  var board = board_of(patches, hours: 9)
  board.save_species(1, Species { ..board.species[0], rate: 1000 })
  expect proposed(board) == ["Patch 2 start 9 for 150"] and holds(board) == [:too_long, :too_long]
}

test "a promised treatment is first in line for the part, but the follow-ups that fit come before it" {
  patches = [
    patch(1, "T", area: 1000, allows_parts: true),
    patch(2, allows_parts: true),
    patch(3, "T"),
  ]
  var board = board_of(patches, season: 2021, hours: 12)
  expect proposed(board) == ["Patch 1 retreatment 4 for 200", "Patch 3 retreatment 8"]
  board.promise(id_of(board, 2), true)
  expect proposed(board) == ["Patch 2 start 4 for 100", "Patch 3 retreatment 8"]
}

test "a promised start gets no part below a patch that would reseed it, and doesn't follow one" {
  var board = big_above_small()
  board.allow_parts(id_of(board, 2))
  for number in [2, 1] {
    board.promise(id_of(board, number), true)
    expect proposed(board) == ["Patch 1 start 50 for 1250"] and holds(board) == [:upstream(0)]
  }
}

// Patch 2 is promised and takes 16 h. Patch 1 is above it, and Patch 3 is a start of 6 h elsewhere.
fn promised_below(letters: Str) -> Board {
  patches = [
    patch(1, letters, to: [2], area: 100),
    patch(2, allows_parts: true),
    patch(3, species: 2, area: 100),
  ]
  var board = board_of(patches, season: 2021, hours: 14)
  board.promise(id_of(board, 2), true)
  board
}

test "a promised part goes ahead of the other starts, unless it has to wait for one of them" {
  expect proposed(promised_below("T")) == ["Patch 1 retreatment 2", "Patch 2 start 12 for 300"]
  expect proposed(promised_below("-"))
    == ["Patch 1 start 4", "Patch 2 start 4 for 100", "Patch 3 start 6"]
}

test "a part takes up after the season's other parts, and no less than inspecting it" {
  var board = board_of([patch(1, "P", allows_parts: true)], season: 2021, hours: 3)
  board.log_visit(id_of(board, 1), visit(2021, :part(50)))
  expect proposed(board) == ["Patch 1 carry_on 3 for 100"]
  worn = board_of([patch(1, "TTTTTTTS", area: 5000, allows_parts: true)], season: 2027, hours: 3)
  expect proposed(worn) == ["Patch 1 retreatment 3 for 1500"]
}

fn unmarked(take board: Board) -> Board {
  for it in copy board.stream.patches {
    _ = board.save_patch(it.id, Details { ..board.details_of(it), allows_parts: false })
  }

  board
}

fn expect_the_right_part(board: Board) {
  (plan, plain, statuses) = (plan_season(board), plan_season(unmarked(board)), survey(board))
  expect plain.jobs.all(job => job.part is none) and plan.needed() == plain.needed()
  expect plan.jobs.filter(job => job.part is none).sorted_by(job => job.at)
    == plain.jobs.sorted_by(job => job.at)

  var wanted: (Size, Int)? = none
  for held in plain.waiting.sorted_by(it => not it.job.is_promised) {
    status = statuses[held.job.at]
    if wanted is not none or held.hold != :too_long { continue }
    if not status.patch.allows_parts or not status.needs_treatment() { continue }
    for area in 1..=status.patch.area {
      if status.part_hours(area, board.season) <= plain.unplanned() { wanted = (held.job.at, area) }
    }
  }

  parts = plan.jobs.filter_map(job => job.part.map(part => (job.at, Int(part.area))))
  expect parts.size <= 1 and parts.first() == wanted
  expect plan.waiting == plain.waiting.filter(held => held.job.at != wanted?.0)
}

// Hours that are drawn at random seldom run out at a marked job, so each board is tried with many.
test "marks add at most one part to the plan, which is found by trying every area" (
  sketches: List<Sketch>,
  more: u8,
) {
  var board = sketched_board(sketches, 0)

  // A promised start's part goes ahead of whole jobs, so it's left to the model in budget.tests.
  for status in survey(board).filter(it => it.due == :start and it.patch.allows_parts) {
    board.promise(status.patch.id, false)
  }

  bare = plan_season(board)
  for eighths in 0..8 {
    board.hours = bare.logged + (bare.needed() - bare.logged) * eighths / 8 + Int(more % 4)
    expect_the_right_part(board)
  }
}
