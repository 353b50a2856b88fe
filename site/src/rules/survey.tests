import ./helpers { Sketch, board_of, patch, sketched_board, visit }

// A balsam patch of 400 m², as it stands in the season after these.
fn next_season(letters: Str) -> Status {
  survey(board_of([patch(1, letters)], season: 2020 + letters.size))[0]
}

test "buried seed lasts from the last season in which any fell" {
  expect ["S", "T", "L", "TT", "TL", "T-"].map(letters => next_season(letters).seed_until)
    == [2023, 2021, 2022, 2021, 2023, 2024]
}

test "a patch that's being resupplied keeps its buried seed, however long it's been empty" {
  [_, below, apart] = survey(
    board_of([patch(1, to: [2]), patch(2, "TEEEE"), patch(3, "TEEEE")], season: 2025)
  ) else panic("there are three")
  expect (below.sources, below.seed_until, below.due) == ([0], 2027, some(:spot_check))
  expect (apart.is_resupplied(), apart.seed_until, apart.due) == (false, 2021, none)
}

test "an overdue patch may resupply just its own species, down the entered links" {
  patches = [
    patch(1, "T", to: [2]),
    patch(2, "T", species: 2, to: [3]),
    patch(3, "T"),
    patch(4, "T"),
  ]
  board = board_of(patches, season: 2021)
  expect survey(board).map(it => overdue_above(board, it, :july)) == [[], [], [0], []]
  expect survey(board).all(it => overdue_above(board, it, :june).is_empty())
}

test "what's due follows from the history" {
  expect next_season("S").due == :start
  expect next_season("T").due == :retreatment
  expect next_season("TES").due == :retreatment
  expect ["P", "P-", "PES"].all(letters => next_season(letters).due == :carry_on)
  expect ["TP", "PT", "PTS"].all(letters => next_season(letters).due == :retreatment)
  expect next_season("PE").due == :inspection
  expect next_season("TT").due == :inspection
  expect next_season("TE").due == :inspection
  expect next_season("TE-").due == :inspection
  expect next_season("TEE").due is none
}

test "nothing more is due once this season's visit is made, unless it left plants" {
  statuses = survey(board_of([patch(1, "TT"), patch(2, "TE"), patch(3, "TS")], season: 2021))
  expect statuses.map(it => it.due) == [none, none, some(:retreatment)]
}

test "treatments get shorter with each season of control, and longer when one is missed" {
  expect ["S", "T", "TT", "TT-", "TE-", "S--T"].map(
    letters => next_season(letters).treatment_hours(2020 + letters.size)
  ) == [16, 8, 4, 8, 4, 8]
}

test "a second pass in one season takes half as long" {
  var regrown = patch(1, "T")
  regrown.history.visits.push(visit(2020, :standing, month: :june))
  expect survey(board_of([regrown]))[0].treatment_hours(2020) == 8
}

test "the count is full, and clearing is offered, from the last empty season of a run on" {
  expect ["TE", "TE-", "TE-E", "TEE", "TEEE", "TEE--", "TEE-S"].map(letters => {
    status = next_season(letters)
    (status.seasons_counted(), status.offers_clearing())
  }) == [(1, false), (0, false), (1, false), (2, true), (2, true), (2, true), (0, false)]
}

test "for the column, seed, clearing and warnings, a part counts as plants left standing" (
  sketches: List<Sketch>,
  month: Month,
) {
  board = sketched_board(sketches, 0)
  var patches = copy board.stream.patches
  for edit it in patches {
    for edit made in it.history.visits {
      if made.finding is :part(_) { made.finding = :standing }
    }
  }

  var as_standing = board_of(patches, season: board.season)
  for at, it in patches {
    if it.history.signed_off is not none {
      as_standing.mark_cleared(as_standing.stream.patches[at].id)
    }

    as_standing.set_aside(as_standing.stream.patches[at].id, it.set_aside_in is not none)
  }

  [with_parts, without] = [board, as_standing].map(
    it => survey(it).map(
      status => (
        (status.stage, status.run, status.has_full_run),
        (status.is_seeding, status.sources, status.seed_until),
        status.patch.is_overdue(it.season, month),
      )
    )
  ) else panic("there are two")
  expect with_parts == without
}
