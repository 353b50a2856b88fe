import ./board { Details }
import ./helpers { Sketch, board_of, details_of, patch, sketched_board }
import ./history { earliest_year, latest_year, most_hours }
import ./job { total_hours }
import ./months { Growing, has_seeded_by, span }
import ./plan { plan_season }
import ./species { Species }

fn ahead(board: Board, month: Month = :may) -> List<List<Int>> {
  forecast(board, plan_season(board), month).commitments.map(it => it.hours)
}

test "a new start commits to treatments while seed lasts, and then to its inspections" {
  expect ahead(board_of([patch(1)])) == [[8, 1, 1]]
  expect ahead(board_of([patch(1, species: 2)])) == [[12, 6, 3, 2, 1, 1, 1, 1, 1]]
}

test "starting after the seed has fallen costs another season" {
  expect ahead(board_of([patch(1)]), month: :july) == [[8, 4, 1, 1]]
}

test "an inspection that gets no hours loses the run" {
  watched = [patch(1, "TTTTTEE", species: 4)]
  expect ahead(board_of(watched, season: 2027, hours: 1)).is_empty()
  expect ahead(board_of(watched, season: 2027, hours: 0)) == [[1, 1, 1]]
}

test "a start that waits isn't in the forecast, but says what it would add" {
  board = board_of([patch(1, to: [2]), patch(2, "T", to: [3]), patch(3)], hours: 0)
  outlook = forecast(board, plan_season(board), :may)
  expect outlook.commitments == [
    Commitment {
      at: 1,
      is_new: false,
      hours: [8, 4, 1, 1],
      is_open_ended: true,
      is_never_in_time: false,
      is_unfinished: false,
    },
  ]
  expect outlook.if_started.map(it => (it.hours, it.is_open_ended))
    == [([8, 1, 1], false), ([8, 4, 1, 1], true)]
}

test "a patch that's left partly treated is under way, and seeds this season" {
  board = board_of([patch(1, "P", to: [2]), patch(2, "T")], hours: 0)
  expect forecast(board, plan_season(board), :may).commitments
      .map(it => (it.hours, it.is_new, it.is_unfinished, it.is_open_ended))
    == [([14, 7, 1, 1], false, true, false), ([8, 4, 1, 1], false, false, false)]
}

test "a patch is called unfinished until it has been treated in full, or found empty" {
  expect ["P", "P-", "PS", "TP", "PT", "PTS", "PE", "PES", "TS"].map(letters => {
    board = board_of([patch(1, letters)], season: 2019 + letters.size, hours: 0)
    forecast(board, plan_season(board), :may).commitments[0].is_unfinished
  }) == [true, true, true, true, false, false, false, false, false]

  finished = board_of([patch(1, "P")])
  expect not forecast(finished, plan_season(finished), :may).commitments[0].is_unfinished
}

test "a patch that no treatment can be in time for is warned of, as are its kin below" {
  early = patch(1, to: [2, 3], seeding: span(:january, :march))
  winter = patch(4, seeding: span(:november, :january))
  all_year = patch(5, seeding: span(:february, :january))
  board = board_of([early, patch(2), patch(3, species: 2), winter, all_year])
  expect forecast(board, plan_season(board), :may).commitments.map(it => it.is_never_in_time)
    == [true, true, false, false, true]
}

test "each season's load tells new starts from earlier work" {
  board = board_of([patch(1), patch(2, "T")], season: 2021)
  expect forecast(board, plan_season(board), :may)
      .loads(2021)
      .map(it => (it.year, it.earlier_work, it.new_starts))
    == [(2022, 1, 8), (2023, 1, 1), (2024, 0, 1)]
}

test "the growing months change neither the plan nor the forecast" (
  sketches: List<Sketch>,
  hours: u8,
  growing: Growing,
  month: Month,
) {
  var board = sketched_board(sketches, hours)
  (plan, outlook) = (plan_season(board), forecast(board, plan_season(board), month))
  for kind in copy board.species { board.save_species(kind.id, Species { ..kind, growing }) }
  expect plan_season(board) == plan and forecast(board, plan, month) == outlook
}

// A month that beats the patch's seed, if it has one.
fn best_month(board: Board, job: Job) -> Month {
  seeding = board.stream.patches[job.at].seeding
  Month.all.first_where(month => not has_seeded_by(seeding, month)) else :january
}

test "the forecast comes true if each season's plan is followed" (
  sketches: List<Sketch>,
  month: Month,
) {
  var board = sketched_board(sketches, 100_000)
  for it in copy board.stream.patches { board.set_aside(it.id, false) }
  outlook = forecast(board, plan_season(board), month)
  endless = outlook.commitments.filter(it => it.is_never_in_time).map(it => it.at)
  loads = outlook.loads(board.season)
  for job in plan_season(board).jobs { carry_out(edit board, job, month) }

  for later, load in loads {
    board.close_season(100_000)
    jobs = plan_season(board).jobs
    expect (board.season, outlook.commitments.sum(it => it.hours_in(later)))
      == (load.year, load.total())
    for at in 0..board.stream.patches.size {
      spent = total_hours(jobs.filter(job => job.at == at))
      foreseen = outlook.for_patch(at)?.hours_in(later) else 0
      if endless.has(at) { expect spent >= foreseen } else { expect spent == foreseen }
    }

    for job in jobs { carry_out(edit board, job, best_month(board, job)) }
  }

  // By then just the patches that were warned of have work left, and every other can be cleared.
  board.close_season(100_000)
  expect plan_season(board).jobs.map(job => job.at).sorted() == endless
  for at, it in copy board.stream.patches {
    if not endless.has(at) { board.mark_cleared(it.id) }
  }
}

test "a forecast comes true unless it warns, even if hours are short and some are never started" (
  sketches: List<Sketch>,
  month: Month,
  hours: u8,
) {
  var board = sketched_board(sketches, hours)
  outlook = forecast(board, plan_season(board), month)
  for job in plan_season(board).jobs { carry_out(edit board, job, month) }

  // It looks two seasons past the end, to see that the work does stop.
  for later in 0..outlook.loads(board.season).size + 2 {
    board.close_season(100_000)
    jobs = plan_season(board).jobs.filter(job => job.work != :start)
    for at in 0..board.stream.patches.size {
      spent = total_hours(jobs.filter(job => job.at == at))
      ahead = outlook.commitments.first_where(it => it.at == at)
      foreseen = ahead?.hours_in(later) else 0
      is_warned = ahead is some(it) and (it.is_open_ended or it.is_never_in_time)
      if is_warned { expect spent >= foreseen } else { expect spent == foreseen }
    }

    for job in jobs { carry_out(edit board, job, best_month(board, job)) }
  }
}

test "the largest figures can be planned and forecast, at either end of the calendar" {
  for season in [earliest_year, latest_year] {
    var board = Board("Long Creek", season, most_hours)
    board.save_species(1, Species {
      ..board.species[0],
      seed_life: 100,
      empty_seasons: 30,
      rate: 1000,
    })

    _ = board.save_patch(none, Details {
      ..details_of(patch(1, area: 1_000_000)),
      found_in: earliest_year,
    })

    plan = plan_season(board)
    expect plan.waiting.map(it => (it.job.hours, it.hold)) == [(10_000_000, :too_long)]

    // It has 99 more seasons of seedlings, and then 30 inspections.
    hours = forecast(board, plan, :may).if_started[0].hours
    expect (hours.size, hours[0], hours[128]) == (129, 5_000_000, 2000)

    // In parts it gets a hundredth of its area, and seeds for a season more.
    board.allow_parts(board.stream.patches[0].id)
    marked = plan_season(board)
    expect marked.jobs.map(job => (job.hours, job.part?.area else 1)) == [(100_000, 10_000)]
    later = forecast(board, marked, :may).commitments[0].hours
    expect (later.size, later[0], later[129]) == (130, 9_950_000, 2000)
  }
}
