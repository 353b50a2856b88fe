import ./helpers { board_of, details_of, id_of, patch, visit, within }
import ./history { Finding }
import ./months { span }
import ./plan { plan_season }

fn names(board: Board) -> List<Text> { board.stream.patches.map(it => it.name) }

fn stages(board: Board) -> List<Stage> { board.stream.patches.map(it => board.stage_of(it)) }

test "a patch can be put between two others" {
  var board = board_of([patch(1), patch(2)])
  links = Details {
    ..details_of(patch(3)),
    upstream: [id_of(board, 2)],
    downstream: [id_of(board, 1)],
  }

  _ = board.save_patch(none, links)
  expect names(board) == ["Patch 2", "Patch 3", "Patch 1"]
}

test "a patch that's refused leaves the board as it was" {
  var board = board_of([patch(1, "T", to: [2]), patch(2)], season: 2022)
  before = copy board
  (first, second) = (id_of(board, 1), id_of(board, 2))
  fresh = details_of(patch(3))
  expect board.save_patch(none, Details {
    ..fresh,
    upstream: [second],
    downstream: [first],
  }) fails :makes_a_loop

  expect board.save_patch(first, Details { ..fresh, downstream: [first] }) fails :makes_a_loop
  expect board.save_patch(none, Details { ..fresh, name: "PATCH 2" }) fails :name_taken
  expect board.save_patch(none, Details { ..fresh, found_in: 2023 }) fails :found_in_the_future
  expect board.save_patch(first, Details { ..fresh, found_in: 2021 }) fails :found_after_visit(2020)
  expect board.save_patch(999, fresh) fails :gone
  expect board == before
}

test "removing a patch removes its links, and makes up no others" {
  var board = board_of([patch(1, to: [2]), patch(2, to: [3]), patch(3)])
  board.remove_patch(id_of(board, 2))
  expect names(board) == ["Patch 1", "Patch 3"]
  expect board.stream.patches.all(it => it.downstream.is_empty())
}

test "a visit can't be in the future, or before the patch was found" (year: Year) {
  var board = board_of([patch(1)], season: 2022)
  if 2020 <= year <= 2022 { return }
  expect board.log_visit(id_of(board, 1), visit(year, :empty)) fails :visit_out_of_range
}

test "only an empty inspection is held to the growing months, and to its own species'" (
  growing: Growing,
  month: Month,
  finding: Finding,
  is_filled_in: Bool,
) {
  var board = board_of([patch(1), patch(2, species: 2)], season: 2022)
  board.save_species(2, Species { ..board.species[1], growing })
  made = visit(if is_filled_in { 2021 } else { 2022 }, within(400, finding), month: month)
  for (number, months) in [(1, span(:april, :october)), (2, growing)] {
    if finding != :empty or months.has(month) {
      board.log_visit(id_of(board, number), made)
    } else {
      expect board.log_visit(id_of(board, number), made) fails :outside_growing_months(_)
    }
  }
}

test "a part is refused if it would bring its own season's parts to the whole area" {
  var board = board_of([patch(1, "PP")], season: 2022)
  id = id_of(board, 1)
  expect board.log_visit(id, visit(2021, :part(300))) fails :part_too_large
  expect board.log_visit(id, visit(2021, :part(300), month: :april)) fails :part_too_large
  expect board.log_visit(id, visit(2022, :part(400))) fails :part_too_large
  board.log_visit(id, visit(2021, :part(299)))
  board.log_visit(id, visit(2022, :part(399)))
  expect [2020, 2021, 2022].map(year => board.stream.patches[0].area_covered(year))
    == [100, 399, 399]
}

test "parts add up from the last full treatment, and leave 1 m² if that's removed" {
  var board = board_of([patch(1, "P")])
  id = id_of(board, 1)
  board.log_visit(id, visit(2020, :treated))
  board.log_visit(id, visit(2020, :part(350)))
  board.log_visit(id, visit(2020, :standing, month: :june))

  // This one is filled in before the full treatment.
  expect board.log_visit(id, visit(2020, :part(400), month: :april)) fails :part_too_large
  board.log_visit(id, visit(2020, :part(60), month: :april))
  expect board.stream.patches[0].area_covered(2020) == 350

  board.remove_visit(id, board.stream.patches[0].history.visits[1].id)
  expect board.stream.patches[0].area_covered(2020) == 399 and stages(board) == [:found]
  expect board.log_visit(id, visit(2020, :part(1))) fails :part_too_large
}

test "logged inspections still count once the months or the patch's species have changed" {
  var board = board_of([patch(1, "TEEE")], season: 2023)
  board.mark_cleared(id_of(board, 1))
  for kind in copy board.species {
    board.save_species(kind.id, Species { ..kind, growing: [:june] })
  }

  expect stages(board) == [:cleared]
  _ = board.save_patch(id_of(board, 1), details_of(patch(1, species: 2)))
  expect stages(board) == [:cleared] and read_board(json.encode(board)) == board
}

test "each species asks for its own run, and removing a visit takes a clearing back" {
  var board = board_of([patch(1, "TEE"), patch(2, "TEE", species: 2)], season: 2022)
  board.mark_cleared(id_of(board, 1))
  expect board.mark_cleared(id_of(board, 2)) fails :run_too_short
  expect stages(board) == [:cleared, :watching]

  board.remove_visit(id_of(board, 1), board.stream.patches[0].history.visits[1].id)
  expect stages(board) == [:watching, :watching]
}

test "a species can't be removed while a patch has it" {
  var board = board_of([patch(1)])
  expect board.remove_species(1) fails :species_in_use
  board.remove_patch(id_of(board, 1))
  for id in 1..=5 { board.remove_species(id) }
  expect board.remove_species(6) fails :last_species
}

test "a season can be reopened until the next one has records" {
  var board = board_of([patch(1)])
  board.close_season(50)
  board.reopen_season()
  expect (board.season, board.hours) == (2020, 1000)
  board.close_season(60)
  board.log_visit(id_of(board, 1), visit(2021, :treated))
  expect board.reopen_season() fails :season_has_records
  expect (board.season, board.hours) == (2021, 60)
}

test "a removed patch's hours wait in their own seasons, and don't stop one from being reopened" {
  var board = board_of([patch(1)], season: 2021)
  for (year, hours) in [(2020, 100_000), (2020, 3), (2021, 5)] {
    board.log_visit(id_of(board, 1), Visit { ..visit(year, :treated), hours })
  }

  board.remove_patch(id_of(board, 1))
  board.reopen_season()
  board = read_backup(json.encode(board)) else panic("it's refused")
  expect plan_season(board).logged == 100_003
  board.close_season(10)
  expect plan_season(board).logged == 5
}

// Whether the first patch is promised in the open season, and whether it's set aside.
fn standing(board: Board) -> (Bool, Bool) {
  first = board.stream.patches[0]
  (first.is_promised(board.season), first.set_aside_in == board.season)
}

test "a patch is promised or set aside, whichever came last" {
  var board = board_of([patch(1)])
  (id, before) = (id_of(board, 1), copy board)
  board.set_aside(id, true)
  board.promise(id, true)
  expect standing(board) == (true, false)
  board.set_aside(id, true)
  expect standing(board) == (false, true)
  board.set_aside(id, false)
  expect board == before
  for is_promised in [true, true, false] { board.promise(id, is_promised) }
  expect board == before
  expect board.promise(999, true) fails :gone
}

test "what's promised or set aside in one season leaves another's promise alone" {
  var board = board_of([patch(1)])
  id = id_of(board, 1)
  board.promise(id, true)
  board.close_season(10)
  expect standing(board) == (false, false)
  board.promise(id, true)
  board.set_aside(id, true)
  board.reopen_season()
  expect standing(board) == (true, false)

  board.set_aside(id, true)
  board.close_season(10)
  board.promise(id, true)
  board.reopen_season()
  expect standing(board) == (false, true)
}

test "a file is refused if a patch is both promised and set aside" {
  var board = board_of([patch(1)])
  board.set_aside(id_of(board, 1), true)
  [both, in_turn] = [2020, 2019].map(
    year => read_board(json.encode(board).replace(`"promised_in":[]`, "\"promised_in\":[{year}]"))
  ) else panic("there are two")
  expect both is none and in_turn is not none
}

test "a board reads back, unless its records don't agree" {
  board = board_of([patch(1, "TE", to: [2]), patch(2)], season: 2021)
  saved = json.encode(board)
  expect read_board(saved) == board
  expect read_board(saved.replace(`"season":2021`, `"season":2020`)) is none
  expect read_board(saved.replace(`"species":1`, `"species":99`)) is none
  expect read_board(saved.replace(`"found_in":2020`, `"found_in":2021`)) is none
  expect read_board(saved.replace(`"next_id":11`, `"next_id":10`)) is none
  expect read_board(saved.replace(json.encode(board.species[0].growing), "[]")) is none

  // Two species, and then two visits, are given one id.
  expect read_board(saved.replace(`"id":3,`, `"id":2,`)) is none
  expect read_board(saved.replace(`"id":10,`, `"id":9,`)) is none
}

// As the page saves a patch that has a part and a mark, was promised, and is now set aside.
const saved_with_marks = `{"name":"Test Creek","hours":40,"is_example":false,"season":2021,`
  + `"species":[{"id":1,"name":"Himalayan balsam","seeding":["july"],"seed_life":2,`
  + `"empty_seasons":2,"rate":4,"growing":["may"]}],"stream":{"patches":[{"id":7,"name":"Patch 1",`
  + `"species":1,"area":400,"seeding":["july"],"downstream":[],"notes":"","history":{`
  + `"found_in":2020,"visits":[{"id":9,"year":2020,"month":"may","finding":{"part":100},"hours":0}]},`
  + `"set_aside_in":2021,"is_staged":true,"promised_in":[2020]}]},"closed_hours":[1000],"next_id":11,`
  + `"removed_patch_visits":[{"id":10,"year":2020,"month":"may","finding":"treated","hours":0}]}`

test "a saved board keeps its format, whatever the code calls its fields" {
  board = read_board(saved_with_marks) else panic("it's refused")
  expect board.stream.patches[0].allows_parts and json.encode(board) == saved_with_marks
}

test "a backup is refused if it has no ids left to give out" {
  board = board_of([patch(1)])
  saved = json.encode(board)
  expect read_backup(saved) == board
  expect read_backup(saved.replace(`"next_id":8`, `"next_id":9223372036854775807`)) is none
}

// The numbers pick among a few ids, of which some have been removed or were never given out.
type Change =
  | save(id: u8?, name: u8, species: u8, above: u8, below: u8)
  | remove(u8)
  | log(id: u8, years_ago: u8, finding: Finding, hours: u8)
  | remove_last_visit(u8)
  | clear(u8)
  | allow_parts(u8)
  | set_aside(id: u8, is_aside: Bool)
  | promise(id: u8, is_promised: Bool)
  | add_species(u8)
  | remove_species(u8)
  | close
  | reopen

fn some_id(number: u8) -> Int { 7 + Int(number % 5) }

fn last_visit(board: Board, number: u8) -> Visit? {
  (try board.patch(some_id(number))).history.visits.last()
}

fn make(edit board: Board, change: Change) {
  match change {
    :save(id, name, species, above, below) => {
      plain = details_of(patch(name % 8, species: species % 8))
      details = Details { ..plain, upstream: [some_id(above)], downstream: [some_id(below)] }
      _ = board.save_patch(id.map(number => some_id(number)), details)
    }
    :remove(id) => board.remove_patch(some_id(id))
    :log(id, ago, finding, hours) => board.log_visit(some_id(id), Visit {
      ..visit(board.season - ago % 4, within(400, finding)),
      hours,
    })
    :remove_last_visit(id) => board.remove_visit(some_id(id), last_visit(board, id)?.id else 0)
    :clear(id) => board.mark_cleared(some_id(id))
    :allow_parts(id) => board.allow_parts(some_id(id))
    :set_aside(id, is_aside) => board.set_aside(some_id(id), is_aside)
    :promise(id, is_promised) => board.promise(some_id(id), is_promised)
    :add_species(name) => board.save_species(none, Species { ..board.species[0], name: "{name}" })
    :remove_species(id) => board.remove_species(id % 8)
    :close => board.close_season(10)
    :reopen => board.reopen_season()
  }
}

test "every change leaves a board that reads back, or is refused whole" (changes: List<Change>) {
  var board = board_of([patch(1, "TEE", to: [2]), patch(2, "T"), patch(3)], season: 2022)
  for change in changes[..min(changes.size, 30)] {
    before = copy board
    make(edit board, change) catch _ { expect board == before }
    expect read_board(json.encode(board)) == board
  }
}

test "the plan counts every hour that was logged, until that visit is removed" (
  changes: List<Change>,
) {
  var board = board_of([patch(1, "TEE", to: [2]), patch(2, "T"), patch(3)], season: 2022, hours: 30)
  var timesheet = List<(Int, Int)>()
  for change in changes[..min(changes.size, 30)] {
    before = copy board
    make(edit board, change) catch _ { continue }
    if change is :log(_, ago, _, hours) { timesheet.push((board.season - ago % 4, hours)) }
    if change is :remove_last_visit(id) and last_visit(before, id) is some(mistake) {
      timesheet.push((mistake.year, -mistake.hours))
    }

    worked = timesheet.filter(((year, _)) => year == board.season).sum(((_, hours)) => hours)
    plan = plan_season(board)
    expect plan.logged == worked
    expect plan.jobs.sum(job => job.hours) <= max(0, board.hours - worked)
  }
}

test "editing a patch replaces its links both ways, and leaves the others" {
  var board = board_of([patch(1, to: [2, 4]), patch(2, to: [3]), patch(3), patch(4)])
  links = Details {
    ..details_of(patch(2)),
    upstream: [id_of(board, 3)],
    downstream: [id_of(board, 4)],
  }

  _ = board.save_patch(id_of(board, 2), links)
  expect names(board) == ["Patch 1", "Patch 3", "Patch 2", "Patch 4"]
  expect board.stream.patches.map(it => it.downstream)
    == [[id_of(board, 4)], [id_of(board, 2)], [id_of(board, 4)], []]
}
