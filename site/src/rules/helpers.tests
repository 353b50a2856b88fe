import ./board { Board, Details }
import ./history { Finding, History, Visit, Year }
import ./job { Hold }
import ./months { Month, Seeding, span }
import ./patch { Patch }
import ./plan { plan_season }
import ./species { Species }

pub fn visit(year: Year, finding: Finding, month: Month = :may) -> Visit {
  Visit { id: 0, year, month, finding, hours: 0 }
}

// A generated part may have any area, so this brings it below a patch's.
pub fn within(area: Int, finding: Finding) -> Finding {
  if finding is :part(drawn) { :part((drawn - 1) % (area - 1) + 1) } else { finding }
}

// A history with a letter for each season from 2020, when the patch was found: S for plants left
// standing, T for a treatment in May, L for a late one in October, P for a part of 100 m², E for an
// empty inspection, and a dash for no visit.
pub fn seasons(letters: Str) -> History {
  var history = History { found_in: 2020 }
  for at, letter in letters.bytes {
    year = 2020 + at
    match letter {
      'S' => history.visits.push(visit(year, :standing))
      'T' => history.visits.push(visit(year, :treated))
      'L' => history.visits.push(visit(year, :treated, month: :october))
      'P' => history.visits.push(visit(year, :part(100)))
      'E' => history.visits.push(visit(year, :empty))
      else => {}
    }
  }

  history
}

const summer = span(:july, :october)

// A patch with the history that `seasons` makes of the letters.
pub fn patch(
  id: Int,
  letters: Str = "-",
  species: Int = 1,
  to: List<Int> = [],
  area: Int = 400,
  seeding: Seeding = summer,
  allows_parts: Bool = false,
) -> Patch {
  Patch {
    id,
    name: "Patch {id}",
    species,
    area,
    seeding,
    downstream: to,
    history: seasons(letters),
    allows_parts,
  }
}

// A board with these patches, which are given their links and visits as a steward would give them.
// Species 1 is balsam: its seed lasts 2 years, it needs 2 empty seasons, and 400 m² takes 16 hours.
pub fn board_of(patches: [Patch], season: Year = 2020, hours: Int = 1000) -> Board {
  var board = Board("Test Creek", season, hours), ids = Map<Int, Int>()

  // A patch starts out large, so its parts may add up to more than it, as they may after an edit.
  for it in patches {
    ids[it.id] = board.save_patch(none, Details { ..details_of(it), area: 1_000_000 })
  }

  // The visits may be in any month, as they may if they were logged under other growing months.
  species = copy board.species
  for kind in species {
    board.save_species(kind.id, Species { ..kind, growing: Month.all })
  }

  for it in patches {
    id = ids.get(it.id) else panic("it was just added")
    downstream = it.downstream.filter_map(to => ids.get(to))
    upstream =
      patches.filter(other => other.downstream.has(it.id)).filter_map(other => ids.get(other.id))
    for past in it.history.visits { board.log_visit(id, past) }
    _ = board.save_patch(id, Details { ..details_of(it), upstream, downstream })
  }

  for kind in species { board.save_species(kind.id, kind) }
  board
}

// The patch's details, without its links.
pub fn details_of(patch: Patch) -> Details {
  Patch { name, species, area, seeding, allows_parts, .. } = patch
  Details { name, species, area, seeding, found_in: patch.history.found_in, allows_parts }
}

// The id that a board gave to `patch(number)`.
pub fn id_of(board: Board, number: Int) -> Int {
  board.stream.patches.first_where(it => it.name == "Patch {number}")?.id
    else panic("no such patch")
}

fn can_walk(patches: [Patch], from: Patch, to: Int) -> Bool {
  from.downstream.has(to)
    or patches.any(next => from.downstream.has(next.id) and can_walk(patches, next, to))
}

// Each pair of patches that a chain of links joins, and wouldn't without that patch. The lower of
// the two is one that remains.
pub fn severed_by_removing(patches: [Patch], id: Int) -> List<(Patch, Patch)> {
  rest = patches.filter(it => it.id != id)
  var pairs = List<(Patch, Patch)>()
  for to in rest {
    for from in patches.filter(it => can_walk(patches, it, to.id)) {
      if from.id == id or not can_walk(rest, from, to.id) { pairs.push((from, to)) }
    }
  }

  pairs
}

// The makings of a patch on a generated board. With no `crops`, it seeds from July to October.
pub data Sketch {
  seasons: [u8; 4],
  is_mustard: Bool,
  area: u16,
  to: [u8; 2],
  is_aside: Bool,
  crops: List<Crop>,
  more_visits: List<ExtraVisit>,
  is_found_late: Bool,
  is_signed_off: Bool,
  allows_parts: Bool,
  is_promised: Bool,
}

pub data Crop { first: Month, more_months: u8 }
pub data ExtraVisit { years_ago: u8, month: Month, finding: Finding, hours: u8 }

const open_season = 2024

// Up to two runs of months. Most are short, but one may go over the new year, or last all year.
fn sketched_seeding(crops: [Crop]) -> Seeding {
  months = crops[..min(crops.size, 2)].flat_map(crop => {
    more = [2, 0, 1, 3, 2, 4, 1, 11][crop.more_months % 8]
    span(crop.first, Month.all[(Int(crop.first) + more) % 12])
  })

  Seeding.of(Month.all.filter(month => months.has(month))) else summer
}

// The extra visits are in no order. They may share a season or a month, and many are in the open
// season.
fn sketched_history(sketch: Sketch) -> History {
  var history =
    seasons(sketch.seasons.map(pick => ["-", "T", "E", "S", "L", "E", "P"][pick % 7]).join(""))
  for extra in sketch.more_visits[..min(sketch.more_visits.size, 4)] {
    year = open_season - [0, 1, 2, 3, 4, 0][extra.years_ago % 6]
    history.visits.push(Visit {
      ..visit(year, within(300, extra.finding), month: extra.month),
      hours: extra.hours % 20,
    })
  }

  found_in = if sketch.is_found_late {
    open_season - Int(sketch.area % 3)
  } else {
    history.found_in
  }

  History { found_in, visits: history.visits.filter(it => it.year >= found_in) }
}

// A board in 2024 with up to eight patches, each of which may flow into any of the later ones.
pub fn sketched_board(sketches: [Sketch], hours: Int) -> Board {
  var patches = List<Patch>()
  for id, sketch in sketches[..min(sketches.size, 8)] {
    to = sketch.to.map(step => id + 1 + Int(step % 4))
    species = if sketch.is_mustard { 2 } else { 1 }
    plain = patch(id, species: species, to: to, area: Int(sketch.area % 900) + 1)
    patches.push(Patch {
      ..plain,
      seeding: sketched_seeding(sketch.crops),
      history: sketched_history(sketch),
      allows_parts: sketch.allows_parts,
    })
  }

  var board = board_of(patches, season: open_season, hours: hours)
  for it in patches {
    (id, sketch) = (id_of(board, it.id), sketches[it.id])
    board.promise(id, sketch.is_promised)
    board.set_aside(id, sketch.is_aside)
    if sketch.is_signed_off {
      board.mark_cleared(id) catch :run_too_short {}
    }
  }

  board
}

// Each proposed job, such as "Patch 1 start 16", or "Patch 1 start 4 for 100" if it's a part.
pub fn proposed(board: Board) -> List<Text> {
  plan_season(board).jobs.map(job => {
    extent = if job.part is some(part) { " for {part.area}" } else { "" }
    "{board.stream.patches[job.at].name} {job.work.name} {job.hours}{extent}"
  })
}

pub fn holds(board: Board) -> List<Hold> { plan_season(board).waiting.map(it => it.hold) }
