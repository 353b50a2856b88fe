import ./board { Board, Details }
import ./history { Finding, History, Visit, Year }
import ./months { Month, span }
import ./patch { Patch }

pub fn visit(year: Year, finding: Finding, month: Month = :may) -> Visit {
  Visit { id: 0, year, month, finding, hours: 0 }
}

// A history with a letter for each season from 2020, when the patch was found: S for plants left
// standing, T for a treatment in May, L for a late one in October, E for an empty inspection, and
// a dash for no visit.
pub fn seasons(letters: Str) -> History {
  var history = History { found_in: 2020 }
  for at, letter in letters.bytes {
    year = 2020 + at
    match letter {
      'S' => history.visits.push(visit(year, :standing))
      'T' => history.visits.push(visit(year, :treated))
      'L' => history.visits.push(visit(year, :treated, month: :october))
      'E' => history.visits.push(visit(year, :empty))
      else => {}
    }
  }

  history
}

// A patch that seeds from July to October, with the history that `seasons` makes of the letters.
pub fn patch(
  id: Int,
  letters: Str = "-",
  species: Int = 1,
  to: List<Int> = [],
  area: Int = 400,
) -> Patch {
  Patch {
    id,
    name: "Patch {id}",
    species,
    area,
    seeding: span(:july, :october),
    downstream: to,
    history: seasons(letters),
  }
}

// A board with these patches, which are given their links and visits as a steward would give them.
// Species 1 is balsam: its seed lasts 2 years, it needs 2 empty seasons, and 400 m² takes 16 hours.
pub fn board_of(patches: [Patch], season: Year = 2020, hours: Int = 1000) -> Board {
  var board = Board("Test Creek", season, hours), ids = Map<Int, Int>()
  for it in patches { ids[it.id] = board.save_patch(none, details_of(it)) }
  for it in patches {
    id = ids.get(it.id) else panic("it was just added")
    downstream = it.downstream.filter_map(to => ids.get(to))
    upstream =
      patches.filter(other => other.downstream.has(it.id)).filter_map(other => ids.get(other.id))
    _ = board.save_patch(id, Details { ..details_of(it), upstream, downstream })
    for past in it.history.visits { board.log_visit(id, past) }
  }

  board
}

// The patch's details, without its links.
pub fn details_of(patch: Patch) -> Details {
  Patch { name, species, area, seeding, .. } = patch
  Details { name, species, area, seeding, found_in: patch.history.found_in }
}

// The id that a board gave to `patch(number)`.
pub fn id_of(board: Board, number: Int) -> Int {
  board.stream.patches.first_where(it => it.name == "Patch {number}")?.id
    else panic("no such patch")
}

// The makings of a patch on a generated board.
pub data Sketch { seasons: [u8; 4], is_mustard: Bool, area: u16, to: [u8; 2], is_aside: Bool }

// A board in 2024 with up to eight patches, each of which may flow into any of the later ones.
pub fn sketched_board(sketches: [Sketch], hours: Int) -> Board {
  var patches = List<Patch>()
  for id, sketch in sketches[..min(sketches.size, 8)] {
    letters = sketch.seasons.map(pick => ["-", "T", "E", "S", "L", "E"][pick % 6]).join("")
    to = sketch.to.map(step => id + 1 + Int(step % 4))
    species = if sketch.is_mustard { 2 } else { 1 }
    patches.push(patch(id, letters, species: species, to: to, area: Int(sketch.area % 900) + 1))
  }

  var board = board_of(patches, season: 2024, hours: hours)
  for it in patches {
    board.set_aside(id_of(board, it.id), sketches[it.id].is_aside)
  }

  board
}
