import ./history { Finding, History, Visit, Year }
import ./months { Month, span }
import ./patch { Patch }

pub fn visit(year: Year, finding: Finding, month: Month = :may) -> Visit {
  Visit { id: 0, year, month, finding, hours: 0 }
}

// A history with a letter for each season from 2020, when the patch was found: S for plants left
// standing, T for a treatment in May, L for a late one in October, E for an empty inspection, and
// a dash for no visit.
pub fn seasons(letters: Str) -> History {
  var history = History { found_in: 2020 }
  for at, letter in letters.bytes {
    year = 2020 + at
    match letter {
      'S' => history.visits.push(visit(year, :standing))
      'T' => history.visits.push(visit(year, :treated))
      'L' => history.visits.push(visit(year, :treated, month: :october))
      'E' => history.visits.push(visit(year, :empty))
      else => {}
    }
  }

  history
}

// A patch that seeds from July to October, with the history that `seasons` makes of the letters.
pub fn patch(
  id: Int,
  letters: Str = "-",
  species: Int = 1,
  to: List<Int> = [],
  area: Int = 400,
) -> Patch {
  Patch {
    id,
    name: "Patch {id}",
    species,
    area,
    seeding: span(:july, :october),
    downstream: to,
    history: seasons(letters),
  }
}
