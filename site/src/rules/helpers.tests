import ./history { Finding, History, Visit, Year }
import ./months { Month }

pub fn visit(year: Year, finding: Finding, month: Month = :may) -> Visit {
  Visit { id: 0, year, month, finding, hours: 0 }
}

// A history with a letter for each season from 2020, when the patch was found: S for plants left
// standing, T for a treatment in May, L for a late one in October, E for an empty inspection, and
// a dash for no visit.
pub fn seasons(letters: Str) -> History {
  var history = History { found_in: 2020 }
  for at, letter in letters.bytes {
    year = 2020 + at
    match letter {
      'S' => history.visits.push(visit(year, :standing))
      'T' => history.visits.push(visit(year, :treated))
      'L' => history.visits.push(visit(year, :treated, month: :october))
      'E' => history.visits.push(visit(year, :empty))
      else => {}
    }
  }

  history
}
