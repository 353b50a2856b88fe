// The board that a first visit shows, so that there's something to try. Its dates follow the year.
import ./rules/board { Board, Details }
import ./rules/effort
import ./rules/history { Finding, Visit, Year }
import ./rules/months { Month }

// `past` has a letter for each season before this one, from the one in which the patch was found:
// T for treated in time, L for treated late, E for an empty inspection and a dash for no visit.
// Each patch drains into one that's listed before it.
table Site   | label: Str            | species: Int | area: Int | past: Str | drains_to: Str {
  canoe      | "Canoe launch"        | 3            | 120       | "TTTEE"   | ""
  heron      | "Heron flats"         | 1            | 900       | "TTEE"    | "Canoe launch"
  footbridge | "Footbridge bend"     | 1            | 380       | "TTE"     | "Heron flats"
  mill       | "Old mill race"       | 2            | 450       | "TT"      | "Footbridge bend"
  beaver     | "Beaver pond"         | 1            | 620       | "-"       | "Old mill race"
  seep       | "Spring seep"         | 2            | 150       | "TTTEEE"  | "Old mill race"
  sycamore   | "Sycamore bar"        | 3            | 90        | "-"       | "Heron flats"
  quarry     | "Quarry Road culvert" | 3            | 340       | "--"      | "Sycamore bar"
  willow     | "Willow oxbow"        | 5            | 260       | "TTE-"    | "Canoe launch"
  fern       | "Fern hollow"         | 4            | 520       | "TL"      | "Willow oxbow"
  trailhead  | "Trailhead ditch"     | 4            | 700       | ""        | "Fern hollow"
  school     | "Schoolhouse bank"    | 6            | 60        | "TTEEE"   | "Willow oxbow"
}

pub fn example_board(season: Year) -> Board {
  var board = Board("Alder Creek Preserve", season, 80)
  board.is_example = true
  for site in Site.all {
    add_site(edit board, site) catch _ { panic("the example breaks a rule") }
  }

  board
}

fn add_site(edit board: Board, site: Site) {
  species = copy board.species[site.species - 1]
  found_in = board.season - site.past.size
  id = board.save_patch(none, Details {
    name: site.label,
    species: species.id,
    area: site.area,
    seeding: species.seeding,
    found_in,
    downstream: board.stream.patches.filter(it => it.name == site.drains_to).map(it => it.id),
  })

  for seasons, letter in site.past.bytes {
    if letter == '-' { continue }
    year = found_in + seasons
    finding: Finding = if letter == 'E' { :empty } else { :treated }
    month: Month = if letter == 'L' { :october } else { :may }
    hours = if finding == :empty {
      effort.inspection_hours(site.area)
    } else {
      patch = board.patch(id) else panic("it was just saved")
      effort.ground_left(patch, year).hours(species.rate)
    }

    board.log_visit(id, Visit { id: 0, year, month, finding, hours })
  }

  if site is :heron | :school { board.mark_cleared(id) }
}
