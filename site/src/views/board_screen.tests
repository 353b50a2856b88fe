import test_tabs { BrowserTab, css, open_tab, wait }
import ../helpers { column, enter_patch, log_visit, on_card, open_board, save_from_another_tab }
import ../rules/helpers as sketches { Sketch, board_of, id_of, patch, sketched_board }
import ../rules/history { Stage }
import ../rules/stream { Stream }
import ../rules/survey { survey }

with test_tabs

fn has_seed(tab: BrowserTab, from: Str, to: Str) -> Bool {
  tab.count(css(".seeds[aria-label='Seed from {from} to {to}']")) == 1
}

test "the map draws every link, and seed on just those between a source and its own species" {
  tab = open_tab("/")
  expect tab.texts(css(".stream h2"))
    == ["Seed is still reaching 5 patches, including 3 that you've emptied"]
  expect (tab.count(css(".water")), tab.count(css(".seeds")), tab.count(css(".alarm")))
    == (11, 7, 5)
  for (from, to) in [
    ("Beaver pond", "Old mill race"),
    ("Old mill race", "Footbridge bend"),
    ("Footbridge bend", "Heron flats"),
    ("Quarry Road culvert", "Sycamore bar"),
    ("Sycamore bar", "Heron flats"),
    ("Heron flats", "Canoe launch"),
    ("Trailhead ditch", "Fern hollow"),
  ] {
    expect has_seed(tab, from, to)
  }
}

test "the seed stops as its sources are treated" {
  tab = open_tab("/")
  for name in ["Beaver pond", "Quarry Road culvert", "Sycamore bar"] { log_visit(tab, name) }
  expect tab.texts(css(".stream h2")) == ["Seed is still reaching 1 patch"]
  expect tab.count(css(".seeds")) == 1 and has_seed(tab, "Trailhead ditch", "Fern hollow")
  log_visit(tab, "Trailhead ditch")
  expect tab.texts(css(".stream h2")) == ["No patch is being resupplied from upstream"]
}

test "pointing at a patch picks out its seed, and a click opens it" {
  tab = open_tab("/")
  marker = "Heron flats: Himalayan balsam, Cleared, being resupplied"
  tab.hover(marker)
  expect tab.texts(css(".marker:not(.faded) text")) == ["Beaver pond", "Heron flats"]
  expect tab.count(css(".seeds")) == 3
  tab.click(marker)
  expect tab.texts(css(".patch-sheet h2")) == ["Heron flats"]
}

test "the board can be narrowed to a species, which never hides a new patch" {
  tab = open_tab("/")
  tab.click("Only Japanese knotweed")
  expect tab.texts(css(".patch h3")) == ["Quarry Road culvert", "Sycamore bar", "Canoe launch"]
  expect tab.count(css(".seeds")) == 3
  enter_patch(tab, "Lay-by", "Giant hogweed", "5")
  tab.click("Save patch")
  expect column(tab, "found").has("Lay-by")
}

// Where a patch's marker is drawn, such as "115.2 30".
fn place_of(tab: BrowserTab, name: Str) -> Text {
  transform = tab.attribute(css(".marker[aria-label^='{name}:']"), "transform") else ""
  transform.replace("translate(", "").replace(")", "")
}

fn across(place: Str) -> F64 {
  place.cut(' ').0.to_float() else panic("a place begins with a number")
}

test "each channel runs rightward, from its patch's marker to the next one downstream" {
  tab = open_tab("/")
  for chain in [
    ["Beaver pond", "Old mill race", "Footbridge bend", "Heron flats", "Canoe launch"],
    ["Quarry Road culvert", "Sycamore bar", "Heron flats"],
    ["Trailhead ditch", "Fern hollow", "Willow oxbow", "Canoe launch"],
    ["Spring seep", "Old mill race"],
    ["Schoolhouse bank", "Willow oxbow"],
  ] {
    for step in 1..chain.size {
      (from, to) = (place_of(tab, chain[step - 1]), place_of(tab, chain[step]))
      expect across(from) < across(to)
      expect tab.count(css(".water[d^='M{from} '][d$=' {to}']")) == 1
    }
  }

  (from, to) = (place_of(tab, "Trailhead ditch"), place_of(tab, "Fern hollow"))
  expect tab.count(css(".seeds[data-hue='3'][d^='M{from} '][d$=' {to}']")) == 1
}

test "the cards show what the survey found" (drawn: List<Sketch>) {
  board = sketched_board(drawn, 0)
  (tab, statuses) = (open_board(board), survey(board))
  for stage in Stage.all {
    expect column(tab, stage.name)
      == statuses.filter(it => it.stage == stage).map(it => it.patch.name)
  }

  // The board's season is over by the page's clock, so every follow-up that it's owed is overdue.
  overdue = statuses.map(it => {
    history = it.patch.history
    history.season(board.season) == :skipped and history.season(board.season - 1) is :treated(_)
  })

  count_shown = tab.texts(css(".stream h2")).join("").cut_text(" · ").1?.cut(' ').0
  expect count_shown == if overdue.has(true) { some("{overdue.count(it => it)}") } else { none }

  for at, status in statuses {
    (name, needed) = (status.patch.name, status.species.empty_seasons)
    is_watched = status.stage == :watching
    count = if status.has_full_run { needed } else { status.run }
    expect on_card(tab, name, ".run")
      == if is_watched { ["{count} of {needed} empty seasons"] } else { [] }
    expect tab.is_visible("Mark {name} cleared") == (is_watched and status.has_full_run)

    covered = status.patch.area_covered(board.season)
    expect on_card(tab, name, ".covered")
      == if covered > 0 { ["{covered} of {status.patch.area} m² treated"] } else { [] }

    var facts: List<Text> = ["Buried seed should be spent"]
    if status.seed_until >= board.season { facts = ["Buried seed may last to {status.seed_until}"] }
    above = status.sources.map(from => statuses[from].patch.name)
    below =
      statuses.filter(it => status.is_seeding and it.kin_above.has(at)).map(it => it.patch.name)
    overdue_above =
      status.kin_above.filter(from => overdue[from]).map(from => statuses[from].patch.name)
    if overdue[at] { facts.push("Overdue: may be seeding") }
    if not above.is_empty() { facts.push("Resupplied by {words.names(above)}") }
    if not overdue_above.is_empty() {
      facts.push("May be resupplied by {words.names(overdue_above)}")
    }

    if not below.is_empty() { facts.push("Reseeds {words.names(below)}") }
    expect on_card(tab, name, ".facts li") == facts
  }
}

// The links of every chain from one patch to another, found by walking them all.
fn links_walked(stream: Stream, from: Size, to: Size) -> List<(Size, Size)> {
  var walked = List<(Size, Size)>()
  for id in stream.patches[from].downstream {
    next = stream.position_of(id) else panic("a link leads to a patch")
    rest = links_walked(stream, next, to)
    if next == to or not rest.is_empty() { walked += [(from, next)] + rest }
  }

  walked
}

test "the map's seed is on just the chains from a seeding patch to its kin" (drawn: List<Sketch>) {
  board = sketched_board(drawn, 0)
  (tab, patches) = (open_board(board), board.stream.patches)
  var seeds = Set<Text>()
  for source, upper in patches {
    for target, lower in patches {
      if upper.species != lower.species or not upper.is_seeding(board.season) { continue }
      for (from, to) in links_walked(board.stream, source, target) {
        label = "Seed from {patches[from].name} to {patches[to].name}"
        seeds.add(".seeds[data-hue='{upper.species - 1}'][aria-label='{label}']")
      }
    }
  }

  expect tab.count(css(".seeds")) == seeds.size
  for selector in seeds { expect tab.count(css(selector)) == 1 }
}

test "the map shows all its seed again once the patch under the pointer has gone" {
  tab = open_tab("/")
  enter_patch(tab, "Ford", "Himalayan balsam", "10")
  tab.click("Save patch")
  tab.hover("Ford: Himalayan balsam, Found")
  tab.press("ctrl+z")
  expect (tab.count(css(".marker.faded")), tab.count(css(".seeds"))) == (0, 7)
}

test "the map is never left narrowed to a patch that nobody points at" {
  var board = board_of([patch(1, to: [2]), patch(2, to: [3]), patch(3, to: [4]), patch(4)])
  (pointed, removed) = (each(1..=4), each(1..=4))
  tab = open_board(board)
  tab.hover(css(".marker[aria-label^='Patch {pointed}:']"))
  board.remove_patch(id_of(board, removed))
  save_from_another_tab(tab, board)
  tab.hover(css("h1"))
  expect tab.count(css(".marker.faded")) == 0
  expect tab.count(css(".seeds")) == if removed is 1 | 4 { 2 } else { 1 }
}
