import test_tabs { BrowserTab, css, open_tab }
import ../helpers { column, enter_patch, log_visit }

with test_tabs

fn has_seed(tab: BrowserTab, from: Str, to: Str) -> Bool {
  tab.count(css(".seeds[aria-label='Seed from {from} to {to}']")) == 1
}

test "the map draws every link, and seed on just those between a source and its own species" {
  tab = open_tab("/")
  expect tab.texts(css(".stream h2"))
    == ["Seed is still reaching 5 patches, including 3 that you've emptied"]
  expect (tab.count(css(".water")), tab.count(css(".seeds")), tab.count(css(".alarm")))
    == (11, 7, 5)
  for (from, to) in [
    ("Beaver pond", "Old mill race"),
    ("Old mill race", "Footbridge bend"),
    ("Footbridge bend", "Heron flats"),
    ("Quarry Road culvert", "Sycamore bar"),
    ("Sycamore bar", "Heron flats"),
    ("Heron flats", "Canoe launch"),
    ("Trailhead ditch", "Fern hollow"),
  ] {
    expect has_seed(tab, from, to)
  }
}

test "the seed stops as its sources are treated" {
  tab = open_tab("/")
  for name in ["Beaver pond", "Quarry Road culvert", "Sycamore bar"] { log_visit(tab, name) }
  expect tab.texts(css(".stream h2")) == ["Seed is still reaching 1 patch"]
  expect tab.count(css(".seeds")) == 1 and has_seed(tab, "Trailhead ditch", "Fern hollow")
  log_visit(tab, "Trailhead ditch")
  expect tab.texts(css(".stream h2")) == ["No patch is being resupplied from upstream"]
}

test "pointing at a patch picks out its seed, and a click opens it" {
  tab = open_tab("/")
  marker = "Heron flats: Himalayan balsam, Cleared, being resupplied"
  tab.hover(marker)
  expect tab.texts(css(".marker:not(.faded) text")) == ["Beaver pond", "Heron flats"]
  expect tab.count(css(".seeds")) == 3
  tab.click(marker)
  expect tab.texts(css(".patch-sheet h2")) == ["Heron flats"]
}

test "the board can be narrowed to a species, which never hides a new patch" {
  tab = open_tab("/")
  tab.click("Only Japanese knotweed")
  expect tab.texts(css(".patch h3")) == ["Quarry Road culvert", "Sycamore bar", "Canoe launch"]
  expect tab.count(css(".seeds")) == 3
  enter_patch(tab, "Lay-by", "Giant hogweed", "5")
  tab.click("Save patch")
  expect column(tab, "found").has("Lay-by")
}

// Where a patch's marker is drawn, such as "115.2 30".
fn place_of(tab: BrowserTab, name: Str) -> Text {
  transform = tab.attribute(css(".marker[aria-label^='{name}:']"), "transform") else ""
  transform.replace("translate(", "").replace(")", "")
}

fn across(place: Str) -> F64 {
  place.cut(' ').0.to_float() else panic("a place begins with a number")
}

test "each channel runs rightward, from its patch's marker to the next one downstream" {
  tab = open_tab("/")
  for chain in [
    ["Beaver pond", "Old mill race", "Footbridge bend", "Heron flats", "Canoe launch"],
    ["Quarry Road culvert", "Sycamore bar", "Heron flats"],
    ["Trailhead ditch", "Fern hollow", "Willow oxbow", "Canoe launch"],
    ["Spring seep", "Old mill race"],
    ["Schoolhouse bank", "Willow oxbow"],
  ] {
    for step in 1..chain.size {
      (from, to) = (place_of(tab, chain[step - 1]), place_of(tab, chain[step]))
      expect across(from) < across(to)
      expect tab.count(css(".water[d^='M{from} '][d$=' {to}']")) == 1
    }
  }

  (from, to) = (place_of(tab, "Trailhead ditch"), place_of(tab, "Fern hollow"))
  expect tab.count(css(".seeds[data-hue='3'][d^='M{from} '][d$=' {to}']")) == 1
}
