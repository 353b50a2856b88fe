import test_tabs { css, open_tab }
import ./helpers { column, on_card }

with test_tabs

test "the example's cards are in their columns, with upstream patches first" {
  tab = open_tab("/")
  expect column(tab, "found")
    == ["Beaver pond", "Quarry Road culvert", "Sycamore bar", "Trailhead ditch"]
  expect column(tab, "treated") == ["Old mill race", "Fern hollow"]
  expect column(tab, "watching")
    == ["Spring seep", "Footbridge bend", "Willow oxbow", "Canoe launch"]
  expect column(tab, "cleared") == ["Heron flats", "Schoolhouse bank"]
  expect tab.texts(css(".tally")) == ["4 · 1,750 m²", "2 · 970 m²", "4 · 910 m²", "2 · 960 m²"]
}

test "a card says how long its seed may last, and where more is coming from or going" {
  tab = open_tab("/")
  expect on_card(tab, "Beaver pond", ".facts li")
    == ["Buried seed may last to 2029", "Reseeds Footbridge bend and Heron flats"]
  expect on_card(tab, "Canoe launch", ".facts li")
    == ["Buried seed may last to 2031", "Resupplied by Sycamore bar and Quarry Road culvert"]

  // It's below the balsam, which isn't its species, and it was last left to seed in 2024.
  expect on_card(tab, "Old mill race", ".facts li") == ["Buried seed may last to 2031"]
}

test "a watched card shows its run, which a skipped season has put back to nothing" {
  tab = open_tab("/")
  expect tab.texts(css(".run")) == [
    "3 of 3 empty seasons",
    "1 of 2 empty seasons",
    "0 of 3 empty seasons",
    "2 of 3 empty seasons",
  ]
  willow = ".patch[aria-label='Willow oxbow'] .mark"
  expect [3, 4, 5].map(nth => tab.attribute(css("{willow}:nth-child({nth})"), "aria-label") else "")
    == ["2025: inspected, empty", "2026: skipped", "2027: no visit yet"]
}
