import test_tabs { BrowserTab, css, open_tab, wait }
import ../helpers { column, last_toast }

with test_tabs

test "the sheet lists every season, and leads to the patch's neighbors" {
  tab = open_tab("/")
  tab.click("Open Willow oxbow")
  expect tab.texts(css(".log li")) == [
    "2027 No visit yet",
    "2026 Skipped",
    "2025 May: Inspected, and found none · 1 h",
    "2024 May: Treated the plants · 11 h",
    "2023 First found May: Treated the plants · 21 h",
  ]
  expect tab.texts(css(".neighbors button")) == ["Fern hollow", "Schoolhouse bank", "Canoe launch"]
  tab.click("Fern hollow")
  expect tab.texts(css(".patch-sheet header p")) == ["Japanese stiltgrass · 520 m² · seeds Sep–Nov"]
}

test "removing one of its inspections puts a cleared patch back under watch" {
  tab = open_tab("/")
  tab.click("Open Heron flats")
  tab.click("Remove the visit in May 2025")
  expect column(tab, "watching").has("Heron flats")
  tab.click("Move to Cleared")
  expect last_toast(tab)
    == "Heron flats can't be cleared yet. It has 1 of 2 empty seasons in a row."
}

test "editing a patch keeps its visits, links and months" {
  tab = open_tab("/")
  tab.click("Open Heron flats")
  before = tab.texts(css(".patch-sheet header, .patch-sheet section"))
  tab.click("Edit patch")
  tab.type("Notes", "Park at the gate.")
  tab.click("Save patch")
  expect tab.texts(css(".patch-sheet header, .patch-sheet section")) == before
  expect tab.texts(css(".notes")) == ["Park at the gate."]
    and column(tab, "cleared").has("Heron flats")
}

test "a form closes if another tab removes its patch" {
  tab = open_tab("/")
  tab.click("Log a visit to Beaver pond")
  other = open_tab("/")
  other.click("Open Beaver pond")
  for button in ["Remove patch", "Remove it"] { other.click(button) }
  wait(1s)
  expect tab.count(css("dialog")) == 0

  // It doesn't come back with the patch.
  other.click("Undo that")
  wait(1s)
  expect tab.count(css("dialog")) == 0 and tab.count(css(".patch")) == 12
}

fn expect_in_view_and_uncovered(tab: BrowserTab, button: Str, height: Int) {
  box = tab.bounding_box(button)
  expect box.y >= 0.0 and box.y + box.height <= F64(height)
  expect not tab.bounding_boxes(css(".toast")).any(toast => toast.overlaps(box))
}

test "patches can be removed one after another, with their toasts clear of the next one's buttons" {
  (width, height) = each((1366, 768), (390, 800))
  tab = open_tab("/")
  tab.resize(width, height)
  for button in ["Open Schoolhouse bank", "Remove patch", "Open Willow oxbow"] { tab.click(button) }
  expect_in_view_and_uncovered(tab, "Remove patch", height)
  tab.click("Remove patch")
  expect tab.count(css(".patch")) == 10
  tab.click("Open Beaver pond")
  log = css(".patch-sheet footer button", text: "Log visit")
  for button in ["Close", log, "Edit patch", "Remove patch"] {
    expect_in_view_and_uncovered(tab, button, height)
  }

  tab.click(log)
  expect_in_view_and_uncovered(tab, "Save visit", height)
  expect tab.count(css(".toast")) == 2
}
