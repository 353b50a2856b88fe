import test_tabs { css, open_tab, wait }
import ./helpers { column, drag_card, enter_patch, last_toast, log_visit, log_visit_in, on_card }

with test_tabs

test "the example's cards are in their columns, with upstream patches first" {
  tab = open_tab("/")
  expect column(tab, "found")
    == ["Beaver pond", "Quarry Road culvert", "Sycamore bar", "Trailhead ditch"]
  expect column(tab, "treated") == ["Old mill race", "Fern hollow"]
  expect column(tab, "watching")
    == ["Spring seep", "Footbridge bend", "Willow oxbow", "Canoe launch"]
  expect column(tab, "cleared") == ["Heron flats", "Schoolhouse bank"]
  expect tab.texts(css(".tally")) == ["4 · 1,750 m²", "2 · 970 m²", "4 · 910 m²", "2 · 960 m²"]
}

test "a card says how long its seed may last, and where more is coming from or going" {
  tab = open_tab("/")
  expect on_card(tab, "Beaver pond", ".facts li")
    == ["Buried seed may last to 2029", "Reseeds Footbridge bend and Heron flats"]
  expect on_card(tab, "Canoe launch", ".facts li")
    == ["Buried seed may last to 2031", "Resupplied by Sycamore bar and Quarry Road culvert"]

  // It's below the balsam, which isn't its species, and it was last left to seed in 2024.
  expect on_card(tab, "Old mill race", ".facts li") == ["Buried seed may last to 2031"]
}

test "a watched card shows its run, which a skipped season has put back to nothing" {
  tab = open_tab("/")
  expect tab.texts(css(".run")) == [
    "3 of 3 empty seasons",
    "1 of 2 empty seasons",
    "0 of 3 empty seasons",
    "2 of 3 empty seasons",
  ]
  willow = ".patch[aria-label='Willow oxbow'] .mark"
  expect [3, 4, 5].map(nth => tab.attribute(css("{willow}:nth-child({nth})"), "aria-label") else "")
    == ["2025: inspected, empty", "2026: skipped", "2027: no visit yet"]
}

test "a dragged card moves only once its visit is saved" {
  tab = open_tab("/")
  tab.resize(1440, 1600)
  drag_card(tab, "Beaver pond", "treated")
  tab.click("Cancel")
  expect column(tab, "found").has("Beaver pond") and tab.is_disabled("Undo")

  drag_card(tab, "Beaver pond", "treated")
  tab.click("Save visit")
  expect column(tab, "treated") == ["Beaver pond", "Old mill race", "Fern hollow"]

  drag_card(tab, "Beaver pond", "watching")
  expect last_toast(tab)
    == "Beaver pond had plants this season, so its first empty season can't be before 2028."
}

test "a card that's dragged within its column goes back to its place in the stream" {
  tab = open_tab("/")
  tab.resize(1440, 1600)
  before = column(tab, "found")
  tab.drag(
    css(".patch[aria-label='Trailhead ditch'] .about"),
    css(".patch[aria-label='Beaver pond'] h3"),
  )
  wait(1s)
  expect last_toast(tab) == "Cards in a column stay in stream order, upstream first."
  expect column(tab, "found") == before and tab.is_disabled("Undo")
}

test "a card can't be dragged to Cleared without its run" {
  tab = open_tab("/")
  tab.resize(1440, 1600)
  drag_card(tab, "Canoe launch", "cleared")
  expect last_toast(tab)
    == "Canoe launch can't be cleared yet. It has 2 of 3 empty seasons in a row."
  drag_card(tab, "Spring seep", "cleared")
  expect column(tab, "cleared") == ["Spring seep", "Heron flats", "Schoolhouse bank"]
  drag_card(tab, "Heron flats", "watching")
  expect column(tab, "cleared") == ["Spring seep", "Schoolhouse bank"]
}

test "the last inspection of a run lets a patch be cleared, and plants bring it back" {
  tab = open_tab("/")
  expect not tab.is_visible("Mark Canoe launch cleared")
  log_visit_in(tab, "Canoe launch", "April")
  tab.click("Mark Canoe launch cleared")
  expect last_toast(tab) == "Canoe launch is cleared. Seed is still reaching it from upstream."

  tab.click("Log a visit to Canoe launch")
  tab.click("Saw plants, and left them")
  expect tab.texts(css(".effect"))
    == ["Plants that are left will set seed. The card moves to Found."]
  tab.click("Save visit")
  expect column(tab, "found").has("Canoe launch")
}

test "an empty inspection is refused outside the growing months, which the form names" {
  tab = open_tab("/")
  tab.click("Log a visit to Canoe launch")
  refusal = "An empty inspection can only be logged in this species' growing months, Apr–Oct."
  for month in ["March", "November"] {
    tab.type("Month", month)
    expect (tab.texts(css(".effect")), tab.count(css("dialog [role=alert]"))) == ([refusal], 0)
    tab.click("Save visit")
    expect (tab.texts(css("dialog [role=alert]")), tab.count(css(".effect"))) == ([refusal], 0)
    expect on_card(tab, "Canoe launch", ".run") == ["2 of 3 empty seasons"]
    expect tab.stored(:local, "weed-board") is none
  }

  tab.type("Month", "April")
  tab.click("Save visit")
  expect on_card(tab, "Canoe launch", ".run") == ["3 of 3 empty seasons"]
  expect tab.is_visible("Mark Canoe launch cleared")
  log_visit_in(tab, "Beaver pond", "March")
  expect column(tab, "treated").has("Beaver pond")
}

test "a second inspection in a season doesn't add to the run" {
  tab = open_tab("/")
  log_visit_in(tab, "Willow oxbow", "April")
  tab.click("Log a visit to Willow oxbow")
  expect tab.texts(css(".effect"))
    == ["2027 has been counted already. The card stays in Watching, with 1 of 3 empty seasons."]
}

test "an inspection that was made but not logged can be filled in" {
  tab = open_tab("/")
  tab.click("Log a visit to Willow oxbow")
  tab.type("Season", "2026")
  tab.type("Month", "April")
  tab.click("Save visit")
  expect on_card(tab, "Willow oxbow", ".run") == ["2 of 3 empty seasons"]
}

test "only a treatment that's in time stops the seed going downstream" {
  tab = open_tab("/")
  tab.click("Log a visit to Beaver pond")
  tab.type("Month", "July")
  expect tab.texts(css(".effect"))
    == ["Seed falls from July, so this is too late to stop it. The card moves to Treated."]
  tab.click("Save visit")
  expect on_card(tab, "Heron flats", ".facts li")
    == ["Buried seed may last to 2029", "Resupplied by Beaver pond"]

  tab.click("Undo")
  log_visit(tab, "Beaver pond")
  expect on_card(tab, "Heron flats", ".facts li") == ["Buried seed may last to 2028"]
}

test "a treatment isn't called in time once plants have been seen in a seeding month" {
  tab = open_tab("/")
  enter_patch(tab, "Winter bank", "Japanese stiltgrass", "10")
  for month in ["December", "January"] { tab.click(month) }
  tab.click("Save patch")
  tab.click("Log a visit to Winter bank")
  expect tab.texts(css(".effect"))
    == ["This is in time, before seed falls in September. The card moves to Treated."]
  tab.type("Month", "January")
  tab.click("Save visit")
  tab.click("Log a visit to Winter bank")
  expect tab.texts(css(".effect")) == [
    "It had plants in a seeding month of 2027, so this is too late to stop them. The card stays in Treated.",
  ]
}

test "a treatment that's filled in isn't called in time if plants were left later that season" {
  tab = open_tab("/")
  tab.click("Log a visit to Beaver pond")
  tab.click("Saw plants, and left them")
  tab.type("Month", "June")
  tab.click("Save visit")
  tab.click("Log a visit to Beaver pond")
  tab.type("Month", "May")
  expect tab.texts(css(".effect"))
    == ["It had plants later in 2027, so this doesn't stop its seed. The card stays in Found."]
}

test "the hours follow the finding until someone types their own, and can't be left out" {
  tab = open_tab("/")
  tab.click("Log a visit to Beaver pond")
  expect tab.value("Hours spent") == "25"
  tab.click("Inspected, and found none")
  expect tab.value("Hours spent") == "2"
  for hours in ["", " ", "-1", "many"] {
    tab.type("Hours spent", hours)
    tab.click("Save visit")
    expect tab.is_visible("Visit to Beaver pond")
  }

  tab.type("Hours spent", "9")
  tab.click("Treated the plants")
  expect tab.value("Hours spent") == "9"
}

test "changes are saved, and undo never takes back another tab's work" {
  tab = open_tab("/")
  log_visit(tab, "Beaver pond")
  tab.click("Undo")
  tab.click("Redo")
  other = open_tab("/")
  log_visit(other, "Sycamore bar")
  wait(1s)
  expect tab.is_disabled("Undo")
  tab.reload()
  expect column(tab, "found") == ["Quarry Road culvert", "Trailhead ditch"]
}

test "the keys find a patch, change screens and undo" {
  tab = open_tab("/")
  log_visit(tab, "Beaver pond")
  tab.press("ctrl+z")
  expect column(tab, "found").has("Beaver pond")
  tab.press("g")
  tab.press("p")
  expect tab.is_visible("Work order")
  tab.press("ctrl+k")
  tab.type(css("dialog input"), "heron")
  tab.press("enter")
  expect tab.texts(css("dialog h2")) == ["Heron flats"] and tab.count(css("dialog")) == 1
}

test "a command from the finder can open a form" {
  tab = open_tab("/")
  tab.click("Find a patch")
  tab.type(css("dialog input"), "add a")
  tab.press("enter")
  expect tab.texts(css("dialog h2")) == ["Add a patch"]
}

// A season's mark is left out, since the patch's sheet spells out the same in its log.
test "whatever has a tooltip can take the focus" {
  tab = open_tab("/")
  for screen in ["Season plan", "Species and rules", "Board"] {
    tab.click(screen)
    expect tab.count(css("[data-tip]")) > 0
    expect tab.count(css("[data-tip]:not(button, [tabindex='0'], .mark)")) == 0
  }
}

test "every screen fits a phone" {
  tab = open_tab("/")
  tab.resize(360, 740)
  for screen in ["Season plan", "Species and rules", "Board"] {
    tab.click(screen)
    expect not tab.overflows_horizontally(css("html"))
  }
}

test "a part can be planned and logged on a phone" {
  tab = open_tab("/")
  tab.resize(360, 640)
  for button in ["Season plan", "Work in stages at Quarry Road culvert"] { tab.click(button) }
  expect not tab.overflows_horizontally(css("html"))
  wait(10s)  // The toast covers the foot of the screen until it fades.
  tab.click("Log a visit to Quarry Road culvert")
  expect not tab.overflows_horizontally(css(".form-dialog"))
  for button in ["Save visit", "Board"] { tab.click(button) }
  expect on_card(tab, "Quarry Road culvert", ".covered") == ["80 of 340 m² treated"]
  expect not tab.overflows_horizontally(css("html"))
}

test "a job can be promised, and taken back, on a phone" {
  tab = open_tab("/")
  tab.resize(360, 640)
  for button in ["Season plan", "Promise Quarry Road culvert"] { tab.click(button) }
  expect not tab.overflows_horizontally(css("html"))
  tab.click("Board")
  expect on_card(tab, "Quarry Road culvert", ".promised") == ["Promised"]
  expect not tab.overflows_horizontally(css("html"))
  wait(10s)  // The toast covers the foot of the screen until it fades.
  for button in ["Season plan", "Take back the promise for Quarry Road culvert"] {
    tab.click(button)
  }

  expect tab.count(css(".promised")) == 0
}

test "clicking about at random breaks nothing" {
  set_time_limit(3m)
  open_tab("/").run_random_steps(150)
}
