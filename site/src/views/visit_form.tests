import test_tabs { BrowserTab, css, open_tab }
import ../helpers { column, edit_patch, log_part, log_visit_in, on_card, open_plan, saved_board }
import ../rules/helpers as sketches { Sketch, sketched_board, visit, within }

test "what the form says of a season's seed is what the board goes by" (
  drawn: Sketch,
  years_ago: u8,
  month: Month,
  finding: Finding,
) {
  var board = sketched_board([drawn], 0)
  status = survey(board)[0]
  year = max(board.season - years_ago % 3, status.patch.history.found_in)
  made = visit(year, within(300, finding), month: month)
  said = effect(board, status, made)
  is_refused = finding == :empty and month is :january | :february | :march | :november | :december
  expect said.contains("growing months, Apr–Oct") == is_refused
  if not is_refused {
    board.log_visit(status.patch.id, made) catch :part_too_large {
      expect said.contains(`choose "Treated the plants"`)
      return
    }
  }

  has_seeded = board.stream.patches[0].seeded_in(year)
  if finding != :empty { expect said.contains("in time") == not has_seeded }
  expect said.contains("will set seed") == (finding is :standing | :part(_) and has_seeded)
}

fn covered(tab: BrowserTab, name: Str) -> List<Text> { on_card(tab, name, ".covered") }

// The example, after parts of 150 and 300 m² at Beaver pond, which leave 170 m².
fn open_with_two_parts() -> BrowserTab {
  tab = open_tab("/")
  log_part(tab, "Beaver pond", "150", hours: "6")
  log_part(tab, "Beaver pond", "300", hours: "12")
  tab
}

test "a part leaves its card in Found and seeding, and the card and the log give its area"
    with test_tabs {
  tab = open_tab("/")
  tab.click("Log a visit to Beaver pond")
  tab.click("Treated part of it")
  tab.type("Area treated in m²", "150")
  tab.type("Hours spent", "6")
  expect tab.texts(css(".effect"))
    == ["That makes 150 of 620 m² in 2027, and the rest will set seed. The card stays in Found."]
  tab.click("Save visit")
  expect column(tab, "found").has("Beaver pond")
  expect covered(tab, "Beaver pond") == ["150 of 620 m² treated"]
  expect on_card(tab, "Beaver pond", ".seed") == ["Reseeds Footbridge bend and Heron flats"]

  log_part(tab, "Beaver pond", "300", hours: "12")
  tab.reload()
  expect covered(tab, "Beaver pond") == ["450 of 620 m² treated"]
  tab.click("Open Beaver pond")
  expect tab.texts(css(".log span:not(.mark)"))
    == ["Mar: Treated part of it · 150 m² · 6 h", "Mar: Treated part of it · 300 m² · 12 h"]
}

test "a part has to be whole square meters, and to leave some" with test_tabs {
  tab = open_with_two_parts()
  before = saved_board(tab)
  for area in ["170", "0", "1.5", "", " ", "-1", "2000000"] {
    log_part(tab, "Beaver pond", area, hours: "1")
    expect saved_board(tab) == before
    expect tab.texts(css(".effect, dialog [role=alert]")).join("").contains("Treated the plants")
    tab.click("Cancel")
  }

  log_part(tab, "Beaver pond", "169")
  expect covered(tab, "Beaver pond") == ["619 of 620 m² treated"]
  tab.click("Undo")
  expect saved_board(tab) == before
}

test "a full treatment finishes the parts, and its own month says whether it was in time"
    with test_tabs {
  tab = open_with_two_parts()
  month = each("June", "July")
  log_visit_in(tab, "Beaver pond", month)
  expect column(tab, "treated").has("Beaver pond") and covered(tab, "Beaver pond").is_empty()
  facts: List<Text> = if month == "June" {
    ["Buried seed may last to 2028"]
  } else {
    ["Buried seed may last to 2029", "Reseeds Footbridge bend and Heron flats"]
  }

  expect on_card(tab, "Beaver pond", ".facts li") == facts
}

test "removing a part takes its area off" with test_tabs {
  tab = open_with_two_parts()
  tab.click("Open Beaver pond")
  tab.click(css(".log li:first-child p:first-child button"))
  expect covered(tab, "Beaver pond") == ["300 of 620 m² treated"]
}

test "a patch that's made smaller than its parts has 1 m² left" with test_tabs {
  tab = open_with_two_parts()
  edit_patch(tab, "Beaver pond")
  tab.type("Size in m²", "400")
  tab.click("Save patch")
  expect covered(tab, "Beaver pond") == ["399 of 400 m² treated"]
  expect column(tab, "found").has("Beaver pond")
}

test "a part takes any card back to Found, and its season can't be empty" with test_tabs {
  tab = open_tab("/")
  log_part(tab, "Old mill race", "200")
  expect on_card(tab, "Old mill race", ".facts li") == ["Buried seed may last to 2034"]
  log_part(tab, "Heron flats", "10")
  log_part(tab, "Canoe launch", "10")
  log_visit_in(tab, "Canoe launch", "April", finding: "Inspected, and found none")
  expect ["Old mill race", "Heron flats", "Canoe launch"].all(it => column(tab, "found").has(it))
  tab.click("Open Canoe launch")
  tab.click("Move to Cleared")
  expect column(tab, "cleared") == ["Schoolhouse bank"]
}

test "the form's hours are for the ground that's left, or for the part that's entered"
    with test_tabs {
  tab = open_with_two_parts()
  tab.click("Log a visit to Beaver pond")
  expect tab.is_checked("Treated the plants") and tab.value("Hours spent") == "7"
  tab.click("Treated part of it")
  expect tab.value("Hours spent") == ""
  tab.type("Area treated in m²", "110")
  expect tab.value("Hours spent") == "5"
  tab.type("Season", "2026")
  tab.type("Area treated in m²", "500")
  expect tab.value("Hours spent") == "20"
  tab.type("Hours spent", "9")
  tab.type("Area treated in m²", "50")
  expect tab.value("Hours spent") == "9"
}

test "a visit that's filled in before the season's treatment leaves the card in Treated"
    with test_tabs {
  tab = open_tab("/")
  log_visit_in(tab, "Beaver pond", "June")
  tab.click("Log a visit to Beaver pond")
  tab.type("Month", "May")
  for (finding, remark) in [
    ("Saw plants, and left them", "They were treated in time, later in 2027."),
    ("Inspected, and found none", "It had plants in 2027, so that can't count as an empty season."),
  ] {
    tab.click(finding)
    expect tab.texts(css(".effect")) == ["{remark} The card stays in Treated."]
  }
}

test "the form opens with the expected kind of finding chosen, and in focus" with test_tabs {
  (name, expected) = each(
    ("Beaver pond", "Treated the plants"),
    ("Quarry Road culvert", "Treated part of it"),
    ("Canoe launch", "Inspected, and found none"),
  )
  tab = open_plan()
  for button in ["Work in stages at Quarry Road culvert", "Log a visit to {name}"] {
    tab.click(button)
  }

  expect tab.is_checked(expected) and tab.is_focused(expected)
}
