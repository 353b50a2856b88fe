import test_tabs { BrowserTab, css }
import ../helpers { column, enter_patch, last_toast, link, on_card, open_board, wait_until }
import ../rules/board { Board, Details }
import ../rules/helpers as sketches { details_of, patch, visit }
import ../rules/history { Finding }
import ../rules/months { Month, Seeding, span }

with test_tabs

// Upper was first treated last season, and flows to Lower, which has had its run of empty ones.
fn open_upper_and_lower(seeding: Seeding) -> BrowserTab {
  var board = Board("Mill Brook", 2027, 40)
  balsam = details_of(patch(1, area: 500, seeding: seeding))
  lower = board.save_patch(none, Details { ..balsam, name: "Lower", found_in: 2023 })
  upper =
    board.save_patch(none, Details { ..balsam, name: "Upper", found_in: 2026, downstream: [lower] })
  board.log_visit(upper, visit(2026, :treated))
  for year in 2023..=2026 {
    board.log_visit(lower, visit(year, if year < 2025 { :treated } else { :empty }))
  }

  open_board(board)
}

const summer = span(:july, :october)

// The map's heading, and then the facts on Upper's card and on Lower's.
fn shown(tab: BrowserTab) -> List<Text> {
  tab.texts(css(".stream h2"))
    + on_card(tab, "Upper", ".facts li")
    + on_card(tab, "Lower", ".facts li")
}

const calm: List<Text> = [
  "No patch is being resupplied from upstream",
  "Buried seed may last to 2027",
  "Buried seed may last to 2027",
]

const warned: List<Text> = [
  "No patch is being resupplied from upstream · 1 patch is overdue",
  "Buried seed may last to 2027",
  "Overdue: may be seeding",
  "Buried seed may last to 2027",
  "May be resupplied by Upper",
]

fn click_in_plan(tab: BrowserTab, button: Str) {
  for step in ["Season plan", button, "Board"] { tab.click(step) }
}

test "a follow-up that's set aside is overdue, and its kin below are warned, until it's brought back" {
  tab = open_upper_and_lower(summer)
  expect shown(tab) == calm
  click_in_plan(tab, "Set aside Upper")
  expect shown(tab) == warned and tab.count(css(".seeds, .alarm")) == 0
  for (name, warning) in [
    ("Upper", "Overdue: may be seeding"),
    ("Lower", "May be resupplied by Upper"),
  ] {
    tab.click("Open {name}")
    expect tab.texts(css(".patch-sheet .overdue")) == [warning]
    tab.click("Close")
  }

  tab.click("Mark Lower cleared")
  expect last_toast(tab) == "Lower is cleared. May be resupplied by Upper."
  expect column(tab, "cleared") == ["Lower"]

  enter_patch(tab, "Verge", "Garlic mustard", "10")
  link(tab, "Gets water from", "Upper")
  tab.click("Save patch")
  expect on_card(tab, "Verge", ".facts li") == ["Buried seed may last to 2034"]
  click_in_plan(tab, "Bring back Upper")
  expect shown(tab) == calm
}

test "a follow-up is overdue from its first seeding month, and the plan stays as it is" {
  set_time_limit(2m)
  (month, is_overdue, advice) = each(
    (Month.june, false, "Go before July"),
    (Month.july, true, "Seeding has begun: go soon"),
    (Month.october, true, "Seeding has begun: go soon"),
    (Month.november, true, "Too late for this season's seed"),
  )
  tab = open_upper_and_lower(summer)
  wait_until(month)
  expect shown(tab) == if is_overdue { warned } else { calm }
  expect tab.count(css(".seeds, .alarm")) == 0
  tab.click("Season plan")
  expect tab.texts(css(".proposed .work")) == ["Re-treat · 10 h", "Spot check · 1 h"]
  expect tab.texts(css(".proposed .calendar small"))[0] == advice
}

test "any visit ends the warning" {
  set_time_limit(2m)
  tab = open_upper_and_lower(summer)
  wait_until(:july)
  expect shown(tab) == warned
  finding = each<Finding>(:treated, :part(10), :empty, :standing)
  for step in ["Log a visit to Upper", finding.kind().label] { tab.click(step) }
  if finding is :part(area) { tab.type("Area treated in m²", "{area}") }
  tab.click("Save visit")
  expect tab.count(css(".overdue, dialog")) == 0 and not tab.has_text(css(".stream h2"), "overdue")
}
