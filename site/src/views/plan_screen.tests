import test_tabs { BrowserTab, css, open_tab, role, wait }
import ../example { example_board }
import ../helpers {
  carry_to_another_browser, close_season, edit_patch, enter_patch, last_undo_toast, link, log_part,
  log_visit, on_card, open_board, open_file, open_plan, pick, save_from_another_tab, saved_board,
  set_hours, wait_until,
}
import ../rules/forecast { forecast }
import ../rules/helpers as sketches { Sketch, sketched_board }
import ../rules/months { Month }
import ../rules/plan { plan_season }
import ../rules/species { Species }
import ../rules/survey { survey }

with test_tabs

// Worked, follow-ups, new starts and unplanned.
fn shares(tab: BrowserTab) -> List<Text> { tab.texts(css(".shares dd")) }

fn new_starts(tab: BrowserTab) -> List<Text> { tab.texts(css(".proposed [data-work=start] h3")) }

test "the example's 80 hours go to follow-ups and then to the starts that fit" {
  tab = open_plan()
  expect shares(tab) == ["0 h", "18 h", "46 h", "16 h"]
  expect tab.texts(css(".enough")) == ["150 h would cover everything that's due."]
  expect tab.texts(css(".proposed h3, .proposed .work")).chunks(2).map(row => row.join(": ")) == [
    "Spring seep: Spot check · 1 h",
    "Old mill race: Re-treat · 7 h",
    "Beaver pond: New start · 25 h",
    "Footbridge bend: Inspection · 1 h",
    "Heron flats: Spot check · 2 h",
    "Schoolhouse bank: Spot check · 1 h",
    "Willow oxbow: Inspection · 1 h",
    "Canoe launch: Inspection · 1 h",
    "Trailhead ditch: New start · 21 h",
    "Fern hollow: Re-treat · 4 h",
  ]
  expect tab.texts(css(".proposed .calendar small"))[1..3] == ["Go before June", "Go before July"]
  expect tab.texts(css(".proposed .note"))[..4] == [
    "It's had its run, but seed may come up until 2027.",
    "Seedlings may come up until 2031.",
    "Protects Footbridge bend and Heron flats.",
    "If it's empty, that makes 2 of 2.",
  ]
  expect tab.texts(css(".waiting .note")) == [
    "It doesn't fit in the 16 h left.",
    "Quarry Road culvert would reseed it, so that has to be treated first.",
  ]
}

test "inspections and spot checks say when to look, by their own species' months" {
  tab = open_plan()
  expect tab.texts(css(".proposed li:has([aria-label='Open Canoe launch']) .look"))
    == ["Look in Apr–Oct"]

  var board = example_board(2027)
  board.save_species(1, Species { ..board.species[0], growing: [:may, :june, :september] })
  board.save_species(2, Species { ..board.species[1], growing: Month.all })
  save_from_another_tab(tab, board)
  expect shares(tab) == ["0 h", "18 h", "46 h", "16 h"]
  expect tab.texts(css("li:has(> .what .look) h3, .look")).chunks(2).map(row => row.join(": ")) == [
    "Spring seep: Look in any month",
    "Footbridge bend: Look in May–Jun, Sep",
    "Heron flats: Look in May–Jun, Sep",
    "Schoolhouse bank: Look in Apr–Oct",
    "Willow oxbow: Look in Apr–Oct",
    "Canoe launch: Look in Apr–Oct",
  ]
}

test "the cards show the same plan" {
  tab = open_plan()
  tab.click("Set aside Sycamore bar")
  tab.click("Board")
  expect tab.texts(css("[data-stage=found] .planned"))
    == ["New start · 25 h", "Waiting", "Set aside", "New start · 21 h"]
}

test "more hours bring in more starts, and too few stop them all" {
  tab = open_plan()
  set_hours(tab, "150")
  expect shares(tab) == ["0 h", "18 h", "132 h", "0 h"] and tab.count(css(".waiting")) == 0
  set_hours(tab, "10")
  expect shares(tab) == ["0 h", "10 h", "0 h", "0 h"]
  expect tab.is_visible("Nothing new is started while a follow-up is short of hours.")
  set_hours(tab, "0")
  expect tab.is_visible("No job can be proposed. Each one's reason is below.")
}

test "hours that make no sense aren't taken" {
  tab = open_plan()
  for hours in ["-5", "lots", "", "1000000"] {
    set_hours(tab, hours)
    expect shares(tab) == ["0 h", "18 h", "46 h", "16 h"]
  }
}

test "work that's logged uses up hours, even when it runs over" {
  tab = open_plan()
  log_visit(tab, "Beaver pond")
  expect shares(tab) == ["25 h", "18 h", "21 h", "16 h"]
  tab.click("Log a visit to Trailhead ditch")
  tab.type("Hours spent", "60")
  tab.click("Save visit")
  expect shares(tab) == ["85 h", "0 h", "0 h", "0 h"]
  expect tab.is_visible(
    "The visits that are logged took 5 h more than the season has, so nothing more is proposed."
  )
}

// The text of each element that matches the selector, in one patch's row of the work order.
fn in_job(tab: BrowserTab, name: Str, selector: Str) -> List<Text> {
  tab.texts(css(".proposed li:has([aria-label='Open {name}']) :is({selector})"))
}

test "a patch that has had parts is carried on, over the ground that's left" {
  tab = open_plan()
  log_part(tab, "Beaver pond", "150", hours: "6")
  expect in_job(tab, "Beaver pond", ".work, .done")
    == ["Carry on · 19 h", "Start after the 150 m² done so far."]
  expect shares(tab) == ["6 h", "37 h", "21 h", "16 h"]
  log_part(tab, "Beaver pond", "300", hours: "12")
  expect in_job(tab, "Beaver pond", ".work") == ["Carry on · 7 h"]

  match each("a third part", "one part fewer", "a smaller patch") {
    "a third part" => {
      log_part(tab, "Beaver pond", "169")
      expect in_job(tab, "Beaver pond", ".work") == ["Carry on · 1 h"]
    }
    "one part fewer" => {
      tab.click("Open Beaver pond")
      tab.click(css(".log li:first-child p:first-child button"))
      expect in_job(tab, "Beaver pond", ".work") == ["Carry on · 13 h"]
    }
    else => {
      edit_patch(tab, "Beaver pond")
      tab.type("Size in m²", "400")
      tab.click("Save patch")
      expect in_job(tab, "Beaver pond", ".work") == ["Carry on · 1 h"]
    }
  }
}

test "a patch that has been treated before is re-treated after a part" {
  tab = open_plan()
  log_part(tab, "Old mill race", "200")
  expect in_job(tab, "Old mill race", ".work") == ["Re-treat · 4 h"]
}

// The example with 50 h, of which 25 have been worked at Beaver pond, whose sheet is open.
fn after_beaver_pond() -> BrowserTab {
  tab = open_plan()
  set_hours(tab, "50")
  log_visit(tab, "Beaver pond")
  for button in ["Board", "Open Beaver pond"] { tab.click(button) }
  tab
}

test "a removed patch's hours stay counted as worked" {
  tab = after_beaver_pond()
  for button in ["Remove patch", "Remove it"] { tab.click(button) }
  message = last_undo_toast(tab)
  tab.click("Season plan")
  expect shares(tab) == ["25 h", "16 h", "0 h", "9 h"]
  expect tab.texts(css(".waiting h3")).has("Trailhead ditch")
  expect tab.texts(css(".enough")) == ["148 h would cover everything that's due."]
  expect message == "Removed Beaver pond and its links. 25 h stay counted as worked in 2027."
  tab.click("Undo")
  expect shares(tab) == ["25 h", "18 h", "0 h", "7 h"]
}

test "a removed patch's hours stay in their season, through closing, a backup and reopening" {
  tab = after_beaver_pond()
  for button in ["Remove patch", "Remove it", "Season plan"] { tab.click(button) }
  close_season(tab, 2027)
  expect shares(tab)[0] == "0 h"
  other = carry_to_another_browser(tab)
  pick(other, "Reopen the 2027 season")
  other.click("Season plan")
  expect shares(other) == ["25 h", "16 h", "0 h", "9 h"]
}

test "a visit that's removed before its patch gives its hours back" {
  tab = after_beaver_pond()
  tab.click("Remove the visit in March 2027")
  for button in ["Remove patch", "Remove it", "Season plan"] { tab.click(button) }
  expect last_undo_toast(tab) == "Removed Beaver pond and its links."
  expect shares(tab) == ["0 h", "16 h", "21 h", "13 h"]
}

test "setting a start aside frees its hours for the next" {
  tab = open_plan()
  set_hours(tab, "104")
  expect new_starts(tab) == ["Beaver pond", "Trailhead ditch"]
  tab.click("Set aside Beaver pond")
  expect new_starts(tab) == ["Quarry Road culvert", "Sycamore bar"]
  tab.click("Bring back Beaver pond")
  expect new_starts(tab) == ["Beaver pond", "Trailhead ditch"]
}

test "the hours that would cover everything that's due include what's set aside" {
  tab = open_plan()
  tab.click("Set aside Quarry Road culvert")
  expect tab.texts(css(".enough")) == ["150 h would cover everything that's due."]
}

fn marked(tab: BrowserTab) -> List<Text> {
  saved_board(tab).stream.patches.filter(it => it.is_staged).map(it => it.name)
}

test "a mark is made beside a waiting treatment, and lasts until the form takes it off" {
  tab = open_plan()
  expect tab.texts(css(".staging")) == ["Work in stages", "Work in stages"]
  tab.click("Work in stages at Sycamore bar")
  expect tab.texts(css(".staging")) == ["Work in stages", "It's marked to be worked in stages."]
  tab.click("Undo")
  expect marked(tab).is_empty()
  tab.click("Redo")
  close_season(tab, 2027)
  tab.reload()
  expect marked(tab) == ["Sycamore bar"]

  edit_patch(tab, "Sycamore bar")
  expect tab.is_checked("Work in stages")
  for button in ["Work in stages", "Save patch"] { tab.click(button) }
  expect marked(tab).is_empty()
}

test "a new patch can be marked on its form, and a waiting inspection offers no mark" {
  tab = open_plan()
  enter_patch(tab, "Long bank", "Himalayan balsam", "3000")
  for button in ["Work in stages", "Save patch"] { tab.click(button) }
  expect marked(tab) == ["Long bank"]
  set_hours(tab, "0")
  expect (tab.count(css(".waiting li")), tab.count(css(".staging"))) == (13, 7)
}

test "a marked treatment gets the hours that are left, unless it waits for another reason" {
  tab = open_plan()
  tab.click("Work in stages at Sycamore bar")
  expect shares(tab) == ["0 h", "18 h", "46 h", "16 h"]
  tab.click("Work in stages at Quarry Road culvert")
  other = carry_to_another_browser(tab)
  expect on_card(other, "Quarry Road culvert", ".planned") == ["New start · 16 h for 80 m²"]
  other.click("Season plan")
  for it in [tab, other] {
    expect in_job(it, "Quarry Road culvert", ".work, p")
      == ["New start · 16 h", "Japanese knotweed · 80 of 340 m²", "The rest will still set seed"]
    expect shares(it) == ["0 h", "18 h", "62 h", "0 h"]
    expect it.texts(css(".waiting h3, .waiting .note"))
      == ["Sycamore bar", "Quarry Road culvert would reseed it, so that has to be treated first."]
    expect it.texts(css(".enough")) == ["150 h would cover everything that's due."]
  }
}

test "whole jobs get hours before a part does" {
  tab = open_plan()
  tab.click("Work in stages at Quarry Road culvert")
  set_hours(tab, "110")
  expect in_job(tab, "Quarry Road culvert", ".work, p.muted")
    == ["New start · 46 h", "Japanese knotweed · 230 of 340 m²"]
  expect new_starts(tab).has("Trailhead ditch")
  set_hours(tab, "111")
  expect in_job(tab, "Quarry Road culvert", ".work, p.muted")
    == ["New start · 68 h", "Japanese knotweed · 340 m²"]
  expect tab.count(css(".partial")) == 0
  expect tab.texts(css(".waiting h3")) == ["Sycamore bar", "Trailhead ditch"]
}

test "a part's row logs that part, with its hours" {
  tab = open_plan()
  tab.click("Work in stages at Quarry Road culvert")
  tab.click("Log a visit to Quarry Road culvert")
  expect tab.is_checked("Treated part of it")
  expect (tab.value("Area treated in m²"), tab.value("Hours spent")) == ("80", "16")
  tab.click("Treated the plants")
  expect tab.value("Hours spent") == "68"
  for button in ["Treated part of it", "Save visit"] { tab.click(button) }
  expect shares(tab)[0] == "16 h"
  tab.click("Board")
  expect on_card(tab, "Quarry Road culvert", ".covered") == ["80 of 340 m² treated"]
}

fn open_plan_with(hours: Str) -> BrowserTab {
  tab = open_plan()
  set_hours(tab, hours)
  tab
}

fn promised_rows(tab: BrowserTab) -> List<Text> { tab.texts(css(".jobs li:has(.promised) h3")) }

fn promised_cards(tab: BrowserTab) -> List<Text> {
  tab.click("Board")
  names = tab.texts(css(".patch:has(.promised) h3"))
  tab.click("Season plan")
  names
}

fn waiting(tab: BrowserTab) -> List<Text> {
  tab.texts(css(".waiting :is(h3, .note)")).chunks(2).map(row => row.join(": "))
}

test "a promised job comes first for hours, until the promise is taken back or undone" {
  tab = open_plan_with("50")
  expect shares(tab) == ["0 h", "18 h", "25 h", "7 h"]
  expect tab.texts(css(".waiting h3")).has("Trailhead ditch")
  expect tab.texts(css(".buttons button")).count(it => it == "Promise") == 12
  tab.click("Promise Trailhead ditch")
  expect shares(tab) == ["0 h", "18 h", "21 h", "11 h"]
  expect in_job(tab, "Trailhead ditch", ".work, .promised, .buttons button")
    == ["New start · 21 h", "Promised", "Log visit", "Take back", "Set aside"]
  expect tab.texts(css(".proposed h3"))[7..] == ["Trailhead ditch", "Fern hollow"]
  expect waiting(tab).has("Beaver pond: It doesn't fit in the 11 h left.")
  expect tab.texts(css(".starts h3"))[..2] == ["Trailhead ditch", "Beaver pond if it were started"]
  tab.click("Board")
  expect tab.texts(css(".promised")) == ["Promised"]
  expect on_card(tab, "Trailhead ditch", ":is(.promised, .planned)")
    == ["Promised", "New start · 21 h"]
  tab.click("Season plan")

  tab.click(each("Take back the promise for Trailhead ditch", "Undo"))
  expect shares(tab) == ["0 h", "18 h", "25 h", "7 h"]
  expect promised_rows(tab).is_empty() and promised_cards(tab).is_empty()
}

test "promised starts take hours from follow-ups, and a backup keeps the promises" {
  tab = open_plan_with("50")
  for name in ["Trailhead ditch", "Beaver pond"] { tab.click("Promise {name}") }
  other = carry_to_another_browser(tab)
  tab.reload()
  for it in [tab, other] {
    it.click("Season plan")
    expect shares(it) == ["0 h", "4 h", "46 h", "0 h"]
    expect it.texts(css(".proposed li:not([data-work=start]) h3"))
      == ["Spring seep", "Footbridge bend", "Willow oxbow", "Canoe launch"]
    expect it.texts(css(".waiting li:not([data-work=start]) h3"))
      == ["Old mill race", "Fern hollow", "Heron flats", "Schoolhouse bank"]
    expect promised_rows(it) == ["Beaver pond", "Trailhead ditch"]
  }
}

test "the starts that aren't promised still wait while a follow-up is short of hours" {
  tab = open_plan()
  tab.click("Promise Quarry Road culvert")
  expect in_job(tab, "Quarry Road culvert", ".work") == ["New start · 68 h"]
  expect shares(tab) == ["0 h", "12 h", "68 h", "0 h"]
  short = "Unless it's promised, nothing new is started while a follow-up is short of hours."
  expect waiting(tab) == [
    "Fern hollow: It doesn't fit in the 0 h left.",
    "Heron flats: It doesn't fit in the 0 h left.",
    "Beaver pond: {short}",
    "Sycamore bar: {short}",
    "Trailhead ditch: {short}",
  ]
}

test "a promised follow-up goes ahead of the inspections" {
  tab = open_plan_with("8")
  expect tab.texts(css(".waiting h3")).has("Old mill race")
  tab.click("Promise Old mill race")
  expect tab.texts(css(".proposed :is(h3, .work)"))
    == ["Old mill race", "Re-treat · 7 h", "Footbridge bend", "Inspection · 1 h"]
}

test "promised starts stay in the plan once another start's part is logged" {
  tab = open_plan()
  tab.click("Work in stages at Quarry Road culvert")
  for name in ["Beaver pond", "Trailhead ditch"] { tab.click("Promise {name}") }
  expect shares(tab) == ["0 h", "18 h", "62 h", "0 h"]
  log_part(tab, "Quarry Road culvert", "80", hours: "16")
  expect new_starts(tab) == ["Beaver pond", "Trailhead ditch"]
  expect shares(tab) == ["16 h", "18 h", "46 h", "0 h"]
  expect tab.texts(css(".waiting :is(h3, .work)"))[..2]
    == ["Quarry Road culvert", "Carry on · 52 h"]
}

test "a promise lasts through parts and edits, and is shown just while a job is due" {
  tab = open_plan_with("30")
  tab.click("Promise Beaver pond")
  expect shares(tab) == ["0 h", "5 h", "25 h", "0 h"]
  log_part(tab, "Beaver pond", "150", hours: "6")
  edit_patch(tab, "Beaver pond")
  tab.type("Notes", "The grant pays for this.")
  for button in ["Save patch", "Close"] { tab.click(button) }
  expect in_job(tab, "Beaver pond", ".work, .promised") == ["Carry on · 19 h", "Promised"]
  expect shares(tab) == ["6 h", "24 h", "0 h", "0 h"] and promised_cards(tab) == ["Beaver pond"]

  log_visit(tab, "Beaver pond")
  expect promised_cards(tab).is_empty()
  for button in ["Board", "Open Beaver pond"] { tab.click(button) }
  tab.click(css(".log li:first-child p:last-child button"))
  expect on_card(tab, "Beaver pond", ":is(.covered, .promised)")
    == ["150 of 620 m² treated", "Promised"]
}

test "promising a patch brings it back, and setting it aside takes the promise back" {
  tab = open_plan_with("50")
  for verb in ["Set aside", "Promise"] { tab.click("{verb} Trailhead ditch") }
  expect shares(tab) == ["0 h", "18 h", "21 h", "11 h"]
  for verb in ["Set aside", "Bring back"] {
    tab.click("{verb} Trailhead ditch")
    expect shares(tab) == ["0 h", "18 h", "25 h", "7 h"] and promised_rows(tab).is_empty()
  }
}

test "a promise is for one season, and is there again if that's reopened" {
  tab = open_plan_with("50")
  tab.click("Promise Trailhead ditch")
  close_season(tab, 2027)
  expect promised_rows(tab).is_empty() and promised_cards(tab).is_empty()
  pick(tab, "Reopen the 2027 season")
  expect promised_rows(tab) == ["Trailhead ditch"] and promised_cards(tab) == ["Trailhead ditch"]
  expect shares(tab) == ["0 h", "18 h", "21 h", "11 h"]
}

test "a promised start comes with its work upstream, ahead of the starts that nobody promised" {
  tab = open_plan_with("130")
  for name in ["Trailhead ditch", "Sycamore bar"] { tab.click("Promise {name}") }
  expect shares(tab) == ["0 h", "18 h", "107 h", "5 h"]
  expect waiting(tab) == ["Beaver pond: It doesn't fit in the 5 h left."]
  expect new_starts(tab) == ["Quarry Road culvert", "Sycamore bar", "Trailhead ditch"]
  expect promised_rows(tab) == ["Sycamore bar", "Trailhead ditch"]
  expect promised_cards(tab) == ["Sycamore bar", "Trailhead ditch"]
}

test "a promise's work upstream goes ahead of follow-ups, but only if all of it can be done" {
  tab = open_plan_with("100")
  tab.click("Promise Sycamore bar")
  expect shares(tab) == ["0 h", "14 h", "86 h", "0 h"]
  expect tab.texts(css(".waiting h3")).sorted()
    == ["Beaver pond", "Heron flats", "Schoolhouse bank", "Spring seep", "Trailhead ditch"]
  expect waiting(tab).has(
    "Beaver pond: Except to keep a promise, nothing new is started while a follow-up is short of hours."
  )
  set_hours(tab, "86")
  expect shares(tab) == ["0 h", "0 h", "86 h", "0 h"]

  reseeded = "Sycamore bar: Quarry Road culvert would reseed it, so that has to be treated first."
  set_hours(tab, "85")
  expect shares(tab) == ["0 h", "18 h", "46 h", "21 h"] and waiting(tab).has(reseeded)
  expect tab.texts(css(".waiting li:has(.promised) :is(h3, .what > p)")) == [
    "Sycamore bar",
    "Japanese knotweed · 90 m²",
    "Quarry Road culvert would reseed it, so that has to be treated first.",
    "Work in stages",
  ]
  expect promised_cards(tab) == ["Sycamore bar"]
  set_hours(tab, "100")
  tab.click("Set aside Quarry Road culvert")
  expect shares(tab) == ["0 h", "18 h", "46 h", "36 h"] and waiting(tab).has(reseeded)
}

test "a promised part gets its hours after the follow-ups, and before the other new starts" {
  tab = open_plan_with("64")
  tab.click("Work in stages at Quarry Road culvert")
  expect shares(tab) == ["0 h", "18 h", "46 h", "0 h"]
  expect new_starts(tab) == ["Beaver pond", "Trailhead ditch"]

  tab.click("Promise Quarry Road culvert")
  expect shares(tab) == ["0 h", "18 h", "46 h", "0 h"]
  expect in_job(tab, "Quarry Road culvert", ".work, p.muted")
    == ["New start · 46 h", "Japanese knotweed · 230 of 340 m²"]
  expect tab.texts(css(".waiting h3")) == ["Beaver pond", "Sycamore bar", "Trailhead ditch"]

  tab.click("Promise Trailhead ditch")
  expect shares(tab) == ["0 h", "18 h", "46 h", "0 h"]
  expect in_job(tab, "Trailhead ditch", ".work") == ["New start · 21 h"]
  expect in_job(tab, "Quarry Road culvert", ".work, p.muted")
    == ["New start · 25 h", "Japanese knotweed · 125 of 340 m²"]
}

test "a promise is printed, and its button isn't" {
  tab = open_plan()
  tab.click("Promise Beaver pond")
  for screen in ["Board", "Season plan"] {
    tab.set_printing(false)
    tab.click(screen)
    tab.set_printing(true)
    expect tab.is_visible("Promised")
  }

  expect not tab.is_visible("Take back the promise for Beaver pond")
}

test "two tabs' promises are both kept" {
  (tab, other) = (open_plan(), open_plan())
  tab.click("Promise Beaver pond")
  other.click("Promise Fern hollow")
  wait(1s)
  for it in [tab, other] { expect promised_rows(it) == ["Beaver pond", "Fern hollow"] }
}

test "a slide through the hours is undone in one step" {
  tab = open_plan()
  tab.click("Set aside Beaver pond")
  for hours in ["90", "100", "110"] { tab.type("Try more or fewer hours", hours) }
  expect tab.value("Hours available") == "110"
  tab.click("Undo")
  expect tab.value("Hours available") == "80" and tab.is_visible("Bring back Beaver pond")
}

test "undoing a change of hours leaves a promise that was taken back before it" {
  tab = open_plan_with("50")
  for verb in ["Promise", "Take back the promise for"] { tab.click("{verb} Trailhead ditch") }
  set_hours(tab, "60")
  tab.click("Undo")
  expect tab.value("Hours available") == "50" and promised_rows(tab).is_empty()
  expect shares(tab) == ["0 h", "18 h", "25 h", "7 h"]
}

test "undoing a change of hours leaves a season that was reopened before it" {
  tab = open_plan_with("50")
  close_season(tab, 2027)
  pick(tab, "Reopen the 2027 season")
  set_hours(tab, "60")
  tab.click("Undo")
  expect tab.value("Hours available") == "50" and tab.is_visible("Volunteer hours in 2027")
}

test "hours that are entered twice in a row are undone in one step" {
  tab = open_plan_with("50")
  set_hours(tab, "60")
  tab.click("Undo")
  expect tab.value("Hours available") == "80"
}

test "each new start shows what it commits the stewards to" {
  tab = open_plan()
  expect tab.texts(css(".starts h3")) == [
    "Beaver pond",
    "Trailhead ditch",
    "Quarry Road culvert if it were started",
    "Sycamore bar if it were started",
  ]
  expect tab.texts(css(".starts p")) == [
    "25 h now, then 17 h over 3 seasons, through 2030.",
    "21 h now, then 28 h over 7 seasons, through 2034.",
    "68 h now, then 63 h over 6 seasons, through 2033.",
    "18 h now, then 22 h over 7 seasons, through 2034. It will take longer until upstream is treated.",
  ]
  expect tab.texts(css(".starts > li:first-child .ahead li")) == ["13 2028", "2 2029", "2 2030"]
  tab.click("Open Old mill race")
  expect tab.texts(css(".work-ahead p")) == ["11 h over 7 seasons, through 2034."]
}

test "a start that's a part shows its commitment, and that it's assumed to be finished next season" {
  tab = open_plan()
  expect tab.count(css(".assumed")) == 0
  tab.click("Work in stages at Quarry Road culvert")
  quarry = ".starts > li:nth-child(2)"
  expect tab.texts(css("{quarry} :is(h3, p)")) == [
    "Quarry Road culvert",
    "16 h now, then 116 h over 7 seasons, through 2034. This assumes that it's finished in 2028, before it sets seed.",
  ]
  expect tab.texts(css("{quarry} .ahead li"))
    == ["60 2028", "30 2029", "15 2030", "8 2031", "1 2032", "1 2033", "1 2034"]
  expect tab.texts(css(".assumed"))
    == ["This assumes that Quarry Road culvert is finished in 2028, before it sets seed."]
}

test "the forecast names every patch that the plan leaves partly treated" {
  tab = open_plan()
  for name in ["Beaver pond", "Old mill race", "Trailhead ditch"] { log_part(tab, name, "10") }
  expect tab.count(css(".assumed")) == 0
  set_hours(tab, "0")
  expect tab.texts(css(".assumed")) == [
    "This assumes that Beaver pond, Old mill race and Trailhead ditch are finished in 2028, before they set seed.",
  ]
}

// The work under way after 2027 is the mill's 4, 2, 1, 1, 1, 1, 1, the hollow's 2 for seven
// seasons, the willow's 1 for two, the canoe launch's 1 for four, and in 2028 the footbridge's 1,
// the flats' 2 and the schoolhouse's 1.
test "the chart adds up every patch's hours in each season" {
  tab = open_plan()
  expect tab.texts(css(".chart b")) == ["64", "36", "14", "9", "6", "5", "5", "5"]
  expect tab.attribute(css(".chart li:nth-child(2)"), "aria-label")
    == "2028: 12 h under way, 24 h from new starts"
  expect tab.texts(css(".summary")) == [
    "This plan leaves 80 hours of follow-up, through 2034. The new starts account for 45 of them.",
  ]
}

test "the chart says which work under way will outlast it" {
  tab = open_plan()
  expect tab.texts(css(".caution"))
    == ["It will take longer at Canoe launch, until upstream is treated."]
  set_hours(tab, "150")
  expect tab.count(css(".caution")) == 0
}

test "the keyboard can find out how each season's hours divide" {
  tab = open_plan()
  tab.focus(css(".waiting li:last-child .buttons button:last-child"))

  // The first Tab scrolls up to the chart, and a scroll hides any tooltip.
  tab.press("tab")
  for (key, tip) in [
    ("tab", "2028: 12 h under way, 24 h from new starts"),
    ("shift+tab", "2027: 18 h under way, 46 h from new starts"),
  ] {
    wait(1s)
    tab.press(key)
    wait(1s)
    expect tab.texts(role(:tooltip)) == [tip]
  }
}

test "the bars are drawn to scale" {
  tab = open_plan()
  heights = [".chart .now .earlier", ".chart .now .new", ".chart li:nth-child(2) .new"].map(
    bar => tab.bounding_box(css(bar)).height
  )
  expect heights.map(height => (18.0 * height / heights[0]).round()) == [18.0, 46.0, 24.0]
  widths = ["follow_ups", "new_starts", "spare"].map(
    share => tab.bounding_box(css(".bar [data-share={share}]")).width
  )
  expect widths.map(width => (18.0 * width / widths[0]).round()) == [18.0, 46.0, 16.0]
}

test "a patch that is already seeding brings its species forward, and costs a season more" {
  tab = open_plan()
  enter_patch(tab, "Early bank", "Himalayan balsam", "200")
  tab.click("February")
  tab.click("Save patch")
  early = ".proposed li:has([aria-label='Open Early bank'])"
  expect tab.texts(css("{early} .calendar .seeding")) == ["F", "J", "A", "S", "O"]
  expect tab.texts(css("{early} .calendar .now")) == ["M"]
  expect tab.texts(css("{early} .calendar small")) == ["Seeding has begun: go soon"]
  expect tab.texts(css(".proposed h3"))[..4]
    == ["Beaver pond", "Footbridge bend", "Heron flats", "Early bank"]
  expect tab.texts(css(".starts p"))[1] == "8 h now, then 8 h over 4 seasons, through 2031."
}

test "a job says that it's too late once its patch's seeding is over" {
  (month, advice) = each(
    (Month.june, "Go before July"),
    (Month.july, "Seeding has begun: go soon"),
    (Month.october, "Seeding has begun: go soon"),
    (Month.november, "Too late for this season's seed"),
    (Month.december, "Too late for this season's seed"),
  )
  tab = open_plan()
  wait_until(month)
  expect tab.texts(css("li:has([aria-label='Open Beaver pond']) .calendar small")) == [advice]
}

test "a start that can never beat its seed says that it may take longer" {
  tab = open_plan()
  enter_patch(tab, "Early bank", "Himalayan balsam", "200")
  tab.click("January")
  tab.click("Save patch")
  expect tab.texts(css(".starts p"))[1]
    == "8 h now, then 8 h over 4 seasons, through 2031. It may take longer, since plants here or upstream seed from January, before any treatment."
}

test "a start waits for the inspection of a treated patch upstream" {
  tab = open_tab("/")
  for season in 2027..=2028 {
    log_visit(tab, "Beaver pond")
    close_season(tab, season)
  }

  tab.click("Season plan")
  set_hours(tab, "900")
  enter_patch(tab, "Sluice", "Himalayan balsam", "10")
  link(tab, "Gets water from", "Beaver pond")
  tab.click("Save patch")
  expect new_starts(tab).has("Sluice")
  tab.click("Set aside Beaver pond")
  expect tab.texts(css(".waiting .note")) == [
    "Beaver pond may have grown back, so that has to be inspected first.",
    "You set this aside for 2029.",
  ]
}

test "the work order and the waiting list show the whole plan" (drawn: List<Sketch>, hours: u8) {
  board = sketched_board(drawn, hours)
  (tab, plan, patches) = (open_board(board), plan_season(board), board.stream.patches)
  tab.click("Season plan")
  left_out = plan.waiting.map(it => it.job) + plan.set_aside
  for (list, jobs) in [(".proposed", plan.jobs), (".waiting", left_out)] {
    expect tab.texts(css("{list} h3")) == jobs.map(job => patches[job.at].name)
    expect tab.texts(css("{list} .work")) == jobs.map(job => "{job.work.label} · {job.hours} h")
    expect tab.texts(css("{list} li:has(.promised) h3"))
      == jobs
        .map(job => patches[job.at])
        .filter(it => it.is_promised(board.season))
        .map(it => it.name)
  }

  worked = patches
    .flat_map(it => it.history.visits)
    .filter(it => it.year == board.season)
    .sum(it => it.hours)
  follow_ups = plan.jobs.filter(job => job.work != :start).sum(job => job.hours)
  starts = plan.jobs.filter(job => job.work == :start).sum(job => job.hours)
  spare = max(0, board.hours - worked - follow_ups - starts)
  expect shares(tab) == [worked, follow_ups, starts, spare].map(it => "{it} h")

  due = survey(board).filter_map(it => it.due.map(work => it.hours_for(work, board.season)))
  expect tab.texts(css(".enough"))
    == ["{(worked + due.sum()).with_commas()} h would cover everything that's due."]

  notes = tab.texts(css(".waiting .note"))
  for place, left in plan.waiting {
    expect match left.hold {
      :too_long => notes[place] == "It doesn't fit in the {spare} h left."
      :follow_ups_first => notes[place].starts_with(
        if plan.jobs.any(job => job.work == :start and not job.is_promised) {
          "Except to keep a promise, nothing new is started"
        } else if starts > 0 {
          "Unless it's promised, nothing new is started"
        } else {
          "Nothing new is started"
        }
      )
      :upstream(above) => notes[place].starts_with("{patches[above].name} ")
    }
  }
}

test "the chart warns of just the patches whose work has no sure end" (
  drawn: List<Sketch>,
  hours: u8,
) {
  board = sketched_board(drawn, hours)
  tab = open_board(board)
  tab.click("Season plan")

  // The board's season is over by the page's clock, so its work is forecast for December.
  commitments = forecast(board, plan_season(board), :december).commitments
  expect tab.count(css(".caution"))
    == [commitments.any(it => it.is_open_ended), commitments.any(it => it.is_never_in_time)].count(
      it => it
    )
  for ahead in commitments.filter(it => not it.is_open_ended and not it.is_never_in_time) {
    expect tab.texts(css(".caution"))
      .all(it => not it.contains(board.stream.patches[ahead.at].name))
  }
}
