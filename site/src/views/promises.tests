// Promising a job, as the plan and the cards show it.
import test_tabs { BrowserTab, css, wait }
import ../helpers {
  carry_to_another_browser, close_season, edit_patch, in_job, log_part, log_visit, new_starts,
  on_card, open_plan, pick, promised_rows, set_hours, shares, waiting,
}

with test_tabs

fn promised_cards(tab: BrowserTab) -> List<Text> {
  tab.click("Board")
  names = tab.texts(css(".patch:has(.promised) h3"))
  tab.click("Season plan")
  names
}

test "a promised job comes first for hours, until the promise is taken back or undone" {
  tab = open_plan(hours: "50")
  expect shares(tab) == ["0 h", "18 h", "25 h", "7 h"]
  expect tab.texts(css(".waiting h3")).has("Trailhead ditch")
  expect tab.texts(css(".buttons button")).count(it => it == "Promise") == 12
  tab.click("Promise Trailhead ditch")
  expect shares(tab) == ["0 h", "18 h", "21 h", "11 h"]
  expect in_job(tab, "Trailhead ditch", ".work, .promised, .buttons button")
    == ["New start · 21 h", "Promised", "Log visit", "Take back", "Set aside"]
  expect tab.texts(css(".proposed h3"))[7..] == ["Trailhead ditch", "Fern hollow"]
  expect waiting(tab).has("Beaver pond: It doesn't fit in the 11 h left.")
  expect tab.texts(css(".starts h3"))[..2] == ["Trailhead ditch", "Beaver pond if it were started"]
  tab.click("Board")
  expect tab.texts(css(".promised")) == ["Promised"]
  expect on_card(tab, "Trailhead ditch", ":is(.promised, .planned)")
    == ["Promised", "New start · 21 h"]
  tab.click("Season plan")

  tab.click(each("Take back the promise for Trailhead ditch", "Undo"))
  expect shares(tab) == ["0 h", "18 h", "25 h", "7 h"]
  expect promised_rows(tab).is_empty() and promised_cards(tab).is_empty()
}

test "promised starts take hours from follow-ups, and a backup keeps the promises" {
  tab = open_plan(hours: "50")
  for name in ["Trailhead ditch", "Beaver pond"] { tab.click("Promise {name}") }
  other = carry_to_another_browser(tab)
  tab.reload()
  for it in [tab, other] {
    it.click("Season plan")
    expect shares(it) == ["0 h", "4 h", "46 h", "0 h"]
    expect it.texts(css(".proposed li:not([data-work=start]) h3"))
      == ["Spring seep", "Footbridge bend", "Willow oxbow", "Canoe launch"]
    expect it.texts(css(".waiting li:not([data-work=start]) h3"))
      == ["Old mill race", "Fern hollow", "Heron flats", "Schoolhouse bank"]
    expect promised_rows(it) == ["Beaver pond", "Trailhead ditch"]
  }
}

test "the starts that aren't promised still wait while a follow-up is short of hours" {
  tab = open_plan()
  tab.click("Promise Quarry Road culvert")
  expect in_job(tab, "Quarry Road culvert", ".work") == ["New start · 68 h"]
  expect shares(tab) == ["0 h", "12 h", "68 h", "0 h"]
  short = "Unless it's promised, nothing new is started while a follow-up is short of hours."
  expect waiting(tab) == [
    "Fern hollow: It doesn't fit in the 0 h left.",
    "Heron flats: It doesn't fit in the 0 h left.",
    "Beaver pond: {short}",
    "Sycamore bar: {short}",
    "Trailhead ditch: {short}",
  ]
}

test "a promised follow-up goes ahead of the inspections" {
  tab = open_plan(hours: "8")
  expect tab.texts(css(".waiting h3")).has("Old mill race")
  tab.click("Promise Old mill race")
  expect tab.texts(css(".proposed :is(h3, .work)"))
    == ["Old mill race", "Re-treat · 7 h", "Footbridge bend", "Inspection · 1 h"]
}

test "promised starts stay in the plan once another start's part is logged" {
  tab = open_plan()
  tab.click("Work in stages at Quarry Road culvert")
  for name in ["Beaver pond", "Trailhead ditch"] { tab.click("Promise {name}") }
  expect shares(tab) == ["0 h", "18 h", "62 h", "0 h"]
  log_part(tab, "Quarry Road culvert", "80", hours: "16")
  expect new_starts(tab) == ["Beaver pond", "Trailhead ditch"]
  expect shares(tab) == ["16 h", "18 h", "46 h", "0 h"]
  expect tab.texts(css(".waiting :is(h3, .work)"))[..2]
    == ["Quarry Road culvert", "Carry on · 52 h"]
}

test "a promise lasts through parts and edits, and is shown just while a job is due" {
  tab = open_plan(hours: "30")
  tab.click("Promise Beaver pond")
  expect shares(tab) == ["0 h", "5 h", "25 h", "0 h"]
  log_part(tab, "Beaver pond", "150", hours: "6")
  edit_patch(tab, "Beaver pond")
  tab.type("Notes", "The grant pays for this.")
  for button in ["Save patch", "Close"] { tab.click(button) }
  expect in_job(tab, "Beaver pond", ".work, .promised") == ["Carry on · 19 h", "Promised"]
  expect shares(tab) == ["6 h", "24 h", "0 h", "0 h"] and promised_cards(tab) == ["Beaver pond"]

  log_visit(tab, "Beaver pond")
  expect promised_cards(tab).is_empty()
  for button in ["Board", "Open Beaver pond"] { tab.click(button) }
  tab.click(css(".log li:first-child p:last-child button"))
  expect on_card(tab, "Beaver pond", ":is(.covered, .promised)")
    == ["150 of 620 m² treated", "Promised"]
}

test "promising a patch brings it back, and setting it aside takes the promise back" {
  tab = open_plan(hours: "50")
  for verb in ["Set aside", "Promise"] { tab.click("{verb} Trailhead ditch") }
  expect shares(tab) == ["0 h", "18 h", "21 h", "11 h"]
  for verb in ["Set aside", "Bring back"] {
    tab.click("{verb} Trailhead ditch")
    expect shares(tab) == ["0 h", "18 h", "25 h", "7 h"] and promised_rows(tab).is_empty()
  }
}

test "a promise is for one season, and is there again if that's reopened" {
  tab = open_plan(hours: "50")
  tab.click("Promise Trailhead ditch")
  close_season(tab, 2027)
  expect promised_rows(tab).is_empty() and promised_cards(tab).is_empty()
  pick(tab, "Reopen the 2027 season")
  expect promised_rows(tab) == ["Trailhead ditch"] and promised_cards(tab) == ["Trailhead ditch"]
  expect shares(tab) == ["0 h", "18 h", "21 h", "11 h"]
}

test "a promised start comes with its work upstream, ahead of the starts that nobody promised" {
  tab = open_plan(hours: "130")
  for name in ["Trailhead ditch", "Sycamore bar"] { tab.click("Promise {name}") }
  expect shares(tab) == ["0 h", "18 h", "107 h", "5 h"]
  expect waiting(tab) == ["Beaver pond: It doesn't fit in the 5 h left."]
  expect new_starts(tab) == ["Quarry Road culvert", "Sycamore bar", "Trailhead ditch"]
  expect promised_rows(tab) == ["Sycamore bar", "Trailhead ditch"]
  expect promised_cards(tab) == ["Sycamore bar", "Trailhead ditch"]
}

test "a promise's work upstream goes ahead of follow-ups, but only if all of it can be done" {
  tab = open_plan(hours: "100")
  tab.click("Promise Sycamore bar")
  expect shares(tab) == ["0 h", "14 h", "86 h", "0 h"]
  expect tab.texts(css(".waiting h3")).sorted()
    == ["Beaver pond", "Heron flats", "Schoolhouse bank", "Spring seep", "Trailhead ditch"]
  expect waiting(tab).has(
    "Beaver pond: Except to keep a promise, nothing new is started while a follow-up is short of hours."
  )
  set_hours(tab, "86")
  expect shares(tab) == ["0 h", "0 h", "86 h", "0 h"]

  reseeded = "Sycamore bar: Quarry Road culvert would reseed it, so that has to be treated first."
  set_hours(tab, "85")
  expect shares(tab) == ["0 h", "18 h", "46 h", "21 h"] and waiting(tab).has(reseeded)
  expect tab.texts(css(".waiting li:has(.promised) :is(h3, .what > p)")) == [
    "Sycamore bar",
    "Japanese knotweed · 90 m²",
    "Quarry Road culvert would reseed it, so that has to be treated first.",
    "Work in stages",
  ]
  expect promised_cards(tab) == ["Sycamore bar"]
  set_hours(tab, "100")
  tab.click("Set aside Quarry Road culvert")
  expect shares(tab) == ["0 h", "18 h", "46 h", "36 h"] and waiting(tab).has(reseeded)
}

test "a promised part gets its hours after the follow-ups, and before the other new starts" {
  tab = open_plan(hours: "64")
  tab.click("Work in stages at Quarry Road culvert")
  expect shares(tab) == ["0 h", "18 h", "46 h", "0 h"]
  expect new_starts(tab) == ["Beaver pond", "Trailhead ditch"]

  tab.click("Promise Quarry Road culvert")
  expect shares(tab) == ["0 h", "18 h", "46 h", "0 h"]
  expect in_job(tab, "Quarry Road culvert", ".work, p.muted")
    == ["New start · 46 h", "Japanese knotweed · 230 of 340 m²"]
  expect tab.texts(css(".waiting h3")) == ["Beaver pond", "Sycamore bar", "Trailhead ditch"]

  tab.click("Promise Trailhead ditch")
  expect shares(tab) == ["0 h", "18 h", "46 h", "0 h"]
  expect in_job(tab, "Trailhead ditch", ".work") == ["New start · 21 h"]
  expect in_job(tab, "Quarry Road culvert", ".work, p.muted")
    == ["New start · 25 h", "Japanese knotweed · 125 of 340 m²"]
}

test "a promise is printed, and its button isn't" {
  tab = open_plan()
  tab.click("Promise Beaver pond")
  for screen in ["Board", "Season plan"] {
    tab.set_printing(false)
    tab.click(screen)
    tab.set_printing(true)
    expect tab.is_visible("Promised")
  }

  expect not tab.is_visible("Take back the promise for Beaver pond")
}

test "two tabs' promises are both kept" {
  (tab, other) = (open_plan(), open_plan())
  tab.click("Promise Beaver pond")
  other.click("Promise Fern hollow")
  wait(1s)
  for it in [tab, other] { expect promised_rows(it) == ["Beaver pond", "Fern hollow"] }
}

test "a start that's worked in parts still holds up the promise below it" {
  tab = open_plan(hours: "50")
  for button in ["Work in stages at Quarry Road culvert", "Promise Sycamore bar"] {
    tab.click(button)
  }

  expect shares(tab) == ["0 h", "18 h", "32 h", "0 h"]
  expect in_job(tab, "Beaver pond", ".work") == ["New start · 25 h"]
  expect in_job(tab, "Quarry Road culvert", ".work, p.muted")
    == ["New start · 7 h", "Japanese knotweed · 35 of 340 m²"]
  expect waiting(tab) == [
    "Sycamore bar: Quarry Road culvert would reseed it, so that has to be treated first.",
    "Trailhead ditch: It doesn't fit in the 0 h left.",
  ]
}

test "a promised part is logged, and carried on next season with no promise" {
  tab = open_plan(hours: "64")
  for verb in ["Work in stages at", "Promise"] { tab.click("{verb} Quarry Road culvert") }
  expect tab.texts(css(".starts > li:first-child :is(h3, p)")) == [
    "Quarry Road culvert",
    "46 h now, then 89 h over 7 seasons, through 2034. This assumes that it's finished in 2028, before it sets seed.",
  ]

  log_visit(tab, "Quarry Road culvert")
  expect shares(tab) == ["46 h", "18 h", "0 h", "0 h"]
  expect tab.texts(css(".waiting :is(h3, .work)"))[..2]
    == ["Quarry Road culvert", "Carry on · 22 h"]

  close_season(tab, 2027)
  expect shares(tab) == ["0 h", "64 h", "0 h", "0 h"] and promised_rows(tab).is_empty()
  expect in_job(tab, "Quarry Road culvert", ".work, p.muted")
    == ["Carry on · 36 h", "Japanese knotweed · 295 of 340 m²"]
}
