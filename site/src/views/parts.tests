// Working in parts, as the plan and the cards show it.
import test_tabs { BrowserTab, css }
import ../helpers {
  carry_to_another_browser, close_season, edit_patch, enter_patch, in_job, log_part, new_starts,
  on_card, open_plan, saved_board, set_hours, shares, start_own_board,
}

with test_tabs

fn marked(tab: BrowserTab) -> List<Text> {
  saved_board(tab).stream.patches.filter(it => it.allows_parts).map(it => it.name)
}

test "a patch that has had parts is carried on, over the ground that's left" {
  tab = open_plan()
  log_part(tab, "Beaver pond", "150", hours: "6")
  expect in_job(tab, "Beaver pond", ".work, .done")
    == ["Carry on · 19 h", "Start after the 150 m² done so far."]
  expect shares(tab) == ["6 h", "37 h", "21 h", "16 h"]
  log_part(tab, "Beaver pond", "300", hours: "12")
  expect in_job(tab, "Beaver pond", ".work") == ["Carry on · 7 h"]

  match each("a third part", "one part fewer", "a smaller patch") {
    "a third part" => {
      log_part(tab, "Beaver pond", "169")
      expect in_job(tab, "Beaver pond", ".work") == ["Carry on · 1 h"]
    }
    "one part fewer" => {
      tab.click("Open Beaver pond")
      tab.click(css(".log li:first-child p:first-child button"))
      expect in_job(tab, "Beaver pond", ".work") == ["Carry on · 13 h"]
    }
    else => {
      edit_patch(tab, "Beaver pond")
      tab.type("Size in m²", "400")
      tab.click("Save patch")
      expect in_job(tab, "Beaver pond", ".work") == ["Carry on · 1 h"]
    }
  }
}

test "a patch that has been treated before is re-treated after a part" {
  tab = open_plan()
  log_part(tab, "Old mill race", "200")
  expect in_job(tab, "Old mill race", ".work") == ["Re-treat · 4 h"]
}

test "a mark is made beside a waiting treatment, and lasts until the form takes it off" {
  tab = open_plan()
  expect tab.texts(css(".parts-mark")) == ["Work in stages", "Work in stages"]
  tab.click("Work in stages at Sycamore bar")
  expect tab.texts(css(".parts-mark")) == ["Work in stages", "It's marked to be worked in stages."]
  tab.click("Undo")
  expect marked(tab).is_empty()
  tab.click("Redo")
  close_season(tab, 2027)
  tab.reload()
  expect marked(tab) == ["Sycamore bar"]

  edit_patch(tab, "Sycamore bar")
  expect tab.is_checked("Work in stages")
  for button in ["Work in stages", "Save patch"] { tab.click(button) }
  expect marked(tab).is_empty()
}

test "a new patch can be marked on its form, and a waiting inspection offers no mark" {
  tab = open_plan()
  enter_patch(tab, "Long bank", "Himalayan balsam", "3000")
  for button in ["Work in stages", "Save patch"] { tab.click(button) }
  expect marked(tab) == ["Long bank"]
  set_hours(tab, "0")
  expect (tab.count(css(".waiting li")), tab.count(css(".parts-mark"))) == (13, 7)
}

test "a marked treatment gets the hours that are left, unless it waits for another reason" {
  tab = open_plan()
  tab.click("Work in stages at Sycamore bar")
  expect shares(tab) == ["0 h", "18 h", "46 h", "16 h"]
  tab.click("Work in stages at Quarry Road culvert")
  other = carry_to_another_browser(tab)
  expect on_card(other, "Quarry Road culvert", ".planned") == ["New start · 16 h for 80 m²"]
  other.click("Season plan")
  for it in [tab, other] {
    expect in_job(it, "Quarry Road culvert", ".work, p")
      == ["New start · 16 h", "Japanese knotweed · 80 of 340 m²", "The rest will still set seed"]
    expect shares(it) == ["0 h", "18 h", "62 h", "0 h"]
    expect it.texts(css(".waiting h3, .waiting .note"))
      == ["Sycamore bar", "Quarry Road culvert would reseed it, so that has to be treated first."]
    expect it.texts(css(".enough")) == ["150 h would cover everything that's due."]
  }
}

test "whole jobs get hours before a part does" {
  tab = open_plan()
  tab.click("Work in stages at Quarry Road culvert")
  set_hours(tab, "110")
  expect in_job(tab, "Quarry Road culvert", ".work, p.muted")
    == ["New start · 46 h", "Japanese knotweed · 230 of 340 m²"]
  expect new_starts(tab).has("Trailhead ditch")
  set_hours(tab, "111")
  expect in_job(tab, "Quarry Road culvert", ".work, p.muted")
    == ["New start · 68 h", "Japanese knotweed · 340 m²"]
  expect tab.count(css(".partial")) == 0
  expect tab.texts(css(".waiting h3")) == ["Sycamore bar", "Trailhead ditch"]
}

test "a part's row logs that part, with its hours" {
  tab = open_plan()
  tab.click("Work in stages at Quarry Road culvert")
  tab.click("Log a visit to Quarry Road culvert")
  expect tab.is_checked("Treated part of it")
  expect (tab.value("Area treated in m²"), tab.value("Hours spent")) == ("80", "16")
  tab.click("Treated the plants")
  expect tab.value("Hours spent") == "68"
  for button in ["Treated part of it", "Save visit"] { tab.click(button) }
  expect shares(tab)[0] == "16 h"
  tab.click("Board")
  expect on_card(tab, "Quarry Road culvert", ".covered") == ["80 of 340 m² treated"]
}

test "a lone patch's row says why it's proposed, before a part and after" {
  tab = open_plan()
  start_own_board(tab)
  enter_patch(tab, "Ford", "Himalayan balsam", "500")
  tab.click("Save patch")
  expect in_job(tab, "Ford", ".work, .note")
    == ["New start · 20 h", "Nothing upstream is left untreated."]
  log_part(tab, "Ford", "200")
  expect shares(tab) == ["8 h", "12 h", "0 h", "80 h"]
  expect in_job(tab, "Ford", ".work, .note")
    == ["Carry on · 12 h", "It sets seed until it's finished."]
}
