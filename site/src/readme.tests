// The worked example in README.md, step by step. Change the two together.
import test_tabs { css, open_tab }
import ./helpers { close_season, column, enter_patch, link, log_visit, on_card, set_hours, waiting }

with test_tabs

test "README.md's example runs as shown" {
  tab = open_tab("/")
  tab.click("Start your own board")
  tab.type("Name", "Mill Brook")
  tab.type("Volunteer hours", "24")
  tab.click("Start board")

  enter_patch(tab, "Ford", "Himalayan balsam", "500")
  tab.click("Save patch")

  enter_patch(tab, "Meadow", "Himalayan balsam", "200")
  link(tab, "Gets water from", "Ford")
  tab.click("Save patch")
  expect on_card(tab, "Meadow", ".seed") == ["Resupplied by Ford"]

  tab.click("Season plan")
  work_order = css(".proposed :is(h3, .work)")
  expect tab.texts(work_order) == ["Ford", "New start · 20 h"]
  expect tab.texts(css(".starts p"))[0] == "20 h now, then 12 h over 3 seasons, through 2030."
  expect waiting(tab) == ["Meadow: It doesn't fit in the 4 h left."]

  set_hours(tab, "28")
  expect tab.texts(work_order) == ["Ford", "New start · 20 h", "Meadow", "New start · 8 h"]

  for name in ["Ford", "Meadow"] { log_visit(tab, name) }
  tab.click("Board")
  expect column(tab, "treated") == ["Ford", "Meadow"]

  close_season(tab, 2027)
  tab.click("Season plan")
  expect tab.texts(work_order) == ["Ford", "Re-treat · 10 h", "Meadow", "Re-treat · 4 h"]
}
