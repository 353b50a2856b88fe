import test_tabs { css }
import ../helpers { log_visit, open_plan, set_hours, shares }

with test_tabs

test "more hours bring in more starts, and too few stop them all" {
  tab = open_plan()
  set_hours(tab, "150")
  expect shares(tab) == ["0 h", "18 h", "132 h", "0 h"] and tab.count(css(".waiting")) == 0
  set_hours(tab, "10")
  expect shares(tab) == ["0 h", "10 h", "0 h", "0 h"]
  expect tab.is_visible("Nothing new is started while a follow-up is short of hours.")
  set_hours(tab, "0")
  expect tab.is_visible("No job can be proposed. Each one's reason is below.")
}

test "hours that make no sense aren't taken" {
  tab = open_plan()
  for hours in ["-5", "lots", "", "1000000"] {
    set_hours(tab, hours)
    expect shares(tab) == ["0 h", "18 h", "46 h", "16 h"]
  }
}

test "work that's logged uses up hours, even when it runs over" {
  tab = open_plan()
  log_visit(tab, "Beaver pond")
  expect shares(tab) == ["25 h", "18 h", "21 h", "16 h"]
  tab.click("Log a visit to Trailhead ditch")
  tab.type("Hours spent", "60")
  tab.click("Save visit")
  expect shares(tab) == ["85 h", "0 h", "0 h", "0 h"]
  expect tab.is_visible(
    "The visits that are logged took 5 h more than the season has, so nothing more is proposed."
  )
}

test "the hours that would cover everything that's due include what's set aside" {
  tab = open_plan()
  tab.click("Set aside Quarry Road culvert")
  expect tab.texts(css(".enough")) == ["150 h would cover everything that's due."]
}
