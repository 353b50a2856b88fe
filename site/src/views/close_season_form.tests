import test_tabs { css, open_tab, wait }
import ../helpers { close_season, column, log_visit, log_visit_in, on_card, start_own_board }

with test_tabs

test "closing a season warns of the runs that it will break, and then breaks them" {
  tab = open_tab("/")
  log_visit_in(tab, "Footbridge bend", "April")
  tab.click("Close 2027 season")
  expect tab.texts(css(".unfinished .loss")) == ["Canoe launch loses its run of 2 empty seasons."]
  expect tab.count(css(".unfinished li")) == 11
  tab.type("Volunteer hours in 2028", "95")
  tab.click("Start 2028")
  expect on_card(tab, "Canoe launch", ".run") == ["0 of 3 empty seasons"]
  expect on_card(tab, "Footbridge bend", ".run") == ["2 of 2 empty seasons"]
  expect column(tab, "cleared") == ["Heron flats", "Schoolhouse bank"]

  // Its follow-up was missed, so it seeded in 2027 and will again in 2028.
  expect on_card(tab, "Old mill race", ".facts li") == ["Buried seed may last to 2035"]
  tab.click("Season plan")
  expect tab.value("Hours available") == "95"
}

test "a season isn't closed twice from two tabs" {
  tab = open_tab("/")
  tab.click("Close 2027 season")
  close_season(open_tab("/"), 2027)
  wait(1s)
  expect tab.count(css("dialog")) == 0 and tab.is_visible("Close 2028 season")
}

test "a patch goes from found to cleared in the seasons that its forecast gave" {
  tab = open_tab("/")
  for season in 2027..=2030 {
    expect not tab.is_visible("Mark Beaver pond cleared")
    if season <= 2028 {
      log_visit(tab, "Beaver pond")
    } else {
      log_visit_in(tab, "Beaver pond", "April")
    }

    close_season(tab, season)
  }

  tab.click("Mark Beaver pond cleared")
  tab.click("Open Beaver pond")
  expect tab.texts(css(".log p > span")) == [
    "Apr: Inspected, and found none · 2 h",
    "Apr: Inspected, and found none · 2 h",
    "Jan: Treated the plants · 13 h",
    "Mar: Treated the plants · 25 h",
  ]
  expect column(tab, "cleared").has("Beaver pond")
}

test "the form says what closing costs each patch that's still due, with lost runs first" {
  tab = open_tab("/")
  tab.click("Close 2027 season")
  expect tab.is_visible(
    "Work is still due at 12 patches. If any was done, cancel and log it first."
  )
  expect tab.texts(css(".unfinished li")) == [
    "Footbridge bend loses its run of 1 empty season.",
    "Canoe launch loses its run of 2 empty seasons.",
    "Beaver pond is taken to have set seed.",
    "Spring seep misses a check.",
    "Old mill race is taken to have set seed.",
    "Quarry Road culvert is taken to have set seed.",
    "Sycamore bar is taken to have set seed.",
    "Heron flats misses a check.",
    "Trailhead ditch is taken to have set seed.",
    "Fern hollow is taken to have set seed.",
    "Schoolhouse bank misses a check.",
    "Willow oxbow misses a check.",
  ]
}

test "the calendar's last season can't be closed, even with nothing due" {
  tab = open_tab("/")
  start_own_board(tab, season: "2999")
  tab.click("Close 2999 season")
  expect tab.is_visible("Every visit that was due has been made.")
  tab.click("Start 3000")
  expect tab.texts(css("dialog [role=alert]")) == ["The calendar doesn't go that far."]
}
