import test_tabs { css, role, wait }
import ../helpers { enter_patch, log_part, open_board, open_plan, set_hours }
import ../rules/forecast { forecast }
import ../rules/helpers as sketches { Sketch, sketched_board }
import ../rules/plan { plan_season }

with test_tabs

test "each new start shows what it commits the stewards to" {
  tab = open_plan()
  expect tab.texts(css(".starts h3")) == [
    "Beaver pond",
    "Trailhead ditch",
    "Quarry Road culvert if it were started",
    "Sycamore bar if it were started",
  ]
  expect tab.texts(css(".starts p")) == [
    "25 h now, then 17 h over 3 seasons, through 2030.",
    "21 h now, then 28 h over 7 seasons, through 2034.",
    "68 h now, then 63 h over 6 seasons, through 2033.",
    "18 h now, then 22 h over 7 seasons, through 2034. It will take longer until upstream is treated.",
  ]
  expect tab.texts(css(".starts > li:first-child .ahead li")) == ["13 2028", "2 2029", "2 2030"]
  tab.click("Open Old mill race")
  expect tab.texts(css(".work-ahead p")) == ["11 h over 7 seasons, through 2034."]
}

test "a start that's a part shows its commitment, and that it's assumed to be finished next season" {
  tab = open_plan()
  expect tab.count(css(".assumed")) == 0
  tab.click("Work in stages at Quarry Road culvert")
  quarry = ".starts > li:nth-child(2)"
  expect tab.texts(css("{quarry} :is(h3, p)")) == [
    "Quarry Road culvert",
    "16 h now, then 116 h over 7 seasons, through 2034. This assumes that it's finished in 2028, before it sets seed.",
  ]
  expect tab.texts(css("{quarry} .ahead li"))
    == ["60 2028", "30 2029", "15 2030", "8 2031", "1 2032", "1 2033", "1 2034"]
  expect tab.texts(css(".assumed"))
    == ["This assumes that Quarry Road culvert is finished in 2028, before it sets seed."]
}

test "a start that can never beat its seed says that it may take longer" {
  tab = open_plan()
  enter_patch(tab, "Early bank", "Himalayan balsam", "200")
  tab.click("January")
  tab.click("Save patch")
  expect tab.texts(css(".starts p"))[1]
    == "8 h now, then 8 h over 4 seasons, through 2031. It may take longer, since plants here or upstream seed from January, before any treatment."
}

test "the forecast names every patch that the plan leaves partly treated" {
  tab = open_plan()
  for name in ["Beaver pond", "Old mill race", "Trailhead ditch"] { log_part(tab, name, "10") }
  expect tab.count(css(".assumed")) == 0
  set_hours(tab, "0")
  expect tab.texts(css(".assumed")) == [
    "This assumes that Beaver pond, Old mill race and Trailhead ditch are finished in 2028, before they set seed.",
  ]
}

// The work under way after 2027 is the mill's 4, 2, 1, 1, 1, 1, 1, the hollow's 2 for seven
// seasons, the willow's 1 for two, the canoe launch's 1 for four, and in 2028 the footbridge's 1,
// the flats' 2 and the schoolhouse's 1.
test "the chart adds up every patch's hours in each season" {
  tab = open_plan()
  expect tab.texts(css(".chart b")) == ["64", "36", "14", "9", "6", "5", "5", "5"]
  expect tab.attribute(css(".chart li:nth-child(2)"), "aria-label")
    == "2028: 12 h under way, 24 h from new starts"
  expect tab.texts(css(".summary")) == [
    "This plan leaves 80 hours of follow-up, through 2034. The new starts account for 45 of them.",
  ]
}

test "the chart says which work under way will outlast it" {
  tab = open_plan()
  expect tab.texts(css(".caution"))
    == ["It will take longer at Canoe launch, until upstream is treated."]
  set_hours(tab, "150")
  expect tab.count(css(".caution")) == 0
}

test "the chart warns of just the patches whose work has no sure end" (
  drawn: List<Sketch>,
  hours: u8,
) {
  board = sketched_board(drawn, hours)
  tab = open_board(board)
  tab.click("Season plan")

  // The board's season is over by the page's clock, so its work is forecast for December.
  commitments = forecast(board, plan_season(board), :december).commitments
  expect tab.count(css(".caution"))
    == [commitments.any(it => it.is_open_ended), commitments.any(it => it.is_never_in_time)].count(
      it => it
    )
  for ahead in commitments.filter(it => not it.is_open_ended and not it.is_never_in_time) {
    expect tab.texts(css(".caution"))
      .all(it => not it.contains(board.stream.patches[ahead.at].name))
  }
}

test "the keyboard can find out how each season's hours divide" {
  tab = open_plan()
  tab.focus(css(".waiting li:last-child .buttons button:last-child"))

  // The first Tab scrolls up to the chart, and a scroll hides any tooltip.
  tab.press("tab")
  for (key, tip) in [
    ("tab", "2028: 12 h under way, 24 h from new starts"),
    ("shift+tab", "2027: 18 h under way, 46 h from new starts"),
  ] {
    wait(1s)
    tab.press(key)
    wait(1s)
    expect tab.texts(role(:tooltip)) == [tip]
  }
}

test "the bars are drawn to scale" {
  tab = open_plan()
  heights = [".chart .now .earlier", ".chart .now .new", ".chart li:nth-child(2) .new"].map(
    bar => tab.bounding_box(css(bar)).height
  )
  expect heights.map(height => (18.0 * height / heights[0]).round()) == [18.0, 46.0, 24.0]
  widths = ["follow_ups", "new_starts", "unplanned"].map(
    share => tab.bounding_box(css(".bar [data-share={share}]")).width
  )
  expect widths.map(width => (18.0 * width / widths[0]).round()) == [18.0, 46.0, 16.0]
}
