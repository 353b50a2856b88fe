import test_tabs { css, open_tab }
import ../example { example_board }
import ../helpers {
  close_season, enter_patch, link, log_visit, new_starts, open_plan, save_from_another_tab,
  set_hours, shares, wait_until,
}
import ../rules/months { span }
import ../rules/species { Species }

with test_tabs

test "inspections and spot checks say when to look, by their own species' months" {
  tab = open_plan()
  expect tab.texts(css(".proposed li:has([aria-label='Open Canoe launch']) .look"))
    == ["Look in Apr–Oct"]

  var board = example_board(2027)
  board.save_species(1, Species { ..board.species[0], growing: [:may, :june, :september] })
  board.save_species(2, Species { ..board.species[1], growing: Month.all })
  save_from_another_tab(tab, board)
  expect shares(tab) == ["0 h", "18 h", "46 h", "16 h"]
  expect tab.texts(css("li:has(> .what .look) h3, .look")).chunks(2).map(row => row.join(": ")) == [
    "Spring seep: Look in any month",
    "Footbridge bend: Look in May–Jun, Sep",
    "Heron flats: Look in May–Jun, Sep",
    "Schoolhouse bank: Look in Apr–Oct",
    "Willow oxbow: Look in Apr–Oct",
    "Canoe launch: Look in Apr–Oct",
  ]
}

test "setting a start aside frees its hours for the next" {
  tab = open_plan(hours: "104")
  expect new_starts(tab) == ["Beaver pond", "Trailhead ditch"]
  tab.click("Set aside Beaver pond")
  expect new_starts(tab) == ["Quarry Road culvert", "Sycamore bar"]
  tab.click("Bring back Beaver pond")
  expect new_starts(tab) == ["Beaver pond", "Trailhead ditch"]
}

test "a start waits for the inspection of a treated patch upstream" {
  tab = open_tab("/")
  for season in 2027..=2028 {
    log_visit(tab, "Beaver pond")
    close_season(tab, season)
  }

  tab.click("Season plan")
  set_hours(tab, "900")
  enter_patch(tab, "Sluice", "Himalayan balsam", "10")
  link(tab, "Gets water from", "Beaver pond")
  tab.click("Save patch")
  expect new_starts(tab).has("Sluice")
  tab.click("Set aside Beaver pond")
  expect tab.texts(css(".waiting .note")) == [
    "Beaver pond may have grown back, so that has to be inspected first.",
    "You set this aside for 2029.",
  ]
}

test "a patch that is already seeding brings its species forward, and costs a season more" {
  tab = open_plan()
  enter_patch(tab, "Early bank", "Himalayan balsam", "200")
  tab.click("February")
  tab.click("Save patch")
  early = ".proposed li:has([aria-label='Open Early bank'])"
  expect tab.texts(css("{early} .calendar .seeding")) == ["F", "J", "A", "S", "O"]
  expect tab.texts(css("{early} .calendar .now")) == ["M"]
  expect tab.texts(css("{early} .calendar small")) == ["Seeding has begun: go soon"]
  expect tab.texts(css(".proposed h3"))[..4]
    == ["Beaver pond", "Footbridge bend", "Heron flats", "Early bank"]
  expect tab.texts(css(".starts p"))[1] == "8 h now, then 8 h over 4 seasons, through 2031."
}

test "a job says that it's too late once its patch's seeding is over" {
  (month, advice) = each(
    (Month.june, "Go before July"),
    (Month.july, "Seeding has begun: go soon"),
    (Month.october, "Seeding has begun: go soon"),
    (Month.november, "Too late for this season's seed"),
    (Month.december, "Too late for this season's seed"),
  )
  tab = open_plan()
  wait_until(month)
  expect tab.texts(css("li:has([aria-label='Open Beaver pond']) .calendar small")) == [advice]
}

test "for any seeding months, the crew is sent just while some of the year's seed can be stopped" {
  for bits in 1..4096 {
    seeding: Seeding = Month.all.filter(month => (bits >> Int(month)) % 2 == 1)
    for month in Month.all {
      said = when_to_go(seeding, month)
      to_come = span(month, :december).filter(later => seeding.has(later))
      expect (said == "Too late for this season's seed") == to_come.is_empty()
      next = to_come.first() else continue
      expect said
        == if has_seeded_by(seeding, month) {
          "Seeding has begun: go soon"
        } else {
          "Go before {next.label}"
        }
    }
  }
}

test "proposed, waiting and set-aside rows each have their own note and buttons" {
  tab = open_plan()
  tab.click("Set aside Trailhead ditch")
  [proposed, held, aside] = ["Beaver pond", "Quarry Road culvert", "Trailhead ditch"].map(
    name => tab.texts(css("li:has([aria-label='Open {name}']) :is(.place, .note, button.small)"))
  ) else panic("there are three")
  expect proposed
    == ["3", "Protects Footbridge bend and Heron flats.", "Log visit", "Promise", "Set aside"]
  expect held == ["It doesn't fit in the 37 h left.", "Work in stages", "Promise", "Set aside"]
  expect aside == ["You set this aside for 2027.", "Work in stages", "Promise", "Bring back"]
}
