import test_tabs { css }
import ../helpers { open_board, open_plan, shares }
import ../rules/helpers as sketches { Sketch, sketched_board }
import ../rules/plan { plan_season }
import ../rules/survey { survey }

with test_tabs

test "the example's 80 hours go to follow-ups and then to the starts that fit" {
  tab = open_plan()
  expect shares(tab) == ["0 h", "18 h", "46 h", "16 h"]
  expect tab.texts(css(".enough")) == ["150 h would cover everything that's due."]
  expect tab.texts(css(".proposed h3, .proposed .work")).chunks(2).map(row => row.join(": ")) == [
    "Spring seep: Spot check · 1 h",
    "Old mill race: Re-treat · 7 h",
    "Beaver pond: New start · 25 h",
    "Footbridge bend: Inspection · 1 h",
    "Heron flats: Spot check · 2 h",
    "Schoolhouse bank: Spot check · 1 h",
    "Willow oxbow: Inspection · 1 h",
    "Canoe launch: Inspection · 1 h",
    "Trailhead ditch: New start · 21 h",
    "Fern hollow: Re-treat · 4 h",
  ]
  expect tab.texts(css(".proposed .calendar small"))[1..3] == ["Go before June", "Go before July"]
  expect tab.texts(css(".proposed .note"))[..4] == [
    "It's had its run, but seed may come up until 2027.",
    "Seedlings may come up until 2031.",
    "Protects Footbridge bend and Heron flats.",
    "If it's empty, that makes 2 of 2.",
  ]
  expect tab.texts(css(".waiting .note")) == [
    "It doesn't fit in the 16 h left.",
    "Quarry Road culvert would reseed it, so that has to be treated first.",
  ]
}

test "the cards show the same plan" {
  tab = open_plan()
  tab.click("Set aside Sycamore bar")
  tab.click("Board")
  expect tab.texts(css("[data-stage=found] .planned"))
    == ["New start · 25 h", "Waiting", "Set aside", "New start · 21 h"]
}

test "the work order and the waiting list show the whole plan" (drawn: List<Sketch>, hours: u8) {
  board = sketched_board(drawn, hours)
  (tab, plan, patches) = (open_board(board), plan_season(board), board.stream.patches)
  tab.click("Season plan")
  unfunded = plan.waiting.map(it => it.job) + plan.set_aside
  for (list, jobs) in [(".proposed", plan.jobs), (".waiting", unfunded)] {
    expect tab.texts(css("{list} h3")) == jobs.map(job => patches[job.at].name)
    expect tab.texts(css("{list} .work")) == jobs.map(job => "{job.work.label} · {job.hours} h")
    expect tab.texts(css("{list} li:has(.promised) h3"))
      == jobs
        .map(job => patches[job.at])
        .filter(it => it.is_promised(board.season))
        .map(it => it.name)
  }

  worked = patches
    .flat_map(it => it.history.visits)
    .filter(it => it.year == board.season)
    .sum(it => it.hours)
  follow_ups = plan.jobs.filter(job => job.work != :start).sum(job => job.hours)
  starts = plan.jobs.filter(job => job.work == :start).sum(job => job.hours)
  unplanned = max(0, board.hours - worked - follow_ups - starts)
  expect shares(tab) == [worked, follow_ups, starts, unplanned].map(it => "{it} h")

  due = survey(board).filter_map(it => it.due.map(work => it.hours_for(work, board.season)))
  expect tab.texts(css(".enough"))
    == ["{(worked + due.sum()).with_commas()} h would cover everything that's due."]

  notes = tab.texts(css(".waiting .note"))
  for place, held in plan.waiting {
    expect match held.hold {
      :too_long => notes[place] == "It doesn't fit in the {unplanned} h left."
      :follow_ups_first => notes[place].starts_with(
        if plan.jobs.any(job => job.work == :start and not job.is_promised) {
          "Except to keep a promise, nothing new is started"
        } else if starts > 0 {
          "Unless it's promised, nothing new is started"
        } else {
          "Nothing new is started"
        }
      )
      :upstream(above) => notes[place].starts_with("{patches[above].name} ")
    }
  }
}
