// Which steps Undo and Redo take back, and which count as one.
import test_tabs { BrowserTab }
import ./helpers {
  close_season, open_board, open_plan, pick, promised_rows, save_from_another_tab, saved_board,
  set_hours, shares,
}
import ./rules/board { Board }
import ./rules/helpers as sketches { board_of, patch }

with test_tabs

test "a slide through the hours is undone in one step" {
  tab = open_plan()
  tab.click("Set aside Beaver pond")
  for hours in ["90", "100", "110"] { tab.type("Try more or fewer hours", hours) }
  expect tab.value("Hours available") == "110"
  tab.click("Undo")
  expect tab.value("Hours available") == "80" and tab.is_visible("Bring back Beaver pond")
}

test "hours that are entered twice in a row are undone in one step" {
  tab = open_plan(hours: "50")
  set_hours(tab, "60")
  tab.click("Undo")
  expect tab.value("Hours available") == "80"
}

test "undoing a change of hours leaves a promise that was taken back before it" {
  tab = open_plan(hours: "50")
  for verb in ["Promise", "Take back the promise for"] { tab.click("{verb} Trailhead ditch") }
  set_hours(tab, "60")
  tab.click("Undo")
  expect tab.value("Hours available") == "50" and promised_rows(tab).is_empty()
  expect shares(tab) == ["0 h", "18 h", "25 h", "7 h"]
}

test "undoing a change of hours leaves a season that was reopened before it" {
  tab = open_plan(hours: "50")
  close_season(tab, 2027)
  pick(tab, "Reopen the 2027 season")
  set_hours(tab, "60")
  tab.click("Undo")
  expect tab.value("Hours available") == "50" and tab.is_visible("Volunteer hours in 2027")
}

// Any two of these that are alike cancel out, and so do Undo and Redo.
type Step = hours | promise | season | other_tab | undo | redo

// A plain list of the boards that Undo and Redo lead to.
type Model { boards: List<Board>, at: Int = 0, last: Step? = none }

fn Model.follow(edit self, step: Step, board: Board) {
  match step {
    :undo if @at == 0 => return
    :redo if @at == @boards.size - 1 => return
    :undo => @at -= 1
    :redo => @at += 1
    :other_tab => (@boards, @at) = ([board], 0)
    :hours if @last == :hours => @boards[@at] = board
    :hours | :promise | :season => {
      @boards.truncate(@at + 1)
      @boards.push(board)
      @at += 1
    }
  }

  @last = step
}

fn take_step(tab: BrowserTab, step: Step) {
  var board = saved_board(tab)
  match step {
    :hours => set_hours(tab, if board.hours == 50 { "60" } else { "50" })
    :promise if tab.is_visible("Promised") => tab.click("Take back the promise for Patch 1")
    :promise => tab.click("Promise Patch 1")
    :season if board.season == 2020 => close_season(tab, 2020)
    :season => pick(tab, "Reopen the 2020 season")
    :other_tab => {
      board.is_example = not board.is_example
      save_from_another_tab(tab, board)
    }
    :undo => if tab.is_enabled("Undo") { tab.click("Undo") }
    :redo => if tab.is_enabled("Redo") { tab.click("Redo") }
  }
}

test "each Undo takes back one step, and only changes of hours in a row are one" {
  set_time_limit(4m)
  var model = Model { boards: [board_of([patch(1)])] }
  tab = open_board(model.boards[0])
  tab.click("Season plan")
  for step in [Step.hours, each(Step.all), each(Step.all), :hours, :undo, :undo, :undo, :undo] {
    take_step(tab, step)
    model.follow(step, saved_board(tab))
    expect saved_board(tab) == model.boards[model.at]
    expect tab.is_enabled("Undo") == (model.at > 0)
  }
}
