import test_tabs { BrowserTab, css, open_tab, wait }
import ./helpers { open_board, save_from_another_tab, saved_board }
import ./rules/board { Board, Details }
import ./rules/helpers as sketches { board_of, details_of, id_of, patch, visit }
import ./rules/species { Species }

with test_tabs

// What another tab may do while this one has a form open on Patch 2, or on its species.
table Meanwhile   | touches_patch: Bool | touches_species: Bool {
  name            | true                | false
  species         | true                | false
  area            | true                | false
  months          | true                | false
  found_in        | true                | false
  notes           | true                | false
  allows_parts    | true                | false
  link_down       | true                | false
  link_from_above | true                | false
  remove_above    | true                | false
  figures         | false               | true
  visit           | false               | false
  reorder         | false               | false
}

fn make(edit board: Board, change: Meanwhile) {
  (first, second, third, fourth) =
    (id_of(board, 1), id_of(board, 2), id_of(board, 3), id_of(board, 4))
  var details = Details { ..details_of(patch(2)), upstream: [first, third] }
  match change {
    :name => details.name = "Ford"
    :species => details.species = 2
    :area => details.area = 5
    :months => details.seeding = [:may]
    :found_in => details.found_in = 2019
    :notes => details.notes = "Park at the gate."
    :allows_parts => return board.allow_parts(second)
    :link_down => details.downstream = [fourth]
    :link_from_above => details.upstream.push(fourth)
    :remove_above => return board.remove_patch(first)
    :figures => return board.save_species(1, Species { ..board.species[0], empty_seasons: 5 })
    :visit => return board.log_visit(second, visit(2020, :treated))
    :reorder => {
      _ = board.save_patch(third, Details { ..details_of(patch(3)), downstream: [first, second] })
      return
    }
  }

  _ = board.save_patch(second, details)
}

test "a form never takes back what another tab did while it was open" {
  set_time_limit(4m)
  (change, is_species_form) = (each(Meanwhile.all), each(false, true))
  var board = board_of([patch(1, to: [2]), patch(2), patch(3, to: [2]), patch(4)])
  tab = open_board(board)
  steps: List<Text> = if is_species_form {
    ["Species and rules", "Edit Himalayan balsam"]
  } else {
    ["Open Patch 2", "Edit patch"]
  }

  for step in steps { tab.click(step) }
  make(edit board, change)
  save_from_another_tab(tab, board)
  tab.click(if is_species_form { "Save species" } else { "Save patch" })
  expect saved_board(tab) == board

  // It's refused just if what it shows has changed, and then stays open with what was typed.
  is_stale = if is_species_form { change.touches_species } else { change.touches_patch }
  expect tab.count(css(".form-dialog [role=alert]")) == if is_stale { 1 } else { 0 }
  expect tab.count(css(".form-dialog")) == if is_stale { 1 } else { 0 }
}

table NumberField | opened_by: Str                           | label: Str                | accept: Str {
  visit_hours     | "Log a visit to Patch 1"                 | "Hours spent"             | "Save visit"
  next_hours      | "Close 2020 season"                      | "Volunteer hours in 2021" | "Start 2021"
  area            | "Open Patch 1, Edit patch"               | "Size in m²"              | "Save patch"
  found_in        | "Open Patch 1, Edit patch"               | "Year found"              | "Save patch"
  seed_life       | "Species and rules, Edit Garlic mustard" | "Years that seed lasts"   | "Save species"
  empty_seasons   | "Species and rules, Edit Garlic mustard" | "Empty seasons needed"    | "Save species"
  rate            | "Species and rules, Edit Garlic mustard" | "Hours to treat 100 m²"   | "Save species"
  first_season    | "More, Start a new board"                | "This season"             | "Start board"
  first_hours     | "More, Start a new board"                | "Volunteer hours"         | "Start board"
}

test "a form with a blank for a number saves nothing, and says why" {
  set_time_limit(2m)
  (field, board) = (each(NumberField.all), board_of([patch(1)]))
  tab = open_board(board)
  for button in field.opened_by.split_text(", ") { tab.click(button) }
  if field is :first_season | :first_hours { tab.type("Name", "Mill Brook") }
  tab.type(field.label, " ")
  tab.click(field.accept)
  expect saved_board(tab) == board and tab.count(css(".form-dialog [role=alert]")) == 1
}

// Between them these open each kind of dialog, alone and over another.
table Opening | steps: Str {
  sheet       | "Open Canoe launch"
  visit       | "Open Canoe launch, Move to Found"
  edit_patch  | "Open Canoe launch, Edit patch"
  question    | "Open Heron flats, Remove patch"
  new_patch   | "Add patch"
  season      | "Close 2027 season"
  backups     | "More, Back up or open a file"
  rename      | "More, Rename the board"
  new_board   | "More, Start a new board"
  example     | "More, Load the example"
  finder      | "ctrl+k"
  species     | "Species and rules, Edit Garlic mustard"
}

// A dialog scrolls its buttons within its own box, so no toast can reach one from outside that.
fn expect_toasts_clear_of_dialogs(tab: BrowserTab, width: Int, height: Int) {
  (list, newest) = (tab.bounding_box(css(".toasts")), tab.bounding_boxes(css(".toast"))[0])
  dialogs = tab.bounding_boxes(css("dialog"))
  for box in dialogs { expect not box.overlaps(list) }
  for box in dialogs + [newest] {
    expect box.x >= 0.0 and box.x + box.width <= F64(width)
    expect box.y >= 0.0 and box.y + box.height <= F64(height)
  }

  expect list.y <= newest.y and newest.y + newest.height <= list.y + list.height
}

test "however many toasts show, they keep clear of every dialog, and the newest is in view" {
  set_time_limit(4m)
  (width, height) =
    each((360, 640), (390, 800), (767, 700), (844, 390), (1119, 700), (1120, 700), (1366, 768))
  tab = open_tab("/")
  tab.resize(width, height)

  // Each of these toasts has a button, so none replaces another. With no dialog open they may cover
  // the page's own buttons, so those are pressed by the keyboard.
  for name in ["Canoe launch", "Spring seep", "Schoolhouse bank"] {
    tab.press_in("Open {name}", "enter")
    for _ in 0..4 {
      tab.press_in(css(".log li:has(button):not(:has(~ li button)) button"), "enter")
    }

    tab.press("escape")
  }

  for opening in Opening.all {
    for step in opening.steps.split_text(", ") {
      if step == "ctrl+k" { tab.press(step) } else { tab.press_in(step, "enter") }
    }

    expect tab.count(css(".toast")) == 12
    expect_toasts_clear_of_dialogs(tab, width, height)
    while tab.count(css("dialog")) > 0 { tab.press("escape") }
  }
}

test "on a phone, the toasts that don't fit above a sheet are reached by scrolling" {
  tab = open_tab("/")
  tab.resize(390, 800)
  tab.click("Open Canoe launch")
  for year in 2022..=2026 { tab.click("Remove the visit in May {year}") }
  oldest = css(".toast:last-child")
  expect tab.bounding_box(oldest).y < 0.0
  tab.scroll_by(css(".toast:first-child"), 0.0, -1000.0)
  box = tab.bounding_box(oldest)
  expect box.y >= 0.0 and not box.overlaps(tab.bounding_box(css("dialog")))
}
