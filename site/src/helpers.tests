// Steps that the page tests share. Their clock starts on March 1, 2027.
import json
import test_tabs { BrowserTab, css, open_blank_tab, open_tab, wait }
import ./rules/board { Board, read_board }
import ./rules/months { Month }

// The names on the cards in a column.
pub fn column(tab: BrowserTab, stage: Str) -> List<Text> {
  tab.texts(css(".stage[data-stage={stage}] h3"))
}

// The text of each element that matches the selector, on one patch's card.
pub fn on_card(tab: BrowserTab, name: Str, selector: Str) -> List<Text> {
  tab.texts(css(".patch[aria-label='{name}'] {selector}"))
}

pub fn drag_card(tab: BrowserTab, name: Str, stage: Str) {
  tab.drag(css(".patch[aria-label='{name}'] .about"), css(".stage[data-stage={stage}] .cards"))
  wait(1s)
}

pub fn last_toast(tab: BrowserTab) -> Text {
  (tab.texts(css(".toast")).first() else "").replace(" ×", "")
}

// The words of a toast that offers to undo its change.
pub fn last_undo_toast(tab: BrowserTab) -> Text { last_toast(tab).cut_text(" Undo that").0 }

// Logs what the form suggests.
pub fn log_visit(tab: BrowserTab, name: Str) {
  tab.click("Log a visit to {name}")
  tab.click("Save visit")
}

// Logs a part, with the hours that the form suggests unless others are given.
pub fn log_part(tab: BrowserTab, name: Str, area: Str, hours: Str? = none) {
  tab.click("Log a visit to {name}")
  tab.click("Treated part of it")
  tab.type("Area treated in m²", area)
  if hours is some(spent) { tab.type("Hours spent", spent) }
  tab.click("Save visit")
}

// Logs a visit in another month, with the finding that the form suggests unless one is given.
pub fn log_visit_in(tab: BrowserTab, name: Str, month: Str, finding: Str? = none) {
  tab.click("Log a visit to {name}")
  if finding is some(label) { tab.click(label) }
  tab.type("Month", month)
  tab.click("Save visit")
}

pub fn close_season(tab: BrowserTab, season: Int) {
  tab.click("Close {season} season")
  tab.click("Start {season + 1}")
}

pub fn link(tab: BrowserTab, field: Str, name: Str) {
  tab.type(field, name)
  tab.click(css("[role=option]", text: name))
}

// Opens the form and fills it in, but doesn't save it.
pub fn enter_patch(tab: BrowserTab, name: Str, species: Str, area: Str) {
  tab.click("Add patch")
  tab.type("Name", name)
  tab.type("Species", species)
  tab.type("Size in m²", area)
}

// Opens the patch's sheet, and its form over that.
pub fn edit_patch(tab: BrowserTab, name: Str) {
  tab.click("Open {name}")
  tab.click("Edit patch")
}

pub fn pick(tab: BrowserTab, item: Str) {
  tab.click("More")
  tab.click(item)
}

// Replaces the example with an empty board, which has 100 h.
pub fn start_own_board(tab: BrowserTab, season: Str? = none) {
  tab.click("Start your own board")
  tab.type("Name", "Mill Brook")
  if season is some(year) { tab.type("This season", year) }
  tab.click("Start board")
}

pub fn open_file(tab: BrowserTab, bytes: [u8]) {
  tab.add_file("board.json", "application/json", bytes)
  tab.type(css("input[type=file]"), "board.json")
  wait(1s)
}

// Downloads the tab's backup, and returns a tab of another browser that has opened it.
pub fn carry_to_another_browser(tab: BrowserTab) -> BrowserTab {
  pick(tab, "Back up or open a file")
  tab.click("Download a backup")

  other = open_tab("/", browser: "laptop")
  pick(other, "Back up or open a file")
  open_file(other, tab.downloads()[0].body)
  other.click("Replace it")
  other
}

// Saves the board as another tab would, and waits for this one to hear of it.
pub fn save_from_another_tab(tab: BrowserTab, board: Board) {
  tab.store(:local, "weed-board", json.encode(board))
  wait(1s)
}

pub fn open_board(board: Board) -> BrowserTab {
  tab = open_blank_tab()
  tab.store(:local, "weed-board", json.encode(board))
  tab.visit("/")
  tab
}

pub fn saved_board(tab: BrowserTab) -> Board {
  read_board(tab.stored(:local, "weed-board") else "") else panic("a board has been saved")
}

// Leaves a new page open until that month of 2027, or of 2028 for January and February.
pub fn wait_until(month: Month) { wait(24h * 31 * ((Int(month) + 10) % 12)) }

// The example's plan, with its own 80 h unless other hours are given.
pub fn open_plan(hours: Str? = none) -> BrowserTab {
  tab = open_tab("/")
  tab.click("Season plan")
  if hours is some(available) { set_hours(tab, available) }
  tab
}

pub fn set_hours(tab: BrowserTab, hours: Str) {
  tab.type("Hours available", hours)
  tab.press("enter")
}

// The plan's hours: already worked, for follow-ups, for new starts and unplanned.
pub fn shares(tab: BrowserTab) -> List<Text> { tab.texts(css(".shares dd")) }

pub fn new_starts(tab: BrowserTab) -> List<Text> {
  tab.texts(css(".proposed [data-work=start] h3"))
}

// The text of each element that matches the selector, in one patch's row of the work order.
pub fn in_job(tab: BrowserTab, name: Str, selector: Str) -> List<Text> {
  tab.texts(css(".proposed li:has([aria-label='Open {name}']) :is({selector})"))
}

// Each row that waits, as its name and its reason.
pub fn waiting(tab: BrowserTab) -> List<Text> {
  tab.texts(css(".waiting :is(h3, .note)")).chunks(2).map(row => row.join(": "))
}

pub fn promised_rows(tab: BrowserTab) -> List<Text> { tab.texts(css(".jobs li:has(.promised) h3")) }
