import test_tabs { BrowserTab, css, open_tab, wait }
import ./helpers {
  carry_to_another_browser, close_season, edit_patch, enter_patch, last_toast, last_undo_toast,
  link, log_visit, log_visit_in, on_card, open_board, open_plan, pick, saved_board, shares,
}
import ./rules/board { Board }
import ./rules/helpers as sketches { Sketch, severed_by_removing, sketched_board }
import ./rules/survey { survey }

with test_tabs

// Presses "Remove patch", and gives the question's words if there is one.
fn question_on_removing(tab: BrowserTab, name: Str) -> Text? {
  tab.click("Open {name}")
  tab.click("Remove patch")
  tab.texts(css("dialog.confirm p")).first()
}

// What a steward relies on to know whether to keep visiting a patch.
fn seed_and_work(board: Board, but_for: Int) -> List<Text> {
  survey(board)
    .filter(it => it.patch.id != but_for)
    .map(it => "{it.patch.name} {it.seed_until} {it.sources.size} {it.due?.name else "nothing"}")
}

// The example with 50 h, of which 25 have been worked at Beaver pond, whose sheet is open.
fn after_beaver_pond() -> BrowserTab {
  tab = open_plan(hours: "50")
  log_visit(tab, "Beaver pond")
  for button in ["Board", "Open Beaver pond"] { tab.click(button) }
  tab
}

test "removing a patch breaks the chain through it, and can be undone" {
  tab = open_tab("/")
  tab.click("Open Old mill race")
  for button in ["Remove patch", "Remove it"] { tab.click(button) }
  expect on_card(tab, "Heron flats", ".seed").is_empty()
  tab.click("Undo that")
  expect on_card(tab, "Heron flats", ".seed") == ["Resupplied by Beaver pond"]
  expect tab.count(css("dialog")) == 0
}

test "removing a patch asks first if another would lose a patch of its own species upstream" {
  lost = "would lose an upstream patch of the same species. Seed from there, past or future, will no longer be counted."
  gap = "The stream would also be cut. To keep it whole, cancel and link around the gap first."
  (name, question) = each(
    ("Old mill race", "Footbridge bend and Heron flats {lost} {gap}"),
    ("Beaver pond", "Footbridge bend and Heron flats {lost}"),
    ("Heron flats", "Canoe launch {lost} {gap}"),
  )
  tab = open_tab("/")
  expect question_on_removing(tab, name) == question
  tab.click("Cancel")
  expect tab.stored(:local, "weed-board") is none and tab.texts(css("dialog h2")) == [name]

  for button in ["Remove patch", "Remove it"] { tab.click(button) }
  expect not tab.is_visible("Open {name}") and tab.count(css("dialog")) == 0
  expect last_undo_toast(tab) == "Removed {name} and its links." and tab.is_visible("Undo that")
}

test "a removal that costs no patch its own species upstream takes one press" {
  tab = open_tab("/")
  expect question_on_removing(tab, "Fern hollow") is none and tab.count(css(".patch")) == 11
}

test "a patch that has been linked around is removed with no question, and the seed still flows" {
  tab = open_tab("/")
  edit_patch(tab, "Beaver pond")
  link(tab, "Flows down to", "Footbridge bend")
  for button in ["Save patch", "Close"] { tab.click(button) }
  expect question_on_removing(tab, "Old mill race") is none and tab.count(css(".patch")) == 11
  expect on_card(tab, "Heron flats", ".facts li")
    == ["Buried seed may last to 2029", "Resupplied by Beaver pond"]
}

test "the question is asked again if another tab has changed who would lose by it" {
  (tab, other) = (open_tab("/"), open_tab("/"))
  _ = question_on_removing(tab, "Beaver pond")
  enter_patch(other, "Ford", "Himalayan balsam", "10")
  link(other, "Gets water from", "Heron flats")
  other.click("Save patch")
  wait(1s)
  tab.click("Remove it")
  expect tab.texts(css("dialog.confirm p"))[0].starts_with("Footbridge bend, Heron flats and Ford ")
  expect tab.count(css(".patch")) == 13
  tab.click("Remove it")
  expect tab.count(css(".patch")) == 12
}

test "a yes removes nothing more if another tab has removed the patch meanwhile" {
  (tab, other) = (open_tab("/"), open_tab("/"))
  for it in [tab, other] { _ = question_on_removing(it, "Beaver pond") }
  other.click("Remove it")
  wait(1s)
  tab.click("Remove it")
  expect tab.count(css(".patch")) == 11 and tab.count(css("dialog")) == 0
}

test "no removal changes another patch's seed or work unless the steward was asked about it" (
  drawn: List<Sketch>,
  pick: u8,
) {
  board = sketched_board(drawn, 100)
  patches = board.stream.patches
  if patches.is_empty() { return }
  (tab, gone) = (open_board(board), patches[Int(pick) % patches.size])
  severed = severed_by_removing(patches, gone.id)
  losers = severed.filter(((from, to)) => from.species == to.species).map(pair => pair.1.name)
  question = question_on_removing(tab, gone.name)
  expect (question is none) == losers.is_empty()
  if question is some(asked) {
    for it in patches { expect asked.contains(it.name) == losers.has(it.name) }
    expect asked.contains("link around the gap") == severed.any(pair => pair.0.id != gone.id)
    expect saved_board(tab) == board
    tab.click("Remove it")
  }

  after = seed_and_work(saved_board(tab), gone.id)
  expect saved_board(tab).patch(gone.id) is none
  for was in seed_and_work(board, gone.id) {
    expect after.has(was) or losers.any(name => was.starts_with(name))
  }
}

test "removing a patch says how many of its hours stay, counting just the open season's" {
  tab = open_tab("/")
  log_visit_in(tab, "Canoe launch", "April")
  for (name, more) in [
    ("Old mill race", ""),
    ("Canoe launch", " 1 h stays counted as worked in 2027."),
  ] {
    tab.click("Open {name}")
    tab.click("Remove patch")
    if name == "Old mill race" { tab.click("Remove it") }
    expect last_undo_toast(tab) == "Removed {name} and its links.{more}"
  }
}

test "a removed patch's hours stay counted as worked" {
  tab = after_beaver_pond()
  for button in ["Remove patch", "Remove it"] { tab.click(button) }
  message = last_undo_toast(tab)
  tab.click("Season plan")
  expect shares(tab) == ["25 h", "16 h", "0 h", "9 h"]
  expect tab.texts(css(".waiting h3")).has("Trailhead ditch")
  expect tab.texts(css(".enough")) == ["148 h would cover everything that's due."]
  expect message == "Removed Beaver pond and its links. 25 h stay counted as worked in 2027."
  tab.click("Undo")
  expect shares(tab) == ["25 h", "18 h", "0 h", "7 h"]
}

test "a removed patch's hours stay in their season, through closing, a backup and reopening" {
  tab = after_beaver_pond()
  for button in ["Remove patch", "Remove it", "Season plan"] { tab.click(button) }
  close_season(tab, 2027)
  expect shares(tab)[0] == "0 h"
  other = carry_to_another_browser(tab)
  pick(other, "Reopen the 2027 season")
  other.click("Season plan")
  expect shares(other) == ["25 h", "16 h", "0 h", "9 h"]
}

test "a visit that's removed before its patch gives its hours back" {
  tab = after_beaver_pond()
  tab.click("Remove the visit in March 2027")
  for button in ["Remove patch", "Remove it", "Season plan"] { tab.click(button) }
  expect last_undo_toast(tab) == "Removed Beaver pond and its links."
  expect shares(tab) == ["0 h", "16 h", "21 h", "13 h"]
}

test "a species' last patch takes the filter with it, and then the species can be removed" {
  tab = open_tab("/")
  tab.click("Only Giant hogweed")
  expect tab.texts(css(".patch h3")) == ["Schoolhouse bank"]
  for button in ["Open Schoolhouse bank", "Remove patch"] { tab.click(button) }
  expect tab.count(css(".patch")) == 11

  for button in ["Species and rules", "Remove Giant hogweed"] { tab.click(button) }
  expect last_toast(tab) == "Removed the species. Undo that" and tab.count(css("tbody tr")) == 5
  for (keys, species) in [("ctrl+z", 6), ("ctrl+shift+z", 5)] {
    tab.press(keys)
    expect tab.count(css("tbody tr")) == species
  }
}
