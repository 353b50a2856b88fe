import test_tabs { BrowserTab, css, open_tab, wait }
import ../helpers {
  column, edit_patch, enter_patch, last_toast, last_undo_toast, link, log_visit, log_visit_in,
  on_card, open_board, saved_board,
}
import ../rules/board { Board }
import ../rules/helpers as sketches { Sketch, sketched_board, severed_by_removing }
import ../rules/survey { survey }

with test_tabs

test "the sheet lists every season, and leads to the patch's neighbors" {
  tab = open_tab("/")
  tab.click("Open Willow oxbow")
  expect tab.texts(css(".log li")) == [
    "2027 No visit yet",
    "2026 Skipped",
    "2025 May: Inspected, and found none · 1 h",
    "2024 May: Treated the plants · 11 h",
    "2023 First found May: Treated the plants · 21 h",
  ]
  expect tab.texts(css(".neighbors button")) == ["Fern hollow", "Schoolhouse bank", "Canoe launch"]
  tab.click("Fern hollow")
  expect tab.texts(css(".patch-sheet header p")) == ["Japanese stiltgrass · 520 m² · seeds Sep–Nov"]
}

test "removing one of its inspections puts a cleared patch back under watch" {
  tab = open_tab("/")
  tab.click("Open Heron flats")
  tab.click("Remove the visit in May 2025")
  expect column(tab, "watching").has("Heron flats")
  tab.click("Move to Cleared")
  expect last_toast(tab)
    == "Heron flats can't be cleared yet. It has 1 of 2 empty seasons in a row."
}

test "editing a patch keeps its visits, links and months" {
  tab = open_tab("/")
  tab.click("Open Heron flats")
  before = tab.texts(css(".patch-sheet header, .patch-sheet section"))
  tab.click("Edit patch")
  tab.type("Notes", "Park at the gate.")
  tab.click("Save patch")
  expect tab.texts(css(".patch-sheet header, .patch-sheet section")) == before
  expect tab.texts(css(".notes")) == ["Park at the gate."]
    and column(tab, "cleared").has("Heron flats")
}

test "removing a patch breaks the chain through it, and can be undone" {
  tab = open_tab("/")
  tab.click("Open Old mill race")
  for button in ["Remove patch", "Remove it"] { tab.click(button) }
  expect on_card(tab, "Heron flats", ".seed").is_empty()
  tab.click("Undo that")
  expect on_card(tab, "Heron flats", ".seed") == ["Resupplied by Beaver pond"]
  expect tab.count(css("dialog")) == 0
}

// Presses "Remove patch", and gives the question's words if there is one.
fn question_on_removing(tab: BrowserTab, name: Str) -> Text? {
  tab.click("Open {name}")
  tab.click("Remove patch")
  tab.texts(css("dialog.confirm p")).first()
}

test "removing a patch asks first if another would lose a patch of its own species upstream" {
  lost = "would lose an upstream patch of the same species. Seed from there, past or future, will no longer be counted."
  gap = "The stream would also be cut. To keep it whole, cancel and link around the gap first."
  (name, question) = each(
    ("Old mill race", "Footbridge bend and Heron flats {lost} {gap}"),
    ("Beaver pond", "Footbridge bend and Heron flats {lost}"),
    ("Heron flats", "Canoe launch {lost} {gap}"),
  )
  tab = open_tab("/")
  expect question_on_removing(tab, name) == question
  tab.click("Cancel")
  expect tab.stored(:local, "weed-board") is none and tab.texts(css("dialog h2")) == [name]

  for button in ["Remove patch", "Remove it"] { tab.click(button) }
  expect not tab.is_visible("Open {name}") and tab.count(css("dialog")) == 0
  expect last_undo_toast(tab) == "Removed {name} and its links." and tab.is_visible("Undo that")
}

test "a removal that costs no patch its own species upstream takes one press" {
  tab = open_tab("/")
  expect question_on_removing(tab, "Fern hollow") is none and tab.count(css(".patch")) == 11
}

test "a patch that has been linked around is removed with no question, and the seed still flows" {
  tab = open_tab("/")
  edit_patch(tab, "Beaver pond")
  link(tab, "Flows down to", "Footbridge bend")
  for button in ["Save patch", "Close"] { tab.click(button) }
  expect question_on_removing(tab, "Old mill race") is none and tab.count(css(".patch")) == 11
  expect on_card(tab, "Heron flats", ".facts li")
    == ["Buried seed may last to 2029", "Resupplied by Beaver pond"]
}

test "the question is asked again if another tab has changed who would lose by it" {
  (tab, other) = (open_tab("/"), open_tab("/"))
  _ = question_on_removing(tab, "Beaver pond")
  enter_patch(other, "Ford", "Himalayan balsam", "10")
  link(other, "Gets water from", "Heron flats")
  other.click("Save patch")
  wait(1s)
  tab.click("Remove it")
  expect tab.texts(css("dialog.confirm p"))[0].starts_with("Footbridge bend, Heron flats and Ford ")
  expect tab.count(css(".patch")) == 13
  tab.click("Remove it")
  expect tab.count(css(".patch")) == 12
}

test "a yes removes nothing more if another tab has removed the patch meanwhile" {
  (tab, other) = (open_tab("/"), open_tab("/"))
  for it in [tab, other] { _ = question_on_removing(it, "Beaver pond") }
  other.click("Remove it")
  wait(1s)
  tab.click("Remove it")
  expect tab.count(css(".patch")) == 11 and tab.count(css("dialog")) == 0
}

// What a steward relies on to know whether to keep visiting a patch.
fn seed_and_work(board: Board, but_for: Int) -> List<Text> {
  survey(board)
    .filter(it => it.patch.id != but_for)
    .map(it => "{it.patch.name} {it.seed_until} {it.sources.size} {it.due?.name else "nothing"}")
}

test "no removal changes another patch's seed or work unless the steward was asked about it" (
  drawn: List<Sketch>,
  pick: u8,
) {
  board = sketched_board(drawn, 100)
  patches = board.stream.patches
  if patches.is_empty() { return }
  (tab, gone) = (open_board(board), patches[Int(pick) % patches.size])
  severed = severed_by_removing(patches, gone.id)
  losers = severed.filter(((from, to)) => from.species == to.species).map(pair => pair.1.name)
  question = question_on_removing(tab, gone.name)
  expect (question is none) == losers.is_empty()
  if question is some(asked) {
    for it in patches { expect asked.contains(it.name) == losers.has(it.name) }
    expect asked.contains("link around the gap") == severed.any(pair => pair.0.id != gone.id)
    expect saved_board(tab) == board
    tab.click("Remove it")
  }

  after = seed_and_work(saved_board(tab), gone.id)
  expect saved_board(tab).patch(gone.id) is none
  for was in seed_and_work(board, gone.id) {
    expect after.has(was) or losers.any(name => was.starts_with(name))
  }
}

test "removing a patch says how many of its hours stay, counting just the open season's" {
  tab = open_tab("/")
  log_visit_in(tab, "Canoe launch", "April")
  for (name, more) in [
    ("Old mill race", ""),
    ("Canoe launch", " 1 h stays counted as worked in 2027."),
  ] {
    tab.click("Open {name}")
    tab.click("Remove patch")
    if name == "Old mill race" { tab.click("Remove it") }
    expect last_undo_toast(tab) == "Removed {name} and its links.{more}"
  }
}

test "an old toast's button doesn't undo a later change" {
  tab = open_tab("/")
  tab.click("Open Old mill race")
  for button in ["Remove patch", "Remove it"] { tab.click(button) }
  log_visit(tab, "Beaver pond")
  tab.click("Undo that")
  expect column(tab, "treated") == ["Beaver pond", "Fern hollow"]
}

test "a form closes if another tab removes its patch" {
  tab = open_tab("/")
  tab.click("Log a visit to Beaver pond")
  other = open_tab("/")
  other.click("Open Beaver pond")
  for button in ["Remove patch", "Remove it"] { other.click(button) }
  wait(1s)
  expect tab.count(css("dialog")) == 0

  // It doesn't come back with the patch.
  other.click("Undo that")
  wait(1s)
  expect tab.count(css("dialog")) == 0 and tab.count(css(".patch")) == 12
}

fn expect_in_view_and_uncovered(tab: BrowserTab, button: Str, height: Int) {
  box = tab.bounding_box(button)
  expect box.y >= 0.0 and box.y + box.height <= F64(height)
  expect not tab.bounding_boxes(css(".toast")).any(toast => toast.overlaps(box))
}

test "patches can be removed one after another, with their toasts clear of the next one's buttons" {
  (width, height) = each((1366, 768), (390, 800))
  tab = open_tab("/")
  tab.resize(width, height)
  for button in ["Open Schoolhouse bank", "Remove patch", "Open Willow oxbow"] { tab.click(button) }
  expect_in_view_and_uncovered(tab, "Remove patch", height)
  tab.click("Remove patch")
  expect tab.count(css(".patch")) == 10
  tab.click("Open Beaver pond")
  log = css(".patch-sheet footer button", text: "Log visit")
  for button in ["Close", log, "Edit patch", "Remove patch"] {
    expect_in_view_and_uncovered(tab, button, height)
  }

  tab.click(log)
  expect_in_view_and_uncovered(tab, "Save visit", height)
  expect tab.count(css(".toast")) == 2
}
