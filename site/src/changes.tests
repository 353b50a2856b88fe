import test_tabs { BrowserTab, open_tab }
import ./example { example_board }
import ./helpers { column, last_toast, log_visit, open_board, saved_board }

with test_tabs

type Step = aside | undo | redo

fn take_step(tab: BrowserTab, step: Step) {
  choices: List<Text> = match step {
    :aside => ["Set aside Beaver pond", "Bring back Beaver pond"]
    :undo => ["Undo"]
    :redo => ["Redo"]
  }

  if choices.first_where(it => tab.is_visible(it) and tab.is_enabled(it)) is some(button) {
    tab.click(button)
  }
}

// Tries every run of up to two steps, and returns how many were taken.
fn take_steps(tab: BrowserTab) -> Int {
  count = each(0..=2)
  for _ in 0..count { take_step(tab, each(Step.all)) }
  count
}

// Loading the example changes nothing if the earlier steps have left the board as the example.
test "a toast's button takes back its own change or nothing" {
  set_time_limit(3m)
  tab = open_board(example_board(2027))
  tab.click("Season plan")
  _ = take_steps(tab)
  before = saved_board(tab)
  for button in ["More", "Load the example", "Replace it"] { tab.click(button) }
  expect tab.is_visible("Undo that") == (saved_board(tab) != before)
  if not tab.is_visible("Undo that") { return }

  later = take_steps(tab)
  latest = saved_board(tab)
  tab.click("Undo that")
  if later == 0 or not last_toast(tab).starts_with("The board has changed since then.") {
    expect saved_board(tab) == before
  } else {
    expect saved_board(tab) == latest
  }
}

test "an old toast's button doesn't undo a later change" {
  tab = open_tab("/")
  tab.click("Open Old mill race")
  for button in ["Remove patch", "Remove it"] { tab.click(button) }
  log_visit(tab, "Beaver pond")
  tab.click("Undo that")
  expect column(tab, "treated") == ["Beaver pond", "Fern hollow"]
}
