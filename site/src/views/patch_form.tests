import test_tabs { BrowserTab, css, open_tab, role, wait }
import ../helpers { column, edit_patch, enter_patch, link, on_card, open_board }
import ../rules/helpers as sketches { board_of, patch }
import ../rules/months { Seeding, span }

with test_tabs

fn ticked_months(tab: BrowserTab) -> List<Text> {
  Month.all.filter(month => tab.is_checked(month.label)).map(month => month.short)
}

fn problem_on_saving(tab: BrowserTab) -> List<Text> {
  tab.click("Save patch")
  tab.texts(css("dialog [role=alert]"))
}

test "a new patch reseeds its own species down the links that it's given" {
  tab = open_tab("/")
  enter_patch(tab, "  Upper field ", "Garlic mustard", "75")
  link(tab, "Flows down to", "Beaver pond")
  tab.click("Save patch")
  expect on_card(tab, "Upper field", ".about") == ["Garlic mustard · 75 m²"]
  expect on_card(tab, "Upper field", ".facts li")
    == ["Buried seed may last to 2034", "Reseeds Old mill race"]
}

test "a patch can be linked from above, but not into a loop" {
  tab = open_tab("/")
  enter_patch(tab, "Estuary", "Himalayan balsam", "10")
  link(tab, "Gets water from", "Canoe launch")
  link(tab, "Flows down to", "Spring seep")
  expect problem_on_saving(tab)
    == ["Those links would run in a loop, and water can't flow back upstream."]
  tab.click(css(".link-picker:has([aria-label='Flows down to']) .chip-remove"))
  tab.click("Save patch")
  expect on_card(tab, "Estuary", ".seed") == ["Resupplied by Beaver pond"]
}

test "the months follow the species until someone picks their own" {
  tab = open_tab("/")
  enter_patch(tab, "Bank", "Japanese knotweed", "10")
  expect ticked_months(tab) == ["Sep", "Oct"]
  tab.click("November")
  tab.type("Species", "Garlic mustard")
  expect ticked_months(tab) == ["Sep", "Oct", "Nov"]
}

test "each mistake is explained, and what was typed is kept" {
  tab = open_tab("/")
  enter_patch(tab, " ", "Japanese knotweed", "")
  expect problem_on_saving(tab) == ["Give the patch a name."]
  tab.type("Name", "beaver POND")
  expect problem_on_saving(tab) == ["Give the patch's size."]
  tab.type("Size in m²", "12")
  for month in ["September", "October"] { tab.click(month) }
  expect problem_on_saving(tab) == ["Pick at least one seeding month."]
  tab.click("May")
  expect problem_on_saving(tab) == ["That name is already in use. Choose another."]
  tab.type("Name", "Otter pond")
  tab.type("Year found", "2028")
  expect problem_on_saving(tab) == ["A patch can't be found in a season that hasn't begun."]
  tab.type("Year found", "2025")
  expect problem_on_saving(tab).is_empty() and column(tab, "found").has("Otter pond")
}

test "a form that's abandoned adds nothing, and starts afresh" {
  tab = open_tab("/")
  enter_patch(tab, "Bank", "Giant hogweed", "10")
  tab.press("escape")
  expect tab.count(css(".patch")) == 12
  tab.click("Add patch")
  expect tab.value("Name") == "" and tab.value("Size in m²") == ""
}

test "a form that was left open doesn't erase a link that another tab has added" {
  (tab, other) = (open_tab("/"), open_tab("/"))
  edit_patch(tab, "Heron flats")
  enter_patch(other, "Ford", "Himalayan balsam", "10")
  link(other, "Flows down to", "Heron flats")
  other.click("Save patch")
  wait(1s)
  tab.type("Notes", "Park at the gate.")
  tab.click("Save patch")
  wait(1s)
  expect on_card(other, "Ford", ".seed") == ["Reseeds Heron flats"]
}

test "a link that's typed but not picked isn't dropped" {
  tab = open_tab("/")
  enter_patch(tab, "Ford", "Himalayan balsam", "10")
  tab.type("Flows down to", "Heron flats")
  tab.press("tab")
  expect problem_on_saving(tab)
    == ["\"Heron flats\" isn't linked yet. Pick it from the list, or clear that field."]
  link(tab, "Flows down to", "Heron flats")
  expect problem_on_saving(tab).is_empty()
  expect on_card(tab, "Ford", ".seed") == ["Reseeds Heron flats"]
}

test "a patch is saved just when no words are left in its link fields" {
  set_time_limit(3m)
  field = each("Flows down to", "Gets water from")
  tab = open_tab("/")
  enter_patch(tab, "Ford", "Himalayan balsam", "10")
  link(tab, field, "Beaver pond")
  tab.type(field, each("Her", "Nowhere"))
  match each("leave", "escape", "clear") {
    "escape" => tab.press("escape")
    "clear" => tab.type(field, "")
    else => {}
  }

  tab.click("Name")
  is_left = not tab.value(field).is_blank()
  expect problem_on_saving(tab).size == if is_left { 1 } else { 0 }
  expect column(tab, "found").has("Ford") == not is_left
}

test "a saved patch keeps its own months while the arrow keys pass over other species" {
  tab = open_tab("/")
  enter_patch(tab, "Ford", "Himalayan balsam", "10")
  tab.click("May")
  tab.click("Save patch")
  edit_patch(tab, "Ford")
  for key in ["down", "up"] { tab.press_in("Species", key) }
  expect ticked_months(tab) == ["May", "Jul", "Aug", "Sep", "Oct"]
}

// Takes the steps on a form that opened on balsam with these months. A step names a species to
// choose, or a month's box to press.
fn expect_months_to_follow(tab: BrowserTab, opened_with: [Month], steps: [Str]) {
  var wanted: List<Month> = opened_with, is_by_hand = false
  for step in steps {
    if step == "June" {
      tab.click(step)
      wanted = Month.all.filter(month => wanted.has(month) != (month == :june))
      is_by_hand = true
    } else {
      tab.type("Species", step)
      if not is_by_hand {
        wanted = if step == "Garlic mustard" { span(:june, :august) } else { opened_with }
      }
    }

    expect ticked_months(tab) == wanted.sorted_by(month => Int(month)).map(month => "{month.short}")
  }
}

test "the months are the chosen species', or the saved ones, until one is changed on this form" {
  set_time_limit(3m)
  balsam = span(:july, :october)
  saved: Seeding? = each(none, balsam, span(:july, :july), span(:june, :august), span(:may, :april))
  tab = open_board(board_of([patch(1, seeding: saved else balsam)]))
  if saved is not none { tab.click("Open Patch 1") }
  steps = ["Garlic mustard", "Himalayan balsam", "June"]
  for first in steps {
    for second in steps {
      tab.click(if saved is none { "Add patch" } else { "Edit patch" })
      expect_months_to_follow(tab, saved else balsam, [first, second, steps[0], steps[1]])
      tab.click("Cancel")
    }
  }
}

test "a patch that's corrected to another species takes its months, whatever the old one's are" {
  tab = open_tab("/")
  for button in [
    "Species and rules",
    "Edit Japanese stiltgrass",
    "August",
    "Save species",
    "Board",
  ] {
    tab.click(button)
  }

  edit_patch(tab, "Trailhead ditch")
  tab.type("Species", "Garlic mustard")
  expect ticked_months(tab) == ["Jun", "Jul", "Aug"]
  tab.type("Species", "Japanese stiltgrass")
  expect ticked_months(tab) == ["Sep", "Oct", "Nov"]
  tab.type("Species", "Garlic mustard")
  tab.click("Save patch")
  expect tab.texts(css(".patch-sheet header p")) == ["Garlic mustard · 700 m² · seeds Jun–Aug"]

  tab.click(css(".patch-sheet footer button", text: "Log visit"))
  tab.type("Month", "August")
  expect tab.texts(css(".effect"))
    == ["Seed falls from June, so this is too late to stop it. The card moves to Treated."]
  tab.click("Cancel")

  tab.click("Edit patch")
  tab.click("May")
  tab.type("Species", "Giant hogweed")
  expect ticked_months(tab) == ["May", "Jun", "Jul", "Aug"]
}

test "a patch can't be found after its first visit" {
  tab = open_tab("/")
  edit_patch(tab, "Willow oxbow")
  tab.type("Year found", "2024")
  expect problem_on_saving(tab) == ["It has a visit in 2023, so it was found by then."]
}
