import test_tabs { BrowserTab, css, open_tab }
import ../helpers { column, enter_patch, last_toast, log_visit_in, on_card }
import ../rules/months { span }

with test_tabs

fn open_species() -> BrowserTab {
  tab = open_tab("/")
  tab.click("Species and rules")
  tab
}

test "the table has each species' figures" {
  tab = open_species()
  expect tab.texts(css("tbody td"))[..15] == [
    "Himalayan balsam", "Apr–Oct", "Jul–Oct", "2", "2", "4", "3", "",
    "Garlic mustard", "Apr–Oct", "Jun–Aug", "7", "3", "6", "2",
  ]
}

fn growing_months(tab: BrowserTab) -> List<Text> { tab.texts(css("tbody td:nth-child(2)")) }

test "a species' growing months are set on its form, and it needs at least one" {
  tab = open_species()
  tab.click("Edit Garlic mustard")
  for month in span(:april, :october) { tab.click("Grows in {month.label}") }
  tab.click("Save species")
  expect tab.texts(css("dialog [role=alert]")) == ["Pick at least one growing month."]
  expect growing_months(tab) == List.filled(6, "Apr–Oct")

  for month in ["March", "April", "November"] { tab.click("Grows in {month}") }
  tab.click("Save species")
  expect tab.texts(css("tbody td"))[8..11] == ["Garlic mustard", "Mar–Apr, Nov", "Jun–Aug"]
  tab.click("Edit Garlic mustard")
  tab.click("Save species")
  expect growing_months(tab)[..3] == ["Apr–Oct", "Mar–Apr, Nov", "Apr–Oct"]
}

fn toggle_march_for_knotweed(tab: BrowserTab) {
  for button in [
    "Species and rules",
    "Edit Japanese knotweed",
    "Grows in March",
    "Save species",
    "Board",
  ] {
    tab.click(button)
  }
}

test "an inspection in a month that was added still counts once that's taken off again" {
  tab = open_tab("/")
  toggle_march_for_knotweed(tab)
  log_visit_in(tab, "Canoe launch", "March")
  expect on_card(tab, "Canoe launch", ".run") == ["3 of 3 empty seasons"]
  toggle_march_for_knotweed(tab)
  tab.reload()
  expect on_card(tab, "Canoe launch", ".run") == ["3 of 3 empty seasons"]
  log_visit_in(tab, "Canoe launch", "March")
  expect tab.has_text(css("dialog [role=alert]"), "Apr–Oct")
}

test "a species' new figures reach its cards, and can take a clearing back" {
  tab = open_species()
  tab.click("Edit Himalayan balsam")
  tab.type("Empty seasons needed", "3")
  tab.type("Years that seed lasts", "4")
  tab.click("Save species")
  tab.click("Board")
  expect column(tab, "cleared") == ["Schoolhouse bank"]
  expect on_card(tab, "Heron flats", ".run") == ["2 of 3 empty seasons"]
  expect on_card(tab, "Heron flats", ".facts li")[0] == "Buried seed may last to 2031"
}

test "a species of one's own needs all its figures, and is then planned by them" {
  tab = open_species()
  tab.click("Add species")
  tab.type("Name", "Yellow flag")
  tab.click("August")
  tab.type("Years that seed lasts", "3")
  tab.click("Save species")
  expect tab.texts(css("dialog [role=alert]")) == ["Say how long it takes to treat."]
  tab.type("Hours to treat 100 m²", "9")
  tab.click("Save species")
  expect growing_months(tab)[6] == "Apr–Oct"

  tab.click("Board")
  enter_patch(tab, "Pond edge", "Yellow flag", "150")
  tab.click("Save patch")
  expect on_card(tab, "Pond edge", ".planned, .patch[aria-label='Pond edge'] .facts li")
    == ["Buried seed may last to 2030", "New start · 14 h"]
}

test "a species that's in use isn't removed" {
  tab = open_species()
  tab.click("Remove Giant hogweed")
  expect last_toast(tab) == "Some patches are of this species. Change or remove those first."
  expect tab.is_visible("Giant hogweed")
}

test "a species can't take another's name, whatever its capitals" {
  tab = open_species()
  tab.click("Edit Garlic mustard")
  tab.type("Name", "himalayan BALSAM")
  tab.click("Save species")
  expect tab.texts(css("dialog [role=alert]")) == ["That name is already in use. Choose another."]
}
