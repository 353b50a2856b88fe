import test_tabs { BrowserTab, css, open_tab }
import ../helpers {
  carry_to_another_browser, column, edit_patch, enter_patch, last_toast, log_visit, open_file, pick,
  start_own_board,
}
import ../rules/board { read_board }

with test_tabs

test "a new board is empty on every screen, and takes its first patch" {
  tab = open_tab("/")
  start_own_board(tab)
  expect tab.is_visible("No patches yet") and not tab.is_visible("Start your own board")
  tab.click("Season plan")
  expect tab.is_visible("Nothing more is due this season.")
  expect tab.is_visible("This plan leaves no work for later seasons.")
  enter_patch(tab, "Ford", "Giant hogweed", "50")
  tab.click("Save patch")
  tab.reload()
  expect tab.texts(css("h1")) == ["Mill Brook"]
    and tab.texts(css(".planned")) == ["New start · 6 h"]
}

test "the example only replaces a board once that's confirmed" {
  tab = open_tab("/")
  start_own_board(tab)
  pick(tab, "Load the example")
  tab.click("Cancel")
  expect tab.texts(css("h1")) == ["Mill Brook"]
  pick(tab, "Load the example")
  tab.click("Replace it")
  expect tab.count(css(".patch")) == 12
}

test "a backup carries a board to another browser" {
  tab = open_tab("/")
  log_visit(tab, "Beaver pond")
  pick(tab, "Rename the board")
  tab.type("Name", "Our creek")
  tab.click("Rename")
  other = carry_to_another_browser(tab)
  expect other.texts(css("h1")) == ["Our creek"] and column(other, "treated").has("Beaver pond")
}

// As the page wrote it before species had growing months.
const older_backup = `{"name":"Mill Brook","hours":40,"is_example":false,"season":2027,"species":[`
  + `{"id":1,"name":"Himalayan balsam","seeding":["july","august","september","october"],`
  + `"seed_life":2,"empty_seasons":2,"rate":4}],"stream":{"patches":[{"id":7,"name":"Ford",`
  + `"species":1,"area":500,"seeding":["july","august","september","october"],"downstream":[],`
  + `"notes":"","history":{"found_in":2025,"visits":[`
  + `{"id":8,"year":2025,"month":"may","finding":"treated","hours":20},`
  + `{"id":9,"year":2026,"month":"december","finding":"empty","hours":1},`
  + `{"id":10,"year":2027,"month":"january","finding":"empty","hours":1}],"signed_off":2027}}]},`
  + `"closed_hours":[],"next_id":11}`

test "an older board or backup keeps its clearings, and its species grow all year" {
  tab = open_tab("/")
  if each("backup", "saved here") == "backup" {
    pick(tab, "Back up or open a file")
    open_file(tab, older_backup)
    tab.click("Replace it")
  } else {
    tab.store(:local, "weed-board", older_backup)
    tab.reload()
  }

  expect column(tab, "cleared") == ["Ford"]
  expect read_board(older_backup) is some(older) and older.stream.patches[0].promised_in.is_empty()
  edit_patch(tab, "Ford")
  expect not tab.is_checked("Work in stages")
  for button in ["Cancel", "Close"] { tab.click(button) }
  tab.click("Species and rules")
  expect tab.texts(css("tbody td"))[..3] == ["Himalayan balsam", "all year", "Jul–Oct"]
}

test "a file that isn't a board changes nothing" {
  tab = open_tab("/")
  pick(tab, "Back up or open a file")
  open_file(tab, `{"name":"Half a board"}`)
  expect tab.is_visible("That file isn't a board's backup, or it's damaged. Nothing has changed.")
  expect tab.count(css(".patch")) == 12
}

test "a saved board that's damaged is reported, and isn't thrown away" {
  tab = open_tab("/")
  tab.store(:local, "weed-board", "damaged")
  tab.reload()
  expect tab.has_text(css("[role=alert].danger"), "can't be read")
  log_visit(tab, "Beaver pond")
  expect tab.stored(:local, "weed-board.unread") == "damaged"
}

fn downloaded(tab: BrowserTab) -> List<Text> { tab.downloads().map(file => file.text()) }

test "an unreadable board is offered exactly as it was saved, before a change and after" {
  set_time_limit(2m)
  broken: Text = each(`{"name":"Alder`, "", " Ruisseau d'été\r\n")
  tab = open_tab("/")
  tab.store(:local, "weed-board", broken)
  tab.reload()
  expect tab.texts(css("h1")) == ["Alder Creek Preserve"]
  tab.click(css("[role=alert] button", text: "Backups"))
  for button in ["Download the unreadable board", "Done"] { tab.click(button) }
  expect downloaded(tab) == [broken]

  log_visit(tab, "Beaver pond")
  tab.reload()
  pick(tab, "Back up or open a file")
  tab.click("Download the unreadable board")
  expect downloaded(tab) == [broken, broken]
}

test "each unreadable board is offered, if there have been several" {
  tab = open_tab("/")
  for broken in ["first", "second", "third"] {
    log_visit(tab, "Beaver pond")
    tab.store(:local, "weed-board", broken)
    tab.reload()
  }

  pick(tab, "Back up or open a file")
  for number in 1..=3 { tab.click("Download unreadable board {number}") }
  expect downloaded(tab) == ["first", "second", "third"]
}

test "no unreadable board is offered where none is kept" {
  tab = open_tab("/")
  if each(false, true) { log_visit(tab, "Beaver pond") }
  pick(tab, "Back up or open a file")
  expect tab.texts(css("dialog .row button")) == ["Download a backup", "Open a backup", "Done"]
}

test "a season that was closed by mistake can be reopened, until it has records" {
  tab = open_tab("/")
  tab.click("Close 2027 season")
  tab.click("Start 2028")
  tab.reload()
  pick(tab, "Reopen the 2027 season")
  expect tab.texts(css(".run")).has("2 of 3 empty seasons")
  pick(tab, "Reopen the 2026 season")
  expect last_toast(tab) == "This season has records in it. Remove those first."
}

test "opening a backup of the board as it stands doesn't offer to undo an earlier visit" {
  tab = open_tab("/")
  log_visit(tab, "Beaver pond")
  pick(tab, "Back up or open a file")
  tab.click("Download a backup")
  open_file(tab, tab.downloads()[0].body)
  tab.click("Replace it")
  expect last_toast(tab) == "Opened Alder Creek Preserve." and not tab.is_visible("Undo that")
  expect column(tab, "treated").has("Beaver pond")
}

test "a board needs a name, and renaming the example ends its banner until that's undone" {
  tab = open_tab("/")
  pick(tab, "Rename the board")
  tab.type("Name", " ")
  tab.click("Rename")
  expect tab.texts(css("dialog [role=alert]")) == ["Give the board a name."]
  tab.type("Name", "Our creek")
  tab.click("Rename")
  expect (tab.texts(css("h1")), tab.count(css(".example"))) == (["Our creek"], 0)
  tab.click("Undo")
  expect (tab.texts(css("h1")), tab.count(css(".example"))) == (["Alder Creek Preserve"], 1)
}
