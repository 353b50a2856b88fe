// Saves the board to a file, or opens one.
import browser
import icons { Icon }
import json
import uploads
import widgets/dialog
import ../dialogs
import ../replacing
import ../rules/board { read_backup }
import ../state
import ../words

pub view BackupDialog() {
  var problem: Text? = none
  var unreadable = state.unreadable_boards()

  action open(file: File) {
    skip if running

    @problem = none
    opened = read_backup(await Files.read_text(file) else "") else {
      @problem = "That file isn't a board's backup, or it's damaged. Nothing has changed."
      return
    }

    detail = "The backup has {words.patches(opened.stream.patches.size)}, as of the {opened.season} season."
    if await replacing.may_replace_board(detail) {
      replacing.replace_board("Opened {opened.name}.", opened)
    }
  }

  <dialog.Dialog aria-label="Backups" class="form-dialog stack" on.close={dialogs.close()}>
    <h2>"Backups"</h2>
    <p>
      "This board is kept only in this browser. Download it now and then, and open the file to bring it back or to hand it to another steward."
    </p>
    if @problem is some(message) { <p class="alert danger" role="alert">{message}</p> }
    if not @unreadable.is_empty() { <UnreadableBoards texts={@unreadable}/> }
    <div class="row">
      <button class="primary" on.click={download()}>
        <Icon name={icons.download}/>"Download a backup"
      </button>
      <uploads.FileButton
        accept=".json"
        multiple={false}
        on.files={for file in value { open(file) }}
      >
        <Icon name={icons.folder_open}/>"Open a backup"
      </uploads.FileButton>
      <button class="ghost end" on.click={dialogs.close()}>"Done"</button>
    </div>
  </dialog.Dialog>
}

view UnreadableBoards(texts: [Text]) {
  <div class="panel stack">
    <p>"What was saved here but can't be read has been kept, exactly as it was."</p>
    <div class="row">
      for at, text in texts key at {
        <button on.click={Files.download(File([text], "weed-board-unreadable.json"))}>
          <Icon name={icons.download}/>
          if texts.size == 1 {
            "Download the unreadable board"
          } else {
            "Download unreadable board {at + 1}"
          }
        </button>
      }
    </div>
  </div>
}

fn download() {
  Files.download(File([json.encode(state.board)], "weed-board-{state.season}.json"))
}
