// The forms that start a board, and rename one.
import unicode
import ../changes
import ../dialogs
import ../replacing
import ../rules/board { Board }
import ../rules/history { Hours, Year }
import ../rules/species { Name, longest_name }
import ../state
import ../words
import ./form_dialog { FormDialog }

pub view NewBoardForm() {
  var name = ""
  var season: Year? = state.this_year
  var hours: Hours? = 100
  var problem: Text? = none

  fn start() {
    (some(title), some(year), some(available)) = (
      Name.of(unicode.trim(@name)),
      @season,
      @hours,
    ) else {
      @problem = "Give the board a name, a season and its hours."
      return
    }

    replacing.replace_board("Started {title}.", Board(title, year, available))
  }

  <FormDialog title="Start a new board" accept="Start board" problem={@problem} on.accept={start()}>
    <label>
      "Name"
      <input
        autofocus
        maxlength={longest_name}
        placeholder="Your preserve or watershed"
        value={edit @name}
      />
    </label>
    <div class="fields">
      <label>"This season" <input inputmode="numeric" value={edit @season}/></label>
      <label>"Volunteer hours" <input inputmode="numeric" value={edit @hours}/></label>
    </div>
    <p class="effect">
      "This replaces {state.board.name} and its {words.patches(state.statuses.size)}. To keep them, download a backup first."
    </p>
  </FormDialog>
}

pub view RenameForm() {
  var name: Text = state.board.name
  var problem: Text? = none

  fn rename() {
    title = Name.of(unicode.trim(@name)) else {
      @problem = "Give the board a name."
      return
    }

    // Whoever renames the example has made it their own.
    changes.apply(
      "Renamed the board.",
      board => (board.name, board.is_example) = (copy title, false),
    )
    dialogs.close()
  }

  <FormDialog title="Rename the board" accept="Rename" problem={@problem} on.accept={rename()}>
    <label>"Name" <input autofocus maxlength={longest_name} value={edit @name}/></label>
  </FormDialog>
}
