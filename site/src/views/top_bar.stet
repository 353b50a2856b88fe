// The board's name, and the buttons that work on all of it.
import icons { Icon }
import widgets/menus
import ../changes
import ../dialogs
import ../replacing
import ../state

pub view TopBar() {
  <header class="top-bar">
    <img src="/icon.svg" alt="" width="42" height="42"/>
    <hgroup>
      <p>"Invasive Weed Patch Board"</p>
      <h1>{state.board.name}</h1>
    </hgroup>
    <div class="tools">
      <button
        class="ghost icon wide-only"
        aria-label="Find a patch"
        data-tip="Find a patch or a command"
        on.click={dialogs.open(:finder)}
      >
        <Icon name={icons.search}/>
      </button>
      <button
        class="ghost icon"
        aria-label="Undo"
        data-tip="Undo"
        disabled={not state.can_undo}
        on.click={state.undo_change()}
      >
        <Icon name={icons.undo_2}/>
      </button>
      <button
        class="ghost icon"
        aria-label="Redo"
        data-tip="Redo"
        disabled={not state.can_redo}
        on.click={state.redo_change()}
      >
        <Icon name={icons.redo_2}/>
      </button>
      <button on.click={dialogs.open(:close_season(state.season))}>
        <Icon name={icons.calendar_check}/>"Close {state.season} season"
      </button>
      <button class="primary" on.click={dialogs.open(:new_patch)}>
        <Icon name={icons.plus}/>"Add patch"
      </button>
      <BoardMenu/>
    </div>
  </header>
}

view BoardMenu() {
  <menus.Menu aria-label="More" class="ghost icon">
    view label() { <Icon name={icons.ellipsis_vertical}/> }
    <menus.MenuItem on.click={dialogs.open(:backups)}>"Back up or open a file"</menus.MenuItem>
    <menus.MenuItem on.click={dialogs.open(:rename)}>"Rename the board"</menus.MenuItem>
    <menus.MenuItem on.click={reopen_season()}>
      "Reopen the {state.season - 1} season"
    </menus.MenuItem>
    <menus.MenuItem on.click={dialogs.open(:new_board)}>"Start a new board"</menus.MenuItem>
    <menus.MenuItem on.click={replacing.load_example()}>"Load the example"</menus.MenuItem>
  </menus.Menu>
}

fn reopen_season() {
  changes.apply("The {state.season - 1} season is open again.", board => board.reopen_season())
}

pub view Banners() {
  if state.is_unreadable {
    <p class="alert danger" role="alert">
      <span>
        "The board that was saved here can't be read, so this is the example. To download it as it was saved, or to open a backup, go to "
        <button class="link" on.click={dialogs.open(:backups)}>"Backups"</button>"."
      </span>
    </p>
  } else if state.board.is_example {
    <p class="example">
      "This is an example to play with. Drag a card to Treated before its seeding months, and watch its seed stop. "
      <button class="link" on.click={dialogs.open(:new_board)}>"Start your own board"</button>
    </p>
  }
}
