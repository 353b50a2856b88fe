// The board's name, and the buttons that work on all of it.
import icons { Icon }
import ../dialogs
import ../state

pub view TopBar() {
  <header class="top-bar">
    <img src="/icon.svg" alt="" width="42" height="42"/>
    <hgroup>
      <p>"Invasive Weed Patch Board"</p>
      <h1>{state.board.name}</h1>
    </hgroup>
    <div class="tools">
      <button
        class="ghost icon"
        aria-label="Undo"
        data-tip="Undo"
        disabled={not state.can_undo}
        on.click={state.undo_change()}
      >
        <Icon name={icons.undo_2}/>
      </button>
      <button
        class="ghost icon"
        aria-label="Redo"
        data-tip="Redo"
        disabled={not state.can_redo}
        on.click={state.redo_change()}
      >
        <Icon name={icons.redo_2}/>
      </button>
      <button on.click={dialogs.open(:close_season(state.season))}>
        <Icon name={icons.calendar_check}/>"Close {state.season} season"
      </button>
      <button class="primary" on.click={dialogs.open(:new_patch)}>
        <Icon name={icons.plus}/>"Add patch"
      </button>
    </div>
  </header>
}
