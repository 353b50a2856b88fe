// The form for moving on to the next season, which first says what that will cost.
import widgets/toasts
import ../dialogs
import ../rules/history { Hours }
import ../rules/survey { Status }
import ../state
import ../words
import ./form_dialog { FormDialog }

pub view CloseSeasonForm(season: Int) {
  var hours: Hours? = state.board.hours
  var problem: Text? = none
  live unfinished = state.statuses.filter(status => status.due is not none)

  fn close_season() {
    next_hours = @hours else {
      @problem = "Say how many hours {season + 1} has."
      return
    }

    state.change(board => board.close_season(next_hours)) catch refusal {
      @problem = words.explain(refusal)
      return
    }

    toasts.show("The {state.season} season is open.", kind: :success)
    dialogs.close()
  }

  <FormDialog
    title="Close the {season} season"
    accept="Start {season + 1}"
    problem={@problem}
    on.accept={close_season()}
  >
    if @unfinished.is_empty() {
      <p>"Every visit that was due has been made."</p>
    } else {
      <p>
        "Work is still due at {words.patches(@unfinished.size)}. If any was done, cancel and log it first."
      </p>
      <ul class="unfinished" tabindex="0">
        for status in @unfinished.sorted_by(it => not loses_run(it)) key status.patch.id {
          <li class.loss={loses_run(status)}><b>{status.patch.name}</b>" {consequence(status)}"</li>
        }
      </ul>
    }
    <label>
      "Volunteer hours in {season + 1}"
      <input inputmode="numeric" required autofocus value={edit @hours}/>
    </label>
  </FormDialog>
}

fn loses_run(status: Status) -> Bool { status.due == :inspection and status.run > 0 }

fn consequence(status: Status) -> Text {
  if loses_run(status) {
    return "loses its run of {status.run.with_noun("empty season", "empty seasons")}."
  }

  if status.is_finished() { "misses a check." } else { "is taken to have set seed." }
}
