// The season's volunteer hours, and how the plan divides them.
import ../rules/history { Hours, most_hours }
import ../rules/plan { Plan }
import ../state
import ../words

table Share  | label: Str {
  logged     | "Already worked"
  follow_ups | "Follow-ups"
  new_starts | "New starts"
  unplanned  | "Unplanned"
}

fn Share.hours(self, plan: Plan) -> Int {
  match self {
    :logged => plan.logged
    :follow_ups => plan.follow_up_hours()
    :new_starts => plan.new_start_hours()
    :unplanned => max(0, plan.unplanned())
  }
}

pub view HoursPanel() {
  live plan = state.plan
  live enough = @plan.needed()

  // The slider's range comes from the work and not from the hours, so it holds still under a drag.
  live slider_end = min(most_hours, (@enough / 50 + 2) * 50)

  <section class="panel">
    <header>
      <h2>"Volunteer hours in {state.season}"</h2>
      <p class="enough">"{words.hours(@enough)} would cover everything that's due."</p>
    </header>
    <div class="entry">
      <input
        aria-label="Hours available"
        inputmode="numeric"
        value={state.board.hours}
        on.change={state.set_hours(value)}
      />
      <input
        type="range"
        aria-label="Try more or fewer hours"
        min="0"
        max={@slider_end}
        value={state.board.hours}
        on.input={state.set_hours(value)}
      />
    </div>
    <div class="bar" aria-hidden="true">
      for share in Share.all {
        if share.hours(@plan) > 0 {
          <span data-share={share.name} style.flex-grow="{share.hours(@plan)}"></span>
        }
      }
    </div>
    <dl class="shares">
      for share in Share.all {
        <div data-share={share.name}>
          <dt>{share.label}</dt><dd>{words.hours(share.hours(@plan))}</dd>
        </div>
      }
    </dl>
    if @plan.unplanned() < 0 {
      <p class="alert warning" role="status">
        "The visits that are logged took {words.hours(-@plan.unplanned())} more than the season has, so nothing more is proposed."
      </p>
    }
  </section>
}
