// A patch's card on the board.
import icons { Icon }
import ../dialogs
import ../moves
import ../rules/survey { Status, reseeded_by }
import ../state
import ../words
import ./season_marks { SeasonMarks }

pub view PatchCard(status: Status) {
  live patch = status.patch
  live covered = @patch.area_covered(state.season)

  <article class="patch" aria-label={@patch.name} data-hue={state.hue_of(@patch.species)}>
    <h3>
      <button
        class="plain name"
        aria-label="Open {@patch.name}"
        on.click={dialogs.open_sheet(@patch.id)}
      >
        {@patch.name}
      </button>
    </h3>
    <p class="about">
      <span class="species-dot"></span>"{status.species.name} · {words.area(@patch.area)}"
    </p>
    <p class="progress">
      <SeasonMarks history={@patch.history} now={state.season}/>
      if status.stage == :watching { <span class="run">{words.run_progress(status)}</span> }
      if @covered > 0 {
        <span class="covered">"{words.part_of(@covered, @patch.area)} treated"</span>
      }
    </p>
    <SeedFacts status={status}/>
    if status.due is not none and @patch.is_promised(state.season) {
      <p><span class="badge primary promised">"Promised"</span></p>
    }
    <footer>
      <PlanNote id={@patch.id}/>
      if status.offers_clearing() {
        <button
          class="small primary"
          aria-label="Mark {@patch.name} cleared"
          on.click={moves.move_card(@patch.id, :cleared)}
        >
          "Mark cleared"
        </button>
      }
      <button
        class="small"
        aria-label="Log a visit to {@patch.name}"
        on.click={dialogs.open(:visit(@patch.id, status.likely_finding()))}
      >
        "Log visit"
      </button>
    </footer>
  </article>
}

// What the season's plan has for the patch.
view PlanNote(id: Int) {
  live at = state.board.stream.position_of(id)

  if state.plan.jobs.first_where(job => job.at == @at) is some(job) {
    <span class="planned">
      <span>"{job.work.label} · {words.hours(job.hours)}"</span>
      if job.part is some(part) { <span class="muted">" for {words.area(part.area)}"</span> }
    </span>
  } else if state.plan.waiting.any(held => held.job.at == @at) {
    <span class="planned muted">"Waiting"</span>
  } else if state.plan.set_aside.any(job => job.at == @at) {
    <span class="planned muted">"Set aside"</span>
  }
}

pub view SeedFacts(status: Status, most_names: Int = 2) {
  live at = state.board.stream.position_of(status.patch.id) else panic("the patch is on the board")
  live reseeded = reseeded_by(state.statuses, @at)
  live overdue_kin = state.overdue_kin(status)

  <ul class="facts">
    <li><Icon name={icons.hourglass}/>{words.buried_seed(status, state.season)}</li>
    if state.is_overdue(status) {
      <li class="overdue"><Icon name={icons.triangle_alert}/>"Overdue: may be seeding"</li>
    }
    if status.is_resupplied() {
      <li class="seed">
        <Icon name={icons.waves}/>
        "Resupplied by {words.names(status.sources.map(from => state.name_at(from)), most: most_names)}"
      </li>
    }
    if not @overdue_kin.is_empty() {
      <li class="overdue">
        <Icon name={icons.triangle_alert}/>
        "May be resupplied by {words.names(@overdue_kin, most: most_names)}"
      </li>
    }
    if not @reseeded.is_empty() {
      <li class="seed">
        <Icon name={icons.corner_right_down}/>
        "Reseeds {words.names(@reseeded.map(to => state.name_at(to)), most: most_names)}"
      </li>
    }
  </ul>
}
