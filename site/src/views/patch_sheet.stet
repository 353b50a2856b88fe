// All that's known about one patch, in a sheet beside the board.
import icons { Icon }
import widgets/dialog
import ../dialogs
import ../moves
import ../removals
import ../rules/history { Stage, Visit }
import ../rules/months { describe }
import ../rules/patch { Patch }
import ../rules/survey { Status }
import ../state
import ../words
import ./forecast_panel { HoursAhead }
import ./patch_card { SeedFacts }
import ./season_marks { SeasonMark }

pub view PatchSheet(status: Status) {
  live patch = status.patch

  <dialog.Sheet
    side={:right}
    aria-label="About {@patch.name}"
    class="patch-sheet"
    on.close={dialogs.close_sheet()}
  >
    <header data-hue={state.hue_of(@patch.species)}>
      <h2>{@patch.name}</h2>
      <button class="ghost icon" aria-label="Close" on.click={dialogs.close_sheet()}>
        <Icon name={icons.x}/>
      </button>
      <p>
        <span class="species-dot"></span>
        "{status.species.name} · {words.area(@patch.area)} · seeds {describe(@patch.seeding)}"
      </p>
    </header>
    <div class="steps" role="group" aria-label="Stage">
      for stage in Stage.all {
        <button
          data-stage={stage.name}
          aria-label="Move to {stage.label}"
          aria-pressed={stage == status.stage}
          on.click={if stage != status.stage { moves.move_card(@patch.id, stage) }}
        >
          {stage.label}
        </button>
      }
    </div>
    if not @patch.notes.is_empty() { <p class="notes">{@patch.notes}</p> }
    <section>
      <h3>"Seed and water"</h3>
      <SeedFacts status={status} most_names={state.statuses.size}/>
      <Neighbors label="Gets water from" ids={state.board.stream.linked_to(@patch.id)}/>
      <Neighbors label="Flows down to" ids={@patch.downstream}/>
    </section>
    <WorkAhead id={@patch.id}/>
    <section>
      <h3>"Seasons" <small>{words.run_progress(status)}</small></h3>
      <SeasonLog patch={@patch}/>
    </section>
    <footer>
      <button class="primary" on.click={dialogs.open(:visit(@patch.id, status.likely_finding()))}>
        "Log visit"
      </button>
      <button on.click={dialogs.open(:edit_patch(@patch.id))}>"Edit patch"</button>
      <button class="ghost danger" on.click={removals.remove_patch(@patch.id)}>
        "Remove patch"
      </button>
    </footer>
  </dialog.Sheet>
}

view WorkAhead(id: Int) {
  if state.board.stream.position_of(id) is some(at) and state.outlook.for_patch(at) is some(ahead) {
    <section class="work-ahead">
      <h3>
        if ahead.is_new { "Hours ahead, once it's started" } else { "Hours ahead" }
      </h3>
      <p>{words.commitment(ahead, state.season)}</p>
      <HoursAhead ahead={ahead}/>
    </section>
  }
}

view Neighbors(label: Str, ids: [Int]) {
  live linked = state.board.stream.patches.filter(patch => ids.has(patch.id))

  <p class="neighbors">
    <span>{label}</span>
    for patch in @linked {
      <button class="link" on.click={dialogs.open_sheet(patch.id)}>{patch.name}</button>
    }
    if @linked.is_empty() { "no other patch" }
  </p>
}

view SeasonLog(patch: Patch) {
  <ol class="log" tabindex="-1">
    for year in reverse patch.history.found_in..=state.season {
      visits = patch.history.visits
        .filter(visit => visit.year == year)
        .sorted_by(visit => Int(visit.month))
      <li>
        <SeasonMark year={year} season={patch.history.season(year)} is_open={year == state.season}/>
        <b>"{year}"</b>
        <div>
          if year == patch.history.found_in {
            <p>"First found"</p>
          } else if visits.is_empty() {
            <p class="muted">
              if year == state.season { "No visit yet" } else { "Skipped" }
            </p>
          }
          for visit in visits { <LoggedVisit patch={patch.id} visit={visit}/> }
        </div>
      </li>
    }
  </ol>
}

view LoggedVisit(patch: Int, visit: Visit) {
  live extent = if visit.finding is :part(area) { " · {words.area(area)}" } else { "" }

  <p>
    <span>
      "{visit.month.short}: {visit.finding.kind().label}{@extent} · {words.hours(visit.hours)}"
    </span>
    <button
      class="ghost icon small"
      aria-label="Remove the visit in {visit.month.label} {visit.year}"
      on.click={removals.remove_visit(patch, visit.id)}
    >
      <Icon name={icons.trash_2}/>
    </button>
  </p>
}
