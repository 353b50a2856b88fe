// The form for logging a visit, which says what the visit will mean before it's saved.
import widgets/toasts
import ../dialogs
import ../rules/board { Board }
import ../rules/effort
import ../rules/history { Finding, FindingKind, Hours, Visit, Year }
import ../rules/months { Month, has_seeded_by, onset }
import ../rules/patch { Area, Patch }
import ../rules/survey { Status, survey }
import ../state
import ../words
import ./form_dialog { FormDialog }

const area_wanted =
  "Give the area in whole m², at least 1. If it's finished, choose \"Treated the plants\"."

pub view VisitForm(status: Status, expected: Finding) {
  var kind = expected.kind()
  var area: Area? = if expected is :part(planned) { planned } else { none }
  var year: Year = state.season
  var month = status.patch.history.next_visit_month(state.season, state.month)
  var hours: Hours? = estimate(status, expected, state.season)
  var has_own_hours = false
  var problem: Text? = none

  live finding = @kind.with_area(@area)

  // The hours make no difference to a visit's effect, and are added as it's saved.
  live visit =
    @finding.map(finding => Visit { id: 0, year: @year, month: @month, finding, hours: 0 })
  live outcome = @visit.map(made => effect(state.board, status, made)) else area_wanted

  task forget_the_problem {
    restart on @visit

    @problem = none
  }

  fn follow_estimate() {
    if not @has_own_hours {
      @hours = if @finding is some(finding) { estimate(status, finding, @year) } else { none }
    }
  }

  fn choose(next: FindingKind) {
    @kind = next
    follow_estimate()
  }

  fn save() {
    entered = @visit else {
      @problem = area_wanted
      return
    }

    spent = @hours else {
      @problem = "Say how many hours it took."
      return
    }

    (id, made) = (status.patch.id, Visit { ..entered, hours: spent })
    state.change(board => board.log_visit(id, made)) catch refusal {
      @problem = words.explain(refusal)
      return
    }

    toasts.show("Logged a visit to {status.patch.name}.", kind: :success)
    dialogs.close()
  }

  <FormDialog
    title="Visit to {status.patch.name}"
    accept="Save visit"
    problem={@problem}
    on.accept={save()}
  >
    <fieldset class="findings">
      <legend>"What happened?"</legend>
      for option in FindingKind.all {
        <label>
          <input
            type="radio"
            name="finding"
            checked={@kind == option}
            autofocus={option == expected.kind()}
            on.change={choose(option)}
          />
          {option.label}
        </label>
      }
    </fieldset>
    if @kind == :part {
      <label>
        "Area treated in m²"
        <input inputmode="numeric" required value={edit @area} on.input={follow_estimate()}/>
      </label>
    }
    <div class="fields">
      <label>
        "Season"
        <select value={edit @year} on.change={follow_estimate()}>
          for choice in reverse status.patch.history.found_in..=state.season {
            <option value="{choice}">"{choice}"</option>
          }
        </select>
      </label>
      <label>
        "Month"
        <select value={edit @month}>
          for choice in Month.all { <option value={choice.name}>{choice.label}</option> }
        </select>
      </label>
      <label>
        "Hours spent"
        <input inputmode="numeric" required value={edit @hours} on.input={@has_own_hours = true}/>
      </label>
    </div>
    if @problem != @outcome { <output class="effect">{@outcome}</output> }
  </FormDialog>
}

// A part takes up where its own season's parts left off.
fn estimate(status: Status, finding: Finding, year: Year) -> Hours? {
  Hours.of(match finding {
    :treated => status.treatment_hours(state.season)
    :part(area) => status.part_hours(area, year)
    :empty | :standing => effort.inspection_hours(status.patch.area)
  })
}

// Tries the visit on a copy of the board, and describes what comes of it.
fn effect(take board: Board, before: Status, visit: Visit) -> Text {
  board.log_visit(before.patch.id, visit) catch refusal { return words.explain(refusal) }
  after = survey(board).first_where(it => it.patch.id == before.patch.id)
    else panic("it was just visited")
  verb = if after.stage == before.stage { "stays in" } else { "moves to" }
  progress = if after.stage == :watching { ", with {words.run_progress(after)}" } else { "" }
  "{remark(before, visit, after.patch)}The card {verb} {after.stage.label}{progress}."
}

// `visited` has the visit in it, so it gives the board's own verdict on that season.
fn remark(status: Status, visit: Visit, visited: Patch) -> Text {
  (has_seeded, covered) = (visited.seeded_in(visit.year), visited.area_covered(visit.year))
  seeding = status.patch.seeding
  season = status.patch.history.season(visit.year)
  match visit.finding {
    :treated if not has_seeded => "This is in time, before seed falls in {onset(seeding).label}. "
    :treated if has_seeded_by(seeding, visit.month) =>
      "Seed falls from {onset(seeding).label}, so this is too late to stop it. "
    :treated if status.patch.was_seen_seeding(visit.year) =>
      "It had plants in a seeding month of {visit.year}, so this is too late to stop them. "
    :treated => "It had plants later in {visit.year}, so this doesn't stop its seed. "
    :empty if season.had_plants() =>
      "It had plants in {visit.year}, so that can't count as an empty season. "
    :empty if season == :empty => "{visit.year} has been counted already. "
    :empty => ""
    :part(_) if covered > 0 => "That makes {words.part_of(covered, visited.area)} in {visit.year}, and the rest will set seed. "
    :standing | :part(_) if has_seeded => "Plants that are left will set seed. "
    :standing | :part(_) => "They were treated in time, later in {visit.year}. "
  }
}
