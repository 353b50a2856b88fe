// The jobs that are proposed, in the order to do them, and those that have to wait.
import ../dialogs
import ../marks
import ../rules/history { Finding }
import ../rules/job { Hold, Job }
import ../rules/months { Growing, Month, Seeding, describe, has_seeded_by, onset }
import ../rules/patch { Patch }
import ../rules/survey { Status, kin_below }
import ../state
import ../words

pub view WorkOrder() {
  <section class="panel">
    <header>
      <h2>"Work order"</h2>
      <p>
        "The earliest seeders come first, each from upstream down. "
        <button class="link print" on.click={Window.print()}>"Print"</button>
      </p>
    </header>
    if state.plan.jobs.is_empty() {
      <p class="muted">
        if state.statuses.all(status => status.due is none) {
          "Nothing more is due this season."
        } else {
          "No job can be proposed. Each one's reason is below."
        }
      </p>
    }
    <ol class="jobs proposed" tabindex="-1">
      for place, job in state.plan.jobs key state.statuses[job.at].patch.id {
        <ProposedRow job={job} place={place + 1}/>
      }
    </ol>
  </section>
}

pub view WaitingList() {
  if not state.plan.waiting.is_empty() or not state.plan.set_aside.is_empty() {
    <section class="panel">
      <header><h2>"Waiting"</h2><p>"These are due, but aren't in the plan."</p></header>
      <ul class="jobs waiting" tabindex="-1">
        for held in state.plan.waiting key state.statuses[held.job.at].patch.id {
          <WaitingRow job={held.job} hold={held.hold}/>
        }
        for job in state.plan.set_aside key state.statuses[job.at].patch.id {
          <SetAsideRow job={job}/>
        }
      </ul>
    </section>
  }
}

view ProposedRow(job: Job, place: Int) {
  live status = state.statuses[job.at]
  live patch = @status.patch
  live finding: Finding = if job.part is some(part) {
    :part(part.area)
  } else {
    @status.likely_finding()
  }

  <li data-hue={state.hue_of(@patch.species)} data-work={job.work.name}>
    <span class="place">"{place}"</span>
    <Summary job={job} status={@status}>
      <p class="note" class.partial={job.part is not none}>{purpose(job)}</p>
    </Summary>
    <Calendar seeding={@patch.seeding}/>
    <div class="buttons">
      <button
        class="small"
        aria-label="Log a visit to {@patch.name}"
        on.click={dialogs.open(:visit(@patch.id, @finding))}
      >
        "Log visit"
      </button>
      <PromiseButton patch={@patch} is_promised={job.is_promised}/>
      <SetAsideButton patch={@patch}/>
    </div>
  </li>
}

view WaitingRow(job: Job, hold: Hold) {
  <UnfundedRow job={job} why={reason(hold)}>
    <SetAsideButton patch={state.statuses[job.at].patch}/>
  </UnfundedRow>
}

view SetAsideRow(job: Job) {
  live patch = state.statuses[job.at].patch

  <UnfundedRow job={job} why="You set this aside for {state.season}.">
    <button
      class="small"
      aria-label="Bring back {@patch.name}"
      on.click={marks.set_aside(@patch.id, false)}
    >
      "Bring back"
    </button>
  </UnfundedRow>
}

// A job that got no hours. `children` is its last button.
view UnfundedRow(job: Job, why: Str, children: view()) {
  live status = state.statuses[job.at]
  live patch = @status.patch

  <li data-hue={state.hue_of(@patch.species)} data-work={job.work.name}>
    <Summary job={job} status={@status}>
      <p class="note">{why}</p>
      if job.work.is_treatment { <PartsMark patch={@patch}/> }
    </Summary>
    <Calendar seeding={@patch.seeding}/>
    <div class="buttons">
      <PromiseButton patch={@patch} is_promised={job.is_promised}/>
      children()
    </div>
  </li>
}

// What the job is, and where. `children` says why it's in its list.
view Summary(job: Job, status: Status, children: view()) {
  live patch = status.patch
  live covered = @patch.area_covered(state.season)
  live extent = if job.part is some(part) {
    words.part_of(part.area, @patch.area)
  } else {
    words.area(@patch.area)
  }

  <div class="what">
    <h3>
      <button
        class="plain name"
        aria-label="Open {@patch.name}"
        on.click={dialogs.open_sheet(@patch.id)}
      >
        {@patch.name}
      </button>
    </h3>
    <span class="work">"{job.work.label} · {words.hours(job.hours)}"</span>
    if job.is_promised { <span class="badge primary promised">"Promised"</span> }
    <p class="muted">
      <span class="species-dot"></span>"{status.species.name} · {@extent}"
    </p>
    if @covered > 0 {
      <p class="done">"Start after the {words.area(@covered)} done so far."</p>
    }
    children()
    if not job.work.is_treatment { <p class="look">{when_to_look(status.species.growing)}</p> }
  </div>
}

view PromiseButton(patch: Patch, is_promised: Bool) {
  <button
    class="small"
    aria-label={
      if is_promised { "Take back the promise for {patch.name}" } else { "Promise {patch.name}" }
    }
    on.click={marks.promise(patch.id, not is_promised)}
  >
    if is_promised { "Take back" } else { "Promise" }
  </button>
}

view SetAsideButton(patch: Patch) {
  <button
    class="small ghost"
    aria-label="Set aside {patch.name}"
    on.click={marks.set_aside(patch.id, true)}
  >
    "Set aside"
  </button>
}

view PartsMark(patch: Patch) {
  <p class="parts-mark">
    if patch.allows_parts {
      <span class="muted">"It's marked to be worked in stages."</span>
    } else {
      <button
        class="small"
        aria-label="Work in stages at {patch.name}"
        on.click={marks.allow_parts(patch.id)}
      >
        "Work in stages"
      </button>
    }
  </p>
}

view Calendar(seeding: Seeding) {
  live is_late = has_seeded_by(seeding, state.month)

  <div class="calendar">
    <div role="img" aria-label="Seeds {describe(seeding)}">
      for month in Month.all {
        <span class.seeding={seeding.has(month)} class.now={month == state.month}>
          {month.short.first_bytes(1)}
        </span>
      }
    </div>
    <small class.late={@is_late}>{when_to_go(seeding, state.month)}</small>
  </div>
}

fn when_to_go(seeding: Seeding, month: Month) -> Text {
  if seeding.all(seeds => Int(seeds) < Int(month)) { return "Too late for this season's seed" }
  if has_seeded_by(seeding, month) {
    "Seeding has begun: go soon"
  } else {
    "Go before {onset(seeding).label}"
  }
}

fn when_to_look(growing: Growing) -> Text {
  if Month.all.all(month => growing.has(month)) { return "Look in any month" }
  "Look in {describe(growing)}"
}

fn purpose(job: Job) -> Text {
  if job.part is not none { return "The rest will still set seed" }
  status = state.statuses[job.at]
  below = kin_below(state.statuses, job.at).map(it => it.patch.name)
  match job.work {
    :inspection => "If it's empty, that makes {status.run + 1} of {status.species.empty_seasons}."
    :spot_check => "It's had its run, but seed may come up until {status.seed_until}."
    :start | :carry_on | :retreatment if not below.is_empty() => "Protects {words.names(below)}."
    :retreatment => "Seedlings may come up until {status.seed_until}."
    :carry_on => "It sets seed until it's finished."
    :start => "Nothing upstream is left untreated."
  }
}

fn reason(hold: Hold) -> Text {
  match hold {
    :upstream(above) if state.statuses.get(above)?.due == :inspection =>
      "{state.name_at(above)} may have grown back, so that has to be inspected first."
    :upstream(above) => "{state.name_at(above)} would reseed it, so that has to be treated first."
    :follow_ups_first if is_a_start_brought_forward() =>
      "Except to keep a promise, nothing new is started while a follow-up is short of hours."
    :follow_ups_first if state.plan.new_start_hours() > 0 =>
      "Unless it's promised, nothing new is started while a follow-up is short of hours."
    :follow_ups_first => "Nothing new is started while a follow-up is short of hours."
    :too_long => "It doesn't fit in the {words.hours(max(0, state.plan.unplanned()))} left."
  }
}

// While a follow-up is short of hours, a start that nobody promised is only proposed because a
// promised one below waits for it.
fn is_a_start_brought_forward() -> Bool {
  state.plan.jobs.any(job => job.work == :start and not job.is_promised)
}
