// The hours that later seasons will need, and what each new start adds to them.
import ../rules/forecast { Commitment, Load }
import ../rules/job { Job }
import ../state
import ../words

pub view ForecastPanel() {
  live later = state.outlook.loads(state.season)
  live loads = [this_season()] + @later
  live unfinished = state.outlook.commitments.filter(it => it.is_unfinished)
  live open_ended = state.outlook.commitments.filter(it => it.is_open_ended)
  live never_in_time = state.outlook.commitments.filter(it => it.is_never_in_time)
  live tallest = max(1, @loads.map(load => load.total()).max() else 0)

  <section class="panel">
    <header>
      <h2>"The seasons ahead"</h2>
      <p class="key">
        <span class="earlier"></span>
        "Work under way"
        <span class="new"></span>
        "From this plan's new starts"
      </p>
    </header>
    <p class="summary">{summary(@later)}</p>
    if not @unfinished.is_empty() { <p class="assumed">{assumption(@unfinished)}</p> }
    if not @open_ended.is_empty() {
      <p class="caution">
        "It will take longer at {names_of(@open_ended)}, until upstream is treated."
      </p>
    }
    if not @never_in_time.is_empty() {
      <p class="caution">
        "It may take longer at {names_of(@never_in_time)}, since plants there or upstream seed from January, before any treatment."
      </p>
    }
    <ol class="chart" aria-label="Hours by season">
      for load in @loads { <Bar load={load} tallest={@tallest}/> }
    </ol>
    <p class="small-print">
      "This allows for seedlings as long as buried seed may last. It assumes that later visits are all made in time, and leaves out patches that haven't been started."
    </p>
  </section>
}

fn names_of(commitments: [Commitment]) -> Text {
  words.names(commitments.map(it => state.name_at(it.at)))
}

fn assumption(unfinished: [Commitment]) -> Text {
  names = words.names(unfinished.map(it => state.name_at(it.at)), most: unfinished.size)
  (verb, sets) = if unfinished.size == 1 { ("is", "it sets") } else { ("are", "they set") }
  "This assumes that {names} {verb} finished in {state.season + 1}, before {sets} seed."
}

fn this_season() -> Load {
  plan = state.plan
  Load {
    year: state.season,
    earlier_work: plan.logged + plan.follow_up_hours(),
    new_starts: plan.new_start_hours(),
  }
}

fn summary(later: [Load]) -> Text {
  last = later.last() else return "This plan leaves no work for later seasons."
  total = later.sum(load => load.total()).with_noun("hour", "hours")
  from_starts = later.sum(load => load.new_starts)
  share = if from_starts > 0 {
    " The new starts account for {from_starts.with_commas()} of them."
  } else {
    ""
  }

  "This plan leaves {total} of follow-up, through {last.year}.{share}"
}

view Bar(load: Load, tallest: Int) {
  live label = "{load.year}: {words.hours(load.earlier_work)} under way, {words.hours(load.new_starts)} from new starts"

  <li class.now={load.year == state.season} tabindex="0" aria-label={@label} data-tip={@label}>
    <b>{load.total().with_commas()}</b>
    <span class="new" style.--part="{fraction(load.new_starts, tallest)}"></span>
    <span class="earlier" style.--part="{fraction(load.earlier_work, tallest)}"></span>
    <small>"{load.year}"</small>
  </li>
}

fn fraction(hours: Int, whole: Int) -> F64 { F64(hours) / F64(whole) }

pub view CommitmentsPanel() {
  live proposed = state.plan.jobs.filter(job => job.work == :start)
  live unfunded = state.plan.unfunded().filter(job => job.work == :start)

  if not @proposed.is_empty() or not @unfunded.is_empty() {
    <section class="panel">
      <header><h2>"What a new start commits you to"</h2></header>
      <ul class="starts">
        for job in @proposed + @unfunded {
          ahead = state.outlook.for_patch(job.at) else continue
          <Start job={job} ahead={ahead} is_proposed={@proposed.has(job)}/>
        }
      </ul>
    </section>
  }
}

view Start(job: Job, ahead: Commitment, is_proposed: Bool) {
  <li class.unfunded={not is_proposed}>
    <h3>
      {state.name_at(job.at)} if not is_proposed { " " <small>"if it were started"</small> }
    </h3>
    <p>"{words.hours(job.hours)} now, then {words.commitment(ahead, state.season)}"</p>
    <HoursAhead ahead={ahead}/>
  </li>
}

// A patch's hours in each later season, darker where there are more.
pub view HoursAhead(ahead: Commitment) {
  live most = ahead.hours.max() else 1

  <ol class="ahead">
    for later, hours in ahead.hours key later {
      <li style.--part="{fraction(hours, @most)}">
        <b>"{hours}"</b><small>"{state.season + 1 + later}"</small>
      </li>
    }
  </ol>
}
