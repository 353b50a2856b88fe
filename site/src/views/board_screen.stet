// The main screen: the stream, and the cards below it.
import icons { Icon }
import ../dialogs
import ../filter
import ../state
import ../words
import ./columns { Columns }
import ./stream_map { StreamMap }

pub view BoardScreen() {
  <div class="screen">
    if state.statuses.is_empty() {
      <div class="panel empty">
        <Icon name={icons.sprout}/>
        <h2>"No patches yet"</h2>
        <p>"Add each weed patch that you know of, and link it to the next one downstream."</p>
        <button on.click={dialogs.open(:new_patch)}>"Add the first patch"</button>
      </div>
    } else {
      <section class="panel stream">
        <header>
          <h2>"{headline()}{overdue_note()}"</h2>
          <p>
            "Seed drifts from left to right. "
            <span class="ring"></span>
            " marks a patch that it resupplies."
          </p>
        </header>
        <StreamMap/>
        <SpeciesFilter/>
      </section>
    }
    <Columns/>
  </div>
}

fn headline() -> Text {
  resupplied = state.statuses.filter(status => status.is_resupplied())
  if resupplied.is_empty() { return "No patch is being resupplied from upstream" }
  finished = resupplied.count(status => status.is_finished())
  loss = if finished > 0 { ", including {finished} that you've emptied" } else { "" }
  "Seed is still reaching {words.patches(resupplied.size)}{loss}"
}

fn overdue_note() -> Text {
  overdue = state.statuses.count(status => state.is_overdue(status))
  if overdue == 0 { "" } else { " · {overdue.with_noun("patch is", "patches are")} overdue" }
}

view SpeciesFilter() {
  live present =
    state.board.species.filter(kind => state.statuses.any(it => it.species.id == kind.id))

  <div class="legend" role="group" aria-label="Show one species">
    for kind in @present {
      <button
        class="ghost small"
        data-hue={state.hue_of(kind.id)}
        aria-label="Only {kind.name}"
        aria-pressed={filter.species == kind.id}
        on.click={filter.toggle(kind.id)}
      >
        <span class="species-dot"></span>{kind.name}
      </button>
    }
  </div>
}
