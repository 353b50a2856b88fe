// The four columns of cards, each with its upstream patches first.
import extra/sortable
import ../filter
import ../moves
import ../rules/history { Stage }
import ../rules/survey { Status }
import ../state
import ../words
import ./patch_card { PatchCard }
import ./stage_icon { StageIcon }

table meaning(stage: Stage) -> Str {
  :found    => "Plants are standing"
  :treated  => "Knocked back, may regrow"
  :watching => "Counting empty seasons"
  :cleared  => "Had its full run of empty seasons"
}

pub view Columns() {
  live shown = state.statuses.filter(status => filter.shows(status.species.id))
  live lists = Stage.all.map(stage => @shown.filter(status => status.stage == stage))
  live board = sortable.board(
    @lists,
    status => status.patch.id,
    status => status.patch.name,
    on.move: moves.move_card(value.id, Stage.all[value.to.list]),
  )

  <div class="stages">
    for at, stage in Stage.all key stage {
      <section class="stage" data-stage={stage.name}>
        <header>
          <h2><StageIcon stage={stage}/>{stage.label}</h2>
          <span class="tally">{tally(@lists[at])}</span>
          <p>{meaning(stage)}</p>
        </header>
        <sortable.Column board={@board} index={at} label={stage.label} class="cards">
          view row(status) { <PatchCard status={status}/> }
        </sortable.Column>
      </section>
    }
  </div>
}

fn tally(statuses: [Status]) -> Text {
  if statuses.is_empty() { return "None" }
  "{statuses.size} · {words.area(statuses.sum(status => status.patch.area))}"
}
