// The four columns of cards, each with its upstream patches first.
import ../rules/history { Stage }
import ../state
import ../words
import ./patch_card { PatchCard }

table meaning(stage: Stage) -> Str {
  :found    => "Plants are standing"
  :treated  => "Knocked back, may regrow"
  :watching => "Counting empty seasons"
  :cleared  => "Had its full run of empty seasons"
}

pub view Columns() {
  live lists = Stage.all.map(stage => state.statuses.filter(status => status.stage == stage))

  <div class="stages">
    for at, stage in Stage.all key stage {
      <section class="stage" data-stage={stage.name}>
        <header>
          <h2>{stage.label}</h2>
          <span class="tally">
            "{@lists[at].size} · {words.area(@lists[at].sum(it => it.patch.area))}"
          </span>
          <p>{meaning(stage)}</p>
        </header>
        <ul class="cards">
          for status in @lists[at] key status.patch.id { <li><PatchCard status={status}/></li> }
        </ul>
      </section>
    }
  </div>
}
