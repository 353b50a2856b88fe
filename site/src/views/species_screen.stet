// The figures for each species, and how the plan uses them.
import fields
import icons { Icon }
import extra/data_table
import ../dialogs
import ../removals
import ../rules/effort { area_inspected_in_an_hour }
import ../rules/months { describe }
import ../rules/species { Species }
import ../state

data Row {
  id: Int,
  name: Text,
  growing: Text,
  seeding: Text,
  seed_life: Int,
  empty_seasons: Int,
  rate: Int,
  patches: Int,
}

Row is fields.Fields

fn row_for(kind: Species) -> Row {
  Species { id, name, seed_life, empty_seasons, rate, .. } = kind
  patches = state.statuses.count(status => status.species.id == id)
  (growing, seeding) = (describe(kind.growing), describe(kind.seeding))
  Row { id, name, growing, seeding, seed_life, empty_seasons, rate, patches }
}

pub view SpeciesScreen() {
  live columns = [
    data_table.column("name", "Species"),
    data_table.column("growing", "Growing months", sortable: false),
    data_table.column("seeding", "Usually seeds", sortable: false),
    data_table.column("seed_life", "Seed life, years", numeric: true),
    data_table.column("empty_seasons", "Empty seasons to clear", width: 210, numeric: true),
    data_table.column("rate", "Hours per 100 m²", numeric: true),
    data_table.column("patches", "Patches", width: 110, numeric: true),
    data_table.actions_column("Actions", width: 104),
  ]
  live table =
    data_table.table(state.board.species.map(row_for), row => "{row.id}", @columns, is_paged: false)

  <div class="screen">
    <section class="panel">
      <header>
        <hgroup>
          <h2>"Species"</h2>
          <p>
            "The starting figures are rough. Replace them with your region's guidance and your crew's pace."
          </p>
        </hgroup>
        <button on.click={dialogs.open(:new_species)}>
          <Icon name={icons.plus}/>"Add species"
        </button>
      </header>
      <data_table.Table table={@table} label="Species">
        view cell(row, field) {
          match field {
            "name" => <span data-hue={state.hue_of(row.id)}>
              <span class="species-dot"></span>{row.name}
            </span>
            "actions" => <RowButtons id={row.id} name={row.name}/>
            else => "{@table.cell_text(row, field)}"
          }
        }
      </data_table.Table>
    </section>
    <Method/>
  </div>
}

view RowButtons(id: Int, name: Str) {
  <span class="row-buttons">
    <button
      class="ghost icon small"
      aria-label="Edit {name}"
      data-tip="Edit"
      on.click={dialogs.open(:edit_species(id))}
    >
      <Icon name={icons.pencil}/>
    </button>
    <button
      class="ghost icon small"
      aria-label="Remove {name}"
      data-tip="Remove"
      on.click={removals.remove_species(id)}
    >
      <Icon name={icons.trash_2}/>
    </button>
  </span>
}

view Method() {
  <section class="panel">
    <header><h2>"How the board uses them"</h2></header>
    <dl class="method">
      <div>
        <dt>"Clearing"</dt>
        <dd>
          "A season is empty if someone inspected the patch and nobody saw a plant all year. An empty inspection is only accepted in the species' growing months. The empty seasons have to be in a row, so a skipped one starts the count again."
        </dd>
      </div>
      <div>
        <dt>"Reseeding"</dt>
        <dd>
          "A patch sheds seed unless it's treated before its seeding months. The seed follows your links downstream, past other weeds, to every patch of its own species."
        </dd>
      </div>
      <div>
        <dt>"Buried seed"</dt>
        <dd>
          "Seed life is counted from the last season in which the patch shed seed, or got any from upstream. The plan keeps visiting until then, even after it's cleared."
        </dd>
      </div>
      <div>
        <dt>"Hours"</dt>
        <dd>
          "A first treatment goes by the species' rate, and each season of control halves it. An inspection takes an hour for every {area_inspected_in_an_hour} m². Follow-ups get their hours before any new start."
        </dd>
      </div>
      <div>
        <dt>"Parts"</dt>
        <dd>
          "A patch sets seed until it's finished. If a season ends first, the ground that its parts covered gains a season of control and the rest loses one, so start from the same end each season."
        </dd>
      </div>
    </dl>
  </section>
}
