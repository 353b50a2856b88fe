// The form for adding a species, or changing its figures.
import unicode
import widgets/toasts
import ../dialogs
import ../rules/history { RunLength }
import ../rules/months { Growing, Month, Seeding }
import ../rules/species { Name, Rate, SeedLife, Species, longest_name, usual_growing }
import ../state
import ../words { Problem }
import ./form_dialog { FormDialog }
import ./month_picker { MonthPicker }

pub view SpeciesForm(saved: Species?) {
  // `saved` follows the board, and this stays as it was when the form opened.
  var shown: Species? = saved
  var name: Text = saved?.name else ""
  var growing: List<Month> = saved?.growing else usual_growing
  var seeding: List<Month> = saved?.seeding else []
  var seed_life: SeedLife? = saved?.seed_life
  var empty_seasons: RunLength? = saved?.empty_seasons else 3
  var rate: Rate? = saved?.rate
  var problem: Text? = none

  fn species() -> Species {
    Species {
      id: 0,
      name: Name.of(unicode.trim(@name)) else fail Problem("Give the species a name."),
      growing: Growing.of(@growing) else fail Problem("Pick at least one growing month."),
      seeding: Seeding.of(@seeding) else fail Problem("Pick at least one seeding month."),
      seed_life: @seed_life else fail Problem("Say how long its seed may last."),
      empty_seasons: @empty_seasons else fail Problem("Say how many empty seasons clear it."),
      rate: @rate else fail Problem("Say how long it takes to treat."),
    }
  }

  fn save() {
    entered = species() catch problem {
      @problem = problem.message
      return
    }

    editing = copy @shown
    state.change(board => match editing {
      some(was) => board.edit_species(was, entered)
      none => board.save_species(none, entered)
    }) catch refusal {
      @problem = words.explain(refusal)
      return
    }

    toasts.show("Saved {entered.name}.", kind: :success)
    dialogs.close()
  }

  <FormDialog
    title={if saved is some(kind) { "Edit {kind.name}" } else { "Add a species" }}
    accept="Save species"
    problem={@problem}
    on.accept={save()}
  >
    <label>"Name" <input autofocus maxlength={longest_name} value={edit @name}/></label>
    <MonthPicker
      legend="Growing months"
      prefix="Grows in "
      chosen={@growing}
      on.change={@growing = value}
    />
    <MonthPicker legend="Seeding months" chosen={@seeding} on.change={@seeding = value}/>
    <div class="fields">
      <label>"Years that seed lasts" <input inputmode="numeric" value={edit @seed_life}/></label>
      <label>"Empty seasons needed" <input inputmode="numeric" value={edit @empty_seasons}/></label>
      <label>"Hours to treat 100 m²" <input inputmode="numeric" value={edit @rate}/></label>
    </div>
    if saved is not none {
      <small class="muted">
        "The growing months are for visits that are logged from now on, and the seeding months are for new patches. The other figures apply to all, so asking for more empty seasons can send a cleared patch back to Watching."
      </small>
    }
  </FormDialog>
}
