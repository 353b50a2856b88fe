// The form for adding a patch, or changing one.
import text_search
import unicode
import widgets/combobox
import widgets/toasts
import ../dialogs
import ../filter
import ../rules/board { Details }
import ../rules/history { Year }
import ../rules/months { Month, Seeding }
import ../rules/patch { Area, Patch }
import ../rules/species { Name, longest_name }
import ../state
import ../words
import ./form_dialog { FormDialog }
import ./month_picker { MonthPicker }

pub view PatchForm(saved: Patch?) {
  // `saved` follows the board, and this stays as it was when the form opened.
  var shown = saved.map(patch => (patch.id, state.board.details_of(patch)))
  var name: Text = saved?.name else ""
  var species: Int = saved?.species else state.board.species[0].id
  var area: Area? = saved?.area
  var seeding: List<Month> = saved?.seeding else state.board.species[0].seeding
  var has_picked_months = false
  var found_in: Year? = saved?.history.found_in else state.season
  var upstream = if saved is some(patch) { state.board.stream.linked_to(patch.id) } else { [] }
  var downstream: List<Int> = saved?.downstream else []
  var upstream_search = ""
  var downstream_search = ""
  var notes: Text = saved?.notes else ""
  var allows_parts: Bool = saved?.allows_parts else false
  var problem: Text? = none

  fn follow_species() {
    if @has_picked_months { return }
    if @shown is some((_, was)) and was.species == @species {
      @seeding = was.seeding
    } else if state.board.species.first_where(it => it.id == @species) is some(kind) {
      @seeding = kind.seeding
    }
  }

  fn details() -> Details {
    for search in [@downstream_search, @upstream_search] {
      if not search.is_blank() {
        fail words.Problem(
          "\"{search}\" isn't linked yet. Pick it from the list, or clear that field."
        )
      }
    }

    Details {
      name: Name.of(unicode.trim(@name)) else fail words.Problem("Give the patch a name."),
      species: @species,
      area: @area else fail words.Problem("Give the patch's size."),
      seeding: Seeding.of(@seeding) else fail words.Problem("Pick at least one seeding month."),
      found_in: @found_in else fail words.Problem("Say which year it was found."),
      upstream: @upstream,
      downstream: @downstream,
      notes: unicode.trim(@notes),
      allows_parts: @allows_parts,
    }
  }

  fn save() {
    entered = details() catch problem {
      @problem = problem.message
      return
    }

    editing = copy @shown
    state.change(board => match editing {
      some((id, was)) => board.edit_patch(id, was, entered)
      none => _ = board.save_patch(none, entered)
    }) catch refusal {
      @problem = words.explain(refusal)
      return
    }

    filter.make_room_for(entered.species)
    toasts.show("Saved {entered.name}.", kind: :success)
    dialogs.close()
  }

  <FormDialog
    title={if saved is some(patch) { "Edit {patch.name}" } else { "Add a patch" }}
    accept="Save patch"
    problem={@problem}
    on.accept={save()}
  >
    <label>
      "Name"
      <input
        autofocus
        maxlength={longest_name}
        placeholder="Where volunteers will find it"
        value={edit @name}
      />
    </label>
    <div class="fields">
      <label>
        "Species"
        <select value={edit @species} on.change={follow_species()}>
          for kind in state.board.species { <option value="{kind.id}">{kind.name}</option> }
        </select>
      </label>
      <label>"Size in m²" <input inputmode="numeric" value={edit @area}/></label>
      <label>"Year found" <input inputmode="numeric" value={edit @found_in}/></label>
    </div>
    <MonthPicker
      legend="Seeding months"
      chosen={@seeding}
      on.change={(@seeding, @has_picked_months) = (value, true)}
    />
    <LinkPicker
      label="Flows down to"
      own_id={saved?.id}
      linked={edit @downstream}
      search={edit @downstream_search}
    />
    <LinkPicker
      label="Gets water from"
      own_id={saved?.id}
      linked={edit @upstream}
      search={edit @upstream_search}
    />
    <small class="muted">
      "Link only the next patches along, of any species. Seed is followed on from there."
    </small>
    <label><input type="checkbox" checked={edit @allows_parts}/>"Work in stages"</label>
    <small class="muted">
      "If its treatment doesn't fit, the plan may give a part of it the hours that are left."
    </small>
    <label>
      "Notes" <textarea placeholder="Access, landowner, method" value={edit @notes}></textarea>
    </label>
  </FormDialog>
}

view LinkPicker(label: Str, own_id: Int?, edit linked: List<Int>, edit search: Text) {
  live others = state.board.stream.patches.filter(patch => patch.id != own_id)

  <div class="link-picker">
    <span aria-hidden="true">{label}</span>
    <combobox.MultiSelect
      aria-label={label}
      no_options="No other patch matches."
      chosen={@others.filter(patch => @linked.has(patch.id)).map(option_for)}
      options={@others.filter(patch => text_search.contains(patch.name, @search)).map(option_for)}
      on.search={@search = value}
      on.change={@linked = value.filter_map(option => option.value.to_int())}
    />
  </div>
}

fn option_for(patch: Patch) -> combobox.Option {
  combobox.Option { value: "{patch.id}", label: patch.name }
}
