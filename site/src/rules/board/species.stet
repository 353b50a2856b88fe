// Adding, changing and removing a species.
part of board

// Changes the species that has this id, or adds one if there's no id.
pub fn Board.save_species(edit self, existing: Int?, kind: Species) {
  claim identical(@stream, old @stream)
  claim @keeps_hours_of(old self)

  id = existing else @next_id
  if @species.any(other => other.id != id and is_same_name(other.name, kind.name)) {
    fail Refusal.name_taken
  }

  if existing is none {
    @next_id += 1
    @species.push(Species { ..kind, id })
  } else {
    at = @species.find_where(other => other.id == id) else fail Refusal.gone
    @species[at] = Species { ..kind, id }
  }
}

// As with a patch, this is refused if the species is no longer as its form was `shown`.
pub fn Board.edit_species(edit self, shown: Species, entered: Species) {
  claim identical(@stream, old @stream)
  claim @keeps_hours_of(old self)

  if not @species.has(shown) { fail Refusal.changed_elsewhere }
  @save_species(shown.id, entered)
}

pub fn Board.remove_species(edit self, id: Int) {
  claim identical(@stream, old @stream)
  claim @keeps_hours_of(old self)

  if @stream.patches.any(patch => patch.species == id) { fail Refusal.species_in_use }
  if @species.size == 1 { fail Refusal.last_species }
  @species = @species.filter(kind => kind.id != id)
}
