// Adding, changing and removing a patch.
part of board

// What the form for a patch gives. The links are ids.
pub data Details {
  name: Name,
  species: Int,
  area: Area,
  seeding: Seeding,
  found_in: Year,
  upstream: List<Int> = [],
  downstream: List<Int> = [],
  notes: Text = "",
  allows_parts: Bool = false,
}

// What a patch's form starts with.
pub fn Board.details_of(self, patch: Patch) -> Details {
  Patch { id, name, species, area, seeding, downstream, notes, history, allows_parts, .. } = patch
  upstream = @stream.linked_to(id).sorted()
  Details {
    name,
    species,
    area,
    seeding,
    found_in: history.found_in,
    upstream,
    downstream,
    notes,
    allows_parts,
  }
}

// Changes the patch that has this id, or adds one if there's no id. Returns the patch's id.
pub fn Board.save_patch(edit self, existing: Int?, details: Details) -> Int {
  spec before = old @stream
  claim @keeps_hours_of(old self)
  claim if fails { identical(self, old self) }
  claim if succeeds {
    if existing is some(id) { result == id } else { not before.has_patch(result) }
  }

  claim if succeeds {
    every id: Int {
      @stream.has_patch(id) == (id == result or before.has_patch(id))
    }
  }

  // The patch has just the links that were entered, and every other link is as it was.
  claim if succeeds {
    every from: Int {
      every to: Int {
        @stream.has_link(from, to) == is_link_wanted(before, result, details, from, to)
      }
    }
  }

  // It has the details that were entered, and no patch loses or gains a visit.
  claim if succeeds {
    every patch in @stream.patches { is_as_saved(before, result, details, patch) }
  }

  id = existing else @next_id
  @check_details(id, details)
  was = if existing is none { new_patch(id, details) } else { @stream.patches[@position_of(id)] }
  @stream =
    with_patch(@stream, revised(was, details), details.upstream) else fail Refusal.makes_a_loop
  if existing is none { @next_id += 1 }
  id
}

// A form saves all its fields, so it would take back any change that was made since it was `shown`.
pub fn Board.edit_patch(edit self, id: Int, shown: Details, entered: Details) {
  spec before = old @stream
  claim @keeps_hours_of(old self)
  claim if fails { identical(self, old self) }
  claim if succeeds {
    every from: Int {
      every to: Int {
        @stream.has_link(from, to) == is_link_wanted(before, id, entered, from, to)
      }
    }
  }

  claim if succeeds {
    every saved in @stream.patches { is_as_saved(before, id, entered, saved) }
  }

  // The harm would be to remove a link from above that the steward was never shown.
  claim every from: Int {
    if before.has_link(from, id) and not @stream.has_link(from, id) { shown.upstream.has(from) }
  }

  patch = @patch(id) else fail Refusal.gone
  if @details_of(patch) != shown { fail Refusal.changed_elsewhere }
  _ = @save_patch(id, entered)
}

// The patch's links go with it. Its neighbors aren't joined up, since nobody entered that link.
pub fn Board.remove_patch(edit self, id: Int) {
  spec before = old @stream
  claim @keeps_hours_of(old self)
  claim succeeds == before.has_patch(id)
  claim if fails { identical(self, old self) }
  claim every other: Int {
    @stream.has_patch(other) == (other != id and before.has_patch(other))
  }

  claim every patch in @stream.patches { is_kept(before, patch) }
  claim if succeeds {
    every from: Int {
      every to: Int {
        @stream.has_link(from, to) == (from != id and to != id and before.has_link(from, to))
      }
    }
  }

  var patches = copy @stream.patches
  removed = patches.remove(@position_of(id))
  set_inflows(edit patches, id, [])
  @stream = Stream.of(patches) else panic("removing a patch can't make a loop")
  @removed_patch_visits += removed.history.visits
}

// Refuses details that don't agree with the rest of the board.
fn Board.check_details(self, id: Int, details: Details) {
  if @stream.patches.any(other => other.id != id and is_same_name(other.name, details.name)) {
    fail Refusal.name_taken
  }

  if not @species.any(kind => kind.id == details.species) { fail Refusal.gone }
  if details.found_in > @season { fail Refusal.found_in_the_future }
}

fn new_patch(id: Int, details: Details) -> Patch {
  Details { name, species, area, seeding, found_in, .. } = details
  Patch { id, name, species, area, seeding, history: History { found_in } }
}

fn revised(patch: Patch, details: Details) -> Patch {
  Details { name, species, area, seeding, found_in, downstream, notes, allows_parts, .. } = details
  if patch.history.visits.map(visit => visit.year).min() is some(first) and first < found_in {
    fail Refusal.found_after_visit(first)
  }

  history = History { ..patch.history, found_in }
  Patch { ..patch, name, species, area, seeding, downstream, notes, history, allows_parts }
}

// The rest is for the claims above.

spec fn is_link_wanted(before: Stream, id: Int, details: Details, from: Int, to: Int) -> Bool {
  if from == id { return details.downstream.has(to) }
  if to == id {
    details.upstream.has(from) and before.has_patch(from)
  } else {
    before.has_link(from, to)
  }
}

spec fn is_as_saved(before: Stream, id: Int, details: Details, patch: Patch) -> Bool {
  if patch.id != id { return is_kept(before, patch) }
  (patch.name, patch.species, patch.area, patch.seeding, patch.history.found_in)
      == (details.name, details.species, details.area, details.seeding, details.found_in)
    and patch.notes == details.notes
    and patch.allows_parts == details.allows_parts
    and if before.has_patch(id) {
      any was in before.patches {
        was.id == id
          and was.history.visits == patch.history.visits
          and was.history.signed_off == patch.history.signed_off
          and was.set_aside_in == patch.set_aside_in
          and was.promised_in == patch.promised_in
      }
    } else {
      patch.history.visits.is_empty() and patch.promised_in.is_empty()
    }
}

// The patch was there before, and nothing but its links has changed.
spec fn is_kept(before: Stream, patch: Patch) -> Bool {
  any was in before.patches { patch == Patch { ..was, downstream: patch.downstream } }
}
