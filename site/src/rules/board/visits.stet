// Logging a visit, and removing one.
part of board

// The board gives the visit its id.
pub fn Board.log_visit(edit self, id: Int, visit: Visit) {
  claim succeeds == any patch in old @stream.patches {
    patch.id == id
      and patch.history.found_in <= visit.year <= @season
      and (visit.finding != :empty or (old self).grows_in(patch, visit.month))
      and leaves_some_ground(patch, visit)
  }

  claim if fails { identical(self, old self) }
  claim @stream.patches.size == old @stream.patches.size
  claim every place, was in old @stream.patches {
    added: [Visit] = if succeeds and was.id == id {
      [Visit { ..visit, id: old @next_id }]
    } else {
      []
    }

    differs_only_in_visits(@stream.patches[place], was, was.history.visits + added)
  }

  claim every year: Int {
    added = if succeeds and year == visit.year { visit.hours } else { 0 }
    @time_spent(year) == (old self).time_spent(year) + added
  }

  at = @position_of(id)
  var history = copy @stream.patches[at].history
  if not history.found_in <= visit.year <= @season { fail Refusal.visit_out_of_range }
  growing = @species_of(@stream.patches[at]).growing
  if visit.finding == :empty and not growing.has(visit.month) {
    fail Refusal.outside_growing_months(growing)
  }

  if visit.finding is :part(area)
      and area >= @stream.patches[at].area - history.area_to_add_to(visit.year, visit.month) {
    fail Refusal.part_too_large
  }

  history.visits.push(Visit { ..visit, id: @next_id })
  @next_id += 1
  @stream.set_history(at, history)
}

pub fn Board.remove_visit(edit self, id: Int, visit_id: Int) {
  claim @stream.patches.size == old @stream.patches.size
  claim every place, was in old @stream.patches {
    kept = was.history.visits.filter(visit => was.id != id or visit.id != visit_id)
    differs_only_in_visits(@stream.patches[place], was, kept)
  }

  claim @removed_patch_visits == old @removed_patch_visits

  at = @position_of(id)
  var history = copy @stream.patches[at].history
  history.visits.retain(visit => visit.id != visit_id)
  @stream.set_history(at, history)
}

// The rest is for the claims above.

spec fn Board.grows_in(self, patch: Patch, month: Month) -> Bool {
  any kind in @species { kind.id == patch.species and kind.growing.has(month) }
}

spec fn leaves_some_ground(patch: Patch, visit: Visit) -> Bool {
  if visit.finding is :part(area) {
    patch.history.area_to_add_to(visit.year, visit.month) + area < patch.area
  } else {
    true
  }
}

spec fn differs_only_in_visits(patch: Patch, was: Patch, visits: [Visit]) -> Bool {
  patch.history.visits == visits
    and patch == Patch { ..was, history: History { ..was.history, visits: patch.history.visits } }
}
