// Everything that's saved, and every change that a steward can make to it.
import json { Json }
import unicode
import ./history { History, Hours, Stage, Visit, Year, hours_in }
import ./months { Growing, Month, Seeding }
import ./patch { Area, Patch }
import ./species { Name, Species, starting_species }
import ./stream { Stream }

part proofs/board

pub type Board {
  pub name: Name,
  pub hours: Hours,  // The volunteer hours that the open season has.
  pub is_example: Bool = false,
  pub readonly season: Year,
  pub readonly species: List<Species>,
  pub readonly stream: Stream,
  closed_hours: List<Hours> = [],  // What each closed season had, in case it's reopened.
  next_id: Int,  // Patches, visits and species all take their ids from this.
  removed_patch_visits: List<Visit> = [],  // Their hours stay counted as worked.
}
  // A file that breaks these is refused, so no change may save one.
  claim has_sound_species(@species, @next_id)
  // allow(slow-guard): a board has a few species, and a patch has a few visits a year.
  claim every patch in @stream.patches { is_sound(patch, @species, @season, @next_id) }

pub Board is Json

pub type Refusal =
  | gone  // Another tab has removed what was being changed.
  | changed_elsewhere
  | name_taken
  | makes_a_loop
  | found_in_the_future
  | found_after_visit(Year)
  | visit_out_of_range
  | outside_growing_months(Growing)
  | part_too_large
  | run_too_short
  | species_in_use
  | last_species
  | season_has_records
  | no_such_season

// What the form for a patch gives. The links are ids.
pub data Details {
  name: Name,
  species: Int,
  area: Area,
  seeding: Seeding,
  found_in: Year,
  upstream: List<Int> = [],
  downstream: List<Int> = [],
  notes: Text = "",
  allows_parts: Bool = false,
}

// Reads a saved board. A file may have been edited by hand, so it's tested against Board's claims.
pub fn read_board(saved: Str) -> Board? { json.try_decode<Board>(saved) }

// No steward could use up this many ids, and it leaves room for any that are given out later.
const most_ids = 1_000_000_000_000

pub fn read_backup(file: Str) -> Board? {
  board = try read_board(file)
  if board.next_id <= most_ids { board } else { none }
}

fn has_sound_species(species: [Species], next_id: Int) -> Bool {
  not species.is_empty() and every at, kind in species {
    kind.id < next_id and every earlier in 0..at { species[earlier].id != kind.id }
  }
}

fn is_sound(patch: Patch, species: [Species], season: Year, next_id: Int) -> Bool {
  patch.id < next_id
    and species.any(kind => kind.id == patch.species)
    and has_sound_history(patch.history, season, next_id)
    and patch.promised_in.all(year => patch.set_aside_in != year)
}

fn has_sound_history(history: History, season: Year, next_id: Int) -> Bool {
  history.found_in <= season and every at, visit in history.visits {
    visit.id < next_id
      and history.found_in <= visit.year <= season
      and every earlier in 0..at { history.visits[earlier].id != visit.id }
  }
}

pub fn Board.new(name: Name, season: Year, hours: Hours) -> Board {
  species = starting_species()
  Board { name, season, hours, next_id: species.size + 1, species, stream: Stream.empty() }
}

pub fn Board.patch(self, id: Int) -> read Patch? { @stream.patches[try @stream.position_of(id)] }

pub fn Board.species_of(self, patch: Patch) -> read Species {
  claim every kind in @species { (kind.id == patch.species) == (kind == result) }

  @species.first_where(kind => kind.id == patch.species) else panic("a patch's species is listed")
}

pub fn Board.stage_of(self, patch: Patch) -> Stage {
  patch.history.stage(@season, @species_of(patch).empty_seasons)
}

spec fn hours_of(visits: [Visit], year: Int) -> Int {
  visits.sum(visit => if visit.year == year { visit.hours } else { 0 })
}

// The hours that a season's visits took, even at patches that have since been removed.
pub spec fn Board.time_spent(self, year: Int) -> Int {
  @stream.patches.sum(patch => hours_of(patch.history.visits, year))
    + hours_of(@removed_patch_visits, year)
}

pub fn Board.hours_worked(self, year: Int) -> Int {
  claim result == @time_spent(year)

  @stream.patches.sum(patch => hours_in(patch.history.visits, year))
    + hours_in(@removed_patch_visits, year)
}

// Work that's been done can't be undone, so only logging or removing a visit changes these hours.
spec fn Board.keeps_hours_of(self, before: Board) -> Bool {
  every year: Int { @time_spent(year) == before.time_spent(year) }
}

fn Board.position_of(self, id: Int) -> Size { @stream.position_of(id) else fail Refusal.gone }

fn is_same_name(a: Str, b: Str) -> Bool { unicode.name_key(a) == unicode.name_key(b) }

// Changes the patch that has this id, or adds one if there's no id. Returns the patch's id.
pub fn Board.save_patch(edit self, existing: Int?, details: Details) -> Int {
  spec before = old @stream
  claim @keeps_hours_of(old self)
  claim if fails { identical(self, old self) }
  claim if succeeds {
    if existing is some(id) { result == id } else { not before.has_patch(result) }
  }

  claim if succeeds {
    every id: Int {
      @stream.has_patch(id) == (id == result or before.has_patch(id))
    }
  }

  // The patch has just the links that were entered, and every other link is as it was.
  claim if succeeds {
    every from: Int {
      every to: Int {
        @stream.has_link(from, to) == is_link_wanted(before, result, details, from, to)
      }
    }
  }

  // It has the details that were entered, and no patch loses or gains a visit.
  claim if succeeds {
    every patch in @stream.patches { is_as_saved(before, result, details, patch) }
  }

  id = existing else @next_id
  var patches = copy @stream.patches
  if patches.any(other => other.id != id and is_same_name(other.name, details.name)) {
    fail Refusal.name_taken
  }

  if not @species.any(kind => kind.id == details.species) { fail Refusal.gone }
  if details.found_in > @season { fail Refusal.found_in_the_future }
  if existing is none { patches.push(new_patch(id, details)) }
  at = patches.find_where(patch => patch.id == id) else fail Refusal.gone
  patches[at] = revised(patches[at], details)
  prove every other, patch in patches {
    other == at or (patch.id != id and before.patches.has(patch))
  }

  prove is_as_saved(before, id, details, patches[at])
    and patches[at].downstream == details.downstream
  prove has_same_hours(patches, before.patches)
  spec unlinked = patches
  set_inflows(edit patches, id, details.upstream)
  stream = Stream.of(patches) else fail Refusal.makes_a_loop
  proof relinking_keeps_hours(id, details.upstream, unlinked, patches, stream)
  proof saved_as_entered(before, id, details, at, unlinked, patches, stream)
  if existing is none { @next_id += 1 }
  @stream = stream
  id
}

// What a patch's form starts with.
pub fn Board.details_of(self, patch: Patch) -> Details {
  Patch { id, name, species, area, seeding, downstream, notes, history, allows_parts, .. } = patch
  upstream = @stream.linked_to(id).sorted()
  Details {
    name,
    species,
    area,
    seeding,
    found_in: history.found_in,
    upstream,
    downstream,
    notes,
    allows_parts,
  }
}

// A form saves all its fields, so it would take back any change that was made since it was `shown`.
pub fn Board.edit_patch(edit self, id: Int, shown: Details, entered: Details) {
  spec before = old @stream
  claim @keeps_hours_of(old self)
  claim if fails { identical(self, old self) }
  claim if succeeds {
    every from: Int {
      every to: Int {
        @stream.has_link(from, to) == is_link_wanted(before, id, entered, from, to)
      }
    }
  }

  claim if succeeds {
    every saved in @stream.patches { is_as_saved(before, id, entered, saved) }
  }

  // The harm would be to remove a link from above that the steward was never shown.
  claim every from: Int {
    if before.has_link(from, id) and not @stream.has_link(from, id) { shown.upstream.has(from) }
  }

  patch = @patch(id) else fail Refusal.gone
  if @details_of(patch) != shown { fail Refusal.changed_elsewhere }
  _ = @save_patch(id, entered)
}

spec fn is_link_wanted(before: Stream, id: Int, details: Details, from: Int, to: Int) -> Bool {
  if from == id { return details.downstream.has(to) }
  if to == id {
    details.upstream.has(from) and before.has_patch(from)
  } else {
    before.has_link(from, to)
  }
}

spec fn is_as_saved(before: Stream, id: Int, details: Details, patch: Patch) -> Bool {
  if patch.id != id { return is_kept(before, patch) }
  (patch.name, patch.species, patch.area, patch.seeding, patch.history.found_in)
      == (details.name, details.species, details.area, details.seeding, details.found_in)
    and patch.notes == details.notes
    and patch.allows_parts == details.allows_parts
    and if before.has_patch(id) {
      any was in before.patches {
        was.id == id
          and was.history.visits == patch.history.visits
          and was.history.signed_off == patch.history.signed_off
          and was.set_aside_in == patch.set_aside_in
          and was.promised_in == patch.promised_in
      }
    } else {
      patch.history.visits.is_empty() and patch.promised_in.is_empty()
    }
}

// The patch was there before, and nothing but its links has changed.
spec fn is_kept(before: Stream, patch: Patch) -> Bool {
  any was in before.patches { patch == Patch { ..was, downstream: patch.downstream } }
}

fn new_patch(id: Int, details: Details) -> Patch {
  Details { name, species, area, seeding, found_in, .. } = details
  Patch { id, name, species, area, seeding, history: History { found_in } }
}

fn revised(patch: Patch, details: Details) -> Patch {
  Details { name, species, area, seeding, found_in, downstream, notes, allows_parts, .. } = details
  if patch.history.visits.map(visit => visit.year).min() is some(first) and first < found_in {
    fail Refusal.found_after_visit(first)
  }

  history = History { ..patch.history, found_in }
  Patch { ..patch, name, species, area, seeding, downstream, notes, history, allows_parts }
}

// Links just these patches to the one that has this id.
fn set_inflows(edit patches: List<Patch>, id: Int, upstream: [Int]) {
  claim has_new_inflows(patches, old patches, id, upstream)

  for edit other in patches {
    if other.id != id { set_link(edit other, id, upstream.has(other.id)) }
  }
}

spec fn has_new_inflows(patches: [Patch], before: [Patch], id: Int, upstream: [Int]) -> Bool {
  patches.size == before.size and every at, patch in patches {
    patch == Patch { ..before[at], downstream: patch.downstream } and every to: Int {
      patch.downstream.has(to)
        == if to == id and patch.id != id {
          upstream.has(patch.id)
        } else {
          before[at].downstream.has(to)
        }
    }
  }
}

fn set_link(edit patch: Patch, to: Int, is_linked: Bool) {
  claim identical(patch, Patch { ..old patch, downstream: patch.downstream })
  claim every id: Int {
    patch.downstream.has(id) == if id == to { is_linked } else { (old patch).downstream.has(id) }
  }

  if not is_linked {
    patch.downstream.retain(id => id != to)
  } else if not patch.downstream.has(to) {
    patch.downstream.push(to)
  }
}

// The patch's links go with it. Its neighbors aren't joined up, since nobody entered that link.
pub fn Board.remove_patch(edit self, id: Int) {
  spec before = old @stream
  claim @keeps_hours_of(old self)
  claim succeeds == before.has_patch(id)
  claim if fails { identical(self, old self) }
  claim every other: Int {
    @stream.has_patch(other) == (other != id and before.has_patch(other))
  }

  claim every patch in @stream.patches { is_kept(before, patch) }
  claim if succeeds {
    every from: Int {
      every to: Int {
        @stream.has_link(from, to) == (from != id and to != id and before.has_link(from, to))
      }
    }
  }

  var patches = copy @stream.patches
  removed = patches.remove(@position_of(id))
  set_inflows(edit patches, id, [])
  @stream = Stream.of(patches) else panic("removing a patch can't make a loop")
  @removed_patch_visits += removed.history.visits
}

spec fn Board.grows_in(self, patch: Patch, month: Month) -> Bool {
  any kind in @species { kind.id == patch.species and kind.growing.has(month) }
}

spec fn leaves_some_ground(patch: Patch, visit: Visit) -> Bool {
  if visit.finding is :part(area) {
    patch.history.area_to_add_to(visit.year, visit.month) + area < patch.area
  } else {
    true
  }
}

// The board gives the visit its id.
pub fn Board.log_visit(edit self, id: Int, visit: Visit) {
  claim succeeds == any patch in old @stream.patches {
    patch.id == id
      and patch.history.found_in <= visit.year <= @season
      and (visit.finding != :empty or (old self).grows_in(patch, visit.month))
      and leaves_some_ground(patch, visit)
  }

  claim if fails { identical(self, old self) }
  claim @stream.patches.size == old @stream.patches.size
  claim every place, was in old @stream.patches {
    added: [Visit] = if succeeds and was.id == id {
      [Visit { ..visit, id: old @next_id }]
    } else {
      []
    }

    differs_only_in_visits(@stream.patches[place], was, was.history.visits + added)
  }

  claim every year: Int {
    added = if succeeds and year == visit.year { visit.hours } else { 0 }
    @time_spent(year) == (old self).time_spent(year) + added
  }

  at = @position_of(id)
  var history = copy @stream.patches[at].history
  if not history.found_in <= visit.year <= @season { fail Refusal.visit_out_of_range }
  growing = @species_of(@stream.patches[at]).growing
  if visit.finding == :empty and not growing.has(visit.month) {
    fail Refusal.outside_growing_months(growing)
  }

  if visit.finding is :part(area)
      and area >= @stream.patches[at].area - history.area_to_add_to(visit.year, visit.month) {
    fail Refusal.part_too_large
  }

  history.visits.push(Visit { ..visit, id: @next_id })
  @next_id += 1
  @stream.set_history(at, history)
}

pub fn Board.remove_visit(edit self, id: Int, visit_id: Int) {
  claim @stream.patches.size == old @stream.patches.size
  claim every place, was in old @stream.patches {
    kept = was.history.visits.filter(visit => was.id != id or visit.id != visit_id)
    differs_only_in_visits(@stream.patches[place], was, kept)
  }

  claim @removed_patch_visits == old @removed_patch_visits

  at = @position_of(id)
  var history = copy @stream.patches[at].history
  history.visits.retain(visit => visit.id != visit_id)
  @stream.set_history(at, history)
}

spec fn differs_only_in_visits(patch: Patch, was: Patch, visits: [Visit]) -> Bool {
  patch.history.visits == visits
    and patch == Patch { ..was, history: History { ..was.history, visits: patch.history.visits } }
}

spec fn Board.may_clear(self, patch: Patch) -> Bool {
  any kind in @species {
    kind.id == patch.species and patch.history.may_be_cleared(@season, kind.empty_seasons)
  }
}

// Every patch has the details, links and visits that it had.
spec fn keeps_records(stream: Stream, before: Stream) -> Bool {
  stream.patches.size == before.patches.size and every at, patch in stream.patches {
    was = before.patches[at]
    history = History { ..was.history, signed_off: patch.history.signed_off }
    patch
      == Patch { ..was, history, set_aside_in: patch.set_aside_in, promised_in: patch.promised_in }
  }
}

spec fn keeps_promises(stream: Stream, before: Stream) -> Bool {
  every at, was in before.patches { stream.patches[at].promised_in == was.promised_in }
}

pub fn Board.mark_cleared(edit self, id: Int) {
  claim keeps_records(@stream, old @stream) and keeps_promises(@stream, old @stream)
  claim @keeps_hours_of(old self)
  claim succeeds
    == any patch in old @stream.patches { patch.id == id and (old self).may_clear(patch) }
  claim if fails { identical(self, old self) }
  claim every patch in @stream.patches {
    every kind in @species {
      if succeeds and patch.id == id and kind.id == patch.species {
        patch.history.stage(@season, kind.empty_seasons) == :cleared
      }
    }
  }

  at = @position_of(id)
  var history = copy @stream.patches[at].history
  needed = @species_of(@stream.patches[at]).empty_seasons
  if not history.sign_off(@season, needed) { fail Refusal.run_too_short }
  @stream.set_history(at, history)
}

pub fn Board.watch_again(edit self, id: Int) {
  claim keeps_records(@stream, old @stream) and keeps_promises(@stream, old @stream)
  claim @keeps_hours_of(old self)

  at = @position_of(id)
  @stream.set_history(at, History { ..@stream.patches[at].history, signed_off: none })
}

// Setting a patch aside takes back this season's promise.
pub fn Board.set_aside(edit self, id: Int, is_aside: Bool) {
  claim keeps_records(@stream, old @stream)
  claim @keeps_hours_of(old self)
  claim every place, was in old @stream.patches {
    every year: Year {
      @stream.patches[place].is_promised(year)
        == (was.is_promised(year) and not (is_aside and was.id == id and year == @season))
    }
  }

  at = @position_of(id)
  if is_aside { @stream.set_promise(at, @season, false) }
  @stream.set_aside(at, if is_aside { some(@season) } else { none })
}

// Makes this season's promise, which brings the patch back if it's set aside, or takes it back.
pub fn Board.promise(edit self, id: Int, is_promised: Bool) {
  claim succeeds == (old @stream).has_patch(id)
  claim keeps_records(@stream, old @stream)
  claim @keeps_hours_of(old self)
  claim every place, was in old @stream.patches {
    patch = @stream.patches[place]
    is_brought_back = is_promised and was.id == id and was.set_aside_in == @season
    patch.set_aside_in == (if is_brought_back { none } else { was.set_aside_in })
      and every year: Year {
        patch.is_promised(year)
          == if was.id == id and year == @season { is_promised } else { was.is_promised(year) }
      }
  }

  // The harm would be for work that's only promised to pass for work that's been done.
  claim every place, was in old @stream.patches {
    @stream.patches[place].history == was.history
      and @stage_of(@stream.patches[place]) == (old self).stage_of(was)
  }

  at = @position_of(id)
  if is_promised and @stream.patches[at].set_aside_in == @season { @stream.set_aside(at, none) }
  @stream.set_promise(at, @season, is_promised)
}

// The mark is taken off on the patch's form.
pub fn Board.allow_parts(edit self, id: Int) {
  claim @keeps_hours_of(old self)
  claim @stream.patches.size == old @stream.patches.size
  claim every place, was in old @stream.patches {
    @stream.patches[place] == Patch { ..was, allows_parts: was.allows_parts or was.id == id }
  }

  @stream.allow_parts(@position_of(id))
}

// Changes the species that has this id, or adds one if there's no id.
pub fn Board.save_species(edit self, existing: Int?, kind: Species) {
  claim identical(@stream, old @stream)
  claim @keeps_hours_of(old self)

  id = existing else @next_id
  if @species.any(other => other.id != id and is_same_name(other.name, kind.name)) {
    fail Refusal.name_taken
  }

  if existing is none {
    @next_id += 1
    @species.push(Species { ..kind, id })
  } else {
    at = @species.find_where(other => other.id == id) else fail Refusal.gone
    @species[at] = Species { ..kind, id }
  }
}

// As with a patch, this is refused if the species is no longer as its form was `shown`.
pub fn Board.edit_species(edit self, shown: Species, entered: Species) {
  claim identical(@stream, old @stream)
  claim @keeps_hours_of(old self)

  if not @species.has(shown) { fail Refusal.changed_elsewhere }
  @save_species(shown.id, entered)
}

pub fn Board.remove_species(edit self, id: Int) {
  claim identical(@stream, old @stream)
  claim @keeps_hours_of(old self)

  if @stream.patches.any(patch => patch.species == id) { fail Refusal.species_in_use }
  if @species.size == 1 { fail Refusal.last_species }
  @species = @species.filter(kind => kind.id != id)
}

// From here on, a patch that had no visit in the old season has skipped it.
pub fn Board.close_season(edit self, next_hours: Hours) {
  claim identical(@stream, old @stream)
  claim @keeps_hours_of(old self)
  claim if succeeds { @season == old @season + 1 and @hours == next_hours }

  @season = Year.of(@season + 1) else fail Refusal.no_such_season
  @closed_hours.push(@hours)
  @hours = next_hours
}

// Goes back a season, for one that was closed by mistake.
pub fn Board.reopen_season(edit self) {
  claim identical(@stream, old @stream)
  claim @keeps_hours_of(old self)

  earlier = Year.of(@season - 1) else fail Refusal.no_such_season
  if not @stream.patches.all(patch => has_sound_history(patch.history, earlier, @next_id)) {
    fail Refusal.season_has_records
  }

  @season = earlier
  @hours = @closed_hours.pop() else @hours
}
