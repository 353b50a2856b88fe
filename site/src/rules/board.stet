// Everything that's saved, and what's always true of it. The changes that a steward can make are in
// board/, by subject.
import json { Json }
import unicode
import ./history { History, Hours, Stage, Visit, Year, hours_in }
import ./months { Growing, Month, Seeding }
import ./patch { Area, Patch }
import ./species { Name, Species, starting_species }
import ./stream { Stream }

part board/loading
part board/patches
part board/links
part board/visits
part board/marks
part board/species
part board/seasons
part proofs/board

pub type Board {
  pub name: Name,
  pub hours: Hours,  // The volunteer hours that the open season has.
  pub is_example: Bool = false,
  pub readonly season: Year,
  pub readonly species: List<Species>,
  pub readonly stream: Stream,
  closed_hours: List<Hours> = [],  // What each closed season had, in case it's reopened.
  next_id: Int,  // Patches, visits and species all take their ids from this.
  removed_patch_visits: List<Visit> = [],  // Their hours stay counted as worked.
}
  // A file that breaks these is refused, so no change may save one.
  claim has_sound_species(@species, @next_id)
  // allow(slow-guard): a board has a few species, and a patch has a few visits a year.
  claim every patch in @stream.patches { is_sound(patch, @species, @season, @next_id) }

pub Board is Json

fn has_sound_species(species: [Species], next_id: Int) -> Bool {
  not species.is_empty() and every at, kind in species {
    kind.id < next_id and every earlier in 0..at { species[earlier].id != kind.id }
  }
}

fn is_sound(patch: Patch, species: [Species], season: Year, next_id: Int) -> Bool {
  patch.id < next_id
    and species.any(kind => kind.id == patch.species)
    and has_sound_history(patch.history, season, next_id)
    and patch.promised_in.all(year => patch.set_aside_in != year)
}

fn has_sound_history(history: History, season: Year, next_id: Int) -> Bool {
  history.found_in <= season and every at, visit in history.visits {
    visit.id < next_id
      and history.found_in <= visit.year <= season
      and every earlier in 0..at { history.visits[earlier].id != visit.id }
  }
}

// Why a change wasn't made.
pub type Refusal =
  | gone  // Another tab has removed what was being changed.
  | changed_elsewhere
  | name_taken
  | makes_a_loop
  | found_in_the_future
  | found_after_visit(Year)
  | visit_out_of_range
  | outside_growing_months(Growing)
  | part_too_large
  | run_too_short
  | species_in_use
  | last_species
  | season_has_records
  | no_such_season

pub fn Board.new(name: Name, season: Year, hours: Hours) -> Board {
  species = starting_species()
  Board { name, season, hours, next_id: species.size + 1, species, stream: Stream.empty() }
}

pub fn Board.patch(self, id: Int) -> read Patch? { @stream.patches[try @stream.position_of(id)] }

pub fn Board.species_of(self, patch: Patch) -> read Species {
  claim every kind in @species { (kind.id == patch.species) == (kind == result) }

  @species.first_where(kind => kind.id == patch.species) else panic("a patch's species is listed")
}

pub fn Board.stage_of(self, patch: Patch) -> Stage {
  patch.history.stage(@season, @species_of(patch).empty_seasons)
}

pub fn Board.hours_worked(self, year: Int) -> Int {
  claim result == @time_spent(year)

  @stream.patches.sum(patch => hours_in(patch.history.visits, year))
    + hours_in(@removed_patch_visits, year)
}

fn Board.position_of(self, id: Int) -> Size { @stream.position_of(id) else fail Refusal.gone }

fn is_same_name(a: Str, b: Str) -> Bool { unicode.name_key(a) == unicode.name_key(b) }

// The rest is for claims about hours, which nearly every change makes.

// Work that's been done can't be undone, so only logging or removing a visit changes these hours.
spec fn Board.keeps_hours_of(self, before: Board) -> Bool {
  every year: Int { @time_spent(year) == before.time_spent(year) }
}

// The hours that a season's visits took, even at patches that have since been removed.
pub spec fn Board.time_spent(self, year: Int) -> Int {
  @stream.patches.sum(patch => hours_of(patch.history.visits, year))
    + hours_of(@removed_patch_visits, year)
}

spec fn hours_of(visits: [Visit], year: Int) -> Int {
  visits.sum(visit => if visit.year == year { visit.hours } else { 0 })
}
