// A patch of one weed, and the seed that it sheds.
import json { Json }
import ./history { History, RunLength, Year }
import ./months { Month, Seeding, has_seeded_by, is_too_late, onset, starts_crop }
import ./species { Name }

pub type Area = Int where 1 <= it <= 1_000_000, "Use whole square meters, from 1 to 1,000,000."

pub data Patch {
  key id: Int,
  name: Name,
  species: Int,
  area: Area,
  seeding: Seeding,
  downstream: List<Int> = [],  // The ids of the patches that water runs to next.
  notes: Text = "",
  history: History,
  set_aside_in: Year? = none,    // A season whose plan leaves this patch out.
  allows_parts: Bool = false,    // The page calls this mark "Work in stages".
  promised_in: List<Year> = [],  // The seasons in which its job is first in line for hours.
}

pub Patch is Json { allows_parts as "is_staged" }

pub fn Patch.is_promised(self, year: Year) -> Bool { @promised_in.has(year) }

// The ground that a season's parts have covered. If an edit has brought them to the whole area,
// 1 m² is left, since only a full treatment finishes a patch.
pub fn Patch.area_covered(self, year: Int) -> Int { min(@history.area_in_parts(year), @area - 1) }

pub fn Patch.area_left(self, year: Int) -> Area { @area - @area_covered(year) }

// The last plants of the season were treated before their seed, and none were seen while it fell.
pub spec fn Patch.was_treated_in_time(self, year: Int) -> Bool {
  (any month: Month {
    @history.ended_treated(year, month) and not is_too_late(@seeding, month)
  })
    and every visit in @history.visits {
      visit.year != year or visit.finding == :empty or not @seeding.has(visit.month)
    }
}

// The rule for a season that's over: plants set seed unless they're treated in time.
pub spec fn Patch.may_have_seeded(self, year: Int) -> Bool {
  if @history.was_skipped(year) { return @history.is_presumed_to_have_plants(year) }
  not @history.was_inspected_empty(year) and not @was_treated_in_time(year)
}

// It was treated last season, and has no visit in this one.
pub spec fn Patch.is_owed_a_follow_up(self, now: Int) -> Bool {
  @history.was_skipped(now) and any month: Month { @history.ended_treated(now - 1, month) }
}

// The rule for the open season, in which a follow-up may be still to come.
pub spec fn Patch.is_source(self, now: Int) -> Bool {
  @may_have_seeded(now) and not @is_owed_a_follow_up(now)
}

// If the open season were closed now, the patch would be taken to have seeded, untreated.
pub spec fn Patch.seeds_unless_visited(self, now: Int) -> Bool {
  @may_have_seeded(now) and not @history.was_seen_to(now)
}

// Whether the patch may have set seed in a season that's over. If nobody came, any plants that were
// last seen there are taken to have grown back.
pub fn Patch.seeded_in(self, year: Int) -> Bool {
  claim result == @may_have_seeded(year)

  // The harm would be to overlook seed from plants that someone saw in a seeding month.
  claim every visit in @history.visits {
    if visit.year == year and visit.finding != :empty and @seeding.has(visit.month) { result }
  }

  match @history.season(year) {
    :standing => true
    :treated(month) => has_seeded_by(@seeding, month) or @was_seen_seeding(year)
    :empty => false
    :skipped => @history.last_known(year).had_plants()
  }
}

// A crop that runs over the new year can be seen falling before a treatment that looks to be in
// time.
pub fn Patch.was_seen_seeding(self, year: Int) -> Bool {
  @history.visits.any(it => it.year == year and it.finding != :empty and @seeding.has(it.month))
}

// Whether the patch is a source of seed in the open season. One that was treated last season isn't
// counted while its follow-up is still to come.
pub fn Patch.is_seeding(self, now: Year) -> Bool {
  claim result == @is_source(now)

  not @awaits_follow_up(now) and @seeded_in(now)
}

fn Patch.awaits_follow_up(self, now: Year) -> Bool {
  @history.season(now) == :skipped and @history.season(now - 1) is :treated(_)
}

// Whether its follow-up has been set aside, or left until its seeding months. This is only for
// warnings, so the survey and the plan don't go by it.
pub fn Patch.is_overdue(self, now: Year, month: Month) -> Bool {
  spec seeds_all_year = every other: Month { @seeding.has(other) }
  spec has_crop_started = any first in @seeding {
    starts_crop(@seeding, first) and Int(first) <= Int(month)
  }

  claim result
    == (@is_owed_a_follow_up(now) and (@set_aside_in == now or has_crop_started or seeds_all_year))

  // The harm would be to say nothing of a patch that will be taken to have seeded, untreated.
  claim if @seeds_unless_visited(now) and (@set_aside_in == now or month == :december) {
    result or @is_source(now)
  }

  @awaits_follow_up(now) and (@set_aside_in == now or Int(month) >= Int(onset(@seeding)))
}

// Whether it will set seed in the open season unless someone treats it.
pub fn Patch.is_left_to_seed(self, now: Year) -> Bool {
  claim result
    == (@is_source(now) and every month: Month { not @history.ended_treated(now, month) })

  @is_seeding(now) and @history.season(now) is not :treated(_)
}

// However much its parts add up to, the patch is seeding and in Found until it's finished.
pub proof fn a_part_never_finishes(patch: Patch, now: Year, needed: RunLength) {
  claim if patch.history.has_unfinished_part(now) {
    patch.is_seeding(now)
      and patch.is_left_to_seed(now)
      and patch.history.stage(now, needed) == :found
  }
}

// The plants that were first found came from seed, which fell in the season before.
pub spec fn Patch.shed_seed(self, year: Int, now: Int) -> Bool {
  if year < @history.found_in { return year == @history.found_in - 1 }
  if year == now { @is_source(now) } else { year < now and @may_have_seeded(year) }
}

// The last season up to `year` in which it may have set seed, or else the one before it was found.
pub fn Patch.last_seeded(self, year: Int) -> Int {
  claim result == @history.found_in - 1
    or (@history.found_in <= result <= year and @may_have_seeded(result))
  claim every later in result + 1..=year { not @may_have_seeded(later) }

  for earlier in reverse @history.found_in..=year {
    if @seeded_in(earlier) { return earlier }
  }

  @history.found_in - 1
}
