// What's been seen and done at a patch, and the rule for clearing it. A patch's stage is never
// stored. It's worked out from the visits, so no edit can leave a card cleared without its seasons.
import json { Json }
import ./months { Month }
import ./patch { Area }

pub const earliest_year = 1900
pub const latest_year = 2999
pub const most_hours = 100_000
pub const longest_run = 30

pub type Year = Int where earliest_year <= it <= latest_year
pub type Hours = Int where 0 <= it <= most_hours, "Use whole hours, from 0 to 100,000."

// How many empty seasons in a row it takes to clear a patch.
pub type RunLength = Int where 1 <= it <= longest_run, "Use a whole number from 1 to 30."

// The column that a patch's card is in.
pub table Stage | label: Str {
  found         | "Found"
  treated       | "Treated"
  watching      | "Watching"
  cleared       | "Cleared"
}

// A part leaves the rest of the plants standing. Only `treated` finishes a patch.
pub type Finding = treated | part(Area) | empty | standing

// A finding without its area, as the visit form offers it.
pub table FindingKind | label: Str {
  treated             | "Treated the plants"
  part                | "Treated part of it"
  empty               | "Inspected, and found none"
  standing            | "Saw plants, and left them"
}

pub fn Finding.kind(self) -> FindingKind {
  match self {
    :treated => :treated
    :part(_) => :part
    :empty => :empty
    :standing => :standing
  }
}

// Only a part uses the area, and it's none without one.
pub fn FindingKind.with_area(self, area: Area?) -> Finding? {
  claim (result is none) == (self == :part and area is none)
  claim if result is some(finding) {
    finding.kind() == self and (self != :part or finding.area_of_part() == area)
  }

  match self {
    :treated => :treated
    :part => :part(try area)
    :empty => :empty
    :standing => :standing
  }
}

pub fn Finding.area_of_part(self) -> Int {
  if self is :part(area) { area } else { 0 }
}

pub data Visit { key id: Int, year: Year, month: Month, finding: Finding, hours: Hours }

// What a season's visits add up to.
pub type Season = skipped | empty | treated(Month) | standing

pub fn Season.had_plants(self) -> Bool { self is :treated(_) | :standing }

// `signed_off` is the last season of the run on which a steward cleared the patch.
pub data History { found_in: Year, visits: List<Visit> = [], signed_off: Year? = none }

pub Finding is Json
pub Visit is Json
pub History is Json

// Someone looked that season, and nobody saw a plant at any time in it.
pub spec fn History.was_inspected_empty(self, year: Int) -> Bool {
  year != @found_in
    and (any visit in @visits { visit.year == year })
    and (every visit in @visits { visit.year != year or visit.finding == :empty })
}

// The brief's rule: `needed` seasons in a row up to `last` were empty, and no plant has shown
// since.
pub spec fn History.meets_clearing_rule(self, last: Int, needed: Int) -> Bool {
  (every year in last - needed + 1..=last { @was_inspected_empty(year) })
    and (every visit in @visits { visit.year <= last or visit.finding == :empty })
}

pub spec fn History.may_be_cleared(self, now: Year, needed: Int) -> Bool {
  any last in @found_in..=now { @meets_clearing_rule(last, needed) }
}

// Just this many seasons in a row were empty, up to the open one, or the one before if nobody has
// come yet.
pub spec fn History.is_current_run(self, run: Int, now: Year) -> Bool {
  last = if @was_skipped(now) { now - 1 } else { now }
  (every year in last - run + 1..=last { @was_inspected_empty(year) })
    and not @was_inspected_empty(last - run)
}

// Nobody came that season.
pub spec fn History.was_skipped(self, year: Int) -> Bool {
  year != @found_in and every visit in @visits { visit.year != year }
}

// This visit saw plants, and none saw any later that season. Within a month, the log's order
// decides.
pub spec fn History.is_last_sighting(self, at: Int) -> Bool {
  0 <= at < @visits.size and @visits[at].finding != :empty and every other_at, other in @visits {
    if other.year == @visits[at].year and other.finding != :empty {
      Int(other.month) < Int(@visits[at].month)
        or (other.month == @visits[at].month and other_at <= at)
    }
  }
}

// The last plants that were seen that season were treated, in this month.
pub spec fn History.ended_treated(self, year: Int, month: Month) -> Bool {
  any at, visit in @visits {
    visit.year == year
      and visit.month == month
      and visit.finding == :treated
      and @is_last_sighting(at)
  }
}

// The season's visit has been made, and left no plants.
pub spec fn History.was_seen_to(self, year: Int) -> Bool {
  @was_inspected_empty(year) or any month: Month { @ended_treated(year, month) }
}

// Nobody has found the patch empty since it last had plants, as of the end of this season.
pub spec fn History.is_presumed_to_have_plants(self, year: Int) -> Bool {
  every empty in @found_in..=year {
    if @was_inspected_empty(empty) {
      any visit in @visits { empty < visit.year <= year and visit.finding != :empty }
    }
  }
}

// It has had a part, with no full treatment after it, and no later season has been empty.
pub spec fn History.has_unfinished_part(self, now: Int) -> Bool {
  any at, visit in @visits {
    visit.finding is :part(_)
      and @found_in <= visit.year <= now
      and (every year in visit.year + 1..=now { not @was_inspected_empty(year) })
      and every other_at, other in @visits {
        other.finding != :treated
          or (other.year, Int(other.month), other_at) < (visit.year, Int(visit.month), at)
      }
  }
}

// If there were plants, the last visit that saw them says how the season ended.
pub fn History.season(self, year: Int) -> Season {
  claim (result == :empty) == @was_inspected_empty(year)
  claim (result == :skipped) == @was_skipped(year)
  claim every month: Month { (result == :treated(month)) == @ended_treated(year, month) }

  sightings = @visits.filter(visit => visit.year == year and visit.finding != :empty)
  if sightings.sorted_by(visit => Int(visit.month)).last() is some(last) {
    return if last.finding == :treated { :treated(last.month) } else { :standing }
  }

  if year == @found_in { return :standing }
  if @visits.any(visit => visit.year == year) { :empty } else { :skipped }
}

// The last season up to `year` that wasn't skipped.
pub fn History.last_known(self, year: Int) -> Season {
  claim result != :skipped
  claim result.had_plants() == @is_presumed_to_have_plants(year)
  claim if @has_unfinished_part(year) { result == :standing }

  for earlier in reverse @found_in..=year {
    season = @season(earlier)
    if season != :skipped { return season }
  }

  :standing
}

// How many seasons in a row were empty, counting back from `last`. A skipped one ends the run.
pub fn History.run_ending(self, last: Year) -> Size {
  claim every year in last - result + 1..=last { @was_inspected_empty(year) }
  claim not @was_inspected_empty(last - result)

  var run: Size = 0
  while @season(last - run) == :empty { run += 1 }

  run
}

// The run that this season can add to. Until the season is closed, it hasn't been skipped.
pub fn History.current_run(self, now: Year) -> Size {
  claim if @found_in <= now { @is_current_run(result, now) }

  is_open = @season(now) == :skipped and now > earliest_year
  @run_ending(if is_open { now - 1 } else { now })
}

fn History.is_clean_since(self, last: Year, needed: RunLength) -> Bool {
  claim result == @meets_clearing_rule(last, needed)

  @run_ending(last) >= needed
    and not @visits.any(visit => visit.year > last and visit.finding != :empty)
}

// The latest season that completes a run on which the patch may be cleared.
pub fn History.completed_run(self, now: Year, needed: RunLength) -> Year? {
  claim if result is some(last) { last <= now and @meets_clearing_rule(last, needed) }
  claim if result is none {
    every last in @found_in..=now { not @meets_clearing_rule(last, needed) }
  }

  for last in reverse @found_in..=now {
    if @is_clean_since(last, needed) { return last }
  }

  none
}

pub fn History.has_full_run(self, now: Year, needed: RunLength) -> Bool {
  claim result == @may_be_cleared(now, needed)

  @completed_run(now, needed) is not none
}

pub fn History.stage(self, now: Year, needed: RunLength) -> Stage {
  claim (result == :cleared)
    == (@signed_off is some(last) and last <= now and @meets_clearing_rule(last, needed))

  claim if result != :cleared {
    (result == :watching) == not @is_presumed_to_have_plants(now)
  }

  // The harm would be to stop watching a patch in which someone has just seen plants.
  claim if result == :cleared {
    every visit in @visits { visit.finding == :empty or visit.year <= now - needed }
  }

  if @signed_off is some(last) and last <= now and @is_clean_since(last, needed) { return :cleared }
  match @last_known(now) {
    :treated(_) => :treated
    :empty => :watching
    :standing | :skipped => :found
  }
}

// A run that's long enough meets the rule, and a patch that meets it has no plants.
pub proof fn full_run_clears(history: History, now: Year, run: Size, needed: RunLength) {
  require every visit in history.visits { history.found_in <= visit.year <= now }
  require history.is_current_run(run, now)
  claim if run >= needed { history.may_be_cleared(now, needed) }
  claim if history.may_be_cleared(now, needed) { not history.is_presumed_to_have_plants(now) }
  claim if history.stage(now, needed) == :cleared { history.may_be_cleared(now, needed) }

  last = if history.was_skipped(now) { now - 1 } else { now }
  prove if run >= needed {
    history.was_inspected_empty(last) and history.meets_clearing_rule(last, needed)
  }
}

// Clears the patch if it has had its run, and returns whether it did.
pub fn History.sign_off(edit self, now: Year, needed: RunLength) -> Bool {
  claim identical(self, History { ..old self, signed_off: @signed_off })
  claim if result { @stage(now, needed) == :cleared } else { identical(self, old self) }
  claim if any last in old @found_in..=now { (old self).meets_clearing_rule(last, needed) } {
    result
  }

  @signed_off = some(@completed_run(now, needed) else return false)
  true
}

pub fn History.has_had_a_full_treatment(self) -> Bool {
  @visits.any(visit => visit.finding == :treated)
}

pub fn History.has_had_a_part(self) -> Bool { @visits.any(visit => visit.finding is :part(_)) }

// What a season's parts add up to, from its last full treatment if it has one.
pub fn History.area_in_parts(self, year: Int) -> Int {
  var total = 0
  for visit in @visits.filter(it => it.year == year).sorted_by(it => Int(it.month)) {
    total = if visit.finding == :treated { 0 } else { total + visit.finding.area_of_part() }
  }

  total
}

// Whether it has had a part, and hasn't been finished or found empty since.
pub fn History.is_partly_treated(self, now: Year) -> Bool {
  for year in reverse @found_in..=now {
    if @area_in_parts(year) > 0 { return true }
    if @season(year) == :empty or @visits.any(it => it.year == year and it.finding == :treated) {
      return false
    }
  }

  false
}

// What a new part would be added to. That's nothing, if it's filled in before a full treatment.
pub fn History.area_to_add_to(self, year: Int, month: Month) -> Int {
  is_finished_later =
    @visits.any(it => it.year == year and it.finding == :treated and Int(it.month) > Int(month))
  if is_finished_later { 0 } else { @area_in_parts(year) }
}

pub fn hours_in(visits: [Visit], year: Int) -> Int {
  visits.sum(visit => if visit.year == year { visit.hours } else { 0 })
}

// The first month from `earliest` on in which a visit would come after all the others that season.
pub fn History.next_visit_month(self, year: Int, earliest: Month) -> Month {
  months = @visits.filter(visit => visit.year == year).map(visit => visit.month) + [earliest]
  months.max_by(month => Int(month)) else panic("`earliest` is among them")
}
