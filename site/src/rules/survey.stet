// Where each patch stands in the open season, and what it needs next.
import ./board { Board }
import ./effort { Estimate }
import ./history { Finding, Stage, Year, full_run_clears }
import ./months { Month }
import ./patch { Area, Patch }
import ./species { Species }

// The cases are in the order that they're given hours. Inspections come first, since they're quick
// and a missed one loses a whole run.
pub table Work | label: Str   | is_treatment: Bool | is_follow_up: Bool {
  inspection   | "Inspection" | false              | true
  retreatment  | "Re-treat"   | true               | true
  spot_check   | "Spot check" | false              | true
  carry_on     | "Carry on"   | true               | true
  start        | "New start"  | true               | false
}

// The plan and its claims both go by that column, so a slip in it has to be caught here.
claim every work: Work { work.is_follow_up == (work != :start) }

// Other patches are given by their positions in the stream, which are their positions in a survey.
pub data Status {
  patch: Patch,
  species: Species,
  stage: Stage,
  run: Size,
  has_full_run: Bool,
  is_seeding: Bool,
  kin_above: List<Size>,
  sources: List<Size>,
  seed_until: Int,  // The last season in which buried seed may come up.
  due: Work?,
}

pub fn survey(board: Board) -> List<Status> {
  claim is_survey_of(result, board)
  claim every status in result { status.has_true_count(board.season) }
  claim every at, status in result { status.has_true_seed_life(board, at) }
  claim every status in result { status.has_true_work(board.season) }

  // The harm would be to stop visiting a patch in which seed may still come up.
  claim every at, status in result { status.is_visited_while_seed_lasts(board, at) }

  var statuses = List<Status>()
  for at in 0..board.stream.patches.size { statuses.push(status_at(board, at)) }
  statuses
}

pub spec fn is_survey_of(statuses: [Status], board: Board) -> Bool {
  statuses.size == board.stream.patches.size
    and every at, status in statuses { status.is_true_of(board, at) }
}

// What the cards, the map and the plan rely on.
pub spec fn Status.is_true_of(self, board: Board, at: Int) -> Bool {
  stream = board.stream
  0 <= at < stream.patches.size
    and @patch == stream.patches[at]
    and board.species.has(@species)
    and @species.id == @patch.species
    and (@stage == :cleared) == @has_earned_clearing(board.season)
    and @is_seeding == @patch.is_source(board.season)
    and (every from: Size { @kin_above.has(from) == stream.can_reseed(from, at) })
    and (every from: Size {
      @sources.has(from)
        == (stream.can_reseed(from, at) and stream.patches[from].is_source(board.season))
    })
    and (not @patch.is_left_to_seed(board.season) or @needs_treatment())
    and @holds_up_starts() == @patch.seeds_unless_visited(board.season)
    and (not @needs_treatment() or @holds_up_starts())
}

pub spec fn Status.has_earned_clearing(self, now: Year) -> Bool {
  @patch.history.signed_off is some(last)
    and last <= now
    and @patch.history.meets_clearing_rule(last, @species.empty_seasons)
}

// A card's count is full, and it offers to clear the patch, just when the clearing rule is met.
// Until then, the count is the run of empty seasons that this one has added to or still can.
pub spec fn Status.has_true_count(self, now: Year) -> Bool {
  (history, needed) = (@patch.history, @species.empty_seasons)
  is_earned = history.may_be_cleared(now, needed)
  history.is_current_run(@run, now)
    and @has_full_run == is_earned
    and (if is_earned { @seasons_counted() == needed } else { @seasons_counted() == @run < needed })
    and @offers_clearing() == (is_earned and @stage != :cleared)
    and @is_finished() == not history.is_presumed_to_have_plants(now)
}

// Seed life is counted from the last season in which any landed.
pub spec fn Status.has_true_seed_life(self, board: Board, at: Int) -> Bool {
  board.stream.last_got_seed_in(at, @seed_until - @species.seed_life, board.season)
}

pub spec fn Status.has_true_work(self, now: Year) -> Bool {
  history = @patch.history
  has_seed = @seed_until >= now
  if history.was_seen_to(now) { return @due is none }
  if @patch.is_source(now) {
    if any visit in history.visits { visit.finding == :treated } { return @due == :retreatment }
    was_started = any visit in history.visits { visit.finding is :part(_) }
    return if was_started { @due == :carry_on } else { @due == :start }
  }

  if history.is_presumed_to_have_plants(now) and has_seed { return @due == :retreatment }
  if not history.may_be_cleared(now, @species.empty_seasons) { return @due == :inspection }
  if has_seed { @due == :spot_check } else { @due is none }
}

pub spec fn Status.is_visited_while_seed_lasts(self, board: Board, at: Int) -> Bool {
  now = board.season
  @due is not none
    or @patch.history.was_seen_to(now)
    or every year in now - @species.seed_life..=now { not board.stream.got_seed(at, year, now) }
}

fn status_at(board: Board, at: Size) -> Status {
  require at < board.stream.patches.size
  claim result.is_true_of(board, at)
  claim result.has_true_count(board.season)
  claim result.has_true_seed_life(board, at)
  claim result.has_true_work(board.season)

  (now, patch) = (board.season, board.stream.patches[at])
  species = board.species_of(patch)
  sources = board.stream.sources(at, now)
  is_seeding = patch.is_seeding(now)
  seed_until = last_seedfall(board, at, is_seeding or not sources.is_empty()) + species.seed_life
  run = patch.history.current_run(now)
  proof full_run_clears(patch.history, now, run, species.empty_seasons)
  has_full_run = patch.history.has_full_run(now, species.empty_seasons)
  stage = board.stage_of(patch)
  Status {
    patch,
    species,
    stage,
    run,
    has_full_run,
    is_seeding,
    kin_above: board.stream.kin_above(at),
    sources,
    seed_until,
    due: work_due(patch, now, has_full_run, seed_until >= now),
  }
}

fn last_seedfall(board: Board, at: Size, is_getting_seed: Bool) -> Int {
  require at < board.stream.patches.size
  proved require is_getting_seed == board.stream.got_seed(at, board.season, board.season)
  claim board.stream.last_got_seed_in(at, result, board.season)

  if is_getting_seed { board.season } else { board.stream.last_seedfall(at, board.season - 1) }
}

fn work_due(patch: Patch, now: Year, has_full_run: Bool, has_seed: Bool) -> Work? {
  history = patch.history
  if history.season(now) is :treated(_) | :empty { return none }
  if patch.is_seeding(now) {
    if history.has_had_a_full_treatment() { return :retreatment }
    return if history.has_had_a_part() { :carry_on } else { :start }
  }

  if history.last_known(now).had_plants() {
    return if has_seed { :retreatment } else { :inspection }
  }

  if not has_full_run { return :inspection }
  if has_seed { :spot_check } else { none }
}

// The first number in a card's "2 of 3 empty seasons". A full run stands through skipped seasons.
pub fn Status.seasons_counted(self) -> Int {
  if @has_full_run { @species.empty_seasons } else { @run }
}

pub fn Status.offers_clearing(self) -> Bool { @stage == :watching and @has_full_run }

pub fn Status.needs_treatment(self) -> Bool { @due?.is_treatment else false }

// Whether it had plants at the last look, and hasn't been seen to this season. That includes a
// treated patch that's only due an inspection, since it's taken to have seeded if that's missed.
pub fn Status.holds_up_starts(self) -> Bool { @due is not none and not @is_finished() }

// What the next visit is expected to report.
pub fn Status.likely_finding(self) -> Finding {
  if @due is some(work) {
    return if work.is_treatment { :treated } else { :empty }
  }

  if @is_finished() { :empty } else { :treated }
}

pub fn Status.is_resupplied(self) -> Bool { not @sources.is_empty() }

// Whether no plants were left at the last look, so that fresh seed would undo finished work.
pub fn Status.is_finished(self) -> Bool { @stage is :watching | :cleared }

// The hours that finishing the patch would take in the open season.
pub fn Status.treatment_hours(self, now: Year) -> Estimate {
  effort.ground_left(@patch, now).hours(@species.rate)
}

// The hours for the next `area` square meters in that season, or for as many as are left.
pub fn Status.part_hours(self, area: Area, year: Year) -> Estimate {
  effort.ground_left(@patch, year).split(area).0.hours(@species.rate)
}

pub fn Status.hours_for(self, work: Work, now: Year) -> Estimate {
  if work.is_treatment { @treatment_hours(now) } else { effort.inspection_hours(@patch.area) }
}

// The positions of the overdue patches that could reseed this one.
pub fn overdue_above(board: Board, status: Status, month: Month) -> List<Size> {
  claim every at, _ in board.stream.patches {
    if status.is_true_of(board, at) {
      every from: Size {
        result.has(from)
          == (board.stream.can_reseed(from, at)
            and board.stream.patches[from].is_overdue(board.season, month))
      }
    }
  }

  status.kin_above.filter(from => board.stream.patches[from].is_overdue(board.season, month))
}

// The patches that this one would reseed, if it set seed.
pub fn kin_below(statuses: [Status], at: Size) -> List<Status> {
  statuses.filter(other => other.kin_above.has(at))
}

// The positions of the patches that this one is reseeding, as its card lists them.
pub fn reseeded_by(statuses: [Status], at: Size) -> List<Size> {
  claim every to: Size {
    result.has(to) == (to < statuses.size and statuses[to].sources.has(at))
  }

  var reseeded = List<Size>()
  for to, other in statuses {
    if other.sources.has(at) { reseeded.push(to) }
  }

  reseeded
}

pub proof fn reseeds_just_its_kin(board: Board, statuses: [Status], at: Size, to: Size) {
  require is_survey_of(statuses, board)
  claim reseeded_by(statuses, at).has(to)
    == (board.stream.can_reseed(at, to) and board.stream.patches[at].is_source(board.season))
}
