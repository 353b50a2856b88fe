// The work that this season's plan leaves for later ones. It allows for seedlings as long as buried
// seed may last, and assumes that from next season on every visit is made in full, before any seed
// falls.
import ./board { Board }
import ./effort
import ./history { Finding, Visit }
import ./job { Job }
import ./months { Month, can_be_beaten }
import ./plan { Plan }

// `hours` has an entry for each season after this one, until the patch needs no more visits.
pub data Commitment {
  key at: Size,
  is_new: Bool,
  hours: List<Int>,
  is_open_ended: Bool,     // A patch upstream that nobody has started on will go on reseeding it.
  is_never_in_time: Bool,  // Plants here or upstream seed too early in the year for any treatment.
  is_unfinished: Bool,     // It's left partly treated, and is taken to be finished next season.
}

pub data Forecast {
  commitments: List<Commitment>,
  if_started: List<Commitment>,  // What each new start that got no hours would add.
}

// The hours that one later season needs.
pub data Load { key year: Int, earlier_work: Int, new_starts: Int }

pub fn Load.total(self) -> Int { @earlier_work + @new_starts }

// `month` is when the proposed work would be done, which decides whether it beats this year's seed.
pub fn forecast(board: Board, plan: Plan, month: Month) -> Forecast {
  var planned = board
  for job in plan.jobs { carry_out(edit planned, job, month) }

  var commitments = List<Commitment>()
  for at in 0..planned.stream.patches.size {
    is_new = plan.jobs.any(job => job.at == at and job.work == :start)
    ahead = commitment(planned, at, is_new)
    if not ahead.hours.is_empty() { commitments.push(ahead) }
  }

  if_started = plan.unfunded().filter(job => job.work == :start).map(job => {
    var started = copy planned
    carry_out(edit started, job, month)
    commitment(started, job.at, true)
  })

  Forecast { commitments, if_started }
}

// Logs the job as if it had gone as expected. A treatment comes after any visit that's already been
// made. An inspection counts the same in any growing month, so it's put in one of those.
pub fn carry_out(edit board: Board, job: Job, month: Month) {
  patch = copy board.stream.patches[job.at]
  (finding, made_in) = if job.work.is_treatment {
    treatment: Finding = if job.part is some(part) { :part(part.area) } else { :treated }
    (treatment, patch.history.next_visit_month(board.season, month))
  } else {
    (Finding.empty, board.species_of(patch).growing[0])
  }

  visit = Visit { id: 0, year: board.season, month: made_in, finding, hours: 0 }
  board.log_visit(patch.id, visit) catch _ {
    panic("a patch on the board can be visited in the open season, and a part leaves some of it")
  }
}

fn commitment(board: Board, at: Size, is_new: Bool) -> Commitment {
  kin = board.stream.kin_above(at)
  is_open_ended = kin.any(above => not is_under_way(board, above))
  is_never_in_time =
    outruns_treatment(board, at) or kin.any(above => outruns_treatment(board, above))
  hours = if is_under_way(board, at) { hours_ahead(board, at) } else { [] }
  is_unfinished = board.stream.patches[at].history.is_partly_treated(board.season)
  Commitment { at, is_new, hours, is_open_ended, is_never_in_time, is_unfinished }
}

fn outruns_treatment(board: Board, at: Size) -> Bool {
  patch = board.stream.patches[at]
  not can_be_beaten(patch.seeding) and patch.history.last_known(board.season).had_plants()
}

fn is_under_way(board: Board, at: Size) -> Bool {
  history = board.stream.patches[at].history
  history.has_had_a_full_treatment()
    or history.has_had_a_part()
    or history.last_known(board.season) == :empty
}

fn hours_ahead(board: Board, at: Size) -> List<Int> {
  (now, patch) = (board.season, board.stream.patches[at])
  (history, species) = (patch.history, board.species_of(patch))
  seasons_of_seed = max(0, board.stream.last_seedfall(at, now) + species.seed_life - now)
  inspection: Int = effort.inspection_hours(patch.area)
  if history.last_known(now).had_plants() {
    ground = effort.ground_at_start_of(patch, now + 1)
    treatments: List<Int> =
      List.filled_by(seasons_of_seed, later => { ground.gaining(later).hours(species.rate) })

    return treatments + List.filled(species.empty_seasons, inspection)
  }

  has_full_run = history.has_full_run(now, species.empty_seasons)
  still_needed = if has_full_run { 0 } else { species.empty_seasons - history.run_ending(now) }
  List.filled(max(still_needed, seasons_of_seed), inspection)
}

// A load for each season after `now` that has any work in it.
pub fn Forecast.loads(self, now: Int) -> List<Load> {
  seasons = @commitments.map(it => it.hours.size).max() else 0
  List.filled_by(seasons, ahead => Load {
    year: now + 1 + ahead,
    earlier_work: @commitments.filter(it => not it.is_new).sum(it => it.hours_in(ahead)),
    new_starts: @commitments.filter(it => it.is_new).sum(it => it.hours_in(ahead)),
  })
}

// The hours in a later season, where 0 is the next.
pub fn Commitment.hours_in(self, ahead: Int) -> Int { @hours.get(ahead) else 0 }

// What the patch commits the stewards to, or would if it were started.
pub fn Forecast.for_patch(self, at: Size) -> Commitment? {
  (@commitments + @if_started).first_where(it => it.at == at)
}
