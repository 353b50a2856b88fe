// The open season's plan: which jobs get the hours, and the order to do them in.
import ./board { Board }
import ./budget { Job, Waiting, divide, total_hours, treats, visits, is_upstream_first }
import ./history { Year }
import ./months { onset }
import ./stream { flows_on }
import ./survey { Status, Work, is_survey_of, kin_below, survey }

part proofs/plan

pub data Plan {
  available: Int,
  logged: Int,      // The hours that this season's visits have already used.
  jobs: List<Job>,  // What's proposed, in the order to do it.
  waiting: List<Waiting>,
  set_aside: List<Job>,
}

pub fn Plan.new_start_hours(self) -> Int { total_hours(@jobs.filter(job => job.work == :start)) }

pub fn Plan.follow_up_hours(self) -> Int { total_hours(@jobs) - @new_start_hours() }

// This is negative only if more hours have been logged than the season has.
pub fn Plan.spare(self) -> Int { @available - @logged - total_hours(@jobs) }

pub fn plan_season(board: Board) -> Plan {
  spec stream = board.stream
  spec now = board.season
  spec logged = stream.patches.sum(patch => {
    patch.history.visits.sum(visit => if visit.year == now { visit.hours } else { 0 })
  })

  // The brief's rule. Hours that have been worked aren't available any more.
  claim result.jobs.sum(job => job.hours) <= max(0, board.hours - logged)
  claim result.available == board.hours and result.logged == logged

  // The harm would be to start on a patch that's about to be reseeded from above.
  claim every job in result.jobs { is_safe_from_above(board, result.jobs, job) }

  statuses = survey(board)
  due = jobs_due(statuses, board.season)
  used = board.stream.patches.sum(patch => patch.history.hours_in(board.season))
  ranked = by_priority(statuses, due.filter(job => not job.is_aside))
  prove every job in ranked { is_job_of(statuses, now, job) }
  proof ranks_upstream_first(board, statuses, ranked)
  division = divide(ranked, board.hours - used)
  jobs = in_field_order(statuses, division.funded)

  // Sorting the jobs loses none of them, so those that a start waited for are still in the plan.
  prove every job in jobs { division.funded.has(job) and due.has(job) }
  prove every job in jobs { is_job_of(statuses, now, job) }
  prove every job in jobs {
    every above in job.after { visits(division.funded, above) }
  }

  prove every job in division.funded { jobs.has(job) }
  prove every job in jobs {
    every above in job.after { visits(jobs, above) }
  }

  prove every job in jobs { is_safe_from_above(board, jobs, job) } by {
    waiting_is_enough(board, statuses, jobs, job)
  }

  Plan {
    available: board.hours,
    logged: used,
    jobs,
    waiting: division.waiting,
    set_aside: due.filter(job => job.is_aside),
  }
}

// Each patch that could reseed a start is in the plan too: to be treated if its plants are
// standing, and at least inspected if they may have grown back.
pub spec fn is_safe_from_above(board: Board, jobs: [Job], job: Job) -> Bool {
  job.work != :start or every from, patch in board.stream.patches {
    if board.stream.can_reseed(from, job.at) {
      (not patch.is_left_to_seed(board.season) or treats(jobs, from))
        and (not patch.seeds_unless_visited(board.season) or visits(jobs, from))
    }
  }
}

fn jobs_due(statuses: [Status], now: Year) -> List<Job> {
  claim every job in result { is_job_of(statuses, now, job) }
  claim every at, status in statuses {
    result.count(job => job.at == at) == if status.due is none { 0 } else { 1 }
  }

  var jobs = List<Job>()
  for at, status in statuses {
    work = status.due else continue
    unseen = status.kin_above.filter(above => statuses[above].holds_up_starts())
    jobs.push(Job {
      at,
      work,
      hours: status.hours_for(work, now),
      after: if work == :start { unseen } else { [] },
      is_aside: status.patch.set_aside_in == now,
    })
  }

  jobs
}

// The job is the visit that's due at its patch.
pub spec fn is_job_of(statuses: [Status], now: Year, job: Job) -> Bool {
  status = statuses.get(job.at) else return false
  status.due == job.work
    and job.hours == status.hours_for(job.work, now)
    and job.is_aside == (status.patch.set_aside_in == now)
    and every above: Size {
      job.after.has(above)
        == (job.work == :start
          and above < statuses.size
          and status.kin_above.has(above)
          and statuses[above].holds_up_starts())
    }
}

// Among jobs of a kind, the hours go first to the one with the most finished patches below it. A
// patch has all that its kin downstream have below them, so it's never ranked behind one of those.
fn by_priority(statuses: [Status], jobs: [Job]) -> List<Job> {
  claim is_permutation(result, jobs)
  claim is_ranked(statuses, result)

  jobs.sorted_by(job => rank(statuses, job))
}

fn rank(statuses: [Status], job: Job) -> (Int, Int, Int, Size) {
  below = kin_below(statuses, job.at)
  (Int(job.work), -below.count(it => it.is_finished()), -below.size, job.at)
}

spec fn is_ranked(statuses: [Status], jobs: [Job]) -> Bool {
  every later in 0..jobs.size {
    every earlier in 0..later { rank(statuses, jobs[earlier]) <= rank(statuses, jobs[later]) }
  }
}

// In the field, the species that seeds soonest comes first, and is worked from the top down.
fn in_field_order(statuses: [Status], jobs: [Job]) -> List<Job> {
  claim is_permutation(result, jobs)

  jobs.sorted_by(job => {
    species = statuses[job.at].species.id
    onsets = statuses.filter(it => it.species.id == species).map(it => Int(onset(it.patch.seeding)))
    (onsets.min() else 0, species, job.at)
  })
}
