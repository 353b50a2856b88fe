// The open season's plan: which jobs get the hours, and the order to do them in.
import ./board { Board }
import ./budget {
  Division, divide, is_a_follow_up_short, is_owed, is_upstream_first, lists_all_upstream,
  more_work_keeps_promises, promises_ignore_order, puts_promises_first,
}
import ./history { Year }
import ./job { Job, Waiting, finishes, total_hours, treats }
import ./months { onset }
import ./parts { has_true_part }
import ./stream { flows_on }
import ./survey { Status, Work, is_survey_of, kin_below, survey }

part proofs/plan

pub data Plan {
  available: Int,
  logged: Int,      // The hours that this season's visits have already used.
  jobs: List<Job>,  // What's proposed, in the order to do it.
  waiting: List<Waiting>,
  set_aside: List<Job>,
}

pub fn Plan.new_start_hours(self) -> Int { total_hours(@jobs.filter(job => job.work == :start)) }

pub fn Plan.follow_up_hours(self) -> Int { total_hours(@jobs) - @new_start_hours() }

// The jobs that got no hours: those that wait, and then those that are set aside.
pub fn Plan.unfunded(self) -> List<Job> { @waiting.map(held => held.job) + @set_aside }

// What the season needs for the work that's been done, and to finish all that's still due.
pub fn Plan.needed(self) -> Int {
  @logged + (@jobs + @unfunded()).sum(job => job.hours_to_finish())
}

// The hours that no job is given. This is negative only if more hours have been logged than the
// season has.
pub fn Plan.unplanned(self) -> Int {
  claim result == @available - @logged - @jobs.sum(job => job.hours)

  @available - @logged - total_hours(@jobs)
}

pub fn plan_season(board: Board) -> Plan {
  spec now = board.season
  spec surveyed = survey(board)
  spec logged = board.time_spent(now)
  spec in_line = jobs_due(surveyed, now).filter(job => not job.is_aside)

  // The brief's rule. Hours that have been worked aren't available any more.
  claim result.jobs.sum(job => job.hours) <= max(0, board.hours - logged)
  claim result.available == board.hours and result.logged == logged

  // The harm would be to start on a patch that's about to be reseeded from above. A part up there
  // doesn't help, whether it's proposed or logged (see `a_part_never_finishes`).
  claim every job in result.jobs { is_safe_from_above(board, result.jobs, job) }

  // Each visit that's due is listed once: as proposed, as waiting or as set aside.
  claim result.lists_what_is_due(surveyed, now)

  // Only a promise starts something new while earlier work is left to slide back.
  claim if result.leaves_a_follow_up_short() { starts_only_for_promises(result.jobs) }

  // The harm would be to break a promise for the sake of work that nobody is owed.
  claim puts_promises_first(in_line, result.jobs, board.hours - logged)

  // A part gets the hours that are left, if a marked treatment can use them.
  claim has_true_part(surveyed, now, result.jobs, result.waiting, board.hours - logged)

  // No job is held without cause, so a plan can't keep the other claims by proposing nothing.
  claim every held in result.waiting { result.has_true_reason(board, held) }
  claim if result.has_hours_for_everything() {
    result.waiting.is_empty() and every job in result.jobs { job.part is none }
  }

  // The harm would be to finish a patch, and only then go to the one that reseeds it.
  claim is_top_down(board, result.jobs)

  // The harm would be to let one patch go to seed while the crew is at a species that can wait.
  claim is_soonest_first(surveyed, result.jobs)

  statuses = survey(board)
  due = jobs_due(statuses, board.season)
  used = board.hours_worked(board.season)
  ranked = by_priority(statuses, due.filter(job => not job.is_aside))
  proof ranks_upstream_first(board, statuses, ranked)
  proof waits_for_all_above(board, statuses, ranked)
  division = divide(statuses, board.season, ranked, board.hours - used)
  jobs = in_field_order(statuses, division.funded)

  spec divided = division
  plan = Plan {
    available: board.hours,
    logged: used,
    jobs,
    waiting: division.waiting(),
    set_aside: due.filter(job => job.is_aside),
  }

  // Sorting the jobs loses none of them, so what's true of the division is true of the plan.
  proof nothing_is_lost(statuses, now, due, ranked, divided, plan)
  proof part_carries_over(statuses, now, divided, plan)
  proof follow_ups_stay_first(divided, plan)
  proof more_work_keeps_promises(ranked, divided.funded, plan.jobs, board.hours - used)
  proof promises_ignore_order(ranked, in_line, plan.jobs, board.hours - used)
  proof waiting_is_enough(board, statuses, divided.funded, plan.jobs)
  proof reasons_carry_over(board, statuses, divided, plan)
  proof enough_hours_fund_everything(board, statuses, plan)
  plan
}

pub spec fn Plan.lists_what_is_due(self, statuses: [Status], now: Year) -> Bool {
  (every job in @jobs { is_job_of(statuses, now, job) and not job.is_aside })
    and (every held in @waiting {
      is_job_of(statuses, now, held.job) and not held.job.is_aside and held.job.part is none
    })
    and (every job in @set_aside {
      is_job_of(statuses, now, job) and job.is_aside and job.part is none
    })
    and every at, status in statuses {
      @times_listed(at) == if status.due is none { 0 } else { 1 }
    }
}

spec fn Plan.times_listed(self, at: Size) -> Int {
  @jobs.count(job => job.at == at)
    + @waiting.count(held => held.job.at == at)
    + @set_aside.count(job => job.at == at)
}

pub spec fn Plan.has_true_reason(self, board: Board, held: Waiting) -> Bool {
  match held.hold {
    :too_long => held.job.hours > @available - @logged - @jobs.sum(job => job.hours)
    :follow_ups_first =>
      held.job.work == :start and not held.job.is_promised and @leaves_a_follow_up_short()
    :upstream(above) => held.job.work == :start
      and board.stream.can_reseed(above, held.job.at)
      and board.stream.patches[above].seeds_unless_visited(board.season)
      and not finishes(@jobs, above)
  }
}

pub spec fn Plan.has_hours_for_everything(self) -> Bool {
  @set_aside.is_empty()
    and @logged + @jobs.sum(job => job.hours_to_finish()) + @waiting.sum(held => held.job.hours)
      <= @available
}

spec fn Plan.leaves_a_follow_up_short(self) -> Bool {
  is_a_follow_up_short(@jobs, @waiting.map(held => held.job))
}

pub spec fn starts_only_for_promises(jobs: [Job]) -> Bool {
  every job in jobs {
    job.work.is_follow_up or job.is_promised or is_owed(jobs, job)
  }
}

pub spec fn is_top_down(board: Board, jobs: [Job]) -> Bool {
  every later in 0..jobs.size {
    every earlier in 0..later {
      not board.stream.can_reseed(jobs[later].at, jobs[earlier].at)
    }
  }
}

// A job only comes before another if its species has a job that seeds no later than that one.
pub spec fn is_soonest_first(statuses: [Status], jobs: [Job]) -> Bool {
  every later in 0..jobs.size {
    every earlier in 0..later {
      any urgent in jobs {
        statuses[urgent.at].species.id == statuses[jobs[earlier].at].species.id
          and Int(onset(statuses[urgent.at].patch.seeding))
            <= Int(onset(statuses[jobs[later].at].patch.seeding))
      }
    }
  }
}

// Each patch that could reseed a start is in the plan too: to be treated if its plants are
// standing, and at least inspected if they may have grown back.
pub spec fn is_safe_from_above(board: Board, jobs: [Job], job: Job) -> Bool {
  job.work.is_follow_up or every from, patch in board.stream.patches {
    if board.stream.can_reseed(from, job.at) {
      (not patch.is_left_to_seed(board.season) or treats(jobs, from))
        and (not patch.seeds_unless_visited(board.season) or finishes(jobs, from))
    }
  }
}

fn jobs_due(statuses: [Status], now: Year) -> List<Job> {
  claim every job in result { is_job_of(statuses, now, job) and job.part is none }
  claim every at, status in statuses {
    result.count(job => job.at == at) == if status.due is none { 0 } else { 1 }
  }

  var jobs = List<Job>()
  for at, status in statuses {
    invariant every other: Size {
      jobs.count(job => job.at == other)
        == if other < at and statuses[other].due is not none { 1 } else { 0 }
    }

    work = status.due else continue
    unseen = status.kin_above.filter(above => statuses[above].holds_up_starts())
    jobs.push(Job {
      at,
      work,
      hours: status.hours_for(work, now),
      after: if work == :start { unseen } else { [] },
      is_aside: status.patch.set_aside_in == now,
      is_promised: status.patch.is_promised(now),
    })
  }

  jobs
}

// The job is the visit that's due at its patch.
pub spec fn is_job_of(statuses: [Status], now: Year, job: Job) -> Bool {
  status = statuses.get(job.at) else return false
  status.due == job.work
    and job.hours_to_finish() == status.hours_for(job.work, now)
    and job.is_aside == (status.patch.set_aside_in == now)
    and job.is_promised == status.patch.is_promised(now)
    and every above: Size {
      job.after.has(above)
        == (job.work == :start
          and above < statuses.size
          and status.kin_above.has(above)
          and statuses[above].holds_up_starts())
    }
}

// Among jobs of a kind, the hours go first to the one with the most finished patches below it. A
// patch has all that its kin downstream have below them, so it's never ranked behind one of those.
fn by_priority(statuses: [Status], jobs: [Job]) -> List<Job> {
  claim is_permutation(result, jobs)
  claim is_ranked(statuses, result)

  jobs.sorted_by(job => rank(statuses, job))
}

fn rank(statuses: [Status], job: Job) -> (Int, Int, Int, Size) {
  below = kin_below(statuses, job.at)
  (Int(job.work), -below.count(it => it.is_finished()), -below.size, job.at)
}

spec fn is_ranked(statuses: [Status], jobs: [Job]) -> Bool {
  every later in 0..jobs.size {
    every earlier in 0..later { rank(statuses, jobs[earlier]) <= rank(statuses, jobs[later]) }
  }
}

// In the field, the species that seeds soonest comes first, and is worked from the top down.
fn in_field_order(statuses: [Status], jobs: [Job]) -> List<Job> {
  claim is_permutation(result, jobs)
  claim is_soonest_first(statuses, result)
  claim every later in 0..result.size {
    every earlier in 0..later {
      statuses[result[earlier].at].species.id != statuses[result[later].at].species.id
        or result[earlier].at <= result[later].at
    }
  }

  jobs.sorted_by(job => {
    species = statuses[job.at].species.id
    (soonest_onset(statuses, jobs, species), species, job.at)
  })
}

// The first month in which any of a species' jobs starts to seed.
fn soonest_onset(statuses: [Status], jobs: [Job], species: Int) -> Int {
  claim every job in jobs {
    statuses[job.at].species.id != species or result <= Int(onset(statuses[job.at].patch.seeding))
  }

  claim any job in jobs {
    statuses[job.at].species.id == species and result == Int(onset(statuses[job.at].patch.seeding))
  }

  own = jobs.filter(job => statuses[job.at].species.id == species)
  own.map(job => Int(onset(statuses[job.at].patch.seeding))).min()
    else panic("the species has a job")
}
