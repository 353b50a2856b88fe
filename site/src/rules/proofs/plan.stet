part of plan

proof fn nothing_is_lost(
  statuses: [Status],
  now: Year,
  due: [Job],
  ranked: [Job],
  division: Division,
  plan: Plan,
) {
  require every job in due { is_job_of(statuses, now, job) and job.part is none }
  require every at, status in statuses {
    due.count(job => job.at == at) == if status.due is none { 0 } else { 1 }
  }

  require is_permutation(ranked, due.filter(job => not job.is_aside))
  require every job in division.funded {
    ranked.has(job) or any whole in ranked { job.is_part_of(whole) }
  }

  require every job in division.unfunded { ranked.has(job) }
  require every at: Size {
    division.times_listed(at) == ranked.count(job => job.at == at)
  }

  require is_permutation(plan.jobs, division.funded) and plan.waiting == division.waiting()
  require plan.set_aside == due.filter(job => job.is_aside)
  claim plan.lists_what_is_due(statuses, now)

  prove every job in ranked { due.has(job) and not job.is_aside }
  prove every at in 0..statuses.size {
    plan.times_listed(at) == due.count(job => job.at == at)
  } by {
    listed_as_often(at, due, ranked, division, plan)
  }
}

proof fn listed_as_often(at: Size, due: [Job], ranked: [Job], division: Division, plan: Plan) {
  require is_permutation(ranked, due.filter(job => not job.is_aside))
  require division.times_listed(at) == ranked.count(job => job.at == at)
  require is_permutation(plan.jobs, division.funded) and plan.waiting == division.waiting()
  require plan.set_aside == due.filter(job => job.is_aside)
  claim plan.times_listed(at) == due.count(job => job.at == at)

  prove plan.jobs.count(job => job.at == at) == division.funded.count(job => job.at == at)
}

proof fn part_carries_over(statuses: [Status], now: Year, division: Division, plan: Plan) {
  require is_permutation(plan.jobs, division.funded) and plan.waiting == division.waiting()
  require has_true_part(
    statuses,
    now,
    division.funded,
    division.waiting(),
    plan.available - plan.logged,
  )
  claim has_true_part(statuses, now, plan.jobs, plan.waiting, plan.available - plan.logged)
}

proof fn follow_ups_stay_first(division: Division, plan: Plan) {
  require is_permutation(plan.jobs, division.funded) and plan.waiting == division.waiting()
  require division.starts_are_ready()
  claim if plan.leaves_a_follow_up_short() { starts_only_for_promises(plan.jobs) }
}

proof fn waiting_is_enough(board: Board, statuses: [Status], funded: [Job], jobs: [Job]) {
  require is_survey_of(statuses, board) and is_permutation(jobs, funded)
  require every job in jobs { is_job_of(statuses, board.season, job) }
  require every job in funded {
    every above in job.after { finishes(funded, above) }
  }

  claim every job in jobs { is_safe_from_above(board, jobs, job) }

  prove every job in jobs { funded.has(job) }
  prove every job in funded { jobs.has(job) }
  prove every job in jobs {
    every above in job.after { finishes(jobs, above) }
  }
}

proof fn reasons_carry_over(board: Board, statuses: [Status], division: Division, plan: Plan) {
  require is_survey_of(statuses, board)
  require every held in plan.waiting { is_job_of(statuses, board.season, held.job) }
  require is_permutation(plan.jobs, division.funded) and plan.waiting == division.waiting()
  require division.has_true_reasons(plan.available - plan.logged)
  claim every held in plan.waiting { plan.has_true_reason(board, held) }
}

// Only a patch upstream could hold a job up, and then that one would be waiting too.
proof fn enough_hours_fund_everything(board: Board, statuses: [Status], plan: Plan) {
  require is_survey_of(statuses, board) and plan.lists_what_is_due(statuses, board.season)
  require every held in plan.waiting { plan.has_true_reason(board, held) }
  require has_true_part(
    statuses,
    board.season,
    plan.jobs,
    plan.waiting,
    plan.available - plan.logged,
  )
  claim if plan.has_hours_for_everything() {
    plan.waiting.is_empty() and every job in plan.jobs { job.part is none }
  }

  if plan.has_hours_for_everything() and plan.waiting.min_by(held => held.job.at) is some(top) {
    if top.hold is :upstream(above) {
      prove above < top.job.at and statuses[above].due is not none

      // So `top` isn't the highest job that waits after all.
      prove plan.waiting.any(held => held.job.at == above)
    }
  }
}

proof fn ranks_upstream_first(board: Board, statuses: [Status], jobs: [Job]) {
  require is_survey_of(statuses, board) and is_ranked(statuses, jobs)
  require every job in jobs { is_job_of(statuses, board.season, job) }
  claim is_upstream_first(jobs)

  prove every job in jobs {
    if job.after.size > 0 { job.after.has(job.after[0]) and job.work == :start }
  }

  prove every job in jobs {
    every other in jobs {
      if job.after.has(other.at) and other.work == :start {
        rank(statuses, other) < rank(statuses, job)
      }
    }
  } by {
    outranks_its_kin(board, statuses, other, job)
  }
}

proof fn outranks_its_kin(board: Board, statuses: [Status], upper: Job, lower: Job) {
  require is_survey_of(statuses, board)
  require upper.work == lower.work and board.stream.can_reseed(upper.at, lower.at)
  claim rank(statuses, upper) < rank(statuses, lower)

  prove every at, status in statuses {
    if status.kin_above.has(lower.at) { status.kin_above.has(upper.at) }
  } by {
    flows_on(board.stream, upper.at, lower.at, at)
  }

  has_more_below(statuses, upper.at, lower.at)
}

proof fn has_more_below(statuses: [Status], upper: Size, lower: Size) {
  require every status in statuses {
    if status.kin_above.has(lower) { status.kin_above.has(upper) }
  }

  claim kin_below(statuses, lower).size <= kin_below(statuses, upper).size
  claim kin_below(statuses, lower).count(it => it.is_finished())
    <= kin_below(statuses, upper).count(it => it.is_finished())
}

proof fn waits_for_all_above(board: Board, statuses: [Status], jobs: [Job]) {
  require is_survey_of(statuses, board)
  require every job in jobs { is_job_of(statuses, board.season, job) }
  claim lists_all_upstream(jobs)

  prove every job in jobs {
    every other in jobs {
      every above in other.after {
        if job.after.has(other.at) { board.stream.can_reseed(above, job.at) }
      }
    }
  } by {
    flows_on(board.stream, above, other.at, job.at)
  }
}
