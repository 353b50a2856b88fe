part of plan

proof fn waiting_is_enough(board: Board, statuses: [Status], jobs: [Job], job: Job) {
  require is_survey_of(statuses, board)
  require jobs.has(job)
  require every other in jobs { is_job_of(statuses, board.season, other) }
  require every above in job.after { visits(jobs, above) }
  claim is_safe_from_above(board, jobs, job)
}

proof fn ranks_upstream_first(board: Board, statuses: [Status], jobs: [Job]) {
  require is_survey_of(statuses, board) and is_ranked(statuses, jobs)
  require every job in jobs { is_job_of(statuses, board.season, job) }
  claim is_upstream_first(jobs)

  prove every job in jobs {
    if job.after.size > 0 { job.after.has(job.after[0]) and job.work == :start }
  }

  prove every job in jobs {
    every other in jobs {
      if job.after.has(other.at) and other.work == :start {
        rank(statuses, other) < rank(statuses, job)
      }
    }
  } by {
    outranks_its_kin(board, statuses, other, job)
  }
}

proof fn outranks_its_kin(board: Board, statuses: [Status], upper: Job, lower: Job) {
  require is_survey_of(statuses, board)
  require upper.work == lower.work and board.stream.can_reseed(upper.at, lower.at)
  claim rank(statuses, upper) < rank(statuses, lower)

  prove every at, status in statuses {
    if status.kin_above.has(lower.at) { status.kin_above.has(upper.at) }
  } by {
    flows_on(board.stream, upper.at, lower.at, at)
  }

  has_more_below(statuses, upper.at, lower.at)
}

proof fn has_more_below(statuses: [Status], upper: Size, lower: Size) {
  require every status in statuses {
    if status.kin_above.has(lower) { status.kin_above.has(upper) }
  }

  claim kin_below(statuses, lower).size <= kin_below(statuses, upper).size
  claim kin_below(statuses, lower).count(it => it.is_finished())
    <= kin_below(statuses, upper).count(it => it.is_finished())
}
