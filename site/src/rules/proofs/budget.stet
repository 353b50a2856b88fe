part of budget

// What each turn relies on, and leaves true.
spec fn Division.is_sound(self, budget: Int) -> Bool {
  @funded.sum(job => job.hours) <= max(0, budget)
    and (every job in @funded { @is_ready(job) })
    and (every job in @unfunded { job.part is none })
    and is_upstream_first(@unfunded)
}

// Nothing has changed, but that some jobs have been funded, whole or in part.
spec fn Division.follows(self, before: Division) -> Bool {
  before.funded.sum(job => job.hours) <= @funded.sum(job => job.hours)
    and (every job in before.funded { @funded.has(job) })
    and (every job in @funded {
      before.funded.has(job)
        or before.unfunded.has(job)
        or any whole in before.unfunded { job.is_part_of(whole) }
    })
    and (every job in @unfunded { before.unfunded.has(job) })
    and every at: Size { @times_listed(at) == before.times_listed(at) }
}

spec fn Division.has_parts_of(self, before: Division) -> Bool {
  @funded.count(job => job.part is not none) == before.funded.count(job => job.part is not none)
    and before.funded.sum(job => job.hours_to_finish()) <= @funded.sum(job => job.hours_to_finish())
    and every job in @funded { job.part is none or before.funded.has(job) }
}

// Each of the group's jobs that's unfunded has a reason to wait.
spec fn Division.is_done_with(self, group: Group, budget: Int) -> Bool {
  every job in @unfunded {
    not group.has(job)
      or job.hours + @funded.sum(it => it.hours) > budget
      or (job.yields_to_follow_ups() and @has_a_follow_up_short())
      or any above in job.after { not finishes(@funded, above) }
  }
}

spec fn Division.funds_only_promises(self, jobs: [Job], budget: Int) -> Bool {
  is_permutation(@funded + @unfunded, jobs)
    and is_upstream_first(@unfunded)
    and @funded.sum(job => job.hours) <= max(0, budget)
    and every job in @funded {
      is_owed(@funded, job) and every above in job.after { finishes(@funded, above) }
    }
}

proof fn keeps_one_more(
  jobs: [Job],
  promise: Job,
  division: Division,
  next: Division,
  budget: Int,
) {
  require lists_all_upstream(jobs) and every job in jobs { job.part is none }
  require jobs.has(promise) and promise.is_promised and division.funds_only_promises(jobs, budget)
  require next.funded == division.funded + division.unfunded.filter(job => promise.needs(job))
  require next.unfunded == division.unfunded.filter(job => not promise.needs(job))
  require next.funded.sum(job => job.hours) <= budget
  require every above in promise.after { finishes(next.funded, above) }
  claim next.funds_only_promises(jobs, budget) and finishes(next.funded, promise.at)
  claim every job in jobs {
    if is_kept_if_it_can_be(job, jobs, division.funded, budget) {
      is_kept_if_it_can_be(job, jobs, next.funded, budget)
    }
  }

  prove next.funded.has(promise)
  prove every job in division.unfunded { jobs.has(job) }
  prove every job in next.funded {
    division.funded.has(job) or (jobs.has(job) and promise.needs(job))
  }

  prove every job in division.funded { next.funded.has(job) }
  prove every job in next.funded {
    every above in job.after { finishes(next.funded, above) }
  }

  prove every job in jobs {
    hours_to_keep(job, jobs, division.funded) <= hours_to_keep(job, jobs, next.funded)
  } by {
    more_is_owed(job, jobs, division.funded, next.funded)
  }
}

proof fn cannot_be_kept(jobs: [Job], promise: Job, division: Division, budget: Int) {
  spec together = division.funded + division.unfunded.filter(job => promise.needs(job))

  require division.funds_only_promises(jobs, budget)
  require together.sum(job => job.hours) > budget
    or any above in promise.after { not finishes(together, above) }

  claim is_kept_if_it_can_be(promise, jobs, division.funded, budget)

  prove hours_to_keep(promise, jobs, division.funded)
    == hours_to_keep(promise, division.funded + division.unfunded, division.funded)
  prove hours_to_keep(promise, division.funded, division.funded)
    == division.funded.sum(job => job.hours)
  prove hours_to_keep(promise, division.unfunded, division.funded)
    >= division.unfunded.filter(job => promise.needs(job)).sum(job => job.hours)
  prove every job in jobs { division.funded.has(job) or division.unfunded.has(job) }
  prove every job in jobs {
    if promise.needs(job) { together.has(job) }
  }
}

proof fn more_is_owed(promise: Job, jobs: [Job], before: [Job], after: [Job]) {
  require every job in before { after.has(job) }
  claim hours_to_keep(promise, jobs, before) <= hours_to_keep(promise, jobs, after)
}

pub proof fn more_work_keeps_promises(jobs: [Job], before: [Job], after: [Job], budget: Int) {
  require puts_promises_first(jobs, before, budget) and every job in before { after.has(job) }
  claim puts_promises_first(jobs, after, budget)

  prove every job in jobs {
    hours_to_keep(job, jobs, before) <= hours_to_keep(job, jobs, after)
  }
}

pub proof fn promises_ignore_order(jobs: [Job], reordered: [Job], funded: [Job], budget: Int) {
  require puts_promises_first(jobs, funded, budget) and is_permutation(jobs, reordered)
  claim puts_promises_first(reordered, funded, budget)
}
