// The lemmas about the jobs that are named for a dry period.
part of board

spec fn has_steady_phases(ahead: Forecast, db: State, now: Moment) -> Bool {
  every phase in ahead.phases {
    every closure in published_closures(db) {
      closure.period.end <= now
        or (not (phase.period.start < closure.period.start < phase.period.end)
          and not (phase.period.start < closure.period.end < phase.period.end))
    }
  }
}

spec fn are_samples(moments: [Moment], ahead: Forecast, period: Period, now: Moment) -> Bool {
  (every moment in moments { is_left_of(period, now, moment) }) and every phase in ahead.phases {
    first = max(phase.period.start, max(period.start, now))
    if first < phase.period.end and first < period.end { moments.has(first) }
  }
}

// No valve is turned during a phase, so one moment stands for all of it.
proof fn samples_explain_all(
  network: Network,
  closures: [Closure],
  found: [Int],
  id: Int,
  moments: [Moment],
  ahead: Forecast,
  period: Period,
  now: Moment,
) {
  require every phase in ahead.phases { forecast.is_steady(closures, phase.period) }
  require are_samples(moments, ahead, period, now)
  require every moment in moments { causes.explain(network, closures, found, id, moment) }
  require every moment: Moment {
    if is_left_of(period, now, moment) { forecast.is_dry_in(ahead.phases, id, moment) }
  }

  claim every moment: Moment {
    if is_left_of(period, now, moment) { causes.explain(network, closures, found, id, moment) }
  }

  prove every phase in ahead.phases {
    every moment: Moment {
      if is_left_of(period, now, moment) and phase.period.contains(moment) {
        causes.explain(network, closures, found, id, moment)
      }
    }
  } by {
    causes.explain_throughout(
      network,
      closures,
      found,
      id,
      phase.period,
      max(phase.period.start, max(period.start, now)),
    )
  }
}

proof fn positions_give_reasons(
  db: State,
  network: Network,
  now: Moment,
  id: Int,
  jobs: [(Text, Job)],
  plans: [Plan],
  closures: [Closure],
  found: [Int],
  outage: Outage,
) {
  require identical(network, db.network())
  require are_current_rows(jobs, db, now) and plans == jobs.map(((_, job)) => job.plan)
  require are_current(plans, db, now) and closures == plans.map(plan => plan.closure)
  require every i in found {
    0 <= i < closures.size and any moment: Moment {
      is_left_of(outage.period, now, moment)
        and is_a_reason(network, closures, closures[i], id, moment)
    }
  }

  require outage.notices.size == found.size and every at in 0..found.size {
    outage.notices[at].names(db, jobs[found[at]].0, jobs[found[at]].1)
  }

  require every moment: Moment {
    if is_left_of(outage.period, now, moment) {
      causes.explain(network, closures, found, id, moment)
    }
  }

  claim outage.names_enough(db, now, id)
  claim outage.names_only_reasons(db, now, id)
  claim outage.names_each_sole_reason(db, now, id)

  current_plans_are_enough(db, network, now, plans, closures)
  causes.is_a_reason_among_more(network, closures, published_closures(db), id)
  prove every i in found { is_named(db, outage.notices, jobs[i].0, jobs[i].1) }
  spec named = causes.Group { closures: named_closures(db, outage.notices) }
  prove every (job_id, job) in db.notices.entries() {
    if job.cancelled is none and is_named(db, outage.notices, job_id, job) {
      named.closures.has(job.plan.closure)
    }
  }

  prove every i in found { named.closures.has(closures[i]) }
  causes.what_is_explained(network, closures, found, named, id)
}
