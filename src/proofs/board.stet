// The lemmas that let the board leave out the jobs that are over.
part of board

pub proof fn published_closures_are_the_notices(db: State) {
  claim every (_, job) in db.notices.entries() {
    if job.cancelled is none { published_closures(db).has(job.plan.closure) }
  }

  claim every closure in published_closures(db) {
    any (_, job) in db.notices.entries() { job.cancelled is none and job.plan.closure == closure }
  }
}

proof fn ended_closures_change_nothing(
  network: Network,
  all: [Closure],
  current: [Closure],
  now: Moment,
) {
  require every closure in current { all.has(closure) }
  require every closure in all { closure.period.end <= now or current.has(closure) }
  claim every id: Int, moment: Moment {
    if moment >= now {
      is_cut_off(network, current, id, moment) == is_cut_off(network, all, id, moment)
    }
  } by {
    forecast.more_closures_never_bring_water(network, current, all, id, moment)
    forecast.more_closures_never_bring_water(network, all, current, id, moment)
  }
}

// Whatever the forecast has as dry in the past, it has as dry from then until now.
spec fn stays_dry_until(ahead: Forecast, now: Moment) -> Bool {
  every id: Int, earlier: Moment, later: Moment {
    if earlier <= later <= now and forecast.is_dry_in(ahead.phases, id, earlier) {
      forecast.is_dry_in(ahead.phases, id, later)
    }
  }
}

proof fn no_valve_has_opened(network: Network, current: [Closure], now: Moment) {
  require every closure in current { now < closure.period.end }
  claim every id: Int, earlier: Moment, later: Moment {
    if earlier <= later <= now and is_cut_off(network, current, id, earlier) {
      is_cut_off(network, current, id, later)
    }
  } by {
    forecast.stays_cut_off(network, current, id, earlier, later)
  }
}

// Water would be back at the end of such a period, though no valve has been opened.
proof fn no_period_has_ended(ahead: Forecast, id: Int, dry: [Period]) {
  require every moment: Moment {
    covers(dry, moment) == forecast.is_dry_in(ahead.phases, id, moment)
  }

  require is_in_order(dry)
  claim every now: Moment {
    if stays_dry_until(ahead, now) { none_has_ended(dry, now) }
  }

  prove every period in dry { covers(dry, period.start) and not covers(dry, period.end) }
}

spec fn are_current(plans: [Plan], db: State, now: Moment) -> Bool {
  (every plan in plans {
    now < plan.closure.period.end
      and any (_, job) in db.notices.entries() { job.cancelled is none and job.plan == plan }
  })
    and every (_, job) in db.notices.entries() {
      if job.cancelled is none and now < job.plan.closure.period.end { plans.has(job.plan) }
    }
}

spec fn are_current_rows(jobs: [(Text, Job)], db: State, now: Moment) -> Bool {
  (every row in jobs { row.1.is_current(now) and db.notices.entries().has(row) })
    and every row in db.notices.entries() {
      if row.1.is_current(now) { jobs.has(row) }
    }
}

proof fn current_plans_are_enough(
  db: State,
  network: Network,
  now: Moment,
  plans: [Plan],
  closures: [Closure],
) {
  require are_current(plans, db, now) and closures == plans.map(plan => plan.closure)
  claim every closure in closures {
    published_closures(db).has(closure) and now < closure.period.end
  }

  claim every closure in published_closures(db) {
    closure.period.end <= now or closures.has(closure)
  }

  claim every id: Int, moment: Moment {
    if moment >= now {
      is_cut_off(network, closures, id, moment)
        == is_cut_off(network, published_closures(db), id, moment)
    }
  }

  prove every plan in plans { closures.has(plan.closure) }

  published_closures_are_the_notices(db)
  ended_closures_change_nothing(network, published_closures(db), closures, now)
}
