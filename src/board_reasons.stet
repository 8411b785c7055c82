// The jobs that a street's report names for each of its dry periods.
part of board

// ## What it means to name the right jobs
// These definitions never run.

spec fn Notice.names(self, db: State, job_id: Str, job: Job) -> Bool {
  db.references.row(job_id) == @reference
    and @title == job.plan.title
    and @advice == job.plan.advice
}

spec fn is_named(db: State, notices: [Notice], job_id: Str, job: Job) -> Bool {
  any notice in notices { notice.names(db, job_id, job) }
}

spec fn named_closures(db: State, notices: [Notice]) -> [Closure] {
  db.notices.entries()
    .filter(((job_id, job)) => job.cancelled is none and is_named(db, notices, job_id, job))
    .map(((_, job)) => job.plan.closure)
}

spec fn is_left_of(period: Period, now: Moment, moment: Moment) -> Bool {
  moment >= now and period.start <= moment < period.end
}

// The jobs that are named would keep the street dry for the rest of the period, with no others.
spec fn Outage.names_enough(self, db: State, now: Moment, id: Int) -> Bool {
  every moment: Moment {
    if is_left_of(@period, now, moment) {
      is_cut_off(db.network(), named_closures(db, @notices), id, moment)
    }
  }
}

// Each is a published job that helps to cut the street off, at some time in the rest of the period.
spec fn Outage.names_only_reasons(self, db: State, now: Moment, id: Int) -> Bool {
  every notice in @notices {
    any (job_id, job) in db.notices.entries() {
      job.cancelled is none and notice.names(db, job_id, job) and any moment: Moment {
        is_left_of(@period, now, moment)
          and is_a_reason(db.network(), published_closures(db), job.plan.closure, id, moment)
      }
    }
  }
}

// No job is left out that would cut the street off by itself then.
spec fn Outage.names_each_sole_reason(self, db: State, now: Moment, id: Int) -> Bool {
  every (job_id, job) in db.notices.entries() {
    every moment: Moment {
      if job.cancelled is none
          and is_left_of(@period, now, moment)
          and is_cut_off(db.network(), [job.plan.closure], id, moment) {
        is_named(db, @notices, job_id, job)
      }
    }
  }
}

// Each is said to have changed just as a published job with that reference, title and advice last
// did.
spec fn Outage.tells_of_changes(self, db: State) -> Bool {
  every notice in @notices {
    any (job_id, job) in db.notices.entries() {
      job.cancelled is none and notice.tells_of(db, job_id, job)
    }
  }
}

spec fn Notice.tells_of(self, db: State, job_id: Str, job: Job) -> Bool {
  @names(db, job_id, job) and match job.amended.last() {
    none => @changed is none
    some(latest) => @changed is some(changed)
      and changed.reason == latest.reason
      and (changed.previous else job.plan.closure.period) == latest.replaced.closure.period
      and changed.previous != job.plan.closure.period
  }
}

// ## Working it out

// Names the jobs that keep a street dry for what's left of each of its periods.
fn explained(db: State, now: Moment, id: Int, ahead: Forecast, dry: [Period]) -> List<Outage> {
  proved require is_exact_from(ahead, db, now) and has_steady_phases(ahead, db, now)
  proved require every moment: Moment {
    if covers(dry, moment) { forecast.is_dry_in(ahead.phases, id, moment) }
  }

  claim result.map(outage => outage.period) == dry
  claim every outage in result { outage.tells_of_changes(db) }
  claim every outage in result {
    outage.names_enough(db, now, id)
      and outage.names_only_reasons(db, now, id)
      and outage.names_each_sole_reason(db, now, id)
  }

  (network, jobs) = (db.network(), current_jobs(db, now))
  plans = jobs.map(((_, job)) => job.plan)
  closures = plans.map(plan => plan.closure)
  proof current_plans_are_enough(db, network, now, plans, closures)
  var outages = List<Outage>()
  for done, period in dry {
    invariant outages.map(outage => outage.period) == dry[..done]
    invariant every outage in outages { outage.tells_of_changes(db) }
    invariant every outage in outages {
      outage.names_enough(db, now, id)
        and outage.names_only_reasons(db, now, id)
        and outage.names_each_sole_reason(db, now, id)
    }

    prove every moment: Moment {
      if is_left_of(period, now, moment) {
        covers(dry, moment) and forecast.is_dry_in(ahead.phases, id, moment)
      }
    }

    moments = sample_moments(ahead, period, now)
    found = causes.at_any(network, closures, id, moments)
    notices = found.map(i => notice_of(db, jobs[i].0, jobs[i].1))
    outage = Outage { period, notices }
    proof samples_explain_all(network, closures, found, id, moments, ahead, period, now)
    proof positions_give_reasons(db, network, now, id, jobs, plans, closures, found, outage)
    outages.push(outage)
  }

  outages
}

// A moment from each phase of what's left of the period.
fn sample_moments(ahead: Forecast, period: Period, now: Moment) -> List<Moment> {
  claim are_samples(result, ahead, period, now)

  from = max(period.start, now)
  var moments = List<Moment>()
  for phase in ahead.phases {
    moment = max(phase.period.start, from)
    if moment < min(phase.period.end, period.end) { moments.push(moment) }
  }

  moments
}
