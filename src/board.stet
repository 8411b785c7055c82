// The public outage board, which anyone may read. It says nothing of pipes or valves.
part board_reasons
part proofs/board
part proofs/board_changes
part proofs/board_reasons

import calls
import server/backend { Now, User }
import ../share/causes
import ../share/causes { is_a_reason }
import ../share/forecast
import ../share/forecast { Closure, Forecast, covers, is_cut_off }
import ../share/period { Period, rest_of }
import ../share/plan { Plan }
import ../share/reference { Reference }
import ../share/supply { Network }
import ./job { Job }
import ./state { SavedPlace, State }

// `dry` has the periods that haven't ended. Jobs that are over are left out, so a period that has
// begun may really have begun earlier than it says.
pub data Street { key id: Int, name: Text, suburb: Text, dry: List<Period> }

// The closures of all the jobs that have been published, and not cancelled.
pub spec fn published_closures(db: State) -> [Closure] {
  db.notices.entries()
    .filter(((_, job)) => job.cancelled is none)
    .map(((_, job)) => job.plan.closure)
}

pub spec fn is_listed_as_dry(db: State, id: Int, moment: Moment) -> Bool {
  db.places.row(id)?.details.kind == :street
    and is_cut_off(db.network(), published_closures(db), id, moment)
}

// These rows are all that the board's dry periods depend on.
pub spec fn have_same_board_rows(before: State, after: State) -> Bool {
  (every id: Text { before.notices.row(id) == after.notices.row(id) })
    and (every valve: Text { before.pipes.row(valve) == after.pipes.row(valve) })
    and every id: Int {
      before.places.row(id)?.details.kind == after.places.row(id)?.details.kind
    }
}

// From now on, the street is listed as dry exactly when those closures cut it off.
spec fn is_listed_exactly(db: State, now: Moment, street: Street) -> Bool {
  every moment: Moment {
    if moment >= now {
      covers(street.dry, moment)
        == is_cut_off(db.network(), published_closures(db), street.id, moment)
    }
  }
}

// The periods are in order, with a gap between any two.
pub spec fn is_in_order(dry: [Period]) -> Bool {
  every i in 0..dry.size {
    every j in 0..i { dry[j].end < dry[i].start }
  }
}

// A page announces the first period as the next shutoff, so none may have ended.
spec fn none_has_ended(dry: [Period], now: Moment) -> Bool {
  every period in dry { now < period.end }
}

// It's a street that's on the diagram, under this name and suburb.
spec fn is_saved_street(db: State, street: Street) -> Bool {
  db.places.row(street.id) is some(place)
    and place.details.kind is :street
    and place.details.name == street.name
    and place.details.suburb == street.suburb
}

export query streets(_user: User?, db: State, now: Now) -> List<Street> by anyone {
  claim succeeds and every street in result { is_listed_exactly(db, now, street) }
  claim succeeds and every street in result { is_in_order(street.dry) }
  claim succeeds and every street in result { none_has_ended(street.dry, now) }

  // Every street is there once, and nothing else is.
  claim succeeds and every street in result { is_saved_street(db, street) }
  claim succeeds and every i in 0..result.size {
    every j in 0..i { result[j].id != result[i].id }
  }

  claim succeeds and every (id, place) in db.places.entries() {
    if place.details.kind is :street {
      any street in result { street.id == id and street.name == place.details.name }
    }
  }

  ahead = forecast_from(db, now)
  db.places.all()
    .to_list()
    .filter(((_, place)) => place.details.kind is :street)
    .map(((id, place)) => listing(id, place, ahead))
}

// A published job, as residents read it.
pub data Notice { reference: Reference, title: Text, advice: Text, changed: Changed? }

// A job's latest amendment. `previous` is the period that it replaced, if that was different.
pub data Changed { reason: Text, previous: Period? }

fn notice_of(db: State, job_id: Str, job: Job) -> Notice {
  claim result.tells_of(db, job_id, job)

  changed = job.amended.last().map(latest => {
    was = latest.replaced.closure.period
    Changed {
      reason: latest.reason,
      previous: if was != job.plan.closure.period { was } else { none },
    }
  })

  Notice {
    reference: db.reference_of(job_id),
    title: job.plan.title,
    advice: job.plan.advice,
    changed,
  }
}

// One of a street's dry periods, and the jobs that are the reason for it.
pub data Outage { period: Period, notices: List<Notice> }

pub data StreetReport { street: Street, outages: List<Outage> }

export query street(_user: User?, db: State, now: Now, id: Int) -> StreetReport by anyone {
  claim if succeeds {
    result.street.id == id and is_listed_exactly(db, now, result.street)
  }

  claim if succeeds {
    is_in_order(result.street.dry)
      and result.outages.map(outage => outage.period) == result.street.dry
  }

  claim if succeeds {
    is_saved_street(db, result.street) and none_has_ended(result.street.dry, now)
  }

  claim if succeeds {
    every outage in result.outages {
      outage.names_enough(db, now, id)
        and outage.names_only_reasons(db, now, id)
        and outage.names_each_sole_reason(db, now, id)
    }
  }

  claim if succeeds {
    every outage in result.outages { outage.tells_of_changes(db) }
  }

  claim succeeds == (db.places.row(id)?.details.kind == :street)

  report(db, now, id) else fail calls.not_found("We don't have that street.")
}

pub fn report(db: State, now: Moment, id: Int) -> StreetReport? {
  place = try db.street(id)
  ahead = forecast_from(db, now)
  listed = listing(id, place, ahead)
  outages = explained(db, now, id, ahead, listed.dry)
  StreetReport { street: listed, outages }
}

pub data CalledOff { reference: Reference, title: Text, period: Period, reason: Text }

spec fn is_called_off(job: Job, now: Moment) -> Bool {
  job.cancelled is not none and now < job.plan.closure.period.end
}

spec fn CalledOff.tells_of(self, db: State, job_id: Str, job: Job) -> Bool {
  db.references.row(job_id) == @reference
    and @title == job.plan.title
    and @period == job.plan.closure.period
    and job.cancelled is some(cancellation)
    and @reason == cancellation.reason
}

// The published jobs that have been cancelled, for as long as someone might still expect them.
export query called_off(_user: User?, db: State, now: Now) -> List<CalledOff> by anyone {
  claim succeeds and every listed in result {
    any (id, job) in db.notices.entries() {
      is_called_off(job, now) and listed.tells_of(db, id, job)
    }
  }

  claim succeeds and every (id, job) in db.notices.entries() {
    if is_called_off(job, now) {
      any listed in result { listed.tells_of(db, id, job) }
    }
  }

  claim succeeds
    and result.size == db.notices.entries().count(((_, job)) => is_called_off(job, now))
  claim succeeds
    and every i in 1..result.size { result[i - 1].period.start <= result[i].period.start }

  var found = List<CalledOff>()
  for (id, job) in db.notices.all().to_list() {
    period = job.plan.closure.period
    if job.cancelled is some(cancellation) and not period.is_over(now) {
      found.push(CalledOff {
        reference: db.reference_of(id),
        title: job.plan.title,
        period,
        reason: cancellation.reason,
      })
    }
  }

  found.sorted_by(job => job.period.start)
}

// Pages go by this, since a device's own clock may be wrong.
export query minute(_user: User?, now: Now) -> Moment by anyone { now.round_down(1m) }

// Each comes with its id.
fn current_jobs(db: State, now: Moment) -> List<(Text, Job)> {
  claim are_current(result.map(((_, job)) => job.plan), db, now)
  claim are_current_rows(result, db, now)

  db.notices.all().to_list().filter(((_, job)) => job.is_current(now))
}

pub fn forecast_from(db: State, now: Moment) -> Forecast {
  claim is_exact_from(result, db, now)
  claim stays_dry_until(result, now)
  claim has_steady_phases(result, db, now)

  plans = current_jobs(db, now).map(((_, job)) => job.plan)
  closures = plans.map(plan => plan.closure)
  proof current_plans_are_enough(db, db.network(), now, plans, closures)
  proof no_valve_has_opened(db.network(), closures, now)
  Forecast(db.network(), closures)
}

pub spec fn is_exact_from(ahead: Forecast, db: State, now: Moment) -> Bool {
  every id: Int, moment: Moment {
    if moment >= now {
      forecast.is_dry_in(ahead.phases, id, moment)
        == is_cut_off(db.network(), published_closures(db), id, moment)
    }
  }
}

// What the board says of a place from now on. That's nothing unless it's a street, however dry it
// is.
pub fn coming_periods(db: State, ahead: Forecast, now: Moment, id: Int) -> List<Period> {
  claim every moment: Moment {
    covers(result, moment)
      == (moment >= now
        and db.places.row(id)?.details.kind == :street
        and forecast.is_dry_in(ahead.phases, id, moment))
  }

  claim is_in_order(result)

  if db.street(id) is none { [] } else { rest_of(ahead.dry_periods(id), now) }
}

fn listing(id: Int, place: SavedPlace, ahead: Forecast) -> Street {
  claim every now: Moment {
    if stays_dry_until(ahead, now) { none_has_ended(result.dry, now) }
  }

  dry = ahead.dry_periods(id)
  proof no_period_has_ended(ahead, id, dry)
  Street { id, name: place.details.name, suburb: place.details.suburb, dry }
}
