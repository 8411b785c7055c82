// What `State.rules` asks, to see that no current job is left with a valve that doesn't exist.
part of state

// A job that was already current with this plan isn't tested again.
fn gains_only_real_valves(db: State, now: Moment, before: Job?, after: Job?) -> Bool {
  job = after else return true
  if before is some(earlier) and earlier.is_current(now) and earlier.plan == job.plan {
    return true
  }

  not job.is_current(now) or db.missing_valve(job.plan) is none
}

fn amends_with_real_valves(db: State, before: Amendment?, after: Amendment?) -> Bool {
  amendment = after else return true
  before?.plan == amendment.plan or db.missing_valve(amendment.plan) is none
}

fn is_needed(db: State, reader: private_rows.Reader, now: Moment, valve: Str) -> Bool {
  claim if reader.owner == drafts_owner { result == db.needs_valve(now, valve) }

  db.drafts.all().values().any(row => needs(row.read(reader), now, valve))
    or db.notices.all().values().any(job => needs(job, now, valve))
    or db.amendments.all().to_list().any(((id, row)) => holds(db, id, row.read(reader), now, valve))
}

fn needs(saved: Job?, now: Moment, valve: Str) -> Bool {
  saved is some(job)
    and job.cancelled is none
    and now < job.plan.closure.period.end
    and job.plan.closure.valves.has(valve)
}

fn holds(db: State, id: Str, saved: Amendment?, now: Moment, valve: Str) -> Bool {
  saved is some(amendment)
    and not db.has_lapsed(id, now)
    and amendment.plan.closure.valves.has(valve)
}

pub spec fn State.amendment(self, id: Str) -> Amendment? {
  opened(@amendments.row(id), private_rows.read_as(drafts_owner))
}

pub spec fn State.draft(self, id: Str) -> Job? {
  opened(@drafts.row(id), private_rows.read_as(drafts_owner))
}

// A draft, a published job or a waiting amendment is still to close this valve, or has it closed
// now.
pub spec fn State.needs_valve(self, now: Moment, valve: Str) -> Bool {
  any id: Text {
    needs(@notices.row(id), now, valve)
      or needs(@draft(id), now, valve)
      or holds(self, id, @amendment(id), now, valve)
  }
}

pub spec fn State.has_every_needed_valve(self, now: Moment) -> Bool {
  every valve: Text {
    if @needs_valve(now, valve) { @pipes.row(valve) is not none }
  }
}
