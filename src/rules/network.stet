// The rules about who changes the network, and about the valves that jobs are still to close.
part of state

fn keep_network_rules(
  before: State,
  after: State,
  actor: Actor,
  reader: private_rows.Reader,
  edit tx: saved_state.Tx,
) {
  State { places, pipes, drafts, notices, amendments, .. } = after

  network = places.all_changes(before.places, (_, _, _) => actor.may_plan())
    and pipes.all_changes(before.pipes, (_, _, _) => actor.may_plan())
  kept_network = tx.keeps_rule("only a planner changes the network", network)
  proved require kept_network

  // A job whose valve was missing would close nothing, so the board would say that all is well.
  // That takes two rules, since it can come of saving a job or of removing a pipe.
  real_valves = drafts.all_changes(before.drafts, (_, old_row, new_row) => {
    gains_only_real_valves(after, tx.now, opened(old_row, reader), opened(new_row, reader))
  })
    and notices.all_changes(
      before.notices,
      (_, old_job, new_job) => gains_only_real_valves(after, tx.now, old_job, new_job),
    )
    and amendments.all_changes(before.amendments, (_, old_row, new_row) => {
      amends_with_real_valves(after, opened(old_row, reader), opened(new_row, reader))
    })

  kept_real_valves =
    tx.keeps_rule("a job is only saved or published with valves that exist", real_valves)
  proved require kept_real_valves

  spared = pipes.all_changes(
    before.pipes,
    (valve, _, ends) => ends is not none or not is_needed(after, reader, tx.now, valve),
  )
  kept_spared = tx.keeps_rule("a valve stays while a job is still to close it", spared)
  proved require kept_spared
}

// A job that was already current with this plan isn't tested again.
fn gains_only_real_valves(db: State, now: Moment, before: Job?, after: Job?) -> Bool {
  job = after else return true
  if before is some(earlier) and earlier.is_current(now) and earlier.plan == job.plan {
    return true
  }

  not job.is_current(now) or db.missing_valve(job.plan) is none
}

fn amends_with_real_valves(db: State, before: Amendment?, after: Amendment?) -> Bool {
  amendment = after else return true
  before?.plan == amendment.plan or db.missing_valve(amendment.plan) is none
}

fn is_needed(db: State, reader: private_rows.Reader, now: Moment, valve: Str) -> Bool {
  claim if reader.owner == drafts_owner { result == db.needs_valve(now, valve) }

  db.drafts.all().values().any(row => needs(row.read(reader), now, valve))
    or db.notices.all().values().any(job => needs(job, now, valve))
    or db.amendments.all().to_list().any(((id, row)) => holds(db, id, row.read(reader), now, valve))
}

fn needs(saved: Job?, now: Moment, valve: Str) -> Bool {
  saved is some(job)
    and job.cancelled is none
    and now < job.plan.closure.period.end
    and job.plan.closure.valves.has(valve)
}

fn holds(db: State, id: Str, saved: Amendment?, now: Moment, valve: Str) -> Bool {
  saved is some(amendment)
    and not db.has_lapsed(id, now)
    and amendment.plan.closure.valves.has(valve)
}

// A draft, a published job or a waiting amendment is still to close this valve, or has it closed
// now.
pub spec fn State.needs_valve(self, now: Moment, valve: Str) -> Bool {
  any id: Text {
    needs(@notices.row(id), now, valve)
      or needs(@draft(id), now, valve)
      or holds(self, id, @amendment(id), now, valve)
  }
}

pub spec fn State.has_every_needed_valve(self, now: Moment) -> Bool {
  every valve: Text {
    if @needs_valve(now, valve) { @pipes.row(valve) is not none }
  }
}
