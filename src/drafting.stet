// How planners write, edit and delete drafts.
import calls { Edit, Seen }
import server/backend { Tx, User }
import ../share/forecast { Closure }
import ../share/period { Period }
import ../share/plan { Plan, PlanForm }
import ../share/sast
import ./access
import ./job { Job, Stamp }
import ./state { State }

// What a new job's form starts with, if it's to be like the job that has this id.
export query suggestion(user: User, db: State, like: Text?) -> PlanForm? {
  access.permit(user, :plan)
  access.job(db, user, try like, :plan).plan.as_form()
}

// This still answers once the job is published, so that an open form isn't snatched away.
export query to_edit(user: User, db: State, id: Text) -> PlanForm {
  access.job(db, user, id, :plan).plan.as_form()
}

// Returns the new job's id.
export mutation add(user: User, edit db: State, edit tx: Tx, typed: PlanForm) -> Text {
  access.permit(user, :plan)
  id = tx.new_id()
  db.add_draft(id, Job {
    plan: checked_plan(db, typed, tx.now),
    drafted: Stamp { by: tx.user_id, at: tx.now },
  })

  id
}

export mutation change(
  user: User,
  edit db: State,
  edit tx: Tx,
  id: Text,
  typed: Edit<PlanForm>,
) -> PlanForm {
  draft = access.open_draft(db, user, id, :plan)
  plan = checked_plan(db, typed.over(draft.plan.as_form()), tx.now)
  prove db.missing_valve(plan) is none  // `State.rules` asks this of a new plan.
  if plan != draft.plan {
    // Nobody has previewed the new plan, so `previewed_by` starts again from empty.
    db.put_draft(id, Job {
      ..draft,
      plan,
      edited: Stamp { by: tx.user_id, at: tx.now },
      previewed_by: [],
    })
  }

  plan.as_form()
}

export mutation delete(user: User, edit db: State, id: Text, seen: Seen<Plan>) {
  seen.check_unchanged(access.open_draft(db, user, id, :plan).plan)
  db.drafts.remove(id)
}

// An amendment passes its job's `published_start`, which it may keep however long ago that was.
pub fn checked_plan(
  db: State,
  typed: PlanForm,
  now: Moment,
  published_start: Moment? = none,
) -> Plan {
  claim if succeeds {
    not result.closure.valves.is_empty()
      and every valve in result.closure.valves { db.pipes.row(valve) is not none }
  }

  // A valve that was dropped here would leave its streets unwarned.
  claim if succeeds {
    every valve: Text { result.closure.valves.has(valve) == typed.valves.has(valve) }
  }

  start = sast.moment(typed.start_date, typed.start_time)
  end = sast.moment(typed.end_date, typed.end_time)
  if end <= start { fail calls.invalid("A job has to end after it starts.") }
  if end <= now { fail calls.invalid("That period has already passed.") }

  // Emergency work is entered after it has begun, but a start that's long past is a typing mistake.
  if start < now - 168h and published_start != start {
    fail calls.invalid("A job can't start more than a week ago.")
  }

  var valves = List<Text>()
  for valve in typed.valves {
    if not db.pipes.has(valve) { fail calls.invalid("{valve} isn't in the network any more.") }
    if not valves.has(valve) { valves.push(valve) }
  }

  if valves.is_empty() { fail calls.invalid("Choose at least one valve to close.") }
  Plan {
    title: typed.title,
    advice: typed.advice,
    closure: Closure { valves, period: Period { start, end } },
  }
}
