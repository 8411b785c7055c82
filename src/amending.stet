// How planners write and edit an amendment to a published job, and how staff discard it.
import calls { Edit, Seen }
import server/backend { Now, Tx, User }
import ../share/plan { Plan, PlanForm }
import ./access
import ./drafting
import ./job { Amendment, Job, Reason, Stamp }
import ./state { State }

// The reason is blank until the planner has given one.
pub data AmendmentForm { plan: PlanForm, reason: Text }

// This still answers once it's too late to amend the job, so that an open form isn't snatched away.
export query to_edit(user: User, db: State, now: Now, id: Text) -> AmendmentForm {
  form_for(access.job(db, user, id, :plan), access.waiting_amendment(db, user, id, now))
}

fn form_for(published: Job, waiting: Amendment?) -> AmendmentForm {
  plan = waiting?.plan else published.plan
  AmendmentForm { plan: plan.as_form(), reason: waiting?.reason else "" }
}

// A new amendment is an edit of the published plan. So it's refused if there's one waiting, or if
// it would undo one that has been published since the planner began.
export mutation save(
  user: User,
  edit db: State,
  edit tx: Tx,
  id: Text,
  typed: Edit<AmendmentForm>,
) -> AmendmentForm {
  published = access.open_notice(db, user, id, tx.now, :plan)
  waiting = access.waiting_amendment(db, user, id, tx.now)
  wanted = typed.over(form_for(published, waiting))
  plan = drafting.checked_plan(
    db,
    wanted.plan,
    tx.now,
    published_start: published.plan.closure.period.start,
  )
  if not differ(plan, published.plan) {
    fail calls.invalid(
      "An amendment has to change the title, the advice, the period or the valves."
    )
  }

  reason = Reason.of(wanted.reason)
    else fail calls.invalid("Give a reason of up to 200 characters.", field: "reason")
  stamp = Stamp { by: tx.user_id, at: tx.now }
  match waiting {
    none => db.put_amendment(id, Amendment { plan, reason, drafted: stamp })

    // Nobody has previewed the edit, so `previewed_by` starts again from empty.
    some(earlier) => if plan != earlier.plan or reason != earlier.reason {
      db.put_amendment(id, Amendment { plan, reason, drafted: earlier.drafted, edited: stamp })
    }
  }

  prove db.missing_valve(plan) is none  // `State.rules` asks this of a new plan.
  AmendmentForm { plan: plan.as_form(), reason }
}

fn differ(one: Plan, other: Plan) -> Bool {
  one.title != other.title
    or one.advice != other.advice
    or one.closure.period != other.closure.period
    or not one.has_same_valves(other)
}

// What an amendment says.
pub data Proposal { plan: Plan, reason: Text }

// Anyone who can see an amendment may discard it.
export mutation discard(user: User, edit db: State, edit tx: Tx, id: Text, seen: Seen<Proposal>) {
  waiting = access.amendment(db, user, id, tx.now, :see_works)
  seen.check_unchanged(Proposal { plan: waiting.plan, reason: waiting.reason })
  db.amendments.remove(id)
}
