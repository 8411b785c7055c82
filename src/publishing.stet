// How supervisors preview, publish and cancel jobs.
import calls { Seen }
import server/backend { Tx, User }
import ../share/impact
import ../share/impact { Impact }
import ../share/plan { Plan }
import ./access
import ./job { Cancellation, Job, Stamp }
import ./state { State }

pub type Reason = job.Reason

// What residents would be told if a draft were published now.
pub data Preview { plan: Plan, impacts: List<Impact> }

// This is a mutation because it records that the supervisor has looked.
export mutation preview(user: User, edit db: State, edit tx: Tx, id: Text) -> Preview {
  var draft = publishable(db, user, id, tx.now)
  if not draft.previewed_by.has(tx.user_id) { draft.previewed_by.push(tx.user_id) }
  db.put_draft(id, draft)
  preview_of(db, user, draft.plan)
}

export mutation publish(user: User, edit db: State, edit tx: Tx, id: Text, seen: Seen<Preview>) {
  draft = publishable(db, user, id, tx.now)
  if not draft.previewed_by.has(tx.user_id) or seen.value.plan != draft.plan {
    fail calls.invalid(
      "You haven't previewed this job since it was last edited. Take another look."
    )
  }

  // The same plan can cut off other streets once another job is published, or a pipe is changed.
  seen.check_unchanged(
    preview_of(db, user, draft.plan),
    "What this job cuts off has changed since you previewed it. Take another look.",
  )

  db.drafts.remove(id)
  db.notices.insert(id, Job { ..draft, published: Stamp { by: tx.user_id, at: tx.now } })
}

// What a supervisor knows of a job when they decide to cancel it.
pub data Standing { plan: Plan, is_published: Bool }

// Residents only read the reason if the job was published.
export mutation cancel(
  user: User,
  edit db: State,
  edit tx: Tx,
  id: Text,
  seen: Seen<Standing>,
  reason: Reason,
) {
  var saved = access.job(db, user, id, :decide)
  if saved.cancelled is not none { fail calls.invalid("That job has already been cancelled.") }
  if not saved.is_current(tx.now) { fail calls.invalid("That job's period has already passed.") }

  is_published = db.notices.has(id)
  seen.check_unchanged(Standing { plan: saved.plan, is_published })
  saved.cancelled = Cancellation { stamp: Stamp { by: tx.user_id, at: tx.now }, reason }
  if is_published { db.notices.put(id, saved) } else { db.put_draft(id, saved) }
}

fn publishable(db: State, user: User, id: Str, now: Moment) -> Job {
  draft = access.open_draft(db, user, id, :decide)
  if not draft.is_current(now) {
    fail calls.invalid("That job's period has already passed. Ask a planner for new dates.")
  }

  draft
}

fn preview_of(db: State, user: User, plan: Plan) -> Preview {
  others =
    db.notices.all().values().filter(other => other.cancelled is none and other.plan.overlaps(plan))
  Preview {
    plan,
    impacts: impact.impacts(access.mains(db, user), plan.closure, others.map(other => other.plan)),
  }
}
