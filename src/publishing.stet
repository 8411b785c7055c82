// How supervisors preview, publish and cancel jobs.
part proofs/publishing

import calls { Seen }
import server/backend { Tx, User }
import ../share/forecast
import ../share/forecast { Closure, is_cut_off }
import ../share/impact
import ../share/impact { Impact }
import ../share/plan { Plan }
import ../share/spells { is_dried_by }
import ../share/supply { Network }
import ./access
import ./board
import ./board { published_closures }
import ./job { Cancellation, Job, Stamp }
import ./state { State }

pub type Reason = job.Reason

// What residents would be told if a draft were published now.
pub data Preview { plan: Plan, impacts: List<Impact> }

spec fn published_plans(db: State) -> [Plan] {
  db.notices.entries().filter(((_, job)) => job.cancelled is none).map(((_, job)) => job.plan)
}

// Each name is that of a street which the job dries for all of that period, for the reason given.
spec fn Preview.is_true(self, db: State) -> Bool {
  every found in @impacts {
    not found.streets.is_empty() and every name in found.streets {
      any (id, place) in db.places.entries() {
        place.details.is_street_named(name)
          and found.is_true_of(id, db.network(), @plan.closure, published_plans(db))
      }
    }
  }
}

spec fn Preview.is_complete(self, db: State) -> Bool {
  every (id, place) in db.places.entries() {
    every moment: Moment {
      if place.details.kind is :street
          and is_dried_by(db.network(), @plan.closure, published_closures(db), id, moment) {
        impact.is_listed(@impacts, place.details, moment)
      }
    }
  }
}

// This is a mutation because it records that the supervisor has looked.
export mutation preview(user: User, edit db: State, edit tx: Tx, id: Text) -> Preview {
  claim if succeeds { (old db).draft(id)?.plan == result.plan }
  claim if succeeds { result.is_true(old db) and result.is_complete(old db) }

  // All that it saves is that this supervisor has looked.
  claim if succeeds { db.drafts.differs_only_at((old db).drafts, id) }
  claim if succeeds {
    (old db).draft(id) is some(was)
      and db.draft(id) is some(saved)
      and identical(saved, Job { ..was, previewed_by: saved.previewed_by })
      and every by: Text {
        saved.previewed_by.has(by) == (was.previewed_by.has(by) or by == tx.user_id)
      }
  }

  var draft = publishable(db, user, id, tx.now)
  shown = preview_of(db, user, draft.plan)
  if not draft.previewed_by.has(tx.user_id) { draft.previewed_by.push(tx.user_id) }
  db.put_draft(id, draft)
  shown
}

export mutation publish(user: User, edit db: State, edit tx: Tx, id: Text, seen: Seen<Preview>) {
  // However old the preview is, it's right at the moment when the job is published.
  claim if succeeds {
    seen.value.is_true(old db) and seen.value.is_complete(old db)
  }

  claim if succeeds {
    db.notices.row(id) is some(job) and job.plan == seen.value.plan and job.cancelled is none
  }

  // No street loses its water at a time that the supervisor wasn't shown.
  claim if succeeds {
    every (street, place) in db.places.entries() {
      every moment: Moment {
        if place.details.kind is :street
            and is_cut_off((old db).network(), published_closures(db), street, moment) {
          is_cut_off((old db).network(), published_closures(old db), street, moment)
            or impact.is_listed(seen.value.impacts, place.details, moment)
        }
      }
    }
  }

  draft = publishable(db, user, id, tx.now)
  if not draft.previewed_by.has(tx.user_id) or seen.value.plan != draft.plan {
    fail calls.invalid(
      "You haven't previewed this job since it was last edited. Take another look."
    )
  }

  // The same plan can cut off other streets once another job is published, or a pipe is changed.
  seen.check_unchanged(
    preview_of(db, user, draft.plan),
    "What this job cuts off has changed since you previewed it. Take another look.",
  )

  db.drafts.remove(id)
  db.notices.insert(id, Job { ..draft, published: Stamp { by: tx.user_id, at: tx.now } })
  db.give_reference(id)
  proof board.published_closures_are_the_notices(old db)
  proof board.published_closures_are_the_notices(db)
  proof new_cut_offs_are_its_doing(
    (old db).network(),
    seen.value.plan.closure,
    published_closures(old db),
    published_closures(db),
  )
}

// What a supervisor knows of a job when they decide to cancel it.
pub data Standing { plan: Plan, is_published: Bool }

// Residents only read the reason if the job was published.
export mutation cancel(
  user: User,
  edit db: State,
  edit tx: Tx,
  id: Text,
  seen: Seen<Standing>,
  reason: Reason,
) {
  var saved = access.job(db, user, id, :decide)
  if saved.cancelled is not none { fail calls.invalid("That job has already been cancelled.") }
  if not saved.can_change(tx.now) { fail calls.invalid("That job's period has already passed.") }

  is_published = db.notices.has(id)
  seen.check_unchanged(Standing { plan: saved.plan, is_published })
  saved.cancelled = Cancellation { stamp: Stamp { by: tx.user_id, at: tx.now }, reason }
  if is_published { db.notices.put(id, saved) } else { db.put_draft(id, saved) }
}

fn publishable(db: State, user: User, id: Str, now: Moment) -> Job {
  draft = access.open_draft(db, user, id, :decide)
  if not draft.is_current(now) {
    fail calls.invalid("That job's period has already passed. Ask a planner for new dates.")
  }

  // A pipe can be removed once a draft has expired, and the clock can be set back after that.
  if db.missing_valve(draft.plan) is some(valve) {
    fail calls.invalid("{valve} isn't in the network any more. Ask a planner to edit the job.")
  }

  draft
}

fn preview_of(db: State, user: User, plan: Plan) -> Preview {
  claim if succeeds {
    result.plan == plan and result.is_true(db) and result.is_complete(db)
  }

  mains = access.mains(db, user)
  others = overlapping_plans(db, plan)
  proof same_closures(db)
  proof impact.only_overlapping_plans_count(
    mains.network,
    plan.closure,
    others,
    published_plans(db),
  )
  Preview { plan, impacts: impact.impacts(mains, plan.closure, others) }
}

fn overlapping_plans(db: State, plan: Plan) -> List<Plan> {
  claim every other in result { published_plans(db).has(other) }
  claim every other in published_plans(db) {
    if other.overlaps(plan) { result.has(other) }
  }

  proof published_plans_are_the_notices(db)
  db.notices.all()
    .values()
    .filter(other => other.cancelled is none and other.plan.overlaps(plan))
    .map(other => other.plan)
}
