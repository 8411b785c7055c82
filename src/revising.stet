// How supervisors change a published job, once they've seen what that does to the board.
import calls
import codec
import json { Json }
import sha256
import server/backend { Now, Tx, User }
import ../share/alteration { Alteration }
import ../share/plan { Plan }
import ./access
import ./alterations
import ./amending { Proposal }
import ./job { Amendment, Job, Stamp }
import ./network { Confirmation }
import ./state { FinishPreview, State }

pub type Revision = amend | finish

// All that a supervisor decides on. There's no amendment if the job is to be finished.
pub data Shown { published: Plan, amendment: Proposal?, streets: List<Alteration> }

// To go ahead, the supervisor sends back `confirmation`.
pub data Preview { shown: Shown, confirmation: Confirmation }

// Records that the supervisor is looking. This doesn't return the preview, since a mutation's reply
// is saved for a day, and a large town's list has many megabytes.
export mutation begin_preview(
  user: User,
  edit db: State,
  edit tx: Tx,
  id: Text,
  revision: Revision,
) {
  pending = pending_for(db, user, id, revision, tx.now)
  if has_previewed(db, tx.user_id, id, pending) { return }
  match pending.amendment {
    some(it) =>
      db.put_amendment(id, Amendment { ..it, previewed_by: it.previewed_by + [tx.user_id] })
    none => db.finish_previews.put((id, tx.user_id), FinishPreview { plan: pending.job.plan })
  }
}

export query preview(user: User, db: State, now: Now, id: Text, revision: Revision) -> Preview {
  shown =
    shown_from(db, id, pending_for(db, user, id, revision, now), Stamp { by: user.id, at: now })
  digest = digest_of(user.id, id, shown)
  Preview { shown, confirmation: Confirmation { at: now, digest } }
}

export mutation confirm(
  user: User,
  edit db: State,
  edit tx: Tx,
  id: Text,
  revision: Revision,
  seen: Confirmation,
) {
  pending = pending_for(db, user, id, revision, tx.now)
  if not has_previewed(db, tx.user_id, id, pending) {
    fail calls.invalid("You haven't previewed this since it was last edited. Take another look.")
  }

  // The list is worked out again from when they looked, so the clock alone can't make it differ.
  shown = shown_from(db, id, pending, Stamp { by: user.id, at: min(seen.at, tx.now) })
  if seen.digest != digest_of(user.id, id, shown) {
    fail calls.invalid(
      "What this would alter has changed since you previewed it. Take another look."
    )
  }

  db.notices.put(id, pending.outcome(Stamp { by: tx.user_id, at: tx.now }))
  db.amendments.remove(id)
}

// A revision that could be made now. With no amendment, it's to finish the job.
data Pending { job: Job, amendment: Amendment? }

fn pending_for(db: State, user: User, id: Str, revision: Revision, now: Moment) -> Pending {
  job = access.open_notice(db, user, id, now, :decide)
  match revision {
    :amend => Pending { job, amendment: publishable(db, user, id, now) }
    :finish if job.plan.closure.period.contains(now) => Pending { job, amendment: none }
    :finish => fail calls.invalid("That job hasn't begun. It can be amended or cancelled.")
  }
}

fn publishable(db: State, user: User, id: Str, now: Moment) -> Amendment {
  amendment = access.amendment(db, user, id, now, :decide)
  if amendment.plan.closure.period.is_over(now) {
    fail calls.invalid("That amendment's period has already passed. Ask a planner for new dates.")
  }

  // A pipe can be removed once an amendment has lapsed, and the clock can be set back after that.
  if db.missing_valve(amendment.plan) is some(valve) {
    fail calls.invalid(
      "{valve} isn't in the network any more. Ask a planner to edit the amendment."
    )
  }

  amendment
}

fn has_previewed(db: State, supervisor: Str, id: Str, pending: Pending) -> Bool {
  match pending.amendment {
    some(it) => it.previewed_by.has(supervisor)
    none => db.finish_previews.get((id, supervisor))?.plan == pending.job.plan
  }
}

fn Pending.outcome(self, stamp: Stamp) -> Job {
  if @amendment is some(it) { @job.amended_by(it, stamp) } else { @job.finished_by(stamp) }
}

fn shown_from(db: State, id: Str, pending: Pending, stamp: Stamp) -> Shown {
  var changed = copy db

  // allow(lost-edit): The revision is only being tried.
  changed.notices.put(id, pending.outcome(stamp))
  Shown {
    published: pending.job.plan,
    amendment: pending.amendment.map(it => Proposal { plan: it.plan, reason: it.reason }),
    streets: alterations.between(db, changed, stamp.at),
  }
}

data Digested is Json { supervisor: Text, job: Text, shown: Shown }

// One supervisor's digest is no use to another, who may only have seen an older list.
fn digest_of(supervisor: Str, job: Str, shown: Shown) -> Text {
  codec.hex(sha256.sha256(json.encode(Digested { supervisor, job, shown })))
}
