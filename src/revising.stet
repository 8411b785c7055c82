// How supervisors change a published job, once they've seen what that does to the board.
part proofs/revising

import calls
import json { Json }
import server/backend { Now, Tx, User }
import ../share/alteration { Alteration }
import ../share/plan { Plan }
import ./access
import ./alterations
import ./alterations { are_exact }
import ./amending { Proposal }
import ./board { is_listed_as_dry }
import ./confirmation { Confirmation, digest_of }
import ./job { Amendment, Job, Stamp }
import ./state { FinishPreview, State }

pub type Revision = amend | finish

// All that a supervisor decides on. There's no amendment if the job is to be finished.
pub data Shown { published: Plan, amendment: Proposal?, streets: List<Alteration> }

// To go ahead, the supervisor sends back `confirmation`.
pub data RevisionPreview { shown: Shown, confirmation: Confirmation }

// What a confirmation stands for, beside its list. One supervisor's is no use to another, who may
// only have seen an older list.
data Subject is Json { supervisor: Text, job: Text, published: Plan, amendment: Proposal? }

fn Shown.subject(self, supervisor: Str, job: Str) -> Subject {
  Subject { supervisor, job, published: @published, amendment: @amendment }
}

// The plans are the job's and its amendment's, and the list is just what would be altered from `at`
// on, if the board were as in `foreseen`.
spec fn Shown.is_true(
  self,
  db: State,
  id: Text,
  revision: Revision,
  foreseen: State,
  at: Moment,
) -> Bool {
  db.notices.row(id)?.plan == @published
    and (@amendment is none) == (revision is :finish)
    and (if @amendment is some(it) {
      db.amendment(id)?.plan == it.plan and db.amendment(id)?.reason == it.reason
    })
    and are_exact(@streets, db, foreseen, at)
}

// Records that the supervisor is looking. This doesn't return the preview, since a mutation's reply
// is saved for a day, and a large town's list has many megabytes.
export mutation begin_preview(
  user: User,
  edit db: State,
  edit tx: Tx,
  id: Text,
  revision: Revision,
) {
  pending = pending_for(db, user, id, revision, tx.now)
  if has_previewed(db, tx.user_id, id, pending) { return }
  match pending.amendment {
    some(it) =>
      db.put_amendment(id, Amendment { ..it, previewed_by: it.previewed_by + [tx.user_id] })
    none => db.finish_previews.put((id, tx.user_id), FinishPreview { plan: pending.job.plan })
  }
}

export query preview(
  user: User,
  db: State,
  now: Now,
  id: Text,
  revision: Revision,
) -> RevisionPreview {
  claim if succeeds {
    result.confirmation.digest
      == digest_of(result.shown.subject(user.id, id), result.shown.streets, result.confirmation.at)
  }

  pending = pending_for(db, user, id, revision, now)
  shown = pending.shown(db, tried(db, id, pending, Stamp { by: user.id, at: now }), now)
  confirmation = Confirmation(shown.subject(user.id, id), shown.streets, now)
  RevisionPreview { shown, confirmation }
}

export mutation confirm(
  user: User,
  edit db: State,
  edit tx: Tx,
  id: Text,
  revision: Revision,
  seen: Confirmation,
) {
  // From now on, the board is just as it was foreseen in a true preview that has this digest.
  claim if succeeds {
    any shown: Shown, foreseen: State {
      seen.digest == digest_of(shown.subject(user.id, id), shown.streets, min(seen.at, tx.now))
        and shown.is_true(old db, id, revision, foreseen, min(seen.at, tx.now))
        and every street: Int, moment: Moment {
          if moment >= tx.now {
            is_listed_as_dry(db, street, moment) == is_listed_as_dry(foreseen, street, moment)
          }
        }
    }
  }

  // No other job is touched, and this one isn't called off.
  claim if succeeds {
    db.notices.differs_only_at((old db).notices, id)
      and db.notices.row(id) is some(job)
      and job.cancelled is none
      and job.is_current(tx.now) == (revision is :amend)
  }

  pending = pending_for(db, user, id, revision, tx.now)
  if not has_previewed(db, tx.user_id, id, pending) {
    fail calls.invalid("You haven't previewed this since it was last edited. Take another look.")
  }

  at = seen.check_from(tx.now)
  foreseen = tried(db, id, pending, Stamp { by: user.id, at })
  shown = pending.shown(db, foreseen, at)
  prove shown.is_true(db, id, revision, foreseen, at)
  if seen.digest != digest_of(shown.subject(user.id, id), shown.streets, at) {
    fail calls.invalid(
      "What this would alter has changed since you previewed it. Take another look."
    )
  }

  db.notices.put(id, pending.outcome(Stamp { by: tx.user_id, at: tx.now }))
  db.amendments.remove(id)
  proof same_coming_closures_alter_nothing(foreseen, db, tx.now)
}

// A revision that could be made now. With no amendment, it's to finish the job.
data Pending { job: Job, amendment: Amendment? }

fn pending_for(db: State, user: User, id: Str, revision: Revision, now: Moment) -> Pending {
  job = access.open_notice(db, user, id, now, :decide)
  match revision {
    :amend => Pending { job, amendment: publishable(db, user, id, now) }
    :finish if job.plan.closure.period.contains(now) => Pending { job, amendment: none }
    :finish => fail calls.invalid("That job hasn't begun. It can be amended or cancelled.")
  }
}

fn publishable(db: State, user: User, id: Str, now: Moment) -> Amendment {
  amendment = access.amendment(db, user, id, now, :decide)
  if amendment.plan.closure.period.is_over(now) {
    fail calls.invalid("That amendment's period has already passed. Ask a planner for new dates.")
  }

  // A pipe can be removed once an amendment has lapsed, and the clock can be set back after that.
  if db.missing_valve(amendment.plan) is some(valve) {
    fail calls.invalid(
      "{valve} isn't in the network any more. Ask a planner to edit the amendment."
    )
  }

  amendment
}

fn has_previewed(db: State, supervisor: Str, id: Str, pending: Pending) -> Bool {
  match pending.amendment {
    some(it) => it.previewed_by.has(supervisor)
    none => db.finish_previews.get((id, supervisor))?.plan == pending.job.plan
  }
}

fn Pending.outcome(self, stamp: Stamp) -> Job {
  if @amendment is some(it) { @job.amended_by(it, stamp) } else { @job.finished_by(stamp) }
}

// The state as it would be if the revision were made at this moment.
fn tried(db: State, id: Str, pending: Pending, stamp: Stamp) -> State {
  var changed = copy db
  changed.notices.put(id, pending.outcome(stamp))
  changed
}

fn Pending.shown(self, db: State, foreseen: State, at: Moment) -> Shown {
  Shown {
    published: @job.plan,
    amendment: @amendment.map(it => Proposal { plan: it.plan, reason: it.reason }),
    streets: alterations.between(db, foreseen, at),
  }
}
