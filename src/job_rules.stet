// How a job may change. `State.rules` asks these about every row that a change touches. `before` is
// none for a row that's being added, and `after` for one that's being removed.
import ../share/plan { Plan }
import ./job { Amendment, Job }
import ./roles { Role }

// Whoever is making the change. The roles are spelled out again here, and not taken from
// access.stet, so that a slip in one is caught by the other.
pub data Actor { id: Text, rank: Int }

pub fn Actor.is_admin(self) -> Bool { @rank >= Role.admin.rank }
pub fn Actor.may_plan(self) -> Bool { @rank == Role.planner.rank or @is_admin() }
pub fn Actor.may_decide(self) -> Bool { @rank == Role.supervisor.rank or @is_admin() }

// A supervisor is only listed as having previewed a draft if they added themselves, and its plan
// hasn't changed since.
pub fn has_true_previews(actor: Actor, before: Job?, after: Job?) -> Bool {
  draft = after else return true
  earlier = before else return draft.previewed_by.is_empty()
  if draft.plan != earlier.plan { return draft.previewed_by.is_empty() }
  draft.previewed_by.all(
    id => earlier.previewed_by.has(id) or (id == actor.id and actor.may_decide())
  )
}

// A new notice has the plan of a draft that this supervisor has previewed.
pub fn is_as_previewed(actor: Actor, draft: Job?, notice: Job?) -> Bool {
  actor.may_decide()
    and draft is some(previewed)
    and previewed.previewed_by.has(actor.id)
    and notice?.plan == previewed.plan
}

// Only a supervisor cancels a job, and nothing changes it afterwards.
pub fn is_cancelled_fairly(actor: Actor, before: Job?, after: Job?) -> Bool {
  if before is some(earlier) and earlier.cancelled is not none { return after == before }
  actor.may_decide() or not (after is some(job) and job.cancelled is not none)
}

// A supervisor can discard an amendment, but can't change what it says.
pub fn is_drafted_fairly(actor: Actor, before: Amendment?, after: Amendment?) -> Bool {
  actor.may_plan() or (actor.may_decide() and (after is none or say_the_same(before, after)))
}

fn say_the_same(before: Amendment?, after: Amendment?) -> Bool {
  before?.plan == after?.plan and before?.reason == after?.reason
}

// As for a draft, but an edit of the reason undoes a preview too.
pub fn has_true_amendment_previews(actor: Actor, before: Amendment?, after: Amendment?) -> Bool {
  amendment = after else return true
  earlier = before else return amendment.previewed_by.is_empty()
  if not say_the_same(before, after) { return amendment.previewed_by.is_empty() }
  amendment.previewed_by.all(
    id => earlier.previewed_by.has(id) or (id == actor.id and actor.may_decide())
  )
}

// The job hadn't ended, and now has the plan and the reason that this supervisor has previewed.
pub fn is_amended_as_previewed(
  actor: Actor,
  now: Moment,
  waiting: Amendment?,
  before: Job,
  after: Job,
) -> Bool {
  actor.may_decide()
    and before.can_change(now)
    and after.finished is none
    and waiting is some(previewed)
    and previewed.previewed_by.has(actor.id)
    and after.plan == previewed.plan
    and after.amended.size == before.amended.size + 1
    and after.amended.last()?.reason == previewed.reason
}

// The job was under way with the plan that this supervisor has previewed, and has now ended.
pub fn is_finished_as_previewed(
  actor: Actor,
  now: Moment,
  previewed: Plan?,
  before: Job,
  after: Job,
) -> Bool {
  (was, plan) = (before.plan, after.plan)
  actor.may_decide()
    and before.can_change(now)
    and was.closure.period.start <= now
    and previewed == was
    and after.finished is not none
    and after.cancelled is none
    and after.amended == before.amended
    and (plan.title, plan.advice, plan.closure.valves)
      == (was.title, was.advice, was.closure.valves)
    and plan.closure.period.end <= now
}

// Every version that was published is still there, with its reason and its stamps.
pub fn keeps_history(before: Job, after: Job) -> Bool {
  (before.drafted, before.edited, before.published)
      == (after.drafted, after.edited, after.published)
    and begins_with(after.amended, before.amended)
    and begins_with(after.versions(), before.versions())
}

fn begins_with<T: Equal>(all: [T], first: [T]) -> Bool {
  first.size <= all.size and all[..first.size] == first
}
