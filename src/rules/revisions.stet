// The rules about amending a published job, and finishing it early.
part of state

fn keep_revision_rules(
  before: State,
  after: State,
  actor: Actor,
  reader: private_rows.Reader,
  edit tx: saved_state.Tx,
) {
  State { notices, amendments, .. } = after

  amending = amendments.all_changes(before.amendments, (_, old_row, new_row) => {
    may_change_amendment(actor, opened(old_row, reader), opened(new_row, reader))
  })

  kept_amending = tx.keeps_rule(
    "only a planner writes or edits an amendment, and only staff discard it",
    amending,
  )
  proved require kept_amending

  revising = notices.all_changes(before.notices, (id, old_job, new_job) => {
    was = old_job else return true
    job = new_job else return false
    waiting = opened(before.amendments.get(id), reader)
    previewed = before.finish_previews.get((id, actor.id))?.plan
    (job.plan == was.plan and job.amended == was.amended and job.finished == was.finished)
      or is_finished_as_previewed(actor, tx.now, previewed, was, job)
      or (is_amended_as_previewed(actor, tx.now, waiting, was, job) and not amendments.has(id))
  })

  kept_revising =
    tx.keeps_rule("a published job only changes as its supervisor previewed", revising)
  proved require kept_revising

  history = notices.all_changes(before.notices, (_, old_job, new_job) => {
    was = old_job else return true
    new_job is some(job) and keeps_history(was, job)
  })

  kept_history = tx.keeps_rule("no published version is lost", history)
  proved require kept_history

  final = notices.all_old_rows(before.notices, job => job.finished is none)
  kept_final = tx.keeps_rule("a job that was finished early never changes again", final)
  proved require kept_final
}

// A supervisor can discard an amendment, but can't change what it says.
fn may_change_amendment(actor: Actor, before: Amendment?, after: Amendment?) -> Bool {
  says_the_same = before?.plan == after?.plan and before?.reason == after?.reason
  actor.may_plan() or (actor.may_decide() and (after is none or says_the_same))
}

// The job hadn't ended, and now has the plan and the reason that this supervisor has previewed.
fn is_amended_as_previewed(
  actor: Actor,
  now: Moment,
  waiting: Amendment?,
  before: Job,
  after: Job,
) -> Bool {
  actor.may_decide()
    and before.can_change(now)
    and after.finished is none
    and waiting is some(previewed)
    and previewed.previewed_by.has(actor.id)
    and after.plan == previewed.plan
    and after.amended.size == before.amended.size + 1
    and after.amended.last()?.reason == previewed.reason
}

// The job was under way with the plan that this supervisor has previewed, and has now ended.
fn is_finished_as_previewed(
  actor: Actor,
  now: Moment,
  previewed: Plan?,
  before: Job,
  after: Job,
) -> Bool {
  (was, plan) = (before.plan, after.plan)
  actor.may_decide()
    and before.can_change(now)
    and was.closure.period.start <= now
    and previewed == was
    and after.finished is not none
    and after.cancelled is none
    and after.amended == before.amended
    and (plan.title, plan.advice, plan.closure.valves)
      == (was.title, was.advice, was.closure.valves)
    and plan.closure.period.end <= now
}

// Every version that was published is still there, with its reason and its stamps.
fn keeps_history(before: Job, after: Job) -> Bool {
  (before.drafted, before.edited, before.published)
      == (after.drafted, after.edited, after.published)
    and begins_with(after.amended, before.amended)
    and begins_with(after.versions(), before.versions())
}

fn begins_with<T: Equal>(all: [T], first: [T]) -> Bool {
  first.size <= all.size and all[..first.size] == first
}
