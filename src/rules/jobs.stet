// The rules about drafting a job, publishing it and cancelling it.
part of state

fn keep_job_rules(
  before: State,
  after: State,
  actor: Actor,
  reader: private_rows.Reader,
  edit tx: saved_state.Tx,
) {
  State { drafts, notices, .. } = after

  drafting = drafts.all_changes(before.drafts, (id, old_row, new_row) => {
    is_published = new_row is none and notices.has(id)
    actor.may_plan()
      or is_published
      or opened(old_row, reader)?.plan == opened(new_row, reader)?.plan
  })

  kept_drafting = tx.keeps_rule("only a planner writes, edits or deletes a draft", drafting)
  proved require kept_drafting

  publishing = notices.all_changes(before.notices, (id, old_job, new_job) => {
    old_job is not none
      or (is_published_as_previewed(actor, opened(before.drafts.get(id), reader), new_job)
        and not drafts.has(id))
  })

  kept_publishing = tx.keeps_rule("a supervisor publishes just what they previewed", publishing)
  proved require kept_publishing

  in_time = notices.all_changes(before.notices, (_, old_job, new_job) => {
    job = new_job else return true
    end = job.plan.closure.period.end
    tx.now < end
      or (old_job is some(was) and (was.plan.closure.period.end == end or job.finished is not none))
  })

  kept_in_time = tx.keeps_rule("a job whose end has passed isn't published", in_time)
  proved require kept_in_time

  cancelling = notices.all_changes(
    before.notices,
    (_, old_job, new_job) => is_cancelled_fairly(actor, old_job, new_job),
  )
    and drafts.all_changes(before.drafts, (_, old_row, new_row) => {
      is_cancelled_fairly(actor, opened(old_row, reader), opened(new_row, reader))
    })

  kept_cancelling =
    tx.keeps_rule("only a supervisor cancels a job, and it stays cancelled", cancelling)
  proved require kept_cancelling
}

// A new notice has the plan of a draft that this supervisor has previewed.
fn is_published_as_previewed(actor: Actor, draft: Job?, notice: Job?) -> Bool {
  actor.may_decide()
    and draft is some(previewed)
    and previewed.previewed_by.has(actor.id)
    and notice?.plan == previewed.plan
}

// Only a supervisor cancels a job, and nothing changes it afterwards.
fn is_cancelled_fairly(actor: Actor, before: Job?, after: Job?) -> Bool {
  if before is some(earlier) and earlier.cancelled is not none { return after == before }
  actor.may_decide() or not (after is some(job) and job.cancelled is not none)
}
