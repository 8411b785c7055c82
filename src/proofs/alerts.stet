// The proof that nobody is alerted because of a draft. Nothing calls these functions.
part of alerts

import ./drafts_stay_hidden { Unpublished }

// The same alerts are queued for a change, whatever was unpublished before it and after it.
pub fn drafts_change_no_alert(
  edit before: State,
  edit after: State,
  drafts_before: Unpublished,
  drafts_after: Unpublished,
  now: Moment,
) -> ProofOnly<Bool> fails nothing {
  claim result

  due = due_for_change(before, after, now)
  drafts_before.put_in(edit before)
  drafts_after.put_in(edit after)
  due_otherwise = due_for_change(before, after, now)
  proof_only(every alert: Alert { due.has(alert) == due_otherwise.has(alert) })
}

pub fn editing_drafts_alerts_nobody(before: State, drafts: Unpublished, now: Moment) -> Bool
    fails nothing {
  claim result

  var after = copy before

  // allow(lost-edit): This copy is only made to compare with.
  drafts.put_in(edit after)
  due = due_for_change(before, after, now)
  prove every alert: Alert { not due.has(alert) }
  due.is_empty()
}
