// The rule about who is on record as having previewed a draft, an amendment or an early finish.
part of state

fn keep_preview_rule(
  before: State,
  after: State,
  actor: Actor,
  reader: private_rows.Reader,
  edit tx: saved_state.Tx,
) {
  of_drafts = after.drafts.all_changes(before.drafts, (_, old_row, new_row) => {
    was = opened(old_row, reader)
    draft = opened(new_row, reader) else return true
    is_edited = was?.plan != draft.plan
    are_true_previews(actor, was?.previewed_by, draft.previewed_by, is_edited)
  })

  of_amendments = after.amendments.all_changes(before.amendments, (_, old_row, new_row) => {
    was = opened(old_row, reader)
    amendment = opened(new_row, reader) else return true
    is_edited = was?.plan != amendment.plan or was?.reason != amendment.reason
    are_true_previews(actor, was?.previewed_by, amendment.previewed_by, is_edited)
  })

  of_finishes = after.finish_previews.all_changes(before.finish_previews, ((_, by), _, _) => {
    by == actor.id and actor.may_decide()
  })

  kept_previews = tx.keeps_rule(
    "a preview is a supervisor's own, and an edit undoes it",
    of_drafts and of_amendments and of_finishes,
  )
  proved require kept_previews
}

// Nobody has previewed what's new or has just been edited. After that, a supervisor is only listed
// if they added themselves.
fn are_true_previews(actor: Actor, before: List<Text>?, after: [Text], is_edited: Bool) -> Bool {
  earlier = before else return after.is_empty()
  if is_edited { return after.is_empty() }
  after.all(id => earlier.has(id) or (id == actor.id and actor.may_decide()))
}
