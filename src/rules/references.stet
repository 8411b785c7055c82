// The rules that give each published job one reference, which no other job has.
part of state

fn keep_reference_rules(before: State, after: State, edit tx: saved_state.Tx) {
  State { notices, references, .. } = after

  fixed = references.all_old_rows(before.references, _ => false)
  kept_fixed = tx.keeps_rule("a job's reference never changes", fixed)
  proved require kept_fixed

  numbering = notices.all_changes(before.notices, (id, was, _) => {
    was is not none or references.has(id)
  })
    and references.all_changes(before.references, (id, _, given) => {
      reference = given else return true
      notices.has(id) and before.next_reference() <= reference.number < after.next_reference()
    })

  kept_numbering =
    tx.keeps_rule("a job gets the next reference when it's published, and no sooner", numbering)
  proved require kept_numbering
}

// No two jobs share a reference, and none has one that's still to be given.
spec fn State.has_distinct_references(self) -> Bool {
  every id: Text {
    if @references.row(id) is some(given) {
      given.number < @next_reference()
        and every other: Text { other == id or @references.row(other) != given }
    }
  }
}

// That's so of a new server, and of the data from before there were references.
pub proof fn references_begin_distinct(db: State) {
  require every id: Text { db.references.row(id) is none }
  claim db.has_distinct_references()
}
