// How published jobs get their references. A draft has none, since residents could count the drafts
// by the gaps that they left.
part of state

const first_reference = 1001

pub fn State.reference_of(self, notice_id: Str) -> Reference {
  @references.get(notice_id) else panic("every published job has a reference")
}

// No row is ever removed, so this is above every number that has been given.
fn State.next_reference(self) -> Int { first_reference + @references.size() }

pub fn State.give_reference(edit self, id: Str) {
  @references.insert(id, Reference { number: @next_reference() })
}

// For the jobs that were published before there were references, in the order that they were.
pub fn State.give_missing_references(edit self) {
  claim every id: Text {
    if @notices.row(id) is not none { @references.row(id) is not none }
  }

  missing = @notices.all().to_list().filter(((id, _)) => not @references.has(id))
  oldest_first = missing.sorted_by(((_, job)) => published_at(job))
  for done, (id, _) in oldest_first {
    invariant every (given, _) in oldest_first[..done] { @references.row(given) is not none }
    invariant every other: Text {
      (old self).references.row(other) is none or @references.row(other) is not none
    }

    @give_reference(id)
  }
}

fn published_at(job: Job) -> Moment { job.published?.at else panic("a notice has been published") }
