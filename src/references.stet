// How published jobs get their references. A draft has none, since residents could count the drafts
// by the gaps that they left.
part of state

const first_reference = 1001

pub fn State.reference_of(self, notice_id: Str) -> Reference {
  @references.get(notice_id) else panic("every published job has a reference")
}

// No row is ever removed, so this is above every number that has been given.
fn State.next_reference(self) -> Int { first_reference + @references.size() }

pub fn State.give_reference(edit self, id: Str) {
  @references.insert(id, Reference { number: @next_reference() })
}

// For the jobs that were published before there were references, in the order that they were.
pub fn State.give_missing_references(edit self) {
  missing = @notices.all().to_list().filter(((id, _)) => not @references.has(id))
  for (id, _) in missing.sorted_by(((_, job)) => published_at(job)) { @give_reference(id) }
}

fn published_at(job: Job) -> Moment { job.published?.at else panic("a notice has been published") }
