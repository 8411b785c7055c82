// How published jobs get their references. A draft has none, since residents could count the drafts
// by the gaps that they left.
part of state

const first_reference = 1001

// No row is ever removed, so this is above every number that has been given.
fn State.next_reference(self) -> Int { first_reference + @references.size() }

pub fn State.give_reference(edit self, id: Str) {
  @references.insert(id, Reference { number: @next_reference() })
}
