// These tests break each rule in `State.rules` on purpose. The mutations never do, so nothing else
// would notice if a rule were weakened or removed.

import ../share/forecast { shut }
import ../share/place { Kind }
import ../share/plan { Plan }
import ./job { Stamp }

const by_pam = Stamp { by: "pam", at: Moment.epoch() }

// The rules are run at hour 0.
fn job_until(hour: Int) -> Job {
  Job { plan: Plan { title: "Leak", advice: "", closure: shut(["V1"], -8, hour) }, drafted: by_pam }
}

fn place_of(kind: Kind) -> SavedPlace {
  SavedPlace { details: PlaceDetails { name: "Somewhere", kind }, spot: Spot { column: 0, row: 0 } }
}

// A reservoir feeds one street, and there's one draft.
fn sample_state() -> State {
  var sample = State {}
  sample.places.insert(1, place_of(:reservoir))
  sample.places.insert(2, place_of(:street))
  sample.pipes.insert("V1", PipeEnds { from: 1, to: 2 })
  sample.add_draft("draft", job_until(12))
  sample
}

// Returns whether the rules let this user make this edit to the sample.
fn is_allowed(user_id: Str, role: Role, make_edit: fn(edit State)) -> Bool {
  before = sample_state()
  var after = copy before, tx = saved_state.fake_tx(user_id, Moment.epoch(), role.rank)
  make_edit(edit after)
  saved_state.run_rules(before, after, edit tx)
  tx.broken_rule is none
}

test "only an admin can set someone else's name" {
  expect is_allowed("ann", :resident, db => db.names.put("ann", "Ann"))
  expect not is_allowed("bo", :supervisor, db => db.names.put("ann", "Ann"))
  expect is_allowed("bo", :admin, db => db.names.put("ann", "Ann"))
}

test "only a planner changes the network" {
  twin = PipeEnds { from: 1, to: 2 }
  expect is_allowed("pam", each(Role.planner, Role.admin), db => db.pipes.put("V2", twin))
  other = each(Role.resident, Role.supervisor)
  expect not is_allowed("sam", other, db => db.pipes.put("V2", twin))
  expect not is_allowed("sam", other, db => db.places.put(2, place_of(:reservoir)))
}

test "a pipe joins places that exist" {
  expect not is_allowed("pam", :planner, db => db.pipes.put("V2", PipeEnds { from: 1, to: 3 }))
  expect not is_allowed("pam", :planner, db => db.places.remove(2))
}

test "every place has a route to a reservoir" {
  expect not is_allowed("pam", :planner, db => db.places.put(3, place_of(:street)))
  expect not is_allowed("pam", :planner, db => db.places.put(1, place_of(:junction)))
  expect not is_allowed("pam", :planner, db => db.pipes.remove("V1"))
}

test "only a planner writes, edits or deletes a draft" {
  role = each(Role.resident, Role.planner, Role.supervisor)
  expect is_allowed("pam", role, db => db.put_draft(each("new", "draft"), job_until(18)))
    == (role is :planner)
  expect is_allowed("pam", role, db => db.drafts.remove("draft")) == (role is :planner)
}
