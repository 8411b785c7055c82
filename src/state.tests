// These tests break each rule in `State.rules` on purpose. The mutations never do, so nothing else
// would notice if a rule were weakened or removed.

import ../share/forecast { shut }
import ../share/place { Kind }
import ../share/plan { Plan }
import ./job { Cancellation, Stamp }

const by_pam = Stamp { by: "pam", at: Moment.epoch() }

// The rules are run at hour 0.
fn job_until(hour: Int) -> Job {
  Job { plan: Plan { title: "Leak", advice: "", closure: shut(["V1"], -8, hour) }, drafted: by_pam }
}

fn place_of(kind: Kind) -> SavedPlace {
  SavedPlace { details: PlaceDetails { name: "Somewhere", kind }, spot: Spot { column: 0, row: 0 } }
}

fn previewed(job: Job) -> Job { Job { ..job, previewed_by: ["sam"] } }

fn cancelled(job: Job) -> Job {
  Job { ..job, cancelled: Cancellation { stamp: by_pam, reason: "Rain" } }
}

// A reservoir feeds one street, and there's a job at each stage.
fn sample_state() -> State {
  var sample = State {}
  sample.places.insert(1, place_of(:reservoir))
  sample.places.insert(2, place_of(:street))
  sample.pipes.insert("V1", PipeEnds { from: 1, to: 2 })
  sample.add_draft("draft", job_until(12))
  sample.add_draft("previewed", previewed(job_until(12)))
  sample.add_draft("expired", previewed(job_until(0)))
  sample.add_draft("dropped", cancelled(previewed(job_until(12))))
  sample.notices.insert("published", job_until(12))
  sample.notices.insert("called off", cancelled(job_until(12)))
  sample.give_reference("published")
  sample.give_reference("called off")
  sample
}

// Returns whether the rules let this user make this edit to the sample.
fn is_allowed(user_id: Str, role: Role, make_edit: fn(edit State)) -> Bool {
  is_allowed_from(sample_state(), user_id, role, make_edit)
}

fn is_allowed_from(before: State, user_id: Str, role: Role, make_edit: fn(edit State)) -> Bool {
  var after = copy before, tx = saved_state.fake_tx(user_id, Moment.epoch(), role.rank)
  make_edit(edit after)
  saved_state.run_rules(before, after, edit tx)
  tx.broken_rule is none
}

test "only an admin can set someone else's name" {
  expect is_allowed("ann", :resident, db => db.names.put("ann", "Ann"))
  expect not is_allowed("bo", :supervisor, db => db.names.put("ann", "Ann"))
  expect is_allowed("bo", :admin, db => db.names.put("ann", "Ann"))
}

test "nobody changes which streets someone else follows" {
  anns = Private("ann", Following { streets: [2] })
  expect is_allowed("ann", :resident, db => db.following.put("ann", anns))
  expect not is_allowed("bo", :admin, db => db.following.put("ann", anns))
}

test "only a planner changes the network" {
  twin = PipeEnds { from: 1, to: 2 }
  expect is_allowed("pam", each(Role.planner, Role.admin), db => db.pipes.put("V2", twin))
  other = each(Role.resident, Role.supervisor)
  expect not is_allowed("sam", other, db => db.pipes.put("V2", twin))
  expect not is_allowed("sam", other, db => db.places.put(2, place_of(:reservoir)))
}

test "a pipe joins places that exist" {
  expect not is_allowed("pam", :planner, db => db.pipes.put("V2", PipeEnds { from: 1, to: 3 }))
  expect not is_allowed("pam", :planner, db => db.places.remove(2))
}

test "every place has a route to a reservoir" {
  expect not is_allowed("pam", :planner, db => db.places.put(3, place_of(:street)))
  expect not is_allowed("pam", :planner, db => db.places.put(1, place_of(:junction)))
  expect not is_allowed("pam", :planner, db => db.pipes.remove("V1"))

  // No job closes this pipe, so only this rule stands in the way.
  var longer = sample_state()
  longer.places.insert(3, place_of(:street))
  longer.pipes.insert("V2", PipeEnds { from: 2, to: 3 })
  expect not is_allowed_from(longer, "pam", :planner, db => db.pipes.remove("V2"))
}

test "only a planner writes, edits or deletes a draft" {
  role = each(Role.resident, Role.planner, Role.supervisor)
  expect is_allowed("pam", role, db => db.put_draft(each("new", "draft"), job_until(18)))
    == (role is :planner)
  expect is_allowed("pam", role, db => db.drafts.remove("draft")) == (role is :planner)
}

test "a preview is a supervisor's own, and an edit undoes it" {
  expect is_allowed("sam", :supervisor, db => db.put_draft("draft", previewed(job_until(12))))
  expect not is_allowed("sue", :supervisor, db => db.put_draft("draft", previewed(job_until(12))))
  expect not is_allowed("sam", :planner, db => db.put_draft("draft", previewed(job_until(12))))
  expect not is_allowed(
    "sam",
    :admin,
    db => db.put_draft(each("new", "previewed"), previewed(job_until(18))),
  )
}

fn force_publish(edit db: State, id: Str, take job: Job) {
  db.drafts.remove(id)
  db.notices.put(id, job)
  db.give_reference(id)
}

test "a supervisor publishes just what they previewed, unless it's over or cancelled" {
  expect is_allowed("sam", :supervisor, db => force_publish(edit db, "previewed", job_until(12)))
  expect not is_allowed("sam", :planner, db => force_publish(edit db, "previewed", job_until(12)))
  expect not is_allowed(
    "sue",
    :supervisor,
    db => force_publish(edit db, "previewed", job_until(12)),
  )
  expect not is_allowed(
    "sam",
    :supervisor,
    db => force_publish(edit db, "previewed", job_until(18)),
  )
  expect not is_allowed("sam", :supervisor, db => force_publish(edit db, "expired", job_until(0)))
  id = each("new", "draft", "dropped")
  expect not is_allowed("sam", :supervisor, db => force_publish(edit db, id, job_until(12)))
  expect not is_allowed("sam", :supervisor, db => {
    db.notices.put(id, job_until(12))
    db.give_reference(id)
  })
}

test "a published job is never just edited, or deleted" {
  expect not is_allowed("ann", :admin, db => db.notices.put("published", job_until(18)))
  expect not is_allowed("ann", :admin, db => db.notices.remove("published"))
}

test "only a supervisor cancels a job, and it stays cancelled" {
  role = each(Role.planner, Role.supervisor)
  expect is_allowed("sam", role, db => db.notices.put("published", cancelled(job_until(12))))
    == (role is :supervisor)
  expect is_allowed("sam", role, db => db.put_draft("draft", cancelled(job_until(12))))
    == (role is :supervisor)
  expect not is_allowed("ann", :admin, db => db.notices.put("called off", job_until(12)))
  expect not is_allowed("ann", :admin, db => db.put_draft("dropped", job_until(12)))
}

fn closing(valve: Str, job: Job) -> Job {
  var changed = copy job
  changed.plan.closure.valves.push(valve)
  changed
}

test "a job is only saved or published with valves that exist" {
  id = each("new", "draft")
  expect is_allowed("pam", :planner, db => db.put_draft(id, closing("V1", job_until(12))))
  expect not is_allowed("pam", :planner, db => db.put_draft(id, closing("V9", job_until(12))))

  valve = each("V1", "V9")
  job = previewed(closing(valve, job_until(12)))
  var before = sample_state()
  before.add_draft("stale", job)
  expect is_allowed_from(before, "sam", :supervisor, db => force_publish(edit db, "stale", job))
    == (valve == "V1")
}

test "a valve isn't removed or retagged while a job is still to close it" {
  (end, is_cancelled) = (each(0, 1), each(false, true))
  job = closing("V2", if is_cancelled { cancelled(job_until(end)) } else { job_until(end) })
  var before = sample_state()
  before.pipes.insert("V2", PipeEnds { from: 1, to: 2 })
  if each(false, true) { before.add_draft("job", job) } else { before.notices.insert("job", job) }

  is_retagged = each(false, true)
  expect is_allowed_from(before, "pam", :planner, db => {
    db.pipes.remove("V2")
    if is_retagged { db.pipes.put("V3", PipeEnds { from: 1, to: 2 }) }
  }) == (is_cancelled or end == 0)
}

// ## References

test "a job's reference never changes" {
  (id, other) = (each("published", "called off"), Reference { number: 1003 })
  expect not is_allowed("ann", :admin, db => db.references.put(id, other))
  expect not is_allowed("ann", :admin, db => db.references.remove(id))
}

test "a job gets the next reference when it's published, and no sooner" {
  number: Int? = each(none, some(1001), some(1002), some(1003), some(1004))
  expect is_allowed("sam", :supervisor, db => {
    db.drafts.remove("previewed")
    db.notices.put("previewed", job_until(12))
    if number is some(it) { db.references.put("previewed", Reference { number: it }) }
  }) == (number == 1003)

  expect not is_allowed("ann", :admin, db => db.give_reference("draft"))
}

// ## Amendments

fn amendment_until(hour: Int) -> Amendment {
  Amendment { plan: job_until(hour).plan, reason: "Rain", drafted: by_pam }
}

// The published job has this amendment waiting.
fn state_with(amendment: Amendment) -> State {
  var sample = sample_state()
  sample.put_amendment("published", amendment)
  sample
}

test "only a planner writes or edits an amendment, and only staff discard it" {
  (role, waiting) = (each(Role.resident, Role.planner, Role.supervisor), amendment_until(18))
  expect is_allowed("pam", role, db => db.put_amendment("published", waiting)) == (role is :planner)
  edited = each(amendment_until(20), Amendment { ..waiting, reason: "Snow" })
  expect is_allowed_from(
    state_with(waiting),
    "pam",
    role,
    db => db.put_amendment("published", edited),
  ) == (role is :planner)
  expect is_allowed_from(state_with(waiting), "pam", role, db => db.amendments.remove("published"))
    == (role is not :resident)
}

test "an amendment's valves exist, and stay until it lapses" {
  amendment = Amendment { ..amendment_until(18), plan: closing("V2", job_until(18)).plan }
  expect not is_allowed("pam", :planner, db => db.put_amendment("published", amendment))

  (end, is_cancelled) = (each(0, 1), each(false, true))
  var before = state_with(amendment)
  before.pipes.insert("V2", PipeEnds { from: 1, to: 2 })
  before.notices.put(
    "published",
    if is_cancelled { cancelled(job_until(end)) } else { job_until(end) },
  )
  expect is_allowed_from(before, "pam", :planner, db => db.pipes.remove("V2"))
    == (is_cancelled or end == 0)
}

fn seen_by_sam(amendment: Amendment) -> Amendment {
  Amendment { ..amendment, previewed_by: ["sam"] }
}

test "a preview of an amendment is a supervisor's own, and any edit undoes it" {
  (waiting, seen) = (amendment_until(18), seen_by_sam(amendment_until(18)))
  (user_id, role) = (each("sam", "sue"), each(Role.planner, Role.supervisor))
  expect is_allowed_from(
    state_with(waiting),
    user_id,
    role,
    db => db.put_amendment("published", seen),
  ) == (user_id == "sam" and role is :supervisor)
  expect not is_allowed("sam", :admin, db => db.put_amendment("published", seen))
  edited = each(seen_by_sam(amendment_until(20)), Amendment { ..seen, reason: "Snow" })
  expect not is_allowed_from(
    state_with(seen),
    "sam",
    :admin,
    db => db.put_amendment("published", edited),
  )
}

// Whether Sam may turn the published job into `job`, while this amendment is waiting.
fn may_amend(role: Role, published: Job, waiting: Amendment, job: Job) -> Bool {
  var before = state_with(waiting)
  before.notices.put("published", published)
  is_allowed_from(before, "sam", role, db => {
    db.amendments.remove("published")
    db.notices.put("published", job)
  })
}

test "a published job only takes an amendment that its supervisor previewed, in time" {
  (published, seen) = (job_until(12), seen_by_sam(amendment_until(18)))
  job = published.amended_by(seen, by_pam)
  expect may_amend(:supervisor, published, seen, job)
  expect not may_amend(:planner, published, seen, job)
  other = each(amendment_until(18), seen_by_sam(amendment_until(20)), Amendment {
    ..seen,
    reason: "Snow",
  })

  expect not may_amend(:supervisor, published, other, job)

  closed = each(job_until(0), cancelled(published))
  expect not may_amend(:supervisor, closed, seen, closed.amended_by(seen, by_pam))
  past = seen_by_sam(amendment_until(0))
  expect not may_amend(:supervisor, published, past, published.amended_by(past, by_pam))
}

test "no published version is lost" {
  (published, seen) =
    (job_until(10).amended_by(amendment_until(12), by_pam), seen_by_sam(amendment_until(18)))
  var job = published.amended_by(seen, by_pam)
  expect may_amend(:supervisor, published, seen, job)
  match each(0..4) {
    0 => job.amended[0].replaced = seen.plan
    1 => job.amended[1].replaced = seen.plan
    2 => job.amended[0].reason = "Snow"
    else => job.drafted.by = "sam"
  }

  expect not may_amend(:supervisor, published, seen, job)
}

// ## Finishing early

// Whether Sam may turn the published job into `job`, having previewed finishing this plan.
fn may_finish(role: Role, published: Job, previewed: Plan?, job: Job) -> Bool {
  var before = sample_state()
  before.notices.put("published", published)
  if previewed is some(plan) {
    before.finish_previews.put(("published", "sam"), FinishPreview { plan })
  }

  is_allowed_from(before, "sam", role, db => db.notices.put("published", job))
}

test "a preview of finishing is a supervisor's own" {
  (user_id, role, plan) =
    (each("sam", "sue"), each(Role.planner, Role.supervisor), job_until(12).plan)
  expect is_allowed(
    user_id,
    role,
    db => db.finish_previews.put(("published", "sam"), FinishPreview { plan }),
  ) == (user_id == "sam" and role is :supervisor)
}

test "a job is only finished early while it's under way, as its supervisor previewed" {
  published = job_until(12)
  job = published.finished_by(by_pam)
  expect may_finish(:supervisor, published, published.plan, job)
  expect not may_finish(:planner, published, published.plan, job)
  expect not may_finish(:supervisor, published, each(none, some(job_until(18).plan)), job)

  later = published.finished_by(Stamp { by: "sam", at: by_pam.at + 1h })
  expect not may_finish(:supervisor, published, published.plan, each(later, closing("V1", job)))
  coming = Job { ..published, plan: Plan { ..published.plan, closure: shut(["V1"], 1, 12) } }
  other = each(coming, job_until(0), cancelled(published))
  expect not may_finish(:supervisor, other, other.plan, other.finished_by(by_pam))
}

test "a job that was finished early never changes again" {
  finished = job_until(12).finished_by(by_pam)
  expect not may_finish(:admin, finished, finished.plan, each(job_until(12), cancelled(finished)))
}
