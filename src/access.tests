import calls { Edit, Seen }
import server/access_test { Customer }
import server/scenarios { TestClient, anonymous }
import server/two_worlds
import ../share/forecast { shut }
import ../share/place { PlaceDetails }
import ../share/plan { Plan, PlanForm }
import ../share/sast
import ../share/supply { Pipe }
import ./amending { AmendmentForm, Proposal }
import ./drafting
import ./following
import ./helpers/accounts { invited, joined, signed_in }
import ./helpers/days { tuesday_job }
import ./helpers/job_calls { amend, discard_amendment, revise, rewrite }
import ./helpers/utility { Utility }
import ./helpers/village { add_street }
import ./main { play }
import ./network { Change, Feed }
import ./people
import ./publishing { Standing }
import ./revising
import ./revising { Revision }

// This fails if a resident can see or change what's another's, or use what's only for staff. It
// finds each export by itself.
test "each route keeps users apart" with scenarios {
  set_time_limit(5m)
  access_test.run(play, set_up_users, [
    :shared("/_calls/account/join"),
    :shared("/_calls/reset/*"),
    :shared("/_calls/board/*"),
    :shared_input("POST /_calls/following/set", "street"),  // Anyone may follow any street.
  ])
}

// The test above lets a `:shared` route send anything. This one plays a scene twice, changing only
// a secret, and fails if any route then sends an outsider something different.
test "only an admin can tell what a resident's email address is" with scenarios {
  set_time_limit(5m)
  two_worlds.run(play, worlds => {
    (admin, (bo, _)) = (signed_in("admin"), invited("bo"))
    _ = worlds.secretly_either(
      owner: admin,
      outsiders: [bo, anonymous()],
      () => admin.post_call(Server.people.invite("Ann", "ann@example.com", :resident)),
      () => admin.post_call(Server.people.invite("Ann", "amy@example.com", :resident)),
    )

    try_staff_calls(bo, "any-job")
  })
}

// The draft would dry more streets, by overlapping the job that's published after it.
test "a resident can't tell that there's a draft, or that one was cancelled" with scenarios {
  set_time_limit(5m)
  two_worlds.run(play, worlds => {
    (utility, rita) = (Utility(), joined("rita"))
    _ = worlds.secretly(owner: utility.pam, outsiders: [rita, anonymous()], () => {
      utility.call_off(utility.drafted(tuesday_job("Dropped", ["V5"], 8, 12)), is_published: false)
      utility.pam.post_call(Server.drafting.add(tuesday_job("Secret", ["V3"], 8, 12)))
    })

    add_street(utility.pam, "Erica Way", Feed { from: village.daisy, valve: "V6" })
    try_staff_calls(rita, utility.published(tuesday_job("Hydrant", ["V2", "V4"], 10, 14)))
  })
}

test "a resident can't tell that there's an amendment, or that one was discarded" with scenarios {
  set_time_limit(5m)
  two_worlds.run(play, worlds => {
    (utility, rita) = (Utility(), joined("rita"))
    rita.send(Server.following.set(village.daisy, true))
    id = utility.published(tuesday_job("Leak", ["V5"], 8, 12))
    blank = utility.pam.send(Server.amending.to_edit(id))
    secret = AmendmentForm { plan: tuesday_job("Secret", ["V3"], 9, 18), reason: "Secret" }
    _ = worlds.secretly(owner: utility.pam, outsiders: [rita, anonymous()], () => {
      amend(utility.pam, id, tuesday_job("Dropped", ["V5"], 14, 18))
      discard_amendment(utility.sam, id)
      utility.pam.post_call(Server.amending.save(id, Edit.of(blank, secret)))
    })

    _ = utility.published(tuesday_job("Hydrant", ["V2", "V4"], 10, 14))
    try_staff_calls(rita, id)
  })
}

test "nobody else can tell which street a resident follows" with scenarios {
  set_time_limit(5m)
  two_worlds.run(play, worlds => {
    (_, rita, bo) = (village.planner_with_village(), joined("rita"), joined("bo"))
    _ = worlds.secretly(
      owner: rita,
      outsiders: [bo, anonymous()],
      () => rita.post_call(Server.following.set(village.daisy, true)),
    )
    try_staff_calls(bo, "any-job")
  })
}

// `two_worlds` can't make up these calls' arguments by itself.
fn try_staff_calls(resident: TestClient, id: Str) {
  typed = tuesday_job("Guess", ["V5"], 8, 12)
  pipe = Pipe { valve: "V3", from: village.aloe, to: village.church }
  amendment = AmendmentForm { plan: typed, reason: "Guess" }
  plan = Plan { title: "Guess", advice: "", closure: shut(["V5"], 8, 12) }
  for outsider in [copy resident, anonymous()] {
    _ = outsider.post_call(Server.drafting.add(typed))
    _ = outsider.post_call(Server.network.remove_pipe(Seen.of(pipe)))
    _ = outsider.post_call(Server.network.warning(:remove_place(village.aloe)))
    _ = outsider.post_call(Server.drafting.change(id, Edit.of(typed, typed)))
    _ = outsider.post_call(
      Server.publishing.cancel(id, Seen.of(Standing { plan, is_published: true }), "Guess")
    )
    for revision in Revision.all {
      _ = outsider.post_call(Server.revising.preview(id, revision))
    }

    _ = outsider.post_call(Server.amending.save(id, Edit.of(amendment, amendment)))
    _ = outsider.post_call(Server.amending.discard(id, Seen.of(Proposal { plan, reason: "Guess" })))
  }
}

// What a role may use is listed after `except`, so that a route that's added later is refused too.
const not_for_supervisors = """
  /_calls/* except /_calls/account/* /_calls/reset/* /_calls/session /_calls/sign_out
  /_calls/board/* /_calls/following/* /_calls/network/mains /_calls/jobs/* /_calls/publishing/*
  /_calls/amending/discard /_calls/revising/*
  """

// This is called for each of two users, on one server. If the test can't make an export work, it
// prints a line to add here, and a release waits for that.
fn set_up_users(name: Str) -> Customer {
  (user, signed_out, admin) = (joined(name), joined("old-{name}"), signed_in("admin"))
  expect signed_out.post("/_calls/sign_out", "").status() == 204
  ((planner, _), (leaver, leaver_id)) =
    (invited("planner-{name}", :planner), invited("left-{name}", :planner))
  (supervisor, _) = invited("supervisor-{name}", :supervisor)
  user.send(Server.following.set(plan_some_work(admin, name), true))
  Customer {
    people: [user],
    staff: [copy admin, copy planner, copy supervisor],  // They may see every user's data.
    staff_only: [
      "/_calls/people/*", "/_calls/network/*", "/_calls/sample/*", "/_calls/drafting/*",
      "/_calls/jobs/*", "/_calls/publishing/*", "/_calls/amending/*", "/_calls/revising/*",
    ],
    refused: [
      (signed_out, "/_calls/account/my_name"),
      (planner, "/_calls/people/* /_calls/sample/* /_calls/publishing/* /_calls/revising/*"),
      (supervisor, not_for_supervisors),
    ],
    leavers: [(leaver, admin.new_call(Server.people.set_disabled(leaver_id, true)))],
  }
}

// The test can't make up a job by itself, so it copies these calls. Returns a street's id.
fn plan_some_work(admin: TestClient, name: Str) -> Int {
  dam = admin.send(
    Server.network.add_place(PlaceDetails { name: "{name} dam", kind: :reservoir }, none)
  )
  street = admin.send(
    Server.network.add_place(
      PlaceDetails { name: "{name} street" },
      Feed { from: dam, valve: "V{dam}" },
    )
  )
  try_each_change(admin, dam, street)
  id = admin.send(Server.drafting.add(tuesday_job("{name} leak", ["V{dam}"], 8, 12)))
  rewrite(admin, id, tuesday_job("{name} leak", ["V{dam}"], 8, 14))
  decide_on_jobs(admin, "V{dam}")
  street
}

fn decide_on_jobs(admin: TestClient, valve: Text) {
  utility = Utility { pam: admin, sam: admin }
  utility.call_off(utility.published(tuesday_job("Flush", [valve], 8, 12)))
  id = utility.published(tuesday_job("Meter", [valve], 8, 12))
  amend(admin, id, tuesday_job("Meter", [valve], 8, 14))
  revise(admin, id, :amend)

  typed = tuesday_job("Burst", [valve], 8, 12)
  begun = utility.published(PlanForm { ..typed, start_date: sast.date(Clock.now()) })
  revise(admin, begun, :finish)
}

fn try_each_change(admin: TestClient, dam: Int, street: Int) {
  admin.send(Server.network.add_pipe(dam, street, "W{dam}"))
  tank = PlaceDetails { name: "Tank {dam}", kind: :reservoir }
  confirmed = admin.send(Server.network.warning(:add_place(tank, none))).confirmation
  tank_id = admin.send(Server.network.add_place(tank, none, confirmed))

  spring = PlaceDetails { name: "Spring", kind: :reservoir }
  changes: List<Change> = [
    :add_place(spring, none),
    :edit_place(street, spring),
    :remove_place(tank_id),
    :add_pipe(dam, street, "X1"),
    :remove_pipe(Pipe { valve: "W{dam}", from: dam, to: street }),
  ]
  for change in changes { _ = admin.send(Server.network.warning(change)) }
}
