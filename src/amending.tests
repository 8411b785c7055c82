import tasks
import time { Date }
import server/scenarios { anonymous, wait }
import ./board
import ./helpers/accounts { invited, joined, signed_in }
import ./helpers/days { tuesday_job, wait_until_tuesday }
import ./helpers/job_calls { amend, discard_amendment, waiting_for }
import ./helpers/network_calls { remove_pipe_tagged }
import ./helpers/utility { Utility }
import ./helpers/village { daisy }
import ./jobs
import ./main { play }

with scenarios

const leak = tuesday_job("Leak", ["V4", "V5"], 8, 12)
const later = tuesday_job("Leak", ["V3", "V5"], 14, 18)

test "an amendment waits beside the published plan, and any planner can edit it" {
  play(() => {
    utility = Utility()
    id = utility.published(leak)
    report = anonymous().send(Server.board.street(daisy))
    amend(utility.pam, id, later)
    amend(invited("piet", :planner).0, id, later, reason: "Rain")

    job = utility.sam.send(Server.jobs.one(id))
    expect job.status is :published and job.plan.as_form() == leak
    expect job.amendment is some(waiting)
      and waiting.plan.as_form() == later
      and waiting.reason == "Rain"
    expect anonymous().send(Server.board.street(daisy)) == report
  })
}

test "an amendment needs a change and a reason, and is checked as a draft is" {
  play(() => {
    utility = Utility()
    (pam, id) = (copy utility.pam, utility.published(leak))
    for same in [leak, PlanForm { ..leak, valves: ["V5", "V4", "V5"] }] {
      expect amend(pam, id, same) fails e and e.message.contains("has to change")
    }

    for reason in [Text(" "), "é".repeat(201)] {
      expect amend(pam, id, later, reason: reason) fails e
        and e.message == "Give a reason of up to 200 characters."
    }

    expect amend(pam, id, PlanForm { ..leak, valves: [] }) fails e
      and e.message == "Choose at least one valve to close."
    expect amend(pam, id, PlanForm { ..leak, valves: ["V9"] }) fails e
      and e.message == "V9 isn't in the network any more."
    wait_until_tuesday(10)
    expect amend(pam, id, tuesday_job("Leak", ["V5"], 8, 10)) fails e
      and e.message == "That period has already passed."
    expect waiting_for(pam, id) is none

    changes = [
      PlanForm { ..leak, title: "Burst" },
      PlanForm { ..leak, advice: "Fill a bucket." },
      PlanForm { ..leak, valves: ["V4"] },
      PlanForm { ..leak, end_time: later.end_time },
    ]
    for change in changes { amend(pam, id, change, reason: "é".repeat(200)) }
  })
}

test "only the published start may be more than a week ago" {
  play(() => {
    utility = Utility()
    long = PlanForm { ..leak, end_date: Date { year: 2027, month: 3, day: 11 } }
    id = utility.published(long)
    wait(220h)
    expect amend(signed_in("pam"), id, PlanForm { ..long, start_time: later.start_time }) fails e
      and e.message == "A job can't start more than a week ago."
    amend(signed_in("pam"), id, PlanForm { ..long, end_time: later.end_time })
  })
}

test "a draft can't be amended, and nor can a job that's cancelled or over" {
  play(() => {
    utility = Utility()
    (cancelled, over) = (utility.published(leak), utility.published(leak))
    utility.call_off(cancelled)
    expect amend(utility.pam, utility.drafted(leak), later) fails e
      and e.message == "That job hasn't been published."
    expect amend(utility.pam, cancelled, later) fails e
      and e.message == "That job has already been cancelled."
    wait_until_tuesday(12)
    expect amend(utility.pam, over, later) fails e and e.message == "That job is already over."
  })
}

test "of two amendments that are drafted at once, the second is refused" {
  play(() => {
    simulate(only: [], () => {
      utility = Utility()
      id = utility.published(leak)
      blank = utility.pam.send(Server.amending.to_edit(id))
      replies = tasks.map_index(2, i => {
        typed = Edit.of(blank, AmendmentForm { plan: later, reason: "Reason {i}" })
        utility.pam.post_call(Server.amending.save(id, typed))
      })

      expect replies.count(reply => reply.status() == 200) == 1
      expect waiting_for(utility.pam, id) is some(waiting)
        and (waiting.reason == "Reason 0") == (replies[0].status() == 200)
    })
  })
}

test "only a planner amends, and only staff discard an amendment that they've seen" {
  play(() => {
    (utility, rita) = (Utility(), joined("rita"))
    id = utility.published(leak)
    amend(utility.pam, id, later)
    was = utility.pam.send(Server.amending.to_edit(id))
    seen = Seen.of(waiting_for(utility.pam, id) else panic("it was saved"))
    for other in [copy rita, copy utility.sam] {
      expect other.send(Server.amending.save(id, Edit.of(was, was))) fails e
        and e.kind is :forbidden
    }

    expect rita.send(Server.amending.discard(id, seen)) fails e and e.kind is :forbidden
    amend(signed_in("admin"), id, later, reason: "Rain")
    expect utility.sam.send(Server.amending.discard(id, seen)) fails e
      and e.code == "changed_elsewhere"
    discard_amendment(signed_in(each("pam", "sam", "admin")), id)
    expect waiting_for(utility.pam, id) is none
  })
}

test "an amendment holds its valves until it's discarded, or lapses with its job" {
  play(() => {
    utility = Utility()
    id = utility.published(tuesday_job("Leak", ["V5"], 8, 12))
    amend(utility.pam, id, tuesday_job("Burst", ["V4"], 8, each(10, 18)))
    wait_until_tuesday(11)
    expect remove_pipe_tagged(utility.pam, "V4") fails e
      and e.message == "V4 is needed for an amendment to the job “Leak”."
    match each(0..3) {
      0 => discard_amendment(utility.pam, id)
      1 => utility.call_off(id)
      else => wait_until_tuesday(12)
    }

    expect waiting_for(utility.pam, id) is none
    remove_pipe_tagged(utility.pam, "V4")
  })
}
