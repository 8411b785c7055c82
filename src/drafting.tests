import test_tabs
import time { Date }
import server/scenarios { kill, start }
import ./helpers/accounts { invited, joined }
import ./helpers/days { tuesday_job, wait_until_tuesday }
import ./helpers/job_calls { plan_of, rewrite }
import ./helpers/network_calls { removal_of, remove_pipe_tagged }
import ./helpers/village { daisy, planner_with_village }
import ./jobs
import ./main { play }
import ./network

with scenarios

test "a draft is saved once, even if it's sent again after the server is killed" {
  play(() => {
    pam = planner_with_village()
    same_call = pam.with_header("idempotency-key", "k1")
    id = same_call.send(Server.drafting.add(tuesday_job("Leak", ["V5", "V5"], 8, 12)))
    kill()
    start([])
    expect same_call.send(Server.drafting.add(tuesday_job("Leak", ["V5", "V5"], 8, 12))) == id
    expect pam.send(Server.jobs.list()).size == 1
    expect plan_of(pam, id).closure.valves == ["V5"]
    expect "{plan_of(pam, id).closure.period.start}" == "2027-03-02T06:00:00.000Z"
  })
}

test "a draft needs valves that exist, and a period that hasn't passed" {
  play(() => {
    pam = planner_with_village()
    expect pam.send(Server.drafting.add(tuesday_job("Leak", [], 8, 12))) fails e
      and e.message == "Choose at least one valve to close."
    expect pam.send(Server.drafting.add(tuesday_job("Leak", ["V9"], 8, 12))) fails e
      and e.message == "V9 isn't in the network any more."
    expect pam.send(Server.drafting.add(tuesday_job("Leak", ["V5"], 8, 8))) fails e
      and e.message == "A job has to end after it starts."
    wait_until_tuesday(12)
    expect pam.send(Server.drafting.add(tuesday_job("Leak", ["V5"], 8, 12))) fails e
      and e.message == "That period has already passed."
  })
}

test "a start that's long past is refused, and an end that's far off is shown" with test_tabs {
  play(() => {
    (pam, typed) = (planner_with_village(), tuesday_job("Leak", ["V5"], 8, 23))
    mistyped = PlanForm { ..typed, start_date: Date { year: each(0, 2027), month: 2, day: 22 } }
    expect pam.send(Server.drafting.add(mistyped)) fails e
      and e.message == "A job can't start more than a week ago."
    endless = PlanForm { ..typed, end_date: Date { year: 9999, month: 12, day: 31 } }
    tab = pam.open_tab("/jobs/{pam.send(Server.drafting.add(endless))}")
    expect tab.is_visible("Tue 2 Mar, 08:00 to Fri 31 Dec 9999, 23:00")
  })
}

test "a planner whose screen is out of date can't overwrite or delete another's edit" {
  play(() => {
    (pam, (piet, _)) = (planner_with_village(), invited("piet", :planner))
    id = pam.send(Server.drafting.add(tuesday_job("Leak", ["V5"], 8, 12)))
    seen = plan_of(pam, id)
    rewrite(piet, id, tuesday_job("Leak", ["V5"], 8, 18))

    stale = Edit.of(seen.as_form(), tuesday_job("Leak", ["V5"], 8, 10))
    expect pam.send(Server.drafting.change(id, stale)) fails e and e.code == "changed_elsewhere"
    expect pam.send(Server.drafting.delete(id, Seen.of(seen))) fails e
      and e.code == "changed_elsewhere"
    pam.send(Server.drafting.delete(id, Seen.of(plan_of(pam, id))))
    expect pam.send(Server.jobs.list()).is_empty()
  })
}

test "only a planner drafts, and a resident can't read drafts" {
  play(() => {
    (pam, rita, typed) =
      (planner_with_village(), joined("rita"), tuesday_job("Leak", ["V5"], 8, 12))
    id = pam.send(Server.drafting.add(typed))
    expect rita.send(Server.jobs.list()) fails e and e.kind is :forbidden
    for other in [rita, invited("sam", :supervisor).0] {
      expect other.send(Server.drafting.add(typed)) fails e and e.kind is :forbidden
      expect other.send(Server.drafting.change(id, Edit.of(typed, typed))) fails e
        and e.kind is :forbidden
      expect other.send(Server.drafting.delete(id, Seen.of(plan_of(pam, id)))) fails e
        and e.kind is :forbidden
    }
  })
}

test "a pipe stays until the jobs that close its valve are over" {
  play(() => {
    pam = planner_with_village()
    _ = pam.send(Server.drafting.add(tuesday_job("Leak", ["V4", "V5"], 8, 12)))
    expect remove_pipe_tagged(pam, "V4") fails e and e.message == "V4 is needed for the job “Leak”."
    expect pam.send(Server.network.remove_place(removal_of(pam, daisy))) fails e
      and e.message == "V5 is needed for the job “Leak”."
    wait_until_tuesday(12)
    remove_pipe_tagged(pam, "V4")
  })
}
