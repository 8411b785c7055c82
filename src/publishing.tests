import tasks
import server/scenarios { move_clock }
import ../share/plan { PlanForm }
import ../share/supply { Pipe }
import ./drafting
import ./helpers/accounts { invited, joined }
import ./helpers/days { tuesday_job, wait_until_tuesday }
import ./helpers/job_calls { plan_of, preview_draft, publish_draft, rewrite }
import ./helpers/network_calls { confirm_change, remove_pipe_tagged }
import ./helpers/utility { Utility }
import ./helpers/village { baobab, church }
import ./main { play }

with scenarios

const look_again = "You haven't previewed this job since it was last edited. Take another look."

test "a job that's edited after its preview needs another look, even if it's changed back" {
  play(() => {
    utility = Utility()
    id = utility.drafted(tuesday_job("Leak", ["V5"], 8, 12))
    seen = preview_draft(utility.sam, id)
    rewrite(utility.pam, id, tuesday_job("Leak", ["V5"], 8, 18))
    expect publish_draft(utility.sam, id, seen) fails e and e.message == look_again
    rewrite(utility.pam, id, tuesday_job("Leak", ["V5"], 8, 12))
    expect publish_draft(utility.sam, id, seen) fails e and e.message == look_again
    publish_draft(utility.sam, id, preview_draft(utility.sam, id))
  })
}

test "saving a draft unchanged doesn't spoil its preview" {
  play(() => {
    utility = Utility()
    id = utility.drafted(tuesday_job("Leak", ["V5"], 8, 12))
    seen = preview_draft(utility.sam, id)
    rewrite(utility.pam, id, tuesday_job("Leak", ["V5"], 8, 12))
    publish_draft(utility.sam, id, seen)
  })
}

test "a fresh look doesn't count for another supervisor, or for an older tab" {
  play(() => {
    utility = Utility()
    id = utility.drafted(tuesday_job("Leak", ["V5"], 8, 12))
    older = preview_draft(utility.sam, id)
    rewrite(utility.pam, id, tuesday_job("Burst", ["V5"], 8, 12))
    fresh = preview_draft(utility.sam, id)
    expect publish_draft(utility.sam, id, older) fails e and e.message == look_again
    expect publish_draft(invited("sue", :supervisor).0, id, fresh) fails e
      and e.message == look_again
  })
}

test "a preview is out of date once another job or a removed pipe changes what it cuts off" {
  play(() => {
    utility = Utility()
    id = utility.drafted(tuesday_job("Leak", ["V3"], 8, 12))
    seen = preview_draft(utility.sam, id)
    expect seen.impacts.is_empty()
    if each(true, false) {
      _ = utility.published(tuesday_job("Hydrant", ["V4"], 10, 14))
    } else {
      confirm_change(utility.pam, :remove_pipe(Pipe { valve: "V4", from: baobab, to: church }))
    }

    expect publish_draft(utility.sam, id, seen) fails e
      and e.message.contains("cuts off has changed")
    expect preview_draft(utility.sam, id).impacts[0].streets == ["Church Street", "Daisy Close"]
  })
}

test "a preview doesn't count other drafts, or jobs that were cancelled" {
  play(() => {
    utility = Utility()
    utility.call_off(utility.published(tuesday_job("Hydrant", ["V4"], 10, 14)))
    _ = utility.drafted(tuesday_job("Meter", ["V4"], 10, 14))
    expect preview_draft(utility.sam, utility.drafted(tuesday_job("Leak", ["V3"], 8, 12))).impacts
      .is_empty()
  })
}

test "when an edit races a publish, just one of them wins" {
  play(() => {
    simulate(only: [], () => {
      (utility, typed) = (Utility(), tuesday_job("Leak", ["V5"], 8, 12))
      id = utility.drafted(typed)
      publishing = Server.publishing.publish(id, Seen.of(preview_draft(utility.sam, id)))
      editing =
        Server.drafting.change(id, calls.Edit.of(typed, PlanForm { ..typed, title: "Burst" }))
      replies = tasks.map_index(2, i => if i == 0 {
        utility.sam.post_call(publishing)
      } else {
        utility.pam.post_call(editing)
      })

      expect replies.count(reply => reply.status() == 200) == 1
      expect (plan_of(utility.pam, id).title == "Leak") == (replies[0].status() == 200)
    })
  })
}

test "a job that's published or cancelled can't be edited, deleted or published" {
  play(() => {
    (utility, typed) = (Utility(), tuesday_job("Leak", ["V5"], 8, 12))
    id = utility.drafted(typed)
    (seen, fate) = (preview_draft(utility.sam, id), each("published", "cancelled"))
    if fate == "published" {
      publish_draft(utility.sam, id, seen)
    } else {
      utility.call_off(id, is_published: false)
    }

    refusal = "That job has already been {fate}."
    expect rewrite(utility.pam, id, typed) fails e and e.message == refusal
    expect utility.pam.send(Server.drafting.delete(id, Seen.of(seen.plan))) fails e
      and e.message == refusal
    expect publish_draft(utility.sam, id, seen) fails e and e.message == refusal
  })
}

test "a job is cancelled once, and not by someone who thinks it's still a draft" {
  play(() => {
    utility = Utility()
    id = utility.published(tuesday_job("Leak", ["V5"], 8, 12))
    expect utility.call_off(id, is_published: false) fails e and e.code == "changed_elsewhere"
    utility.call_off(id)
    expect utility.call_off(id) fails e and e.message == "That job has already been cancelled."
  })
}

test "a job can be published once it has begun, but not published or cancelled once it's over" {
  play(() => {
    utility = Utility()
    late = utility.drafted(tuesday_job("Leak", ["V5"], 8, 12))
    seen = preview_draft(utility.sam, late)
    wait_until_tuesday(9)
    burst = utility.published(tuesday_job("Burst", ["V5"], 8, 12))
    wait_until_tuesday(12)
    expect publish_draft(utility.sam, late, seen) fails e
      and e.message.contains("has already passed")
    expect utility.call_off(burst) fails e and e.message.contains("has already passed")
  })
}

test "a published job's pipe can't be removed until the job is cancelled or over" {
  play(() => {
    utility = Utility()
    id = utility.published(tuesday_job("Leak", ["V4"], 8, 12))
    wait_until_tuesday(11)
    expect remove_pipe_tagged(utility.pam, "V4") fails e
      and e.message == "V4 is needed for the job “Leak”."
    if each(true, false) { utility.call_off(id) } else { wait_until_tuesday(12) }
    remove_pipe_tagged(utility.pam, "V4")
  })
}

test "an expired draft that has lost its valve can't be published when the clock is set back" {
  play(() => {
    utility = Utility()
    id = utility.drafted(tuesday_job("Leak", ["V4"], 8, 12))
    seen = preview_draft(utility.sam, id)
    wait_until_tuesday(12)
    remove_pipe_tagged(utility.pam, "V4")
    move_clock(-2h)
    expect publish_draft(utility.sam, id, seen) fails e
      and e.message == "V4 isn't in the network any more. Ask a planner to edit the job."
  })
}

test "only a supervisor previews, publishes or cancels" {
  play(() => {
    utility = Utility()
    id = utility.drafted(tuesday_job("Leak", ["V5"], 8, 12))
    seen = preview_draft(utility.sam, id)
    cancelling = Server.publishing.cancel(
      id,
      Seen.of(Standing { plan: seen.plan, is_published: false }),
      "No.",
    )
    for other in [copy utility.pam, joined("rita")] {
      expect preview_draft(other, id) fails e and e.kind is :forbidden
      expect publish_draft(other, id, seen) fails e and e.kind is :forbidden
      expect other.send(cancelling) fails e and e.kind is :forbidden
    }
  })
}
