import calls { Edit }
import tasks
import time { Date }
import server/scenarios { anonymous, move_clock, wait }
import ../share/alteration { losses_first }
import ../share/forecast { shut }
import ../share/plan { PlanForm }
import ../share/sast
import ../share/supply { Pipe }
import ./amending { AmendmentForm }
import ./board
import ./helpers/accounts { invited, joined, signed_in }
import ./helpers/days {
  clock_times, tuesday_job, wait_until_tuesday, wait_until_wednesday, wednesday_job,
}
import ./helpers/job_calls {
  amend, confirm_revision, discard_amendment, plan_of, preview_revision, revise, waiting_for,
}
import ./helpers/network_calls { confirm_change, remove_pipe_tagged }
import ./helpers/sample_town {
  aloe, biko, fynbos, hydrant, job_id, leak, publish_titled, river, sisulu, town_with,
}
import ./helpers/utility { Utility }
import ./helpers/village
import ./jobs
import ./main { play }

with scenarios

fn listed(seen: RevisionPreview) -> List<Text> {
  losses_first(seen.shown.streets)
    .map(it => "{it.name}: {clock_times(it.before)} > {clock_times(it.after)}")
}

fn the_six(change: Str) -> List<Text> {
  [
    "Biko Street", "Hospital Road", "Makeba Crescent", "Meul Street", "Plaatje Road",
    "Tambo Avenue",
  ].map(name => "{name}: {change}")
}

fn dry_times(street: Int) -> Text {
  clock_times(anonymous().send(Server.board.street(street)).street.dry)
}

const not_previewed = "You haven't previewed this since it was last edited. Take another look."
const list_changed = "What this would alter has changed since you previewed it. Take another look."

test "a job that's postponed stays the same job, and isn't called off" {
  play(() => {
    town = town_with([hydrant])
    (id, typed) = (job_id(town, hydrant), wednesday_job(hydrant, ["V5"], 9, 13))
    amend(town.pam, id, typed)
    seen = preview_revision(town.sam, id, :amend)
    [street] = seen.shown.streets else panic("one street should be listed")
    expect street.name == "Fynbos Close"
    expect (street.before + street.after).map(it => sast.period_text(it, Clock.now()))
      == ["Tue 2 Mar, 09:00 to 13:00", "Wed 3 Mar, 09:00 to 13:00"]
    expect anonymous().send(Server.board.street(fynbos)).street.dry == street.before

    confirm_revision(town.sam, id, seen)
    expect anonymous().send(Server.board.street(fynbos)).street.dry == street.after
    expect plan_of(town.sam, id).as_form() == typed and town.sam.send(Server.jobs.list()).size == 4
    expect anonymous().send(Server.board.called_off()).is_empty()
    expect confirm_revision(town.sam, id, seen) fails e
      and e.message == "That job has no amendment waiting."
  })
}

test "the new plan counts in place of the old, together with the other published jobs" {
  play(() => {
    town = town_with([river, leak])
    id = job_id(town, river)
    amend(town.pam, id, wednesday_job(river, ["V12"], 6, 12))
    expect listed(preview_revision(town.sam, id, :amend)) == the_six("12:00-16:00 > none")
    revise(signed_in("admin"), id, :amend)
    expect dry_times(sisulu) == "12:00-18:00"
  })
}

test "another job, or an edit of the reason, needs another look from the same supervisor" {
  play(() => {
    (town, (sue, _)) = (town_with([river]), invited("sue", :supervisor))
    (id, typed) = (job_id(town, river), wednesday_job(river, ["V12"], 8, 20))
    amend(town.pam, id, typed)
    first = preview_revision(town.sam, id, :amend)
    expect listed(first) == [] and listed(preview_revision(sue, id, :amend)) == []
    publish_titled(town, leak)
    expect confirm_revision(town.sam, id, first) fails e and e.message == list_changed

    second = preview_revision(town.sam, id, :amend)
    expect listed(second) == the_six("12:00-16:00 > 12:00-18:00")
    expect confirm_revision(sue, id, second) fails e and e.message == list_changed
    amend(town.pam, id, typed, reason: "The river is high")
    expect confirm_revision(town.sam, id, second) fails e and e.message == not_previewed

    third = preview_revision(town.sam, id, :amend)
    expect confirm_revision(town.sam, id, second) fails e and e.message == list_changed
    expect confirm_revision(sue, id, third) fails e and e.message == not_previewed
    amend(town.pam, id, typed, reason: "The river is high")  // This changes nothing.
    confirm_revision(town.sam, id, third)
  })
}

test "an amendment that's changed back, or drafted again, still needs another look" {
  play(() => {
    town = town_with([hydrant])
    (id, typed) = (job_id(town, hydrant), wednesday_job(hydrant, ["V5"], 9, 13))
    amend(town.pam, id, typed)
    seen = preview_revision(town.sam, id, :amend)
    if each(true, false) {
      amend(town.pam, id, typed, reason: "Rain")
    } else {
      discard_amendment(town.pam, id)
    }

    amend(town.pam, id, typed)
    expect confirm_revision(town.sam, id, seen) fails e and e.message == not_previewed
  })
}

test "a list that the network has emptied needs another look, and one that it leaves doesn't" {
  play(() => {
    town = town_with([hydrant])
    id = job_id(town, hydrant)
    amend(town.pam, id, wednesday_job(hydrant, ["V5"], 9, 13))
    seen = preview_revision(town.sam, id, :amend)
    confirm_change(town.pam, :add_pipe(aloe, fynbos, "X1"))
    expect confirm_revision(town.sam, id, seen) fails e and e.message == list_changed
    confirm_change(town.pam, :remove_pipe(Pipe { valve: "X1", from: aloe, to: fynbos }))
    publish_titled(town, leak)
    confirm_revision(town.sam, id, seen)
  })
}

test "the clock alone never forces another look, but a confirmation can't skip the time before it" {
  play(() => {
    utility = Utility()
    id = utility.published(tuesday_job("Leak", ["V5"], 8, 18))
    amend(utility.pam, id, tuesday_job("Leak", ["V5"], 12, 18))
    (looked, confirmed) = each((7, 9), (9, 10), (9, 13), (7, 6))
    wait_until_tuesday(looked)
    seen = preview_revision(utility.sam, id, :amend)
    move_clock(1h * (confirmed - looked))
    confirm_revision(utility.sam, id, seen)

    amend(utility.pam, id, tuesday_job("Leak", ["V5"], 14, 18))
    move_clock(1h * (15 - confirmed))
    empty = preview_revision(utility.sam, id, :amend)
    move_clock(-2h)
    expect confirm_revision(utility.sam, id, empty) fails e and e.message == list_changed
  })
}

test "both plans hold their valves, until the amendment frees the old ones" {
  play(() => {
    town = town_with([leak])
    id = job_id(town, leak)
    blank = town.pam.send(Server.amending.to_edit(id))
    typed = PlanForm { ..blank.plan, valves: ["V14", "V16", "V18"] }
    amend(town.pam, id, typed)
    for valve in ["V15", "V18"] {
      expect remove_pipe_tagged(town.pam, valve) fails e and e.message.contains("{valve} is needed")
    }

    second = Edit.of(blank, AmendmentForm {
      plan: PlanForm { ..blank.plan, title: "Burst" },
      reason: "Rain",
    })

    expect town.pam.send(Server.amending.save(id, second)) fails e and e.code == "changed_elsewhere"
    expect listed(preview_revision(town.sam, id, :amend)) == ["Tambo Avenue: none > 12:00-18:00"]
    revise(town.sam, id, :amend)

    // It would now put the old valves back, though its planner didn't mean to.
    expect town.pam.send(Server.amending.save(id, second)) fails e and e.code == "changed_elsewhere"
    remove_pipe_tagged(town.pam, "V15")
  })
}

test "a job that has run for eight days can be lengthened, until it ends" {
  play(() => {
    town = town_with([])
    typed = PlanForm {
      ..tuesday_job("Main", ["V5"], 8, 9),
      end_date: Date { year: 2027, month: 3, day: 10 },
    }

    id = town.published(typed)
    wait_until_tuesday(8)
    wait(192h)
    (pam, sam) = (signed_in("pam"), signed_in("sam"))
    amend(pam, id, PlanForm { ..typed, end_time: tuesday_job("Main", [], 8, 12).end_time })
    seen = preview_revision(sam, id, :amend)
    if each(true, false) {
      confirm_revision(sam, id, seen)
      dry = anonymous().send(Server.board.street(fynbos)).street.dry
      expect dry.map(it => it.end - anonymous().send(Server.board.minute())) == [4h]
    } else {
      wait(1h)
      expect confirm_revision(sam, id, seen) fails e and e.message == "That job is already over."
      expect waiting_for(sam, id) is none
    }
  })
}

test "an amendment can't be published after its own end, a cancellation or the loss of a valve" {
  play(() => {
    utility = Utility()
    id = utility.published(tuesday_job("Leak", ["V5"], 8, 12))
    amend(utility.pam, id, tuesday_job("Leak", ["V4"], 8, 10))
    seen = preview_revision(utility.sam, id, :amend)
    refusal = match each(0..3) {
      0 => {
        wait_until_tuesday(10)
        "That amendment's period has already passed. Ask a planner for new dates."
      }
      1 => {
        utility.call_off(id)
        "That job has already been cancelled."
      }
      else => {
        wait_until_tuesday(12)
        remove_pipe_tagged(utility.pam, "V4")
        move_clock(-3h)
        "V4 isn't in the network any more. Ask a planner to edit the amendment."
      }
    }

    expect confirm_revision(utility.sam, id, seen) fails e and e.message == refusal
    expect preview_revision(utility.sam, id, :amend) fails e and e.message == refusal
  })
}

test "when an edit races the publishing of an amendment, just one of them wins" {
  play(() => {
    simulate(only: [], () => {
      utility = Utility()
      id = utility.published(tuesday_job("Leak", ["V5"], 8, 12))
      amend(utility.pam, id, tuesday_job("Leak", ["V5"], 8, 14))
      (was, seen) =
        (utility.pam.send(Server.amending.to_edit(id)), preview_revision(utility.sam, id, :amend))
      editing = Edit.of(was, AmendmentForm { ..was, reason: "Rain" })
      replies = tasks.map_index(2, i => if i == 0 {
        utility.sam.post_call(Server.revising.confirm(id, :amend, seen.confirmation))
      } else {
        utility.pam.post_call(Server.amending.save(id, editing))
      })

      expect replies.count(reply => reply.status() == 200) == 1
      expect dry_times(village.daisy)
        == if replies[0].status() == 200 { "08:00-14:00" } else { "08:00-12:00" }
    })
  })
}

test "only a supervisor previews or publishes an amendment" {
  play(() => {
    utility = Utility()
    id = utility.published(tuesday_job("Leak", ["V5"], 8, 12))
    amend(utility.pam, id, tuesday_job("Leak", ["V5"], 8, 14))
    seen = preview_revision(utility.sam, id, :amend)
    for other in [copy utility.pam, joined("rita")] {
      expect preview_revision(other, id, :amend) fails e and e.kind is :forbidden
      expect other.send(Server.revising.preview(id, :amend)) fails e and e.kind is :forbidden
      expect confirm_revision(other, id, seen) fails e and e.kind is :forbidden
    }
  })
}

test "a digest is as the last release made it, so a preview that's open outlasts a deploy" {
  plan = Plan { title: "Leak", advice: "", closure: shut(["V5"], 8, 14) }
  amending = Shown { published: plan, amendment: Proposal { plan, reason: "Rain" }, streets: [] }
  expect [amending, Shown { ..amending, amendment: none }].map(
    shown => digest_of(shown.subject("sam", "leak"), shown.streets, Moment.epoch())
  )
    == [
      "56c486e0a8979c06e53c4e76c37e33dd6304665cda41d4173cef6b69a0ff4624",
      "c4907a65568fb68fb061befdf713940d1b3bd27f698980c7f7f6cb385a10c010",
    ]
}

// ## Finishing early

test "a job that's finished early gives back just the water that no other job holds" {
  play(() => {
    town = town_with([river, leak])
    id = job_id(town, river)
    wait_until_wednesday(7)
    expect preview_revision(town.sam, id, :finish) fails e and e.message.contains("hasn't begun")
    wait(7h)
    expect preview_revision(town.pam, id, :finish) fails e and e.kind is :forbidden
    seen = preview_revision(town.sam, id, :finish)
    expect listed(seen) == the_six("14:00-16:00 > none")
    expect confirm_revision(town.pam, id, seen) fails e and e.kind is :forbidden
    expect confirm_revision(invited("sue", :supervisor).0, id, seen) fails e
      and e.message == not_previewed

    wait(5m + 20s)
    confirm_revision(town.sam, id, seen)
    job = town.sam.send(Server.jobs.one(id))
    expect job.status is :finished and clock_times([job.plan.closure.period]) == "08:00-14:05"
    expect anonymous().send(Server.board.called_off()).is_empty()
    dry = anonymous().send(Server.board.streets()).filter(street => not street.dry.is_empty())
    expect dry.map(street => "{street.name} {clock_times(street.dry)}")
      == ["Sisulu Street 12:00-18:00"]
  })
}

test "a job can be finished in its first minute, and that can't be undone, even by the clock" {
  play(() => {
    (utility, typed) = (Utility(), tuesday_job("Leak", ["V5"], 8, 12))
    id = utility.published(typed)
    amend(utility.pam, id, tuesday_job("Leak", ["V4"], 8, 14))
    amendment = preview_revision(utility.sam, id, :amend)
    wait_until_tuesday(8)
    revise(utility.sam, id, :finish)
    expect dry_times(village.daisy) == "none"
    remove_pipe_tagged(utility.pam, "V4")

    move_clock(each(0s, -1h))
    expect utility.sam.send(Server.jobs.one(id)).status is :finished
    over = "That job is already over."
    expect confirm_revision(utility.sam, id, amendment) fails e and e.message == over
    expect amend(utility.pam, id, typed) fails e and e.message == over
    expect preview_revision(utility.sam, id, :finish) fails e and e.message == over
    expect utility.call_off(id) fails e and e.message.contains("has already passed")
  })
}

test "finishing needs another look once another job or an amendment has altered what was shown" {
  play(() => {
    town = town_with([river])
    id = job_id(town, river)
    wait_until_wednesday(14)
    seen = preview_revision(town.sam, id, :finish)
    amend(town.pam, id, wednesday_job("Bridge", ["V12"], 8, 16))
    match each(0..3) {
      0 => {
        publish_titled(town, leak)
        expect confirm_revision(town.sam, id, seen) fails e and e.message == list_changed
      }
      1 => {
        revise(town.sam, id, :amend)
        expect confirm_revision(town.sam, id, seen) fails e and e.message == not_previewed
      }
      else => return confirm_revision(town.sam, id, seen)
    }

    revise(town.sam, id, :finish)
    expect dry_times(biko) == "none"
  })
}
