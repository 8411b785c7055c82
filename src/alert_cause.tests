import calls
import server/scenarios { kill, set_peer, start, wait }
import ../share/forecast { shut }
import ../share/place { PlaceDetails }
import ../share/plan { Plan }
import ./board
import ./helpers/days { wait_until_wednesday, wednesday_job }
import ./helpers/job_calls { amend, plan_of, preview_revision, revise }
import ./helpers/mails { mails_after }
import ./helpers/network_calls { confirm_change }
import ./helpers/sample_town {
  biko, fynbos, hydrant, job_id, leak, publish_titled, river, sisulu, town_followed,
}
import ./job { Stamp }
import ./main { play }

with scenarios

const about_fynbos = "Water shutoffs have changed for Fynbos Close, Protea Heights"

test "a follower hears of an amendment once, when it's published, and reads its reason" {
  play(() => {
    town = town_followed([hydrant], [fynbos])
    id = job_id(town, hydrant)
    expect mails_after(() => {
      amend(town.pam, id, wednesday_job(hydrant, ["V5"], 9, 13))
      _ = preview_revision(town.sam, id, :amend)
    }) == []

    expect mails_after(() => revise(town.sam, id, :amend)) == [
      [
        about_fynbos,
        "Fynbos Close, Protea Heights will be without water at these times:",
        "Wed 3 Mar, 09:00 to 13:00",
        "- {hydrant} (J1001)",
        "The job “{hydrant}” (J1001) has been changed. Reason: The parts are late",
      ],
    ]

    // The next alert has another cause, so it doesn't give that reason again.
    expect mails_after(() => confirm_change(town.pam, :add_pipe(biko, fynbos, "X1")))
      == [[about_fynbos, "No shutoffs are planned for Fynbos Close, Protea Heights any more."]]
  })
}

test "a cancellation's mail has its reason, and nothing of the amendment that was waiting" {
  play(() => {
    town = town_followed([hydrant], [fynbos])
    id = job_id(town, hydrant)
    amend(town.pam, id, wednesday_job("Secret", ["V5"], 9, 13))
    plan = plan_of(town.sam, id)
    expect mails_after(() => town.call_off(id, reason: "No longer needed")) == [
      [
        about_fynbos,
        "No shutoffs are planned for Fynbos Close, Protea Heights any more.",
        "The job “{hydrant}” (J1001) has been called off. Reason: No longer needed",
      ],
    ]
    expect town.sam.send(Server.board.called_off()).map(it => it.period) == [plan.closure.period]
  })
}

test "an early finish mails only the followers of the streets that it gives water" {
  play(() => {
    town = town_followed([river, leak], [biko, sisulu])
    wait_until_wednesday(14)
    expect mails_after(() => revise(town.sam, job_id(town, river), :finish)) == [
      [
        "Water shutoffs have changed for Biko Street, Masakhane",
        "No shutoffs are planned for Biko Street, Masakhane any more.",
        "The job “{river}” (J1001) has finished early.",
      ],
    ]
  })
}

test "a change of wording alone mails nobody" {
  play(() => {
    town = town_followed([leak], [sisulu])
    id = job_id(town, leak)
    amend(town.pam, id, wednesday_job("Burst", ["V14", "V15"], 12, 18))
    expect mails_after(() => revise(town.sam, id, :amend)) == []
  })
}

test "alerts that are held up each keep their own cause, through a restart" {
  play(() => {
    town = town_followed([hydrant], [fynbos])
    id = job_id(town, hydrant)
    set_peer("smtp", :down)
    for (end, reason) in [(13, "Rain"), (14, "Snow")] {
      amend(town.pam, id, wednesday_job(hydrant, ["V5"], 9, end), reason: reason)
      revise(town.sam, id, :amend)
    }

    amend(town.pam, id, wednesday_job("Secret", ["V5"], 9, 15), reason: "Secret")
    kill()
    mails = mails_after(() => {
      set_peer("smtp", :ok)
      start([])
      wait(30m)
    })

    expect mails.map(mail => mail[2..].join(" ")).sorted() == ["Rain", "Snow"].map(reason => {
      "Wed 3 Mar, 09:00 to 14:00 - {hydrant} (J1001) "
        + "The job “{hydrant}” (J1001) has been changed. Reason: {reason}"
    })
  })
}

test "a street is named in the subject, whatever characters its name has" {
  play(() => {
    town = town_followed([], [fynbos])
    details = PlaceDetails { name: "Fynbos\r\nBcc: x\u{7f}y", suburb: "Môre\tster" }
    confirm_change(town.pam, :edit_place(fynbos, details))
    expect mails_after(() => publish_titled(town, hydrant)).map(mail => mail[0])
      == ["Water shutoffs have changed for Fynbos Bcc: x y, Môre ster"]
  })
}

test "an old alert that fits two jobs is given neither's reference" {
  stamp = Stamp { by: "sam", at: Moment.epoch() + 9h }
  plan = Plan { title: "Leak", advice: "", closure: shut(["V1"], 8, 12) }
  var db = State {}
  cause = Cause { title: "Leak", event: :finished }
  for (id, name) in [("one", "“Leak” (J1001)"), ("other", "“Leak”")] {
    db.notices.insert(id, Job { plan, drafted: stamp }.finished_by(stamp))
    db.give_reference(id)
    expect cause.with_reference(db, stamp.at).sentence() == "The job {name} has finished early."
  }
}
