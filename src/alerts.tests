import calls { Edit }
import server/scenarios { PeerResponse, checkpoint, kill, set_peer, start, wait }
import ../share/place { PlaceDetails }
import ../share/plan { PlanForm }
import ./following
import ./helpers/accounts { invited, joined, signed_in }
import ./helpers/days { tuesday_job, wait_until_tuesday }
import ./helpers/job_calls { preview_draft }
import ./helpers/mails { sole_body_after }
import ./helpers/network_calls { confirm_change }
import ./helpers/utility { Utility }
import ./helpers/village { church, dam }
import ./main { play }
import ./network { Feed }
import ./people

with scenarios

// Rita follows Church Street.
fn utility_with_follower() -> Utility {
  utility = Utility()
  joined("rita").send(Server.following.set(church, true))
  utility
}

test "a follower is mailed when an overlap dries their street, and when that's called off" {
  play(() => {
    utility = utility_with_follower()
    leak =
      utility.published(PlanForm { ..tuesday_job("Leak", ["V3"], 8, 14), advice: "Fill a bucket." })
    expect sole_body_after(() => _ = utility.published(tuesday_job("Hydrant", ["V4"], 11, 16))) == [
      "Church Street will be without water at these times:",
      "Tue 2 Mar, 11:00 to 14:00",
      "- Leak (J1001): Fill a bucket.",
      "- Hydrant (J1002)",
      "For the latest times, or to stop following it:",
      "https://app.example/streets/4",
    ]
    expect sole_body_after(() => utility.call_off(leak))[0]
      == "No shutoffs are planned for Church Street any more."
  })
}

test "nobody is mailed about a draft, or a job that leaves their street's periods as they were" {
  play(() => {
    utility = utility_with_follower()
    expect sole_body_after(() => {
      draft = utility.drafted(tuesday_job("Leak", ["V3", "V4"], 8, 14))
      _ = preview_draft(utility.sam, draft)
      _ = utility.published(tuesday_job("Tap", ["V5"], 8, 14))
      utility.call_off(draft, is_published: false)
    }) == []
  })
}

test "a new pipe that saves a street is news too, unless the resident has stopped following it" {
  play(() => {
    (utility, is_following) = (utility_with_follower(), each(true, false))
    _ = sole_body_after(() => _ = utility.published(tuesday_job("Leak", ["V3", "V4"], 8, 14)))
    signed_in("rita").send(Server.following.set(church, is_following))
    lines = sole_body_after(() => confirm_change(utility.pam, :add_pipe(dam, church, "V6")))
    expect lines.has("No shutoffs are planned for Church Street any more.") == is_following
  })
}

test "a job that only changes what's already past isn't news" {
  play(() => {
    utility = utility_with_follower()
    _ = utility.published(tuesday_job("Leak", ["V3", "V4"], 8, 14))
    wait_until_tuesday(10)
    expect sole_body_after(() => _ = utility.published(tuesday_job("Burst", ["V1", "V2"], 6, 12)))
      == []
  })
}

test "an account that has been disabled gets no mail" {
  play(() => {
    (utility, (rita, id)) = (Utility(), invited("rita"))
    rita.send(Server.following.set(church, true))
    signed_in("admin").send(Server.people.set_disabled(id, true))
    expect sole_body_after(() => _ = utility.published(tuesday_job("Leak", ["V3", "V4"], 8, 14)))
      == []
  })
}

test "a follower is told when their street comes back on the board with a shutoff" {
  play(() => {
    utility = utility_with_follower()
    street = PlaceDetails { name: "Church Street" }
    junction = PlaceDetails { ..street, kind: :junction }
    expect sole_body_after(() => {
      _ = utility.pam.send(Server.network.edit_place(church, Edit.of(street, junction)))
      _ = utility.published(tuesday_job("Leak", ["V3", "V4"], 8, 14))
    }) == []

    lines = sole_body_after(() => confirm_change(utility.pam, :edit_place(church, street)))
    expect signed_in("rita").send(Server.following.mine()) == [church]
    expect lines.has("Tue 2 Mar, 08:00 to 14:00")
  })
}

test "each follower gets one mail, which has all of the periods that are left" {
  play(() => {
    utility = utility_with_follower()
    joined("bo").send(Server.following.set(church, true))
    joined("cy").send(Server.following.set(village.aloe, true))
    _ = utility.published(tuesday_job("Over", ["V3", "V4"], 5, 7))
    _ = utility.published(tuesday_job("Leak", ["V3", "V4"], 8, 14))
    wait_until_tuesday(10)

    since = checkpoint()
    lines = sole_body_after(() => _ = utility.published(tuesday_job("Meter", ["V3", "V4"], 16, 18)))
    expect lines[1..5]
      == ["Now, until 14:00", "- Leak (J1002)", "Tue 2 Mar, 16:00 to 18:00", "- Meter (J1003)"]
    expect since.outgoing_calls("MAIL bo@example.com").size == 1
    expect since.outgoing_calls("MAIL cy@example.com").is_empty()
  })
}

test "someone who follows two streets of one name is told which has lost its shutoff" {
  play(() => {
    utility = utility_with_follower()
    namesake = PlaceDetails { name: "Church Street", suburb: "Hillside" }
    id = utility.pam.send(Server.network.add_place(namesake, Feed { from: dam, valve: "V6" }))
    signed_in("rita").send(Server.following.set(id, true))
    _ = utility.published(tuesday_job("Leak", ["V3", "V4"], 8, 14))
    tap = utility.published(tuesday_job("Tap", ["V6"], 8, 14))
    wait(1m)
    expect sole_body_after(() => utility.call_off(tap))[0]
      == "No shutoffs are planned for Church Street, Hillside any more."
  })
}

test "an alert that meets the relay's sending limit is sent once that's lifted" {
  play(() => {
    utility = utility_with_follower()
    set_peer("smtp", :status(550))
    _ = utility.published(tuesday_job("Leak", ["V3", "V4"], 8, 14))
    wait(1h)
    lines = sole_body_after(() => {
      set_peer("smtp", :ok)
      wait(30m)
    })

    expect lines.has("Tue 2 Mar, 08:00 to 14:00")
  })
}

const relay_faults: List<PeerResponse> = [
  :down, :drop, :stall, :status(421), :status(451), :status(552), :status(553), :status(554),
]

test "however the relay fails, the alert arrives once it's mended, even after a restart" {
  set_time_limit(2m)
  play(() => {
    utility = utility_with_follower()
    set_peer("smtp", relay_faults[each(0..relay_faults.size)])
    _ = utility.published(tuesday_job("Leak", ["V3", "V4"], 8, 14))
    wait(20m)
    kill()
    lines = sole_body_after(() => {
      set_peer("smtp", :ok)
      start([])
      wait(30m)
    })

    expect lines.has("Tue 2 Mar, 08:00 to 14:00")
  })
}

test "an address that's always refused is tried for three days, and then left alone" {
  set_time_limit(2m)
  play(() => {
    (utility, since) = (utility_with_follower(), checkpoint())
    set_peer("smtp", :status(550))
    _ = utility.published(tuesday_job("Leak", ["V3", "V4"], 8, 14))
    wait(71h)
    expect not since.was_logged("gave up")
    wait(2h)
    expect since.was_logged("gave up")
    expect not since.was_logged("rita@")
  })
}
