// What the server tells a planner before a change to the network alters the board, and what it
// takes as their confirmation.
import calls { Seen }
import tasks
import server/scenarios { TestClient, anonymous, wait }
import ../share/alteration { Alteration, losses_first }
import ../share/place { PlaceDetails, Spot }
import ./board
import ./confirmation { Confirmation }
import ./helpers/accounts { joined, signed_in }
import ./helpers/days { clock_times, tuesday_job, wait_until_tuesday }
import ./helpers/job_calls { preview_draft }
import ./helpers/mails { mails_after }
import ./helpers/network_calls { confirm_change, send_change, warning_of }
import ./helpers/sample_town {
  aloe, biko, fynbos, hydrant, job_id, leak, meul, plaatje, publish_titled, river, town_followed,
  town_with, v17, v5,
}
import ./helpers/utility { Utility }
import ./helpers/village
import ./main { play }
import ./network { Change, Feed, Subject, Warning }
import ./publishing

with scenarios

const add_x1 = Change.add_pipe(aloe, fynbos, "X1")
const erica_way = PlaceDetails { name: "Erica Way", suburb: "Protea Heights" }
const fynbos_close = PlaceDetails { name: "Fynbos Close", suburb: "Protea Heights" }

fn listed(town: Utility, change: Change) -> List<Text> {
  losses_first(warning_of(town.pam, change).streets).map(street => {
    after = if street.leaves_board { "off the board" } else { clock_times(street.after) }
    "{street.name}, {street.suburb}: {clock_times(street.before)} > {after}"
  })
}

test "a planner is warned of a pipe that takes a shutoff down, and looking saves nothing" {
  play(() => {
    town = town_with([hydrant])
    shown = anonymous().send(Server.board.streets())
    expect listed(town, add_x1) == ["Fynbos Close, Protea Heights: 09:00-13:00 > none"]
    expect town.pam.send(Server.network.mains()).network.pipes.size == 20
    expect anonymous().send(Server.board.streets()) == shown

    expect town.sam.send(Server.network.warning(add_x1)) fails e and e.kind is :forbidden
    expect joined("rita").send(Server.network.warning(add_x1)) fails e and e.kind is :forbidden
  })
}

test "a street that's made a reservoir leaves the board, and spares those that it would feed" {
  play(() => {
    reservoir = PlaceDetails { name: "Biko Street", suburb: "Masakhane", kind: :reservoir }
    expect listed(town_with([river, leak]), :edit_place(biko, reservoir)) == [
      "Biko Street, Masakhane: 12:00-16:00 > off the board",
      "Hospital Road, Central: 12:00-16:00 > none",
      "Makeba Crescent, Masakhane: 12:00-16:00 > none",
      "Meul Street, Central: 12:00-16:00 > none",
      "Plaatje Road, Masakhane: 12:00-16:00 > none",
      "Tambo Avenue, Masakhane: 12:00-16:00 > none",
    ]
  })
}

test "a warning lists periods that are gained or lengthened" {
  play(() => {
    town = town_with([river])
    expect listed(town, :remove_pipe(v17))
      == ["Hospital Road, Central: none > 08:00-16:00", "Meul Street, Central: none > 08:00-16:00"]

    publish_titled(town, leak)
    expect listed(town, :remove_pipe(v17)) == [
      "Biko Street, Masakhane: 12:00-16:00 > 12:00-18:00",
      "Hospital Road, Central: 12:00-16:00 > 08:00-16:00",
      "Makeba Crescent, Masakhane: 12:00-16:00 > 12:00-18:00",
      "Meul Street, Central: 12:00-16:00 > 08:00-16:00",
      "Plaatje Road, Masakhane: 12:00-16:00 > 12:00-18:00",
      "Tambo Avenue, Masakhane: 12:00-16:00 > 12:00-18:00",
    ]
  })
}

test "a warning lists a street that joins or leaves the board with a shutoff to come" {
  play(() => {
    town = town_with([hydrant])
    expect listed(town, :add_place(erica_way, Feed { from: fynbos, valve: "X1" }))
      == ["Erica Way, Protea Heights: none > 09:00-13:00"]

    expect listed(town, :edit_place(fynbos, PlaceDetails { ..fynbos_close, kind: :junction }))
      == ["Fynbos Close, Protea Heights: 09:00-13:00 > off the board"]
  })
}

test "a change that's refused gets no warning" {
  play(() => {
    town = town_with([hydrant])
    needed = "V5 is needed for the job “{hydrant}”."
    expect warning_of(town.pam, :remove_pipe(v5)) fails e and e.message == needed
    expect send_change(town.pam, :remove_pipe(v5), none) fails e and e.message == needed
  })
}

// ## Confirming

// A warning that the server never gave, with a confirmation to match.
fn made_up(change: Change, at: Moment, streets: List<Alteration>) -> Warning {
  Warning { streets, confirmation: Confirmation(Subject { change }, streets, at) }
}

fn expect_held(planner: TestClient, change: Change, confirmed: Warning?) {
  (mains, shown) = (planner.send(Server.network.mains()), anonymous().send(Server.board.streets()))
  expect send_change(planner, change, confirmed) fails e and e.code == "unconfirmed"
  expect planner.send(Server.network.mains()) == mains
  expect anonymous().send(Server.board.streets()) == shown
}

test "a request without the true list saves nothing and mails nobody, even from an admin" {
  play(() => {
    town = town_followed([hydrant], [fynbos])
    planner = if each(true, false) { signed_in("admin") } else { copy town.pam }
    seen = warning_of(planner, add_x1)
    at = seen.confirmation.at
    expect mails_after(() => {
      expect_held(planner, add_x1, none)
      expect_held(planner, add_x1, made_up(add_x1, at, []))
      expect_held(planner, add_x1, made_up(add_x1, at + 100h, []))
      expect_held(planner, add_x1, made_up(add_x1, at, seen.streets + seen.streets))
    }) == []

    expect mails_after(() => send_change(planner, add_x1, seen)).size == 1
    expect town.has_valve("X1")
    expect anonymous().send(Server.board.street(fynbos)).outages.is_empty()
  })
}

test "a confirmation is no good for another change that has the same list" {
  play(() => {
    pam = town_with([hydrant]).pam
    other = each(Change.add_pipe(aloe, fynbos, "X2"), Change.add_pipe(meul, fynbos, "X1"))
    expect warning_of(pam, other).streets == warning_of(pam, add_x1).streets
    expect_held(pam, other, warning_of(pam, add_x1))
  })
}

test "a change that alters no coming dry period is saved at once" {
  play(() => {
    pam = town_with([hydrant]).pam
    send_change(
      pam,
      :edit_place(fynbos, PlaceDetails { ..fynbos_close, name: "Fynbos Lane" }),
      none,
    )
    pam.send(Server.network.move_place(fynbos, Spot { column: 4, row: -1 }))
    send_change(pam, :add_pipe(meul, plaatje, "X1"), none)
    send_change(pam, :add_place(erica_way, Feed { from: aloe, valve: "X2" }), none)
    send_change(pam, :remove_place(meul), none)
    expect pam.send(Server.network.mains()).name_of(fynbos) == "Fynbos Lane, Protea Heights"
  })
}

test "a draft holds up no change" {
  play(() => {
    town = town_with([])
    send_change(town.pam, add_x1, none)
    expect town.has_valve("X1")
  })
}

test "a street with a shutoff to come only joins or leaves the board once that's confirmed" {
  play(() => {
    pam = town_followed([hydrant], [fynbos]).pam

    // The new street's id is the next after the sample's, so the try that was held used none up.
    changes: List<Change> = [
      :add_place(erica_way, Feed { from: fynbos, valve: "X1" }),
      :remove_place(19),
      :edit_place(fynbos, PlaceDetails { ..fynbos_close, kind: :junction }),
    ]
    for change in changes {
      expect_held(pam, change, none)
      expect mails_after(() => confirm_change(pam, change)) == []
    }

    expect anonymous().send(Server.board.streets()).size == 13
  })
}

test "a list that a job or another change has altered has to be confirmed afresh" {
  play(() => {
    town = town_with([river])
    seen = warning_of(town.pam, :remove_pipe(v17))
    if each(true, false) {
      publish_titled(town, leak)
    } else {
      send_change(town.pam, :add_place(erica_way, Feed { from: meul, valve: "X1" }), none)
    }

    expect_held(town.pam, :remove_pipe(v17), seen)
    confirm_change(town.pam, :remove_pipe(v17))
    expect not town.has_valve("V17")
  })
}

test "a change is saved if its list is now empty, or has outlasted other changes" {
  play(() => {
    town = town_with([hydrant])
    change = Change.add_place(erica_way, Feed { from: fynbos, valve: "X1" })
    seen = warning_of(town.pam, change)
    if each(true, false) {
      town.call_off(job_id(town, hydrant))
    } else {
      publish_titled(town, leak)
      village.add_street(town.pam, "Gazania Road", Feed { from: aloe, valve: "X2" })
    }

    send_change(town.pam, change, seen)
    expect town.has_valve("X1")
  })
}

test "the clock can move into a listed period, within it or past it without another look" {
  play(() => {
    town = town_with([hydrant])
    _ = town.published(tuesday_job("Meter", ["V5"], 16, 18))
    (warned, confirmed) = each((10, 10), (8, 10), (10, 14))
    wait_until_tuesday(warned)
    seen = warning_of(town.pam, add_x1)
    wait(1h * (confirmed - warned) + 5m)
    expect_held(town.pam, add_x1, none)
    send_change(town.pam, add_x1, seen)
    expect town.has_valve("X1")
  })
}

test "of a removal and a job that alter each other's lists at once, one needs another look" {
  set_time_limit(2m)
  play(() => {
    simulate(only: [], () => {
      town = town_with([river])
      (id, seen) = (job_id(town, leak), warning_of(town.pam, :remove_pipe(v17)))
      preview = preview_draft(town.sam, id)
      replies = tasks.map_index(2, i => if i == 0 {
        town.pam.post_call(Server.network.remove_pipe(Seen.of(v17), seen.confirmation))
      } else {
        town.sam.post_call(Server.publishing.publish(id, Seen.of(preview)))
      })

      expect replies.count(reply => reply.status() == 200) == 1
      expect town.has_valve("V17") == (replies[1].status() == 200)
    })
  })
}
