import tasks
import server/scenarios { anonymous, kill, start }
import ../share/forecast { hours }
import ./board
import ./helpers/accounts { invited, joined }
import ./helpers/network_calls { removal_of, remove_pipe_tagged }
import ./helpers/village { add_street, aloe, baobab, church, daisy, dam, planner_with_village }
import ./main { play }

with scenarios

test "the network outlasts a restart, and visitors see only its streets" {
  play(() => {
    pam = planner_with_village()
    kill()
    start([])
    expect pam.send(Server.network.mains()).pipes_at(church).map(it => it.valve)
      == ["V3", "V4", "V5"]
    expect anonymous().send(Server.board.streets()).map(it => it.name)
      == ["Aloe Street", "Baobab Road", "Church Street", "Daisy Close"]
    expect anonymous().send(Server.network.mains()) fails e and e.kind is :signed_out
    expect joined("rita").send(Server.network.mains()) fails e and e.kind is :forbidden
    expect remove_pipe_tagged(invited("sam", :supervisor).0, "V4") fails e and e.kind is :forbidden
  })
}

test "a name or a tag that's in use is refused, however it's typed" {
  play(() => {
    pam = planner_with_village()
    expect add_street(pam, " aloe STREET", Feed { from: dam, valve: "V9" }) fails e
      and e.message == "Aloe Street is already on the diagram."
    expect add_street(pam, "Erica Way", Feed { from: dam, valve: " v1" }) fails e
      and e.message == "Another valve is already tagged V1."
    expect pam.send(Server.network.add_pipe(aloe, aloe, "V9")) fails e
      and e.message == "A pipe has to join two different places."
    expect pam.send(Server.network.add_pipe(aloe, 99, "V9")) fails e and e.kind is :not_found

    elsewhere = PlaceDetails { name: "Aloe Street", suburb: "Hillside" }
    expect pam.send(Server.network.add_place(elsewhere, Feed { from: dam, valve: "V9" })) == 6
  })
}

test "no change can leave a place without a route to a reservoir" {
  play(() => {
    pam = planner_with_village()
    stranded = "That would leave Daisy Close with no route to a reservoir."
    expect remove_pipe_tagged(pam, "V5") fails e and e.message == stranded
    expect pam.send(Server.network.remove_place(removal_of(pam, church))) fails e
      and e.message == stranded
    expect pam.send(Server.network.add_place(PlaceDetails { name: "Erica Way" }, none)) fails e
      and e.message == "That would leave Erica Way with no route to a reservoir."

    drained = Edit.of(PlaceDetails { name: "Dam", kind: :reservoir }, PlaceDetails { name: "Dam" })
    expect pam.send(Server.network.edit_place(dam, drained)) fails e and e.kind is :invalid
  })
}

test "of two planners who each remove one of a street's two feeds at once, one is refused" {
  play(() => {
    simulate(only: [], () => {
      planners = [planner_with_village(), invited("piet", :planner).0]
      feeds = [
        Pipe { valve: "V3", from: aloe, to: church },
        Pipe { valve: "V4", from: baobab, to: church },
      ]
      replies = tasks.map_index(
        2,
        i => planners[i].post_call(Server.network.remove_pipe(Seen.of(feeds[i]))),
      )
      expect replies.count(reply => reply.status() == 200) == 1
    })
  })
}

test "a place goes with its pipes, unless it has gained one since the planner looked" {
  play(() => {
    pam = planner_with_village()
    seen = removal_of(pam, daisy)
    pam.send(Server.network.add_pipe(daisy, dam, "V6"))
    expect pam.send(Server.network.remove_place(seen)) fails e and e.code == "changed_elsewhere"
    pam.send(Server.network.remove_place(removal_of(pam, daisy)))
    expect pam.send(Server.network.mains()).network.pipes.size == 4
  })
}

test "a new place is drawn beside its feed, and no two places share a spot" {
  play(() => {
    pam = planner_with_village()
    spots =
      pam.send(Server.network.mains()).places.map(it => (Int(it.spot.column), Int(it.spot.row)))
    expect spots == [(0, 0), (1, 0), (0, 1), (2, 0), (3, 0)]
    expect pam.send(Server.network.move_place(daisy, Spot { column: 1, row: 0 })) fails e
      and e.message == "There's another place at that spot."
  })
}

test "a street can't be entered again with two spaces in its name" {
  play(() => {
    feed = Feed { from: dam, valve: "V9" }
    expect add_street(planner_with_village(), "Church  Street", feed) fails e
      and e.message == "Church Street is already on the diagram."
  })
}

test "a name is taken just when it reads the same as another" {
  var db = State {}
  saved = PlaceDetails { name: "Main Road", suburb: "Sea Point" }
  db.places.insert(1, SavedPlace { details: saved, spot: Spot { column: 0, row: 0 } })

  gap = each(" ", "  ", "\t", "\n", "\u{a0}", " \u{200b} ")
  unseen = each("", "\u{200b}", "\u{ad}", "\u{200e}")
  typed = PlaceDetails { name: "Main{gap}Ro{unseen}ad {unseen}", suburb: "{unseen} Sea{gap}Point" }

  expect checked_details(db, 2, typed) fails e and e.kind is :invalid
  _ = checked_details(db, 1, typed)
  _ = checked_details(db, 2, PlaceDetails { ..typed, name: "Main{unseen}road" })
}

test "a digest is as the last release made it, so a warning that's open outlasts a deploy" {
  street = Alteration {
    name: "Daisy Close",
    suburb: "",
    before: [hours(8, 14)],
    after: [hours(16, 18)],
    leaves_board: false,
  }

  expect digest_of(Subject { change: :add_pipe(1, 5, "X1") }, [street], Moment.epoch() + 8h)
    == "769f3a49c8bbfedb9b2b2740bea58abd3601f2cc76540def5e57fec400553790"
}
