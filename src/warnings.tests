// What the server tells a planner before a change to the network alters the board.
import server/scenarios { anonymous }
import ../share/alteration { losses_first }
import ../share/period { Period }
import ../share/place { PlaceDetails }
import ../share/sast
import ./account { joined }
import ./board
import ./main { play }
import ./network { Change, Feed, Warning }
import ./publishing { Utility }
import ./sample_town { aloe, biko, fynbos, hydrant, leak, publish, river, town_with, v17, v5 }

with scenarios

const add_x1 = Change.add_pipe(aloe, fynbos, "X1")
const erica_way = PlaceDetails { name: "Erica Way", suburb: "Protea Heights" }
const fynbos_close = PlaceDetails { name: "Fynbos Close", suburb: "Protea Heights" }

fn warning_of(town: Utility, change: Change) -> Warning {
  town.pam.send(Server.network.warning(change))
}

fn listed(town: Utility, change: Change) -> List<Text> {
  losses_first(warning_of(town, change).streets).map(street => {
    after = if street.leaves_board { "off the board" } else { times(street.after) }
    "{street.name}, {street.suburb}: {times(street.before)} > {after}"
  })
}

fn times(periods: [Period]) -> Text {
  if periods.is_empty() { return "none" }
  periods.map(it => "{sast.clock_text(it.start)}-{sast.clock_text(it.end)}").join(" ")
}

test "a planner is warned of a pipe that takes a shutoff down, and looking saves nothing" {
  play(() => {
    town = town_with([hydrant])
    shown = anonymous().send(Server.board.streets())
    expect listed(town, add_x1) == ["Fynbos Close, Protea Heights: 09:00-13:00 > none"]
    expect town.pam.send(Server.network.mains()).network.pipes.size == 20
    expect anonymous().send(Server.board.streets()) == shown

    expect town.sam.send(Server.network.warning(add_x1)) fails e and e.kind is :forbidden
    expect joined("rita").send(Server.network.warning(add_x1)) fails e and e.kind is :forbidden
  })
}

test "a street that's made a reservoir leaves the board, and spares those that it would feed" {
  play(() => {
    reservoir = PlaceDetails { name: "Biko Street", suburb: "Masakhane", kind: :reservoir }
    expect listed(town_with([river, leak]), :edit_place(biko, reservoir)) == [
      "Biko Street, Masakhane: 12:00-16:00 > off the board",
      "Hospital Road, Central: 12:00-16:00 > none",
      "Makeba Crescent, Masakhane: 12:00-16:00 > none",
      "Meul Street, Central: 12:00-16:00 > none",
      "Plaatje Road, Masakhane: 12:00-16:00 > none",
      "Tambo Avenue, Masakhane: 12:00-16:00 > none",
    ]
  })
}

test "a warning lists periods that are gained or lengthened" {
  play(() => {
    town = town_with([river])
    expect listed(town, :remove_pipe(v17))
      == ["Hospital Road, Central: none > 08:00-16:00", "Meul Street, Central: none > 08:00-16:00"]

    publish(town, leak)
    expect listed(town, :remove_pipe(v17)) == [
      "Biko Street, Masakhane: 12:00-16:00 > 12:00-18:00",
      "Hospital Road, Central: 12:00-16:00 > 08:00-16:00",
      "Makeba Crescent, Masakhane: 12:00-16:00 > 12:00-18:00",
      "Meul Street, Central: 12:00-16:00 > 08:00-16:00",
      "Plaatje Road, Masakhane: 12:00-16:00 > 12:00-18:00",
      "Tambo Avenue, Masakhane: 12:00-16:00 > 12:00-18:00",
    ]
  })
}

test "a warning lists a street that joins or leaves the board with a shutoff to come" {
  play(() => {
    town = town_with([hydrant])
    expect listed(town, :add_place(erica_way, Feed { from: fynbos, valve: "X1" }))
      == ["Erica Way, Protea Heights: none > 09:00-13:00"]

    expect listed(town, :edit_place(fynbos, PlaceDetails { ..fynbos_close, kind: :junction }))
      == ["Fynbos Close, Protea Heights: 09:00-13:00 > off the board"]
  })
}

test "a change that's refused gets no warning" {
  play(() => {
    town = town_with([hydrant])
    needed = "V5 is needed for the job “{hydrant}”."
    expect warning_of(town, :remove_pipe(v5)) fails e and e.message == needed
  })
}
