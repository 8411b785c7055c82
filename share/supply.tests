// Reservoir 1 feeds a ring of 2, 3 and 4, with a dead end at 5. Reservoir 6 feeds 4 as well.
const ring = Network {
  reservoirs: [1, 6],
  pipes: [
    Pipe { valve: "A", from: 1, to: 2 },
    Pipe { valve: "B", from: 2, to: 3 },
    Pipe { valve: "C", from: 3, to: 4 },
    Pipe { valve: "D", from: 2, to: 4 },
    Pipe { valve: "E", from: 3, to: 5 },
    Pipe { valve: "F", from: 4, to: 6 },
  ],
}

fn dry_places(network: Network, closed: List<Text>) -> List<Int> {
  supplied = network.supplied(closed)
  [1, 2, 3, 4, 5, 6].filter(place => not supplied.has(place))
}

test "water goes the other way round a ring, or comes from another reservoir" {
  expect dry_places(ring, [each("A", "B", "C", "D", "F")]) == []
  expect dry_places(ring, ["B", "D"]) == []
}

test "a place is dry once its last route is closed, and so is all that's beyond it" {
  expect dry_places(ring, ["E"]) == [5]
  expect dry_places(ring, ["B", "C"]) == [3, 5]
  expect dry_places(ring, ["A", "F"]) == [2, 3, 4, 5]
}

test "twin mains both have to be closed" {
  twinned = Network { ..ring, pipes: ring.pipes + [Pipe { valve: "G", from: 5, to: 3 }] }
  expect dry_places(twinned, ["E"]) == []
  expect dry_places(twinned, ["E", "G"]) == [5]
}
