import ../../share/place { Place, PlaceDetails }
import ../../share/supply { Network }

// The valves of these pipes, between places 0, 1 and 2, which are in a row.
fn valves_of(ends: List<(Int, Int)>) -> List<(F64, F64)> {
  places = [0, 1, 2].map(id => Place {
    id,
    details: PlaceDetails { name: "A" },
    spot: Spot { column: id, row: 0 },
  })

  pipes = ends.map(((from, to)) => Pipe { valve: "V", from, to })
  courses(Mains { places, network: Network { reservoirs: [], pipes } })
    .map(it => (it.valve.x.round(), it.valve.y.round()))
}

test "a valve is halfway along its pipe" {
  expect valves_of([(0, 1), (2, 1)]) == [(88.0, 0.0), (264.0, 0.0)]
}

test "no valve is hidden behind another, or behind a place" {
  expect valves_of([(0, 1), (0, 1), (1, 0)]) == [(88.0, 0.0), (88.0, -38.0), (88.0, 38.0)]
  expect valves_of([(0, 2)]) == [(176.0, -38.0)]
}
