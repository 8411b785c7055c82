// Which way each pipe goes, on the diagram's grid. courses.stet has a sketch of the four ways.
import ../../share/mains { Mains }
import ../../share/place { Spot }
import ../../share/supply { Pipe }
import ./packing { Lane, Slot }

pub type Way =
  | level                // straight along a row, with no stubs
  | plumb                // straight along a column
  | along                // by the one gutter that both its stubs reach
  | around(gutter: Int)  // from one stub's gutter to the other's, by this one between two columns

// One end of a pipe, and the gutter that its stub reaches. room.stet gives it a slot if it has a
// stub of its own, and a lane if a run begins there.
pub data End { spot: Spot, gutter: Int, slot: Slot? = none, lane: Lane? = none }

// Whether its stub leaves by the bottom of its place.
pub fn End.goes_down(self) -> Bool { @gutter == @spot.row }

// The valve is beside the `far` end, which is the one that has fewer pipes. Only a route that goes
// `around` is given an `upright_lane`.
pub data Route { pipe: Pipe, near: End, far: End, way: Way, upright_lane: Lane? = none }

pub type Side = near | far

pub fn Side.opposite(self) -> Side {
  if self is :near { :far } else { :near }
}

pub fn Route.end(self, side: Side) -> edit End {
  if side is :near { @near } else { @far }
}

pub fn routes(mains: Mains) -> List<Route> {
  spots = Map.of(mains.places, place => (place.id, place.spot))
  taken = Set.of(spots.values())
  var pipes_at = Map<Int, Int>()
  for pipe in mains.network.pipes {
    for id in [pipe.from, pipe.to] { pipes_at.get_or_insert(id, 0) += 1 }
  }

  var found = mains.network.pipes.map(pipe => {
    is_forward = (pipes_at[pipe.from], pipe.to) > (pipes_at[pipe.to], pipe.from)
    (near, far) = if is_forward { (pipe.from, pipe.to) } else { (pipe.to, pipe.from) }
    route_between(pipe, spots[near], spots[far], taken)
  })

  straighten_rows(edit found, taken)
  found
}

fn route_between(pipe: Pipe, near: Spot, far: Spot, taken: Set<Spot>) -> Route {
  (columns, rows) = (Int(far.column) - near.column, Int(far.row) - near.row)

  // Within one row or column, pipes take each side in turn.
  (first, last) = if rows == 0 {
    (near.row - columns.floor_mod(2), near.row - columns.floor_mod(2))
  } else {
    (gutter_towards(near.row, far.row), gutter_towards(far.row, near.row))
  }

  way: Way = if columns == 0 and is_clear_between(near, far, taken) {
    :plumb
  } else if first == last {
    :along
  } else if columns == 0 {
    :around(far.column - rows.floor_mod(2))
  } else {
    :around(gutter_towards(far.column, near.column))
  }

  Route { pipe, near: End { spot: near, gutter: first }, far: End { spot: far, gutter: last }, way }
}

// The gutter beside one row or column, on the side that faces another.
pub fn gutter_towards(line: Int, other: Int) -> Int {
  if other > line { line } else { line - 1 }
}

// A level pipe's valve fills the gutter beside its far end, so no other pipe may be there.
fn straighten_rows(edit found: List<Route>, taken: Set<Spot>) {
  var busy = Set<(Int, Int)>()
  for route in found {
    :around(gutter) = route.way else continue
    for row in between(route.near.spot.row, route.far.spot.row) { busy.add((gutter, row)) }
  }

  for edit route in found {
    (near, far) = (route.near.spot, route.far.spot)
    seat = (gutter_towards(far.column, near.column), Int(far.row))
    if near.row == far.row and not busy.has(seat) and is_clear_between(near, far, taken) {
      route.way = :level
      busy.add(seat)
    }
  }
}

// The spots are in one row or one column.
fn is_clear_between(one: Spot, other: Spot, taken: Set<Spot>) -> Bool {
  between(one.column, other.column).all(column => not taken.has(Spot { ..one, column }))
    and between(one.row, other.row).all(row => not taken.has(Spot { ..one, row }))
}

fn between(one: Int, other: Int) -> List<Int> {
  List.filled_by(max((one - other).abs() - 1, 0), i => min(one, other) + 1 + i)
}
