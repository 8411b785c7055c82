// Gives each route a slot for each of its stubs, and a lane for each of its runs. courses.stet has
// a sketch of those.
import ./geometry { centre_of, gutter_x, gutter_y, tag_width }
import ./packing { Run, Stub, lanes_for, lanes_reach, slots_for }
import ./pipe_routes { End, Route, Side }

// Each step needs the one before it, since a run goes between stubs or between other runs.
pub fn give_room(edit routes: List<Route>) {
  give_slots(edit routes)
  give_level_lanes(edit routes)
  give_upright_lanes(edit routes)
}

pub fn stub_x(end: End) -> F64 {
  centre_of(end.spot).x + (end.slot?.offset else panic("it has been given a slot"))
}

pub fn lane_y(end: End) -> F64 {
  gutter_y(end.gutter) + (end.lane?.offset else panic("it has been given a lane"))
}

// Whose stub or run it is: one end of the route that has this position in the list.
data Owner { route: Int, side: Side }

// ## Slots

fn give_slots(edit routes: List<Route>) {
  var gaps = Map<(Int, Int), List<(StubOrder, Owner)>>()
  for i, route in routes {
    for side in sides_with_stubs(route) {
      owner = Owner { route: i, side }
      gaps.get_or_insert(gap_of(route.end(side)), []).push((stub_order(route, side), owner))
    }
  }

  for _, gap in gaps {
    owners = gap.sorted_by(((order, _)) => order).map(((_, owner)) => owner)
    slots = slots_for(owners.map(owner => stub_of(routes[owner.route], owner.side)))
    for i, owner in owners { routes[owner.route].end(owner.side).slot = slots[i] }
  }
}

// The stubs that reach one gutter in one column share their room.
fn gap_of(end: End) -> (Int, Int) { (end.spot.column, end.gutter) }

fn sides_with_stubs(route: Route) -> List<Side> {
  if route.way is :level { return [] }

  // A pipe between a place and the one below it is all one stub.
  if gap_of(route.near) == gap_of(route.far) { [:far] } else { [:far, :near] }
}

fn stub_of(route: Route, side: Side) -> Stub {
  Stub { tag_width: if side is :far { tag_width(route.pipe.valve) } else { none } }
}

type StubOrder = (Int, Int, Int)

// From left to right, so that a place's pipes fan out without crossing. Those that turn off soonest
// are in the middle, and those that come back to their own row are outermost.
fn stub_order(route: Route, side: Side) -> StubOrder {
  (own, other) = (route.end(side).spot, route.end(side.opposite()).spot)
  (columns, rows) = (Int(other.column) - own.column, Int(other.row) - own.row)
  turn = match route.way {
    :around(gutter) => if gutter < own.column { -1 } else { 1 }
    else => columns.clamp(-1, 1)
  }

  if rows == 0 { (2 * turn, -columns, 0) } else { (turn, columns, -turn * rows.abs()) }
}

// ## Lanes

fn give_level_lanes(edit routes: List<Route>) {
  var gutters = Map<Int, List<(Owner, Run)>>()
  for i, route in routes {
    for side in Side.all {
      run = level_run(route, side) else continue
      gutters.get_or_insert(route.end(side).gutter, []).push((Owner { route: i, side }, run))
    }
  }

  for _, gutter in gutters {
    lanes = lanes_for(gutter.map(((_, run)) => run))
    for i, (owner, _) in gutter { routes[owner.route].end(owner.side).lane = lanes[i] }
  }
}

// The run that begins at this end's stub. One that joins two stubs belongs to the near end.
fn level_run(route: Route, side: Side) -> Run? {
  end = route.end(side)
  stop = match route.way {
    :along if side is :near => stub_x(route.far)

    // Its lane in the other gutter isn't known yet, so it takes room up to the furthest.
    :around(gutter) => gutter_x(gutter)
      + if gutter < end.spot.column { -lanes_reach } else { lanes_reach }
    else => return none
  }

  Run { start: stub_x(end), end: stop, is_from_first_side: end.goes_down() }
}

fn give_upright_lanes(edit routes: List<Route>) {
  var gutters = Map<Int, List<(Int, Run)>>()
  for i, route in routes {
    :around(gutter) = route.way else continue
    run = Run {
      start: lane_y(route.near),
      end: lane_y(route.far),
      is_from_first_side: route.near.spot.column <= gutter,
    }

    gutters.get_or_insert(gutter, []).push((i, run))
  }

  for _, gutter in gutters {
    lanes = lanes_for(gutter.map(((_, run)) => run))
    for i, (route, _) in gutter { routes[route].upright_lane = lanes[i] }
  }
}
