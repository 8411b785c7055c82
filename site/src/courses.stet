// Where each pipe and its valve are drawn. Start here to learn the diagram's layout.
//
//               column 0     gutter 0     column 1
//             ┌──────────┐              ┌──────────┐
//      row 0  │    A     ├─────(V1)─────┤    B     │
//             └─┬──┬──┬──┘              └──────────┘
//               │  │  │ ← stubs, each in a slot
//   gutter 0    │  │  └──────────────────────┐ ← a run, in a level lane
//               │  └────────────┐            │
//              (V2)             │           (V3)
//             ┌─┴────────┐      │       ┌────┴─────┐
//      row 1  │    C     │      │       │    D     │
//             └──────────┘      │       └──────────┘
//                               │ ← a run, in an upright lane
//   gutter 1                    └────────────┐
//                                           (V4)
//                                       ┌────┴─────┐
//      row 2                            │    E     │
//                                       └──────────┘
//
// - A gutter is the space between two rows or two columns of places. It has the number of the one
//   above it or to its left. Pipes keep to the gutters, so they never meet a place on the way.
// - A stub is the part of a pipe that leaves a place, up or down into a gutter. Its slot is where
//   it lies among the other stubs there.
// - A run is a part of a pipe that goes along a gutter. Its lane is where it lies across that.
// - A route is a pipe's way on the grid. Above, V1 is `level`, V2 is `plumb`, V3 goes `along` one
//   gutter, and V4 goes `around` by three. A is their near end, and each valve is at the far end.
// - A course is the line that's drawn for a route.
//
// pipe_routes.stet picks the routes, room.stet gives them slots and lanes with the help of
// packing.stet, and this file turns them into courses.
import ../../share/mains { Mains }
import ../../share/supply { Pipe }
import ./geometry {
  Frame, Point, centre_of, gutter_x, gutter_y, place_height, tag_height, tag_rise, tag_start,
  tag_width, valve_reach,
}
import ./packing { full_pipe_width, lanes_reach }
import ./pipe_routes { Route, gutter_towards, routes }
import ./room { give_room, lane_y, stub_x }

// A pipe is a line through `points`. Its valve is on an upright part of that or a level one, and is
// drawn at `scale` times its full size.
pub data Course {
  pipe: Pipe,
  points: List<Point>,
  width: F64,
  valve: Point,
  is_upright: Bool,
  scale: F64,
}

// The room that the valve and its tag take at full size, from the valve's centre. The tag is to the
// right of an upright valve, and above a level one.
pub fn Course.mark(self) -> Frame {
  (tag, side) = (tag_width(@pipe.valve), 2.0 * valve_reach)
  if @is_upright {
    return Frame {
      left: -valve_reach,
      top: -valve_reach,
      width: valve_reach + tag_start + tag,
      height: side,
    }
  }

  (width, above) = (max(tag, side), tag_rise + tag_height)
  Frame { left: -width / 2.0, top: -above, width, height: above + valve_reach }
}

pub fn courses_of(mains: Mains) -> List<Course> {
  var all = routes(mains)
  give_room(edit all)
  all.map(route => Course {
    pipe: route.pipe,
    points: points_of(route),
    width: width_of(route),
    valve: valve_of(route),
    is_upright: route.way is not :level,
    scale: route.far.slot?.scale else 1.0,
  })
}

// ## The line

// From the centre of one place to the centre of the other. A stub begins inside its place.
fn points_of(route: Route) -> List<Point> {
  (start, end) = (centre_of(route.near.spot), centre_of(route.far.spot))
  if route.way is :level { return [start, end] }

  far_x = stub_x(route.far)
  near_x = if route.near.slot is none { far_x } else { stub_x(route.near) }
  corners = [(near_x, start.y)] + bends_of(route, near_x, far_x) + [(far_x, end.y)]
  [start] + corners.map(((x, y)) => Point { x, y }) + [end]
}

// Where it turns, between its two stubs.
fn bends_of(route: Route, near_x: F64, far_x: F64) -> List<(F64, F64)> {
  Route { near, far, .. } = route
  match route.way {
    :along => [(near_x, lane_y(near)), (far_x, lane_y(near))]
    :around(gutter) => {
      x = gutter_x(gutter) + (route.upright_lane?.offset else panic("it has been given a lane"))
      [(near_x, lane_y(near)), (x, lane_y(near)), (x, lane_y(far)), (far_x, lane_y(far))]
    }
    _ if near_x == far_x => []

    // It leans from one stub to the other once it's past their gutters' lanes.
    else => {
      past = if near.spot.row < far.spot.row { 2.0 * lanes_reach } else { -2.0 * lanes_reach }
      [(near_x, gutter_y(near.gutter) + past), (far_x, gutter_y(far.gutter) - past)]
    }
  }
}

// A pipe is as narrow throughout as its tightest slot or lane needs.
fn width_of(route: Route) -> F64 {
  Route { near, far, upright_lane, .. } = route
  in_slots = [near.slot, far.slot].filter_map(slot => (try slot).scale * full_pipe_width)
  in_lanes = [near.lane, far.lane, upright_lane].filter_map(lane => lane?.pipe_width)
  (in_slots + in_lanes).min() else full_pipe_width
}

// ## The valve

// How far a valve on a stub is from the centre of its place.
const valve_distance = place_height / 2.0 + 4.0 + valve_reach

// A level pipe's valve is in the gutter beside its far end, and any other's is on that end's stub.
fn valve_of(route: Route) -> Point {
  Route { near, far, .. } = route
  y = centre_of(far.spot).y
  if route.way is :level {
    return Point { x: gutter_x(gutter_towards(far.spot.column, near.spot.column)), y }
  }

  Point { x: stub_x(far), y: if far.goes_down() { y + valve_distance } else { y - valve_distance } }
}
