// Just where each pipe and its valve are drawn.
import ../../share/mains { Mains }
import ../../share/supply { Pipe }
import ./geometry {
  Frame, Point, centre_of, column_width, place_height, row_height, tag_start, tag_width,
  valve_reach,
}
import ./packing { Lane, Run, Slot, Stub, full_pipe_width, lanes_for, lanes_reach, slots_for }
import ./pipe_routes { End, Route, gutter_towards, routes }

// A pipe is a line through `points`. Its valve is on an upright part of that or a level one, and is
// drawn at `scale` times its full size.
pub data Course {
  pipe: Pipe,
  points: List<Point>,
  width: F64,
  valve: Point,
  is_upright: Bool,
  scale: F64,
}

// The room that the valve and its tag take at full size, from the valve's centre. The tag is to the
// right of an upright valve, and above a level one.
pub fn Course.mark(self) -> Frame {
  (tag, side) = (tag_width(@pipe.valve), 2.0 * valve_reach)
  if @is_upright {
    return Frame {
      left: -valve_reach,
      top: -valve_reach,
      width: valve_reach + tag_start + tag,
      height: side,
    }
  }

  Frame {
    left: -max(tag, side) / 2.0,
    top: -valve_reach - 17.0,
    width: max(tag, side),
    height: side + 17.0,
  }
}

// What's been given out. A pipe's near end has twice its position as an id, and its far end the
// next.
data Room {
  slots: Map<Int, Slot> = Map(),
  level_lanes: Map<Int, Lane> = Map(),
  upright_lanes: Map<Int, Lane> = Map(),  // by the near end
}

pub fn courses_of(mains: Mains) -> List<Course> {
  all = routes(mains)
  var room = Room {}
  room.give_slots(all)
  room.give_level_lanes(all)
  room.give_upright_lanes(all)
  List.filled_by(all.size, i => room.course(all[i], 2 * i, 2 * i + 1))
}

// ## Giving out room

fn Room.give_slots(edit self, all: [Route]) {
  var gaps = Map<(Int, Int), List<(StubOrder, Stub)>>()
  for i, route in all {
    if route.way is :level { continue }
    (near, far) = (route.near, route.far)
    with_valve = Stub { id: 2 * i + 1, tag_width: tag_width(route.pipe.valve) }
    gaps.get_or_insert(gap_of(far), []).push((stub_order(route, far, near), with_valve))

    // A pipe between a place and the one below it is all one stub.
    if gap_of(near) == gap_of(far) { continue }
    plain = Stub { id: 2 * i, tag_width: none }
    gaps.get_or_insert(gap_of(near), []).push((stub_order(route, near, far), plain))
  }

  for _, gap in gaps {
    stubs = gap.sorted_by(((order, _)) => order).map(((_, stub)) => stub)
    for i, slot in slots_for(stubs) { @slots[stubs[i].id] = slot }
  }
}

fn gap_of(end: End) -> (Int, Int) { (end.spot.column, end.gutter) }

type StubOrder = (Int, Int, Int)

// From left to right, so that a place's pipes fan out without crossing. Those that turn off soonest
// are in the middle, and those that come back to their own row are outermost.
fn stub_order(route: Route, end: End, other: End) -> StubOrder {
  (columns, rows) = (Int(other.spot.column) - end.spot.column, Int(other.spot.row) - end.spot.row)
  side = match route.way {
    :around(gutter) => if gutter < end.spot.column { -1 } else { 1 }
    else => columns.clamp(-1, 1)
  }

  if rows == 0 { (2 * side, -columns, 0) } else { (side, columns, -side * rows.abs()) }
}

fn Room.give_level_lanes(edit self, all: [Route]) {
  var gutters = Map<Int, List<Run>>()
  for i, route in all {
    for (id, end) in [(2 * i, route.near), (2 * i + 1, route.far)] {
      if route.way is :level | :plumb or (route.way is :along and id != 2 * i) { continue }
      start = @stub_x(id, end)

      // Its lane in the other gutter isn't known yet, so it takes room up to the furthest.
      stop = if route.way is :around(gutter) {
        gutter_x(gutter) + if gutter < end.spot.column { -lanes_reach } else { lanes_reach }
      } else {
        @stub_x(id + 1, route.far)
      }

      run = Run { id, start, end: stop, is_from_first_side: end.spot.row == end.gutter }
      gutters.get_or_insert(end.gutter, []).push(run)
    }
  }

  @level_lanes = lanes_for(gutters.values())
}

fn Room.give_upright_lanes(edit self, all: [Route]) {
  var gutters = Map<Int, List<Run>>()
  for i, route in all {
    :around(gutter) = route.way else continue
    gutters.get_or_insert(gutter, []).push(Run {
      id: 2 * i,
      start: @lane_y(2 * i, route.near),
      end: @lane_y(2 * i + 1, route.far),
      is_from_first_side: route.near.spot.column <= gutter,
    })
  }

  @upright_lanes = lanes_for(gutters.values())
}

// ## Drawing

// How far a valve on a stub is from the centre of its place.
const valve_distance = place_height / 2.0 + 4.0 + valve_reach

fn gutter_x(gutter: Int) -> F64 { (F64(gutter) + 0.5) * column_width }

fn gutter_y(gutter: Int) -> F64 { (F64(gutter) + 0.5) * row_height }

fn Room.stub_x(self, id: Int, end: End) -> F64 { centre_of(end.spot).x + @slots[id].offset }

fn Room.lane_y(self, id: Int, end: End) -> F64 { gutter_y(end.gutter) + @level_lanes[id].offset }

// `near` and `far` are the ids of its ends.
fn Room.course(self, route: Route, near: Int, far: Int) -> Course {
  (pipe, start, end) = (route.pipe, centre_of(route.near.spot), centre_of(route.far.spot))
  if route.way is :level {
    valve = Point {
      x: gutter_x(gutter_towards(route.far.spot.column, route.near.spot.column)),
      y: end.y,
    }

    return Course {
      pipe,
      points: [start, end],
      width: full_pipe_width,
      valve,
      is_upright: false,
      scale: 1.0,
    }
  }

  far_x = @stub_x(far, route.far)
  near_x = if @slots.has(near) { @stub_x(near, route.near) } else { far_x }
  bends: List<(F64, F64)> = match route.way {
    :along => [(near_x, @lane_y(near, route.near)), (far_x, @lane_y(near, route.near))]
    :around(gutter) => {
      x = gutter_x(gutter) + @upright_lanes[near].offset
      (first, last) = (@lane_y(near, route.near), @lane_y(far, route.far))
      [(near_x, first), (x, first), (x, last), (far_x, last)]
    }
    _ if near_x == far_x => []

    // It leans from one stub to the other once it's past their gutters' lanes.
    else => {
      past = if start.y < end.y { 2.0 * lanes_reach } else { -2.0 * lanes_reach }
      [(near_x, gutter_y(route.near.gutter) + past), (far_x, gutter_y(route.far.gutter) - past)]
    }
  }

  corners = [(near_x, start.y)] + bends + [(far_x, end.y)]
  lanes = [@level_lanes.get(near), @level_lanes.get(far), @upright_lanes.get(near)]
  scale = @slots[far].scale
  width = min(scale, @slots.get(near)?.scale else scale) * full_pipe_width
  is_below = route.far.gutter == route.far.spot.row
  Course {
    pipe,
    points: [start] + corners.map(((x, y)) => Point { x, y }) + [end],
    width: min(width, lanes.filter_map(lane => lane?.pipe_width).min() else width),
    valve: Point { x: far_x, y: end.y + if is_below { valve_distance } else { -valve_distance } },
    is_upright: true,
    scale,
  }
}
