// Where things go on the diagram, in the units of its SVG.
import ../../share/mains { Mains }
import ../../share/place { Spot }
import ../../share/supply { Pipe }

pub const column_width = 176.0
pub const row_height = 104.0
pub const place_width = 126.0
pub const place_height = 46.0

// How far a valve is moved aside when something else is where it would go.
const sidestep = 38.0

pub data Point { x: F64, y: F64 }

pub fn centre_of(spot: Spot) -> Point {
  Point { x: F64(spot.column) * column_width, y: F64(spot.row) * row_height }
}

pub data Frame { left: F64, top: F64, width: F64, height: F64 }

// A small network gets a frame that's larger than it needs, so that it isn't drawn huge.
pub fn frame_round(spots: [Spot]) -> Frame {
  (left, columns) = extent(spots.map(spot => Int(spot.column)), at_least: 5)
  (top, rows) = extent(spots.map(spot => Int(spot.row)), at_least: 3)
  Frame {
    left: left * column_width,
    top: top * row_height,
    width: columns * column_width,
    height: rows * row_height,
  }
}

// The start and the length, in cells, of a range that has these grid lines in its middle.
fn extent(lines: [Int], at_least: Int) -> (F64, F64) {
  (low, high) = (lines.min() else 0, lines.max() else 0)
  length = F64(max(high - low + 1, at_least))
  ((F64(low + high) - length) / 2.0, length)
}

// A pipe is drawn from one place, through its valve, to the other.
pub data Course { pipe: Pipe, start: Point, valve: Point, end: Point }

pub fn Course.is_upright(self) -> Bool { @start.x == @end.x }

// A valve goes halfway along its pipe. Twin mains and pipes that cross share that point, and a
// place may be on it too, so each latecomer steps aside.
pub fn courses(mains: Mains) -> List<Course> {
  spots = Map.of(mains.places, place => (place.id, place.spot))
  var crowds = Map.of(mains.places, place => (halfway(place.spot, place.spot), 1))
  var found = List<Course>()
  for pipe in mains.network.pipes {
    (from, to) = (spots[pipe.from], spots[pipe.to])
    edit crowd = crowds.get_or_insert(halfway(from, to), 0)

    // Twin mains have to agree which side is which, whichever end each was entered from.
    is_forward = (from.column, from.row) < (to.column, to.row)
    (start, end) = if is_forward {
      (centre_of(from), centre_of(to))
    } else {
      (centre_of(to), centre_of(from))
    }

    found.push(Course { pipe, start, valve: beside_middle(start, end, crowd), end })
    crowd += 1
  }

  found
}

// The point between two spots, counted in half cells so that it's whole.
fn halfway(a: Spot, b: Spot) -> (Int, Int) { (a.column + b.column, a.row + b.row) }

// The middle of a line if nothing is there yet, and otherwise a point to each side of it in turn.
fn beside_middle(start: Point, end: Point, crowd: Int) -> Point {
  (across, down) = (end.x - start.x, end.y - start.y)
  steps = if crowd % 2 == 0 { -crowd / 2 } else { (crowd + 1) / 2 }
  share = F64(steps) * sidestep / max((across * across + down * down).sqrt(), 1.0)
  Point { x: start.x + across / 2.0 + down * share, y: start.y + down / 2.0 - across * share }
}
