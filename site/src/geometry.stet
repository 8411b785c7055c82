// Where things go on the diagram, in the units of its SVG.
import ../../share/place { Spot }

pub const column_width = 176.0
pub const row_height = 148.0
pub const place_width = 126.0
pub const place_height = 46.0

// A valve at full size fits in a square that reaches this far from its centre, without its tag.
pub const valve_reach = 15.0

// A tag is drawn to just this width, so that it's known without measuring the font.
pub fn tag_width(tag: Str) -> F64 { min(7.5 * F64(tag.size), 46.0) }

// How far a tag that's beside its valve begins from the valve's centre.
pub const tag_start = 17.0

// A tag that's above its valve stands this far above the valve's centre, and is no taller than
// this.
pub const tag_rise = 19.0
pub const tag_height = 13.0

// The room round the outermost cells, for the pipes that run along their edges.
const margin = 16.0

pub data Point { x: F64, y: F64 }

pub fn centre_of(spot: Spot) -> Point {
  Point { x: F64(spot.column) * column_width, y: F64(spot.row) * row_height }
}

// The middle of the gutter that's to the right of this column.
pub fn gutter_x(gutter: Int) -> F64 { (F64(gutter) + 0.5) * column_width }

// The middle of the gutter that's below this row.
pub fn gutter_y(gutter: Int) -> F64 { (F64(gutter) + 0.5) * row_height }

pub data Frame { left: F64, top: F64, width: F64, height: F64 }

// A small network gets a frame that's larger than it needs, so that it isn't drawn huge.
pub fn frame_round(spots: [Spot]) -> Frame {
  (left, columns) = extent(spots.map(spot => Int(spot.column)), at_least: 5)
  (top, rows) = extent(spots.map(spot => Int(spot.row)), at_least: 2)
  Frame {
    left: left * column_width - margin,
    top: top * row_height - margin,
    width: columns * column_width + 2.0 * margin,
    height: rows * row_height + 2.0 * margin,
  }
}

// The start and the length, in cells, of a range that has these grid lines in its middle.
fn extent(lines: [Int], at_least: Int) -> (F64, F64) {
  (low, high) = (lines.min() else 0, lines.max() else 0)
  length = F64(max(high - low + 1, at_least))
  ((F64(low + high) - length) / 2.0, length)
}
