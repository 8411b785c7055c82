// Shares out the room in the gutters, so that no two pipes or valves are given the same.
// courses.stet has a sketch of the stubs and the lanes.
//
// Along the middle of a gutter are its lanes. Between those and a row of places there are only
// stubs, and the valves that are on them.
import ./geometry { place_width, tag_start, valve_reach }

pub const full_pipe_width = 5.0

// ## Stubs

const stub_spacing = 10.0

// A stub that has a valve also has that one's tag, to its right.
pub data Stub { tag_width: F64? }

// `offset` is from the middle of the column. `scale` is under 1 if the stubs had to shrink to fit.
pub data Slot { offset: F64, scale: F64 }

// Puts side by side, in this order, all the stubs that are between one cell and the one below it.
pub fn slots_for(stubs: [Stub]) -> List<Slot> {
  var offsets = List<F64>(), used = 0.0
  for stub in stubs {
    (left, right) = match stub.tag_width {
      some(width) => (valve_reach, tag_start + width)
      none => (0.0, 0.0)
    }

    offsets.push(used + stub_spacing / 2.0 + left)
    used += stub_spacing + left + right
  }

  // They're centred on the column, as far as the tags leave room for that.
  scale = min(place_width / used, 1.0)
  middle = scale * (offsets[0] + offsets[offsets.size - 1]) / 2.0
  start = max(min(-middle, place_width / 2.0 - scale * used), -place_width / 2.0)
  offsets.map(offset => Slot { offset: start + scale * offset, scale })
}

// ## Lanes

// How far it is from a gutter's middle to its outermost lane.
pub const lanes_reach = 12.0

// The part of a pipe that runs along a gutter. It comes in at `start` from one side, which is the
// top or the left if it `is_from_first_side`.
pub data Run { start: F64, end: F64, is_from_first_side: Bool }

// `offset` is from the middle of the gutter.
pub data Lane { offset: F64, pipe_width: F64 }

// Takes all the runs in one gutter, and gives their lanes in the same order.
pub fn lanes_for(runs: [Run]) -> List<Lane> {
  numbers = lane_numbers(runs)
  gaps = F64(numbers.max() else return [])
  spacing = 2.0 * lanes_reach / max(gaps, 2.0)
  pipe_width = min(0.6 * spacing, full_pipe_width)
  numbers.map(number => Lane { offset: (F64(number) - gaps / 2.0) * spacing, pipe_width })
}

// Each run goes in the first lane where it meets no other.
fn lane_numbers(runs: [Run]) -> List<Int> {
  var lanes = List<List<Run>>(), numbers = List.filled(runs.size, 0)
  for i in List.filled_by(runs.size, at => at).sorted_by(at => runs[at].nesting()) {
    free = lanes.find_where(lane => not lane.any(other => other.meets(runs[i]))) else lanes.size
    if free == lanes.size { lanes.push([]) }
    lanes[free].push(runs[i])
    numbers[i] = free
  }

  numbers
}

// Of two runs that go the same way, the one that joins later stays nearer its own side, so that
// they needn't cross.
fn Run.nesting(self) -> (Bool, F64) {
  lateness = if @start < @end { @start } else { -@start }
  if @is_from_first_side { (false, -lateness) } else { (true, lateness) }
}

fn Run.meets(self, other: Run) -> Bool {
  min(@start, @end) <= max(other.start, other.end)
    and min(other.start, other.end) <= max(@start, @end)
}
