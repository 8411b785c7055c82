// Which places have water while some valves are closed. A place is known here only by its id.
part proofs/supply

// Water can flow either way along a pipe. `valve` is the tag of the valve that shuts it.
pub data Pipe { key valve: Text, from: Int, to: Int }

pub data Network { reservoirs: List<Int>, pipes: List<Pipe> }

// ## What it means to have water
// These definitions never run. The code below is proved to agree with them.

// Whether a pipe whose valve is open runs between the two places.
pub spec fn Network.joins(self, closed: [Text], here: Int, there: Int) -> Bool {
  any pipe in @pipes {
    not closed.has(pipe.valve)
      and ((pipe.from == here and pipe.to == there) or (pipe.from == there and pipe.to == here))
  }
}

// Whether a route of at most `length` open pipes leads from a reservoir to the place.
pub spec fn Network.has_route(self, closed: [Text], place: Int, length: Int) -> Bool {
  if @reservoirs.has(place) { return true }
  length > 0 and any feeder: Int {
    @joins(closed, feeder, place) and @has_route(closed, feeder, length - 1)
  }
}

pub spec data Route { length: Int }

pub spec fn Network.has_supply(self, closed: [Text], place: Int) -> Bool {
  any route: Route { @has_route(closed, place, route.length) }
}

// ## Working it out

// The places that water reaches while the valves in `closed` are shut.
pub fn Network.supplied(self, closed: [Text]) -> Set<Int> {
  claim every place: Int { result.has(place) == @has_supply(closed, place) }

  neighbours = @neighbours(closed)
  var reached = Set.of(@reservoirs), waiting = copy @reservoirs
  proof reservoirs_have_supply(self, closed)
  while waiting.pop() is some(here) {
    invariant every place: Int {
      if reached.has(place) { @has_supply(closed, place) }
    }

    invariant every place in @reservoirs { reached.has(place) }
    invariant every place in waiting { reached.has(place) }
    invariant every a: Int, b: Int {
      if reached.has(a) and @joins(closed, a, b) { reached.has(b) or waiting.has(a) }
    }

    next = neighbours.get(here) else continue
    for done, there in next {
      invariant every place: Int {
        if reached.has(place) { @has_supply(closed, place) }
      }

      invariant reached.has(here) and every place in @reservoirs { reached.has(place) }
      invariant every place in waiting { reached.has(place) }
      invariant every place in next[..done] { reached.has(place) }
      invariant every a: Int, b: Int {
        if reached.has(a) and @joins(closed, a, b) { reached.has(b) or waiting.has(a) or a == here }
      }

      proof supply_spreads(self, closed, here, there)
      if reached.add(there) { waiting.push(there) }
    }
  }

  proof supply_stays_within(self, closed, reached)
  reached
}

// For each place, those that an open pipe joins it to.
fn Network.neighbours(self, closed: [Text]) -> Map<Int, List<Int>> {
  claim every a: Int, b: Int { are_listed(result, a, b) == @joins(closed, a, b) }

  var neighbours = Map<Int, List<Int>>()
  for done, pipe in @pipes {
    invariant every a: Int, b: Int {
      are_listed(neighbours, a, b) == any seen in @pipes[..done] {
        not closed.has(seen.valve)
          and ((seen.from == a and seen.to == b) or (seen.from == b and seen.to == a))
      }
    }

    if closed.has(pipe.valve) { continue }
    neighbours.get_or_insert(pipe.from, []).push(pipe.to)
    neighbours.get_or_insert(pipe.to, []).push(pipe.from)
  }

  neighbours
}
