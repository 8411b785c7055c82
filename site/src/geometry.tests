import random
import ../../share/place { Place, PlaceDetails }
import ../../share/supply { Network }

// The valves of these pipes, between places 0, 1 and 2, which are in a row.
fn valves_of(ends: List<(Int, Int)>) -> List<(F64, F64)> {
  places = [0, 1, 2].map(id => Place {
    id,
    details: PlaceDetails { name: "A" },
    spot: Spot { column: id, row: 0 },
  })

  pipes = ends.map(((from, to)) => Pipe { valve: "V", from, to })
  courses(Mains { places, network: Network { reservoirs: [], pipes } })
    .map(it => (it.valve.x.round(), it.valve.y.round()))
}

test "a valve is halfway along its pipe" {
  expect valves_of([(0, 1), (2, 1)]) == [(88.0, 0.0), (264.0, 0.0)]
}

test "no valve is hidden behind another, or behind a place" {
  expect valves_of([(0, 1), (0, 1), (1, 0)]) == [(88.0, 0.0), (88.0, -38.0), (88.0, 38.0)]
  expect valves_of([(0, 2)]) == [(176.0, -38.0)]
}

// ## What any diagram has to be like

data Area { left: F64, top: F64, right: F64, bottom: F64 }

fn around(point: Point, across: F64, down: F64) -> Area {
  Area {
    left: point.x - across,
    top: point.y - down,
    right: point.x + across,
    bottom: point.y + down,
  }
}

fn Area.grown(self, by: F64) -> Area {
  Area { left: @left - by, top: @top - by, right: @right + by, bottom: @bottom + by }
}

fn Area.overlaps(self, other: Area) -> Bool {
  @left < other.right and other.left < @right and @top < other.bottom and other.top < @bottom
}

fn span(start: Point, end: Point) -> Area {
  Area {
    left: min(start.x, end.x),
    top: min(start.y, end.y),
    right: max(start.x, end.x),
    bottom: max(start.y, end.y),
  }
}

// A line goes through an area that its span overlaps, unless all four corners are to one side.
fn Area.is_crossed(self, start: Point, end: Point) -> Bool {
  if not @overlaps(span(start, end)) { return false }
  sides = [(@left, @top), (@right, @top), (@left, @bottom), (@right, @bottom)].map(
    ((x, y)) => (end.x - start.x) * (y - start.y) - (end.y - start.y) * (x - start.x)
  )
  not sides.all(side => side > 0.0) and not sides.all(side => side < 0.0)
}

fn legs_of(course: Course) -> List<(Point, Point)> {
  [(course.start, course.valve), (course.valve, course.end)]
}

fn valve_area(course: Course) -> Area { around(course.valve, 14.0, 14.0) }

fn width_of(_course: Course) -> F64 { 5.0 }

fn passes_through(course: Course, area: Area) -> Bool {
  legs_of(course).any(((start, end)) => area.grown(width_of(course) / 2.0).is_crossed(start, end))
}

// Pipes may cross, but one that bent on another, or ran along it, would seem to join it.
fn bends_on(course: Course, other: Course, places: [Area]) -> Bool {
  legs_of(course).any(((_, bend)) => {
    dot = around(bend, width_of(course) / 2.0, width_of(course) / 2.0)
    passes_through(other, dot) and not places.any(place => place.overlaps(dot))
  })
}

// All that would mislead someone who was looking at the diagram.
fn faults(mains: Mains) -> List<Text> {
  drawn = courses(mains)
  places = mains.places.map(it => around(centre_of(it.spot), place_width / 2.0, place_height / 2.0))
  var found = List<Text>()
  for course in drawn {
    (tag, valve, legs) = (course.pipe.valve, valve_area(course), legs_of(course))
    ends = [legs[0].0, legs[legs.size - 1].1].map(end => around(end, 0.1, 0.1))
    if not passes_through(course, around(course.valve, 0.1, 0.1)) {
      found.push("{tag} is off its pipe")
    }

    for id, place in places {
      if valve.overlaps(place.grown(1.5)) { found.push("{tag} is on place {id}") }
      if id == course.pipe.from or id == course.pipe.to {
        if not ends.any(end => end.overlaps(place)) { found.push("{tag}'s pipe misses place {id}") }
      } else if passes_through(course, place.grown(10.0)) {
        found.push("{tag}'s pipe seems to join place {id}")
      }
    }

    for other in drawn.filter(it => it.pipe.valve != tag) {
      name = other.pipe.valve
      if valve.overlaps(valve_area(other)) { found.push("{tag} is on {name}") }
      if passes_through(other, valve) { found.push("{tag} is on {name}'s pipe") }
      if bends_on(course, other, places) { found.push("{tag}'s pipe seems to join {name}'s") }
    }
  }

  found
}

// A place's id is its position in `spots`.
fn town(spots: [Spot], pipes: List<Pipe>) -> Mains {
  places = List.filled_by(spots.size, id => Place {
    id,
    details: PlaceDetails { name: "A" },
    spot: spots[id],
  })

  Mains { places, network: Network { reservoirs: [], pipes } }
}

// A reservoir, a main, and this many streets off that, each where the server would put it.
fn one_main(streets: Int) -> Mains {
  var spots: List<Spot> = [Spot { column: 0, row: 0 }, Spot { column: 1, row: 0 }]
  var pipes: List<Pipe> = [Pipe { valve: "V1", from: 0, to: 1 }]
  for id in 2..streets + 2 {
    spots.push(spots[1].nearest_free(Set.of(spots)) else panic("there's room"))
    pipes.push(Pipe { valve: "V{id}", from: 1, to: id })
  }

  town(spots, pipes)
}

test "nothing misleads, however many streets are off one main" {
  expect faults(one_main(each(0..=40))) == []
}

test "nothing misleads, wherever places are put and however they're joined" (seed: u32) {
  var rng = random.new(seed)
  size = 2 + rng.below(6)
  grid = List.filled_by(size * size, i => Spot { column: i % size - 3, row: i / size - 3 })
  spots = rng.sample(grid, 2 + rng.below(grid.size - 1))
  pipes = List.filled_by(rng.below(2 * spots.size), i => {
    from = rng.below(spots.size)
    to = (from + 1 + rng.below(spots.size - 1)) % spots.size
    Pipe { valve: "{"V".repeat(rng.below(7))}{i}", from, to }
  })

  expect faults(town(spots, pipes)) == []
}
