import random
import ../../share/place { Place, PlaceDetails, Spot }
import ../../share/supply { Network }
import ./geometry { frame_round, place_width }

// These pipes, between places 0, 1 and 2, which are in a row.
fn in_a_row(ends: List<(Int, Int)>) -> Mains {
  town(
    [0, 1, 2].map(column => Spot { column, row: 0 }),
    List.filled_by(ends.size, i => Pipe { valve: "V{i}", from: ends[i].0, to: ends[i].1 }),
  )
}

test "a valve is halfway between neighbours in a row" {
  expect courses_of(in_a_row([(0, 1), (2, 1)])).map(it => (it.valve.x, it.valve.y))
    == [(88.0, 0.0), (264.0, 0.0)]
}

test "the pipes in the sketch in courses.stet go as it shows" {
  spots = [(0, 0), (1, 0), (0, 1), (1, 1), (1, 2)].map(((column, row)) => Spot { column, row })
  sketch = town(spots, [1, 2, 3, 4].map(to => Pipe { valve: "V{to}", from: 0, to }))
  expect routes(sketch).map(route => route.way) == [:level, :plumb, :along, :around(0)]
  expect courses_of(sketch).map(course => course.points.map(it => "{it.x},{it.y}").join(" ")) == [
    "0,0 176,0",
    "0,0 -26,0 -26,148 0,148",
    "0,0 26,0 26,68 176,68 176,148 176,148",
    "0,0 16,0 16,80 88,80 88,222 176,222 176,296 176,296",
  ]
}

test "no valve is hidden behind another, or behind a place" {
  expect faults(in_a_row([(0, 1), (0, 1), (1, 0)])) == []
  expect faults(in_a_row([(0, 2)])) == []
}

test "a place can be drawn on another, while the server is refusing that move" {
  spot = Spot { column: 0, row: 0 }
  pipes: List<Pipe> = [Pipe { valve: "V1", from: 0, to: 1 }, Pipe { valve: "V2", from: 1, to: 0 }]
  expect courses_of(town([spot, spot], pipes)).size == 2
}

// ## What any diagram has to be like

data Area { left: F64, top: F64, right: F64, bottom: F64 }

fn around(point: Point, across: F64, down: F64) -> Area {
  Area {
    left: point.x - across,
    top: point.y - down,
    right: point.x + across,
    bottom: point.y + down,
  }
}

fn Area.grown(self, by: F64) -> Area {
  Area { left: @left - by, top: @top - by, right: @right + by, bottom: @bottom + by }
}

fn Area.overlaps(self, other: Area) -> Bool {
  @left < other.right and other.left < @right and @top < other.bottom and other.top < @bottom
}

fn span(start: Point, end: Point) -> Area {
  Area {
    left: min(start.x, end.x),
    top: min(start.y, end.y),
    right: max(start.x, end.x),
    bottom: max(start.y, end.y),
  }
}

// A line goes through an area that its span overlaps, unless all four corners are to one side.
fn Area.is_crossed(self, start: Point, end: Point) -> Bool {
  if not @overlaps(span(start, end)) { return false }
  sides = [(@left, @top), (@right, @top), (@left, @bottom), (@right, @bottom)].map(
    ((x, y)) => (end.x - start.x) * (y - start.y) - (end.y - start.y) * (x - start.x)
  )
  not sides.all(side => side > 0.0) and not sides.all(side => side < 0.0)
}

fn legs_of(course: Course) -> List<(Point, Point)> {
  List.filled_by(course.points.size - 1, i => (course.points[i], course.points[i + 1]))
}

// With its tag.
fn valve_area(course: Course) -> Area {
  (mark, scale) = (course.mark(), course.scale)
  (left, top) = (course.valve.x + scale * mark.left, course.valve.y + scale * mark.top)
  Area { left, top, right: left + scale * mark.width, bottom: top + scale * mark.height }
}

fn passes_through(course: Course, area: Area) -> Bool {
  legs_of(course).any(((start, end)) => area.grown(course.width / 2.0).is_crossed(start, end))
}

// Pipes may cross, but one that bent on another, or ran along it, would seem to join it.
fn bends_on(course: Course, other: Course, places: [Area]) -> Bool {
  legs_of(course).any(((_, bend)) => {
    dot = around(bend, course.width / 2.0, course.width / 2.0)
    passes_through(other, dot) and not places.any(place => place.overlaps(dot))
  })
}

// All that would mislead someone who was looking at the diagram.
fn faults(mains: Mains) -> List<Text> {
  drawn = courses_of(mains)
  places = mains.places.map(it => around(centre_of(it.spot), place_width / 2.0, place_height / 2.0))
  Frame { left, top, width, height } = frame_round(mains.places.map(it => it.spot))
  inside =
    Area { left, top, right: left + width, bottom: top + height }.grown(-full_pipe_width / 2.0)
  var found = List<Text>()
  for course in drawn {
    (tag, valve, legs) = (course.pipe.valve, valve_area(course), legs_of(course))
    ends = [legs[0].0, legs[legs.size - 1].1].map(end => around(end, 0.1, 0.1))
    if not passes_through(course, around(course.valve, 0.1, 0.1)) {
      found.push("{tag} is off its pipe")
    }

    if not course.points.all(point => inside.overlaps(span(point, point))) {
      found.push("{tag}'s pipe leaves the diagram")
    }

    for id, place in places {
      if valve.overlaps(place.grown(1.5)) { found.push("{tag} is on place {id}") }
      if id == course.pipe.from or id == course.pipe.to {
        if not ends.any(end => end.overlaps(place)) { found.push("{tag}'s pipe misses place {id}") }
      } else if passes_through(course, place.grown(10.0)) {
        found.push("{tag}'s pipe seems to join place {id}")
      }
    }

    for other in drawn.filter(it => it.pipe.valve != tag) {
      name = other.pipe.valve
      if valve.overlaps(valve_area(other)) { found.push("{tag} is on {name}") }
      if passes_through(other, valve) { found.push("{tag} is on {name}'s pipe") }
      if bends_on(course, other, places) { found.push("{tag}'s pipe seems to join {name}'s") }
    }
  }

  found
}

// A place's id is its position in `spots`.
fn town(spots: [Spot], pipes: List<Pipe>) -> Mains {
  places = List.filled_by(spots.size, id => Place {
    id,
    details: PlaceDetails { name: "A" },
    spot: spots[id],
  })

  Mains { places, network: Network { reservoirs: [], pipes } }
}

// A reservoir, a main, and this many streets off that, each where the server would put it.
fn one_main(streets: Int) -> Mains {
  var spots: List<Spot> = [Spot { column: 0, row: 0 }, Spot { column: 1, row: 0 }]
  var pipes: List<Pipe> = [Pipe { valve: "V1", from: 0, to: 1 }]
  for id in 2..streets + 2 {
    spots.push(spots[1].nearest_free(Set.of(spots)) else panic("there's room"))
    pipes.push(Pipe { valve: "V{id}", from: 1, to: id })
  }

  town(spots, pipes)
}

test "nothing misleads, however many streets are off one main" {
  expect faults(one_main(each(0..=40))) == []
}

test "with 14 streets off a main, every valve is full size, and no pipe crosses another" {
  drawn = courses_of(one_main(14))
  main = around(centre_of(Spot { column: 1, row: 0 }), place_width / 2.0, place_height / 2.0)
  for course in drawn {
    expect course.scale == 1.0 and course.width > 4.0
    legs =
      legs_of(course).map(((start, end)) => span(start, end)).filter(leg => not leg.overlaps(main))
    expect drawn.all(other => other == course or not legs.any(leg => passes_through(other, leg)))
  }
}

test "nothing misleads, wherever places are put and however they're joined" (seed: u32) {
  var rng = random.new(seed)
  size = 2 + rng.below(6)
  grid = List.filled_by(size * size, i => Spot { column: i % size - 3, row: i / size - 3 })
  spots = rng.sample(grid, 2 + rng.below(grid.size - 1))
  pipes = List.filled_by(rng.below(2 * spots.size), i => {
    from = rng.below(spots.size)
    to = (from + 1 + rng.below(spots.size - 1)) % spots.size
    Pipe { valve: "{"V".repeat(rng.below(7))}{i}", from, to }
  })

  expect faults(town(spots, pipes)) == []
}

test "nothing misleads at the corners of the grid" {
  corners = [(-1_000, -1_000), (1_000, 1_000), (-1_000, 1_000), (1_000, -1_000)].map(
    ((column, row)) => Spot { column, row }
  )
  pipes = [1, 2, 3].map(to => Pipe { valve: "V{to}", from: 0, to })
  expect faults(town(corners, pipes)) == []
}
