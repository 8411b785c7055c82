import ./supply { Pipe }

// Street 2 can be fed through valve A, or through valves B and C by way of street 3. Street 4 is a
// dead end beyond it.
pub const two_feeds = Network {
  reservoirs: [1],
  pipes: [
    Pipe { valve: "A", from: 1, to: 2 },
    Pipe { valve: "B", from: 1, to: 3 },
    Pipe { valve: "C", from: 3, to: 2 },
    Pipe { valve: "D", from: 2, to: 4 },
  ],
}

pub fn hours(start: Int, end: Int) -> Period {
  Period { start: Moment.epoch() + 1h * start, end: Moment.epoch() + 1h * end }
}

pub fn shut(valves: List<Text>, start: Int, end: Int) -> Closure {
  Closure { valves, period: hours(start, end) }
}

fn periods_of(place: Int, closures: List<Closure>) -> List<Period> {
  Forecast(two_feeds, closures).dry_periods(place)
}

test "a street with two feeds is dry only while both are closed" {
  expect periods_of(2, []) == []
  expect periods_of(2, [shut(["A"], 8, 14)]) == []
  expect periods_of(2, [shut(["C"], 11, 16), shut(["A"], 8, 14)]) == [hours(11, 14)]
}

test "a job that starts as another ends doesn't overlap it" {
  expect periods_of(2, [shut(["A"], 8, 12), shut(["C"], 12, 16)]) == []
}

test "dry periods that touch are joined, and others are kept apart and in order" {
  closures = [shut(["D"], 20, 22), shut(["D"], 8, 12), shut(["A", "B"], 12, 15)]
  expect periods_of(4, closures) == [hours(8, 15), hours(20, 22)]
}

test "a valve that two jobs share stays shut until the later one ends" {
  expect periods_of(4, [shut(["D"], 8, 16), shut(["D"], 9, 10)]) == [hours(8, 16)]
}
