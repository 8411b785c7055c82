import ../share/forecast { hours, shut }
import ../share/place { Kind, PlaceDetails, PlaceName, Spot }
import ../share/plan { Plan }
import ./job { Cancellation, Job, Stamp }
import ./state { PipeEnds, SavedPlace }

const by_pam = Stamp { by: "pam", at: Moment.epoch() }

fn place_of(name: PlaceName, kind: Kind) -> SavedPlace {
  SavedPlace {
    details: PlaceDetails { name, suburb: "Hillside", kind },
    spot: Spot { column: 0, row: 0 },
  }
}

fn closing(valve: Text, start: Int, end: Int) -> Job {
  Job {
    plan: Plan { title: "Leak", advice: "", closure: shut([valve], start, end) },
    drafted: by_pam,
  }
}

// Aloe Street's only pipe is shut from hour 8 to hour 12.
fn with_one_pipe() -> State {
  var db = State {}
  db.places.insert(1, place_of("Dam", :reservoir))
  db.places.insert(2, place_of("Aloe Street", :street))
  db.pipes.insert("V1", PipeEnds { from: 1, to: 2 })
  db.notices.insert("leak", closing("V1", 8, 12))
  db
}

fn with_twin_pipe(before: State) -> State {
  var db = copy before
  db.pipes.insert("V2", PipeEnds { from: 1, to: 2 })
  db
}

test "only the time that's still to come counts" {
  (before, hour) = (with_one_pipe(), each(0, 8, 11, 12, 13))
  found = between(before, with_twin_pipe(before), Moment.epoch() + 1h * hour)
  expect found.flat_map(street => street.before)
    == if hour < 12 { [hours(max(hour, 8), 12)] } else { [] }
  expect found.all(street => street.after.is_empty() and not street.leaves_board)
}

test "drafts and cancelled jobs play no part" {
  var before = with_one_pipe()
  cancelled = Cancellation { stamp: by_pam, reason: "Rain" }
  before.notices.put("leak", Job { ..closing("V1", 8, 12), cancelled })
  before.add_draft("draft", closing("V1", 8, 12))
  expect between(before, with_twin_pipe(before), Moment.epoch()).is_empty()
}

test "a street has no dry periods while it's off the board, and goes by its name there" {
  on_board = with_one_pipe()
  var off_board = with_one_pipe()
  match each(some(Kind.junction), some(Kind.reservoir), none) {
    some(kind) => off_board.places.put(2, place_of("Aloe Chamber", kind))
    none => {
      off_board.places.remove(2)
      off_board.pipes.remove("V1")
    }
  }

  leaving = Alteration {
    name: "Aloe Street",
    suburb: "Hillside",
    before: [hours(8, 12)],
    after: [],
    leaves_board: true,
  }

  expect between(on_board, off_board, Moment.epoch()) == [leaving]
  expect between(off_board, on_board, Moment.epoch())
    == [Alteration { ..leaving, before: [], after: [hours(8, 12)], leaves_board: false }]
  expect between(on_board, off_board, Moment.epoch() + 12h).is_empty()
}
