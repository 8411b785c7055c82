// How planners enter the places, and the pipes that join them.
import calls { Edit, Seen }
import json { Json }
import unicode
import server/backend { Now, Tx, User }
import ../share/alteration
import ../share/alteration { Alteration }
import ../share/mains { Mains, ValveTag }
import ../share/place { PlaceDetails, PlaceName, Spot, full_name }
import ../share/supply { Pipe }
import ./access
import ./alterations
import ./alterations { alters_nothing, are_exact }
import ./board
import ./confirmation { Confirmation, digest_of }
import ./state { PipeEnds, SavedPlace, State }

export query mains(user: User, db: State) -> Mains { access.mains(db, user) }

// ## Changes that can alter the board

pub type Change =
  | add_place(details: PlaceDetails, feed: Feed?)
  | edit_place(id: Int, details: PlaceDetails)
  | remove_place(id: Int)
  | add_pipe(from: Int, to: Int, valve: ValveTag)
  | remove_pipe(pipe: Pipe)

// What a change would do to the board. To go ahead, a planner sends `confirmation` with the change.
pub data Warning { streets: List<Alteration>, confirmation: Confirmation }

// What a confirmation stands for, beside its list.
pub data Subject is Json { change: Change }

// It was made from this change, and from just what that alters from `at` on.
spec fn confirms(
  seen: Confirmation,
  change: Change,
  before: State,
  after: State,
  at: Moment,
) -> Bool {
  any streets: List<Alteration> {
    are_exact(streets, before, after, at)
      and seen.digest == digest_of(Subject { change }, streets, at)
  }
}

spec fn is_no_surprise(
  before: State,
  after: State,
  now: Moment,
  change: Change,
  confirmed: Confirmation?,
) -> Bool {
  board.have_same_board_rows(before, after)
    or alters_nothing(before, after, now)
    or (confirmed is some(seen) and confirms(seen, change, before, after, min(seen.at, now)))
}

fn warning_from(before: State, after: State, at: Moment, change: Change) -> Warning {
  claim are_exact(result.streets, before, after, at)
  claim result.confirmation.at == at and confirms(result.confirmation, change, before, after, at)

  streets = alterations.between(before, after, at)
  confirmation = Confirmation(Subject { change }, streets, at)
  Warning { streets, confirmation }
}

export query warning(user: User, db: State, now: Now, change: Change) -> Warning {
  var changed = copy db

  // allow(lost-edit): The change is only being tried.
  apply(edit changed, user, now, change)
  warning_from(db, changed, now, change)
}

// A mutation that fails saves nothing, so the change is made first, and then compared.
fn save(edit db: State, user: User, now: Moment, change: Change, confirmed: Confirmation?) {
  claim if succeeds { is_no_surprise(old db, db, now, change, confirmed) }

  before = copy db
  apply(edit db, user, now, change)

  // This spares a rename the work of two forecasts.
  if not is_rename(before, change) { check_confirmed(before, db, now, change, confirmed) }
}

fn is_rename(db: State, change: Change) -> Bool {
  change is :edit_place(id, details) and db.places.get(id)?.details.kind == details.kind
}

fn check_confirmed(
  before: State,
  after: State,
  now: Moment,
  change: Change,
  confirmed: Confirmation?,
) {
  claim if succeeds { is_no_surprise(before, after, now, change, confirmed) }
  claim if fails { not alters_nothing(before, after, now) }

  if confirmed is some(seen) {
    again = warning_from(before, after, seen.check_from(now), change)
    if seen.digest == again.confirmation.digest { return }
  }

  if not alterations.between(before, after, now).is_empty() {
    fail calls.invalid("That would alter coming shutoffs in a way that you haven't confirmed.")
      .with_code(alteration.unconfirmed)
  }
}

fn apply(edit db: State, user: User, now: Moment, change: Change) {
  claim if succeeds and is_rename(old db, change) { board.have_same_board_rows(old db, db) }

  access.permit(user, :plan)
  match change {
    :add_place(details, feed) => insert_place(edit db, user, details, feed)
    :edit_place(id, details) => {
      spot = access.place_to_change(db, user, id).spot
      db.places.put(id, SavedPlace { details: checked_details(db, id, details), spot })
    }
    :remove_place(id) => {
      pipes = access.mains(db, user).pipes_at(id)
      lift_pipes(edit db, user, now, pipes)
      db.places.remove(id)
    }
    :add_pipe(from, to, valve) => {
      _ = access.place_to_change(db, user, from)
      _ = access.place_to_change(db, user, to)
      lay_pipe(edit db, from, to, valve)
    }
    :remove_pipe(pipe) => lift_pipes(edit db, user, now, [pipe])
  }

  check_all_supplied(db)
}

// ## Places

// The pipe that brings water to a new place.
pub data Feed { from: Int, valve: ValveTag }

// Only a reservoir can do without a feed. Returns the new place's id.
export mutation add_place(
  user: User,
  edit db: State,
  edit tx: Tx,
  details: PlaceDetails,
  feed: Feed?,
  confirmed: Confirmation? = none,
) -> Int {
  claim if succeeds {
    is_no_surprise(old db, db, tx.now, :add_place(details, feed), confirmed)
  }

  save(edit db, user, tx.now, :add_place(details, feed), confirmed)
  db.last_place_id
}

fn insert_place(edit db: State, user: User, details: PlaceDetails, feed: Feed?) {
  id = db.last_place_id + 1
  beside = match feed {
    some(pipe) => access.place_to_change(db, user, pipe.from).spot
    none => Spot { column: 0, row: 0 }
  }

  spot = beside.nearest_free(taken_spots(db)) else fail calls.invalid("The diagram is full.")
  db.places.insert(id, SavedPlace { details: checked_details(db, id, details), spot })
  db.last_place_id = id
  if feed is some(pipe) { lay_pipe(edit db, pipe.from, id, pipe.valve) }
}

export mutation edit_place(
  user: User,
  edit db: State,
  edit tx: Tx,
  id: Int,
  change: Edit<PlaceDetails>,
  confirmed: Confirmation? = none,
) -> PlaceDetails {
  claim if succeeds {
    any typed: PlaceDetails {
      is_no_surprise(old db, db, tx.now, :edit_place(id, typed), confirmed)
    }
  }

  place = access.place_to_change(db, user, id)
  save(edit db, user, tx.now, :edit_place(id, change.over(place.details)), confirmed)
  access.place_to_change(db, user, id).details
}

export mutation move_place(user: User, edit db: State, id: Int, spot: Spot) {
  claim if succeeds { board.have_same_board_rows(old db, db) }

  place = access.place_to_change(db, user, id)
  if spot != place.spot and taken_spots(db).has(spot) {
    fail calls.invalid("There's another place at that spot.")
  }

  db.places.put(id, SavedPlace { details: place.details, spot })
}

// A place, and the pipes that go when it does.
pub data Removal { id: Int, details: PlaceDetails, pipes: List<Pipe> }

export mutation remove_place(
  user: User,
  edit db: State,
  edit tx: Tx,
  seen: Seen<Removal>,
  confirmed: Confirmation? = none,
) {
  claim if succeeds {
    is_no_surprise(old db, db, tx.now, :remove_place(seen.value.id), confirmed)
  }

  place = access.place_to_change(db, user, seen.value.id)
  pipes = access.mains(db, user).pipes_at(place.id)
  seen.check_unchanged(Removal { id: place.id, details: place.details, pipes })
  save(edit db, user, tx.now, :remove_place(place.id), confirmed)
}

fn taken_spots(db: State) -> Set<Spot> { Set.of(db.places.all().values().map(place => place.spot)) }

// Trims what was typed, and refuses a name that a resident couldn't tell from another place's.
fn checked_details(db: State, id: Int, typed: PlaceDetails) -> PlaceDetails {
  claim if succeeds { result.kind == typed.kind }

  name =
    PlaceName.of(unicode.trim(typed.name)) else fail calls.invalid("Enter a name.", field: "name")
  details = PlaceDetails { name, suburb: unicode.trim(typed.suburb), kind: typed.kind }
  wanted = name_key(details)
  for row in db.places.all() {
    other = row.value().details
    if row.key() != id and name_key(other) == wanted {
      fail calls.invalid("{other.full_name()} is already on the diagram.", field: "name")
    }
  }

  details
}

fn name_key(details: PlaceDetails) -> Text {
  unicode.name_key(full_name(as_drawn(details.name), as_drawn(details.suburb)))
}

// A page draws any gap as one space, and pasted text may have characters that aren't drawn at all.
fn as_drawn(text: Str) -> Text {
  visible = unicode.split_where(text, unicode.is_default_ignorable).join("")
  unicode.words(visible).join(" ")
}

// ## Pipes

export mutation add_pipe(
  user: User,
  edit db: State,
  edit tx: Tx,
  from: Int,
  to: Int,
  valve: ValveTag,
  confirmed: Confirmation? = none,
) {
  claim if succeeds {
    is_no_surprise(old db, db, tx.now, :add_pipe(from, to, valve), confirmed)
  }

  save(edit db, user, tx.now, :add_pipe(from, to, valve), confirmed)
}

export mutation remove_pipe(
  user: User,
  edit db: State,
  edit tx: Tx,
  seen: Seen<Pipe>,
  confirmed: Confirmation? = none,
) {
  claim if succeeds {
    is_no_surprise(old db, db, tx.now, :remove_pipe(seen.value), confirmed)
  }

  access.permit(user, :plan)
  valve = seen.value.valve
  ends = db.pipes.get(valve) else fail calls.not_found("That pipe has already been removed.")
  seen.check_unchanged(Pipe { valve, from: ends.from, to: ends.to })
  save(edit db, user, tx.now, :remove_pipe(seen.value), confirmed)
}

fn lay_pipe(edit db: State, from: Int, to: Int, typed: ValveTag) {
  valve = typed.trim().upper_ascii()
  if from == to {
    fail calls.invalid("A pipe has to join two different places.")
  }

  if db.pipes.has(valve) {
    fail calls.invalid("Another valve is already tagged {valve}.")
  }

  db.pipes.insert(valve, PipeEnds { from, to })
}

fn lift_pipes(edit db: State, user: User, now: Moment, pipes: [Pipe]) {
  claim if succeeds { identical(db, State { ..old db, pipes: db.pipes }) }

  claim if succeeds {
    every valve: Text {
      db.pipes.row(valve) == (old db).pipes.row(valve) or not (old db).needs_valve(now, valve)
    }
  }

  for pipe in pipes {
    invariant identical(db, State { ..old db, pipes: db.pipes })
    invariant every valve: Text {
      db.pipes.row(valve) == (old db).pipes.row(valve) or not (old db).needs_valve(now, valve)
    }

    check_not_needed(db, user, now, pipe.valve)
    db.pipes.remove(pipe.valve)
  }
}

fn check_not_needed(db: State, user: User, now: Moment, valve: Str) {
  claim if succeeds { not db.needs_valve(now, valve) }

  for (_, job) in access.jobs(db, user) {
    if job.is_current(now) and job.plan.closure.valves.has(valve) {
      fail calls.invalid("{valve} is needed for the job “{job.plan.title}”.")
    }
  }

  for id in db.amendments.all().keys() {
    amendment = access.waiting_amendment(db, user, id, now) else continue
    if amendment.plan.closure.valves.has(valve) {
      title = access.job(db, user, id, :plan).plan.title
      fail calls.invalid("{valve} is needed for an amendment to the job “{title}”.")
    }
  }
}

// A mutation that fails saves nothing, so this can be asked once the change has been made.
fn check_all_supplied(db: State) {
  if db.stranded_place() is some(place) {
    fail calls.invalid("That would leave {place.details.full_name()} with no route to a reservoir.")
  }
}
