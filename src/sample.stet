// An imaginary town, which an admin can load into an empty app to try it out.
import calls
import server/backend { Staff, Tx }
import ../share/forecast { Closure }
import ../share/period { Period }
import ../share/place { GridLine, Kind, PlaceDetails, PlaceName, Spot, Suburb }
import ../share/plan { Plan }
import ../share/sast
import ./alterations
import ./job { Job, Stamp }
import ./state { PipeEnds, SavedPlace, State }

export mutation load(_: Staff, edit db: State, edit tx: Tx) {
  claim if succeeds { alterations.alters_nothing(old db, db, tx.now) }

  if db.places.size() > 0 {
    fail calls.invalid("The sample town can only be loaded while the network is empty.")
  }

  before = copy db
  add_network(edit db)
  plans = SampleJob.all.map(job => job.plan(tx.now))
  if plans.any(plan => db.missing_valve(plan) is not none) {
    panic("a sample job closes only the sample's valves")
  }

  add_drafts(edit db, edit tx, plans)
  prove has_gained_sound_drafts(old db, db)
  check_nothing_altered(before, db, tx.now)
}

// A job that has lost its valves is current again if the clock is set back, and the sample may have
// the same tags.
fn check_nothing_altered(before: State, after: State, now: Moment) {
  claim succeeds == alterations.alters_nothing(before, after, now)

  if not alterations.between(before, after, now).is_empty() {
    fail calls.invalid("A published job would cut off streets in the sample town. Cancel it first.")
  }
}

fn add_drafts(edit db: State, edit tx: Tx, plans: [Plan]) {
  proved require every plan in plans { has_valves(db, plan) }
  claim has_gained_sound_drafts(old db, db)
  claim every now: Moment, valve: Text {
    if db.needs_valve(now, valve) {
      (old db).needs_valve(now, valve) or db.pipes.row(valve) is not none
    }
  }

  for plan in plans {
    invariant has_gained_sound_drafts(old db, db)

    db.add_draft(tx.new_id(), Job { plan, drafted: Stamp { by: tx.user_id, at: tx.now } })
  }
}

// This is what the proofs of `State.rules` need to know of the sample's drafts.
spec fn has_gained_sound_drafts(before: State, after: State) -> Bool {
  every id: Text {
    identical(after.drafts.row(id), before.drafts.row(id))
      or (before.drafts.row(id) is none
        and after.draft(id) is some(draft)
        and has_valves(after, draft.plan)
        and draft.previewed_by.is_empty()
        and draft.cancelled is none)
  }
}

spec fn has_valves(db: State, plan: Plan) -> Bool {
  every valve in plan.closure.valves { db.pipes.row(valve) is not none }
}

fn add_network(edit db: State) {
  first_id = db.last_place_id + 1
  for place in SamplePlace.all {
    details = PlaceDetails { name: place.label, suburb: place.suburb, kind: place.kind }
    db.places.put(first_id + Int(place), SavedPlace {
      details,
      spot: Spot { column: place.x, row: place.y },
    })
  }

  db.last_place_id += SamplePlace.all.size
  for i, (from, to) in sample_pipes {
    invariant every valve: Text {
      (old db).pipes.row(valve) is none or db.pipes.row(valve) is not none
    }

    db.pipes.put("V{i + 1}", PipeEnds { from: first_id + Int(from), to: first_id + Int(to) })
  }
}

table SamplePlace | label: Str         | suburb: Str      | kind: Kind | x: GridLine | y: GridLine {
  koppie          | "Koppie Reservoir" | ""               | :reservoir | 0           | 1
  vlei            | "Vlei Reservoir"   | ""               | :reservoir | 5           | 0
  quarry          | "Quarry Chamber"   | ""               | :junction  | 1           | 1
  station         | "Station Chamber"  | ""               | :junction  | 5           | 1
  disa            | "Disa Crescent"    | "Protea Heights" | :street    | 1           | 0
  protea          | "Protea Avenue"    | "Protea Heights" | :street    | 2           | 0
  aloe            | "Aloe Street"      | "Protea Heights" | :street    | 3           | 0
  fynbos          | "Fynbos Close"     | "Protea Heights" | :street    | 4           | 0
  church          | "Church Street"    | "Central"        | :street    | 2           | 1
  market          | "Market Street"    | "Central"        | :street    | 3           | 1
  mandela         | "Mandela Drive"    | "Central"        | :street    | 4           | 1
  meul            | "Meul Street"      | "Central"        | :street    | 1           | 2
  hospital        | "Hospital Road"    | "Central"        | :street    | 2           | 2
  biko            | "Biko Street"      | "Masakhane"      | :street    | 3           | 2
  tambo           | "Tambo Avenue"     | "Masakhane"      | :street    | 4           | 2
  sisulu          | "Sisulu Street"    | "Masakhane"      | :street    | 5           | 2
  plaatje         | "Plaatje Road"     | "Masakhane"      | :street    | 3           | 3
  makeba          | "Makeba Crescent"  | "Masakhane"      | :street    | 4           | 3
}

// The valves are tagged V1, V2 and so on, in this order.
const sample_pipes: List<(SamplePlace, SamplePlace)> = [
  (:koppie, :quarry), (:quarry, :disa), (:disa, :protea), (:protea, :aloe), (:aloe, :fynbos),
  (:quarry, :church), (:church, :market), (:market, :aloe), (:market, :mandela),
  (:mandela, :station), (:vlei, :station), (:church, :hospital), (:hospital, :meul),
  (:station, :sisulu), (:sisulu, :tambo), (:tambo, :biko), (:biko, :hospital), (:tambo, :makeba),
  (:makeba, :plaatje), (:plaatje, :biko),
]

// The hours count from the start of today. The second job cuts nobody off by itself, but leaves the
// south of the town dry while the third is under way too.
table SampleJob | title: Str                       | valves: Str | start: Int | end: Int | advice: Str {
  hydrant       | "Fit a hydrant in Fynbos Close"  | "V5"        | 33         | 37       | ""
  bridge        | "Replace the main at the river"  | "V12"       | 56         | 64       | ""
  leak          | "Repair a leak in Sisulu Street" | "V14 V15"   | 60         | 66       | "A tanker will be at the clinic."
  lining        | "Reline Protea Avenue"           | "V2 V4"     | 116        | 126      | "Run your tap until it's clear."
}

fn SampleJob.plan(self, now: Moment) -> Plan {
  today = sast.start_of_day(now)
  period = Period { start: today + 1h * @start, end: today + 1h * @end }
  Plan {
    title: @title,
    advice: @advice,
    closure: Closure { valves: @valves.words().map(tag => Text(tag)), period },
  }
}
