import random
import ./forecast { Forecast, hours, shut, two_feeds }
import ./place { Kind, Place, PlaceDetails, Spot }
import ./plain_model
import ./plain_model { Blame }
import ./supply { Network, Pipe }

// Each street is named for its id.
fn mains_of(network: Network) -> Mains {
  places = [1, 2, 3, 4].map(id => Place {
    id,
    details: PlaceDetails { name: "{id}", kind: if id == 1 { :reservoir } else { :street } },
    spot: Spot { column: id, row: 0 },
  })

  Mains { places, network }
}

// Each job is named for its valves.
fn plans(closures: List<Closure>) -> List<Plan> {
  closures.map(closure => Plan { title: "Shut {closure.valves.join("")}", advice: "", closure })
}

test "streets that a job cuts off alone are told apart from those that an overlap does" {
  found = impacts(mains_of(two_feeds), shut(["A", "D"], 8, 14), plans([shut(["B"], 11, 16)]))
  expect found == [
    Impact { period: hours(8, 14), overlaps: [], streets: ["4"] },
    Impact { period: hours(11, 14), overlaps: ["Shut B"], streets: ["2", "3"] },
  ]
}

test "a job isn't blamed for a street that's dry anyway, nor a bystander for an overlap" {
  others = plans([shut(["D"], 0, 20), shut(["C"], 0, 20)])
  expect impacts(mains_of(two_feeds), shut(["A"], 8, 14), others)
    == [Impact { period: hours(8, 14), overlaps: ["Shut C"], streets: ["2"] }]
}

test "it can take three jobs to cut a street off" {
  three_feeds = Network {
    ..two_feeds,
    pipes: two_feeds.pipes + [Pipe { valve: "E", from: 1, to: 2 }],
  }

  others = plans([shut(["C"], 9, 13), shut(["E"], 12, 20)])
  expect impacts(mains_of(three_feeds), shut(["A"], 8, 14), others)
    == [Impact { period: hours(12, 13), overlaps: ["Shut C", "Shut E"], streets: ["2", "4"] }]
}

test "an overlap that passes from one job to the next is one period, and a street is counted once" {
  others = plans([shut(["C"], 8, 10), shut(["B"], 10, 11), shut(["C"], 13, 14)])
  found = impacts(mains_of(two_feeds), shut(["A"], 8, 14), others)
  expect found == [
    Impact { period: hours(8, 11), overlaps: ["Shut C", "Shut B"], streets: ["2", "4"] },
    Impact { period: hours(10, 11), overlaps: ["Shut B"], streets: ["3"] },
    Impact { period: hours(13, 14), overlaps: ["Shut C"], streets: ["2", "4"] },
  ]
  expect count_streets(found) == 3
}

type Few = Int where 0 <= it <= 3
data Drawn { valve: Few, other_valve: Few, start: Few, length: Few }

fn Drawn.closure(self) -> Closure {
  valves = [@valve, @other_valve].map(i => two_feeds.pipes[i].valve)
  shut(valves, @start, @start + @length + 1)
}

test "a job's impact is just what publishing it would add to the board" (
  job: Drawn,
  rest: List<Drawn>,
) {
  (own, theirs) = (job.closure(), rest.map(it => it.closure()))
  found = impacts(mains_of(two_feeds), own, plans(theirs))
  (before, after) = (Forecast(two_feeds, theirs), Forecast(two_feeds, theirs + [own]))
  for street in 2..=4 {
    for hour in 0..8 {
      moment = Moment.epoch() + 1h * hour
      is_listed = found.any(it => it.period.contains(moment) and it.streets.has("{street}"))
      was_dry = before.dry_periods(street).any(it => it.contains(moment))
      expect after.dry_periods(street).any(it => it.contains(moment)) == (was_dry or is_listed)
    }
  }
}

// What the list says of one street at one moment.
pub fn listed_blame(found: [Impact], name: Str, moment: Moment) -> Blame? {
  at_moment = found.filter(it => it.period.start <= moment < it.period.end)
  expect at_moment.sum(it => it.streets.count(street => street == name)) <= 1
  listed = try at_moment.first_where(it => it.streets.has(name))
  if listed.overlaps.is_empty() { :alone } else { :by_overlap }
}

// Each of eight places hangs off an earlier one, and a few more pipes make loops.
pub fn random_town(edit rng: random.Rng) -> Mains {
  var town = Mains { places: [], network: Network { reservoirs: [], pipes: [] } }
  for id in 0..8 {
    kind: Kind = match if id == 0 { 0 } else { rng.below(8) } {
      0 => :reservoir
      1 => :junction
      else => :street
    }

    details = PlaceDetails { name: "Main Road", suburb: "Ward {id}", kind }
    town.places.push(Place { id, details, spot: Spot { column: id, row: 0 } })
    if kind is :reservoir { town.network.reservoirs.push(id) }
    if id == 0 { continue }
    for feed in 0..=rng.below(3) {
      town.network.pipes.push(Pipe { valve: "V{id}-{feed}", from: rng.below(id), to: id })
    }
  }

  town
}

pub fn random_closure(edit rng: random.Rng, pipes: [Pipe]) -> Closure {
  var valves = List<Text>()
  for _ in 0..=rng.below(3) { valves.push(pipes[rng.below(pipes.size)].valve) }
  start = rng.below(4)
  shut(valves, start, start + 1 + rng.below(4))
}

test "in any town, a street is listed just when a plain model blames the job" (seed: u32) {
  var rng = random.new(seed)
  town = random_town(edit rng)
  own = random_closure(edit rng, town.network.pipes)
  var theirs = List<Closure>()
  for _ in 0..rng.below(7) { theirs.push(random_closure(edit rng, town.network.pipes)) }

  found = impacts(town, own, plans(theirs))
  for place in town.places {
    for hour in 0..8 {
      moment = Moment.epoch() + 1h * hour
      blame = plain_model.blame(town.network, own, theirs, place.id, moment)
      expect listed_blame(found, "Main Road, Ward {place.id}", moment)
        == if place.details.kind is :street { blame } else { none }
    }
  }
}
