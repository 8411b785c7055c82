// A slow and obvious account of who has water, for tests to compare with. It calls none of the code
// that it checks.
import ./forecast { Closure }
import ./supply { Network }

pub fn is_dry(network: Network, closures: [Closure], place: Int, moment: Moment) -> Bool {
  open_pipes = network.pipes.filter(pipe => not closures.any(closure => {
    closure.period.start <= moment < closure.period.end and closure.valves.has(pipe.valve)
  }))

  var wet = Set.of(network.reservoirs)
  for _ in open_pipes {
    for pipe in open_pipes {
      if wet.has(pipe.from) or wet.has(pipe.to) {
        wet.add(pipe.from)
        wet.add(pipe.to)
      }
    }
  }

  not wet.has(place)
}

// Why a job's preview lists a place.
pub type Blame = alone | by_overlap

pub fn blame(
  network: Network,
  own: Closure,
  theirs: [Closure],
  place: Int,
  moment: Moment,
) -> Blame? {
  if is_dry(network, [own], place, moment) { return :alone }
  if is_dry(network, theirs, place, moment) { return none }
  if is_dry(network, theirs + [own], place, moment) { :by_overlap } else { none }
}
