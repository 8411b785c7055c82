// When each place is dry, given several closures that may overlap.
part proofs/forecast

import ./period { Period }
import ./supply
import ./supply { Network }

// Some valves that are all shut for one period.
pub data Closure { valves: List<Text>, period: Period }

// A period in which no valve is turned, and the places that are dry throughout it.
pub data Phase { period: Period, dry: Set<Int> }

// The phases from the start of the first closure to the end of the last, in order.
pub type Forecast { pub readonly phases: List<Phase> }
  claim every i in 0..@phases.size {
    every j in 0..i { @phases[j].period.end <= @phases[i].period.start }
  }

// ## What it means to be cut off
// These definitions never run. The code below is proved to agree with them.

pub spec fn shut_at(closures: [Closure], moment: Moment) -> [Text] {
  closures.filter(it => it.period.start <= moment < it.period.end).flat_map(it => it.valves)
}

// The place has a route to a reservoir with every valve open, but has none at this moment.
pub spec fn is_cut_off(network: Network, closures: [Closure], place: Int, moment: Moment) -> Bool {
  network.has_supply([], place) and not network.has_supply(shut_at(closures, moment), place)
}

pub spec fn is_dry_in(phases: [Phase], place: Int, moment: Moment) -> Bool {
  any phase in phases {
    phase.period.start <= moment < phase.period.end and phase.dry.has(place)
  }
}

pub spec fn covers(periods: [Period], moment: Moment) -> Bool {
  any period in periods { period.start <= moment < period.end }
}

// No closure starts or ends partway through the period.
pub spec fn is_steady(closures: [Closure], period: Period) -> Bool {
  every closure in closures {
    not (period.start < closure.period.start < period.end)
      and not (period.start < closure.period.end < period.end)
  }
}

// ## Working it out

// The valves that are shut at a moment. One that two closures share is listed twice.
pub fn closed_at(closures: [Closure], moment: Moment) -> List<Text> {
  claim result == shut_at(closures, moment)

  closures.filter(closure => closure.period.contains(moment)).flat_map(closure => closure.valves)
}

pub fn Forecast.new(network: Network, closures: [Closure]) -> Forecast {
  claim every place: Int, moment: Moment {
    is_dry_in(result.phases, place, moment) == is_cut_off(network, closures, place, moment)
  }

  claim every phase in result.phases { is_steady(closures, phase.period) }

  turns = turning_times(closures)
  normally = network.supplied([])
  var phases = List<Phase>()
  for i in 1..turns.size {
    invariant every phase in phases { phase.period.end <= turns[i - 1] }
    invariant every phase in phases { is_steady(closures, phase.period) }
    invariant every a in 0..phases.size {
      every b in 0..a { phases[b].period.end <= phases[a].period.start }
    }

    invariant every place: Int, moment: Moment {
      is_dry_in(phases, place, moment)
        == (i > 1
          and turns[0] <= moment < turns[i - 1]
          and is_cut_off(network, closures, place, moment))
    }

    if turns[i - 1] == turns[i] { continue }
    period = Period { start: turns[i - 1], end: turns[i] }
    supplied = network.supplied(closed_at(closures, period.start))
    proof same_throughout(network, closures, period)
    phases.push(Phase { period, dry: missing_from(supplied, normally) })
  }

  proof only_during_a_closure(network, closures)
  Forecast { phases }
}

// The moments at which valves are turned, in order.
fn turning_times(closures: [Closure]) -> List<Moment> {
  claim every closure in closures {
    result.has(closure.period.start) and result.has(closure.period.end)
  }

  claim every i in 0..result.size {
    every j in 0..i { result[j] <= result[i] }
  }

  (closures.map(it => it.period.start) + closures.map(it => it.period.end)).sorted()
}

fn missing_from(supplied: Set<Int>, normally: Set<Int>) -> Set<Int> {
  claim every place: Int {
    result.has(place) == (normally.has(place) and not supplied.has(place))
  }

  var missing = Set<Int>()
  for place in normally {
    if not supplied.has(place) { missing.add(place) }
  }

  missing
}

// The periods in which a place is dry, in order. Phases that follow on from each other are joined,
// so that nobody is told that their water will be back when it won't.
pub fn Forecast.dry_periods(self, place: Int) -> List<Period> {
  claim every moment: Moment { covers(result, moment) == is_dry_in(@phases, place, moment) }
  claim every i in 0..result.size {
    every j in 0..i { result[j].end < result[i].start }
  }

  var periods = List<Period>()
  for done, phase in @phases {
    invariant every moment: Moment {
      covers(periods, moment) == is_dry_in(@phases[..done], place, moment)
    }

    invariant every i in 0..periods.size {
      every j in 0..i { periods[j].end < periods[i].start }
    }

    invariant every period in periods { done > 0 and period.end <= @phases[done - 1].period.end }

    if phase.dry.has(place) { add_later(edit periods, phase.period) }
  }

  periods
}

fn add_later(edit periods: List<Period>, later: Period) {
  proved require every period in periods { period.end <= later.start }
  proved require every i in 0..periods.size {
    every j in 0..i { periods[j].end < periods[i].start }
  }

  claim every moment: Moment {
    covers(periods, moment) == (covers(old periods, moment) or later.contains(moment))
  }

  claim every i in 0..periods.size {
    every j in 0..i { periods[j].end < periods[i].start }
  }

  claim every period in periods { period.end <= later.end }

  if periods.last() is some(last) and last.end == later.start {
    periods[periods.size - 1] = Period { start: last.start, end: later.end }
  } else {
    periods.push(later)
  }
}

// A job can't take back a warning that another has given: whatever is cut off by some closures is
// still cut off when there are more.
pub proof fn more_closures_never_bring_water(
  network: Network,
  some_of: [Closure],
  all: [Closure],
  place: Int,
  moment: Moment,
) {
  require every closure in some_of {
    if closure.period.contains(moment) { all.has(closure) }
  }

  claim if is_cut_off(network, some_of, place, moment) { is_cut_off(network, all, place, moment) }

  shut_by_some_closure(some_of, moment)
  shut_by_some_closure(all, moment)
  supply.opening_keeps_supply(network, shut_at(all, moment), shut_at(some_of, moment))
}
