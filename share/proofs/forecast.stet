// Lemmas about closures.
part of forecast

pub proof fn shut_by_some_closure(closures: [Closure], moment: Moment) {
  claim every valve: Text {
    shut_at(closures, moment).has(valve) == any closure in closures {
      closure.period.contains(moment) and closure.valves.has(valve)
    }
  }
}

// While no valve is turned, the same places stay cut off.
pub proof fn same_throughout(network: Network, closures: [Closure], period: Period) {
  require is_steady(closures, period)
  claim every place: Int, moment: Moment {
    if period.contains(moment) {
      is_cut_off(network, closures, place, moment)
        == is_cut_off(network, closures, place, period.start)
    }
  } by {
    shut_by_some_closure(closures, moment)
    shut_by_some_closure(closures, period.start)
    supply.opening_keeps_supply(network, shut_at(closures, moment), shut_at(closures, period.start))
    supply.opening_keeps_supply(network, shut_at(closures, period.start), shut_at(closures, moment))
  }
}

pub proof fn only_during_a_closure(network: Network, closures: [Closure]) {
  claim every place: Int, moment: Moment {
    if is_cut_off(network, closures, place, moment) {
      any closure in closures { closure.period.contains(moment) }
    }
  } by {
    shut_by_some_closure(closures, moment)
    if not closures.any(closure => closure.period.contains(moment)) {
      supply.opening_keeps_supply(network, [], shut_at(closures, moment))
    }
  }
}

// Water only comes back when a closure ends.
pub proof fn stays_cut_off(
  network: Network,
  closures: [Closure],
  place: Int,
  from: Moment,
  to: Moment,
) {
  require every closure in closures {
    if closure.period.contains(from) { closure.period.contains(to) }
  }

  claim if is_cut_off(network, closures, place, from) { is_cut_off(network, closures, place, to) }

  shut_by_some_closure(closures, from)
  shut_by_some_closure(closures, to)
  supply.opening_keeps_supply(network, shut_at(closures, to), shut_at(closures, from))
}

pub proof fn cut_off_alone(network: Network, closure: Closure, place: Int, moment: Moment) {
  require closure.period.contains(moment)
  claim is_cut_off(network, [closure], place, moment)
    == (network.has_supply([], place) and not network.has_supply(closure.valves, place))

  shut_by_some_closure([closure], moment)
  supply.opening_keeps_supply(network, closure.valves, shut_at([closure], moment))
  supply.opening_keeps_supply(network, shut_at([closure], moment), closure.valves)
}
