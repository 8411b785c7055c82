// Lemmas about choices of closures.
part of causes

spec fn without(choice: [Int], i: Int) -> [Int] { choice.filter(other => other != i) }

proof fn shut_by_a_chosen_closure(closures: [Closure], choice: [Int]) {
  claim every valve: Text {
    shut_by(closures, choice).has(valve)
      == any i in choice { 0 <= i < closures.size and closures[i].valves.has(valve) }
  }
}

proof fn more_are_enough(
  network: Network,
  closures: [Closure],
  fewer: [Int],
  more: [Int],
  place: Int,
) {
  require every i in fewer { more.has(i) }
  claim if are_enough(network, closures, fewer, place) {
    are_enough(network, closures, more, place)
  }

  shut_by_a_chosen_closure(closures, fewer)
  shut_by_a_chosen_closure(closures, more)
  supply.opening_keeps_supply(network, shut_by(closures, more), shut_by(closures, fewer))
}

proof fn none_is_not_enough(network: Network, closures: [Closure], choice: [Int], place: Int) {
  claim if choice.is_empty() and network.has_supply([], place) {
    not are_enough(network, closures, choice, place)
  }

  if choice.is_empty() {
    supply.opening_keeps_supply(network, [], shut_by(closures, choice))
  }
}

proof fn all_under_way_are_enough(
  network: Network,
  closures: [Closure],
  active: [Int],
  place: Int,
  moment: Moment,
) {
  require every i: Int { active.has(i) == is_under_way(closures, i, moment) }
  claim if is_cut_off(network, closures, place, moment) {
    are_enough(network, closures, active, place)
  }

  shut_by_a_chosen_closure(closures, active)
  forecast.shut_by_some_closure(closures, moment)
  prove every i in 0..closures.size {
    if closures[i].period.contains(moment) { active.has(i) }
  }

  supply.opening_keeps_supply(network, shut_by(closures, active), shut_at(closures, moment))
}

// A closure that couldn't be spared from a choice can't be spared from a smaller one.
proof fn stays_needed(
  network: Network,
  closures: [Closure],
  fewer: [Int],
  more: [Int],
  place: Int,
) {
  require every i in fewer { more.has(i) }
  claim every i: Int {
    if are_enough(network, closures, without(fewer, i), place) {
      are_enough(network, closures, without(more, i), place)
    }
  } by {
    more_are_enough(network, closures, without(fewer, i), without(more, i), place)
  }
}

// What's cut off by the chosen closures is cut off by any list that has them.
pub proof fn enough_to_cut_off(
  network: Network,
  closures: [Closure],
  choice: [Int],
  listed: [Closure],
  place: Int,
  moment: Moment,
) {
  require every i in choice {
    is_under_way(closures, i, moment) and listed.has(closures[i])
  }

  claim if network.has_supply([], place) and are_enough(network, closures, choice, place) {
    is_cut_off(network, listed, place, moment)
  }

  shut_by_a_chosen_closure(closures, choice)
  forecast.shut_by_some_closure(listed, moment)
  supply.opening_keeps_supply(network, shut_at(listed, moment), shut_by(closures, choice))
}

pub proof fn cutting_off_is_enough(
  network: Network,
  closures: [Closure],
  choice: [Int],
  listed: [Closure],
  place: Int,
  moment: Moment,
) {
  require every closure in listed {
    any i in choice { 0 <= i < closures.size and closures[i] == closure }
  }

  claim if is_cut_off(network, listed, place, moment) {
    are_enough(network, closures, choice, place)
  }

  shut_by_a_chosen_closure(closures, choice)
  forecast.shut_by_some_closure(listed, moment)
  supply.opening_keeps_supply(network, shut_by(closures, choice), shut_at(listed, moment))
}

proof fn all_are_reasons(
  network: Network,
  closures: [Closure],
  choice: [Int],
  place: Int,
  moment: Moment,
) {
  require every i in choice { is_under_way(closures, i, moment) }
  require every i in choice { not are_enough(network, closures, without(choice, i), place) }
  claim if are_enough(network, closures, choice, place) and network.has_supply([], place) {
    not choice.is_empty()
      and every i in choice { is_a_reason(network, closures, closures[i], place, moment) }
  }

  none_is_not_enough(network, closures, choice, place)
  if are_enough(network, closures, choice, place) and network.has_supply([], place) {
    prove every i in choice { is_a_reason(network, closures, closures[i], place, moment) } by {
      spec others = without(choice, i).map(j => closures[j])
      prove every j in choice { j == i or without(choice, i).has(j) }
      cutting_off_is_enough(network, closures, without(choice, i), others, place, moment)
      enough_to_cut_off(network, closures, choice, others + [closures[i]], place, moment)
      is_a_reason_with(network, closures, closures[i], Group { closures: others }, place, moment)
    }
  }
}

proof fn is_a_reason_with(
  network: Network,
  all: [Closure],
  closure: Closure,
  others: Group,
  place: Int,
  moment: Moment,
) {
  require every other in others.closures { all.has(other) }
  require not is_cut_off(network, others.closures, place, moment)
  require is_cut_off(network, others.closures + [closure], place, moment)
  claim is_a_reason(network, all, closure, place, moment)
}

proof fn each_is_a_reason(
  network: Network,
  closures: [Closure],
  alone: [Int],
  place: Int,
  moment: Moment,
) {
  require every i in alone {
    is_under_way(closures, i, moment) and are_enough(network, closures, [i], place)
  }

  claim if network.has_supply([], place) {
    every i in alone { is_a_reason(network, closures, closures[i], place, moment) }
  }

  claim alone.is_empty() or are_enough(network, closures, alone, place)

  if alone.first() is some(i) { more_are_enough(network, closures, [i], alone, place) }
  if network.has_supply([], place) {
    prove every i in alone { is_a_reason(network, closures, closures[i], place, moment) } by {
      none_is_not_enough(network, closures, without([i], i), place)
      all_are_reasons(network, closures, [i], place, moment)
    }
  }
}

proof fn explained_by(
  network: Network,
  closures: [Closure],
  choice: [Int],
  place: Int,
  moment: Moment,
) {
  require every i in choice { is_under_way(closures, i, moment) }
  require every i: Int {
    if is_under_way(closures, i, moment) and are_enough(network, closures, [i], place) {
      choice.has(i)
    }
  }

  claim if network.has_supply([], place) and are_enough(network, closures, choice, place) {
    explain(network, closures, choice, place, moment)
  }

  if not (network.has_supply([], place) and are_enough(network, closures, choice, place)) { return }
  prove every group: Group {
    if every i in choice { 0 <= i < closures.size and group.closures.has(closures[i]) } {
      is_cut_off(network, group.closures, place, moment)
    }
  } by {
    enough_to_cut_off(network, closures, choice, group.closures, place, moment)
  }

  prove every i in 0..closures.size {
    if is_cut_off(network, [closures[i]], place, moment) { choice.has(i) }
  } by {
    forecast.only_during_a_closure(network, [closures[i]])
    cutting_off_is_enough(network, closures, [i], [closures[i]], place, moment)
  }
}

pub proof fn more_explain_too(
  network: Network,
  closures: [Closure],
  fewer: [Int],
  more: [Int],
  place: Int,
) {
  require every i in fewer { more.has(i) }
  claim every moment: Moment {
    if explain(network, closures, fewer, place, moment) {
      explain(network, closures, more, place, moment)
    }
  }
}

pub proof fn is_a_reason_among_more(
  network: Network,
  some_of: [Closure],
  all: [Closure],
  place: Int,
) {
  require every closure in some_of { all.has(closure) }
  claim every closure: Closure, moment: Moment {
    if is_a_reason(network, some_of, closure, place, moment) {
      is_a_reason(network, all, closure, place, moment)
    }
  }
}

pub proof fn what_is_explained(
  network: Network,
  closures: [Closure],
  choice: [Int],
  group: Group,
  place: Int,
) {
  require every i in choice { 0 <= i < closures.size and group.closures.has(closures[i]) }
  claim every moment: Moment {
    if explain(network, closures, choice, place, moment) {
      is_cut_off(network, group.closures, place, moment) and every i in 0..closures.size {
        if is_cut_off(network, [closures[i]], place, moment) { choice.has(i) }
      }
    }
  }
}

pub proof fn explain_throughout(
  network: Network,
  closures: [Closure],
  choice: [Int],
  place: Int,
  period: Period,
  sample: Moment,
) {
  require forecast.is_steady(closures, period)
  claim every moment: Moment {
    if period.contains(sample)
        and period.contains(moment)
        and explain(network, closures, choice, place, sample) {
      explain(network, closures, choice, place, moment)
    }
  } by {
    explain_alike(network, closures, choice, place, sample, moment)
  }
}

proof fn explain_alike(
  network: Network,
  closures: [Closure],
  choice: [Int],
  place: Int,
  sample: Moment,
  moment: Moment,
) {
  require every closure in closures {
    closure.period.contains(sample) == closure.period.contains(moment)
  }

  require explain(network, closures, choice, place, sample)
  claim explain(network, closures, choice, place, moment)

  prove every group: Group {
    if every i in choice { 0 <= i < closures.size and group.closures.has(closures[i]) } {
      is_cut_off(network, group.closures, place, moment)
    }
  } by {
    spec chosen = Group { closures: group.closures.filter(it => closures.has(it)) }
    what_is_explained(network, closures, choice, chosen, place)
    forecast.stays_cut_off(network, chosen.closures, place, sample, moment)
    forecast.more_closures_never_bring_water(
      network, chosen.closures, group.closures, place, moment,
    )
  }

  prove every i in 0..closures.size {
    if is_cut_off(network, [closures[i]], place, moment) { choice.has(i) }
  } by {
    forecast.stays_cut_off(network, [closures[i]], place, moment, sample)
  }
}
