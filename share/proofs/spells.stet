// Lemmas about the phases of one job.
part of spells

spec fn is_dried_by_overlap(
  network: Network,
  own: Closure,
  theirs: [Closure],
  place: Int,
  moment: Moment,
) -> Bool {
  network.has_supply(own.valves, place) and is_dried_by(network, own, theirs, place, moment)
}

spec fn is_phase_of(phase: Phase, network: Network, own: Closure, theirs: [Closure]) -> Bool {
  own.period.start <= phase.period.start
    and phase.period.end <= own.period.end
    and forecast.is_steady(theirs + [own], phase.period)
    and every place: Int {
      phase.dry.has(place) == is_cut_off(network, theirs + [own], place, phase.period.start)
    }
}

proof fn only_overlapping_jobs_count(
  ahead: Forecast,
  overlapping: [Closure],
  network: Network,
  own: Closure,
  theirs: [Closure],
) {
  require every closure in overlapping { (theirs + [own]).has(closure) }
  require overlapping.has(own) and every closure in theirs {
    if closure.period.overlaps(own.period) { overlapping.has(closure) }
  }

  require every phase in ahead.phases { forecast.is_steady(overlapping, phase.period) }
  require every place: Int, moment: Moment {
    forecast.is_dry_in(ahead.phases, place, moment)
      == is_cut_off(network, overlapping, place, moment)
  }

  claim every place: Int, moment: Moment {
    if own.period.contains(moment) {
      is_cut_off(network, overlapping, place, moment)
        == is_cut_off(network, theirs + [own], place, moment)
    }
  }

  claim every phase in ahead.phases {
    if phase.period.overlaps(own.period) { is_phase_of(phase, network, own, theirs) }
  }

  prove every place: Int, moment: Moment {
    if own.period.contains(moment) {
      is_cut_off(network, overlapping, place, moment)
        == is_cut_off(network, theirs + [own], place, moment)
    }
  } by {
    forecast.more_closures_never_bring_water(network, overlapping, theirs + [own], place, moment)
    forecast.more_closures_never_bring_water(network, theirs + [own], overlapping, place, moment)
  }

  prove every phase in ahead.phases {
    every place: Int {
      phase.dry.has(place) == forecast.is_dry_in(ahead.phases, place, phase.period.start)
    }
  }
}

// What a job does at the start of a phase, it does until the end.
proof fn dried_throughout(phase: Phase, network: Network, own: Closure, theirs: [Closure]) {
  require is_phase_of(phase, network, own, theirs)
  claim every place: Int, moment: Moment {
    if phase.period.contains(moment) {
      is_dried_by_overlap(network, own, theirs, place, moment)
        == (phase.dry.has(place)
          and network.has_supply(own.valves, place)
          and network.has_supply(forecast.shut_at(theirs, phase.period.start), place))
    }
  }

  prove every closure in theirs { (theirs + [own]).has(closure) }

  forecast.same_throughout(network, theirs, phase.period)
  forecast.same_throughout(network, theirs + [own], phase.period)
}

proof fn reasons_give_true_spell(
  spell: Spell,
  found: [Int],
  place: Int,
  phase: Phase,
  network: Network,
  own: Closure,
  theirs: [Closure],
) {
  require spell.period == phase.period and forecast.is_steady(theirs + [own], phase.period)
  require every i: Int { spell.overlaps.has(i) == (found.has(i) and i < theirs.size) }
  require network.has_supply(own.valves, place)
  require every moment: Moment {
    if phase.period.contains(moment) { is_dried_by_overlap(network, own, theirs, place, moment) }
  }

  require causes.explain(network, theirs + [own], found, place, phase.period.start)
  require every i in found {
    0 <= i <= theirs.size
      and is_a_reason(network, theirs + [own], (theirs + [own])[i], place, phase.period.start)
  }

  claim spell.is_true_of(place, network, own, theirs)

  if spell.overlaps.is_empty() {
    causes.what_is_explained(
      network,
      theirs + [own],
      found,
      causes.Group { closures: [own] },
      place,
    )
    forecast.cut_off_alone(network, own, place, phase.period.start)
    prove false
  }

  causes.more_explain_too(network, theirs + [own], found, spell.overlaps + [theirs.size], place)
  causes.explain_throughout(
    network,
    theirs + [own],
    spell.overlaps + [theirs.size],
    place,
    phase.period,
    phase.period.start,
  )
}

proof fn joined_spell_is_true(last: Spell, later: Spell, joined: Spell) {
  require joined.period.start == last.period.start
    and last.period.end == later.period.start
    and later.period.end == joined.period.end
  require every i: Int {
    joined.overlaps.has(i) == (last.overlaps.has(i) or later.overlaps.has(i))
  }

  claim every place: Int, network: Network, own: Closure, theirs: causes.Group {
    if last.is_true_of(place, network, own, theirs.closures)
        and later.is_true_of(place, network, own, theirs.closures) {
      joined.is_true_of(place, network, own, theirs.closures)
    }
  } by {
    spec all = theirs.closures + [own]
    spec at = theirs.closures.size
    causes.more_explain_too(network, all, last.overlaps + [at], joined.overlaps + [at], place)
    causes.more_explain_too(network, all, later.overlaps + [at], joined.overlaps + [at], place)
  }
}

pub proof fn dried_alike(network: Network, own: Closure, some_of: [Closure], all: [Closure]) {
  require every closure in some_of { all.has(closure) }
  require every closure in all {
    if closure.period.overlaps(own.period) { some_of.has(closure) }
  }

  claim every place: Int, moment: Moment {
    is_dried_by(network, own, some_of, place, moment)
      == is_dried_by(network, own, all, place, moment)
  } by {
    if own.period.contains(moment) {
      forecast.more_closures_never_bring_water(network, some_of, all, place, moment)
      forecast.more_closures_never_bring_water(network, all, some_of, place, moment)
      forecast.more_closures_never_bring_water(network, some_of + [own], all + [own], place, moment)
      forecast.more_closures_never_bring_water(network, all + [own], some_of + [own], place, moment)
    }
  }
}
