// When one job leaves each place dry, given the other jobs.
part proofs/spells

import ./causes
import ./causes { Causes, is_a_reason }
import ./forecast
import ./forecast { Closure, Forecast, Phase, is_cut_off }
import ./mains { Mains }
import ./period { Period }
import ./supply
import ./supply { Network }

// A period for which one place is dry. `overlaps` has positions in the list of other jobs, and is
// empty if this job cuts the place off by itself.
pub data Spell { period: Period, overlaps: List<Int> }

// ## What it means for a job to dry a place
// These definitions never run.

// A place that the other jobs have cut off already only counts if this one would too.
pub spec fn is_dried_by(
  network: Network,
  own: Closure,
  theirs: [Closure],
  place: Int,
  moment: Moment,
) -> Bool {
  own.period.start <= moment < own.period.end
    and (not network.has_supply(own.valves, place)
      or (is_cut_off(network, theirs + [own], place, moment)
        and not is_cut_off(network, theirs, place, moment)))
}

pub spec fn Spell.is_true_of(
  self,
  place: Int,
  network: Network,
  own: Closure,
  theirs: [Closure],
) -> Bool {
  opaque

  @overlaps.is_empty() != network.has_supply(own.valves, place)
    and (every moment: Moment {
      if @period.contains(moment) {
        is_dried_by(network, own, theirs, place, moment)
          and (@overlaps.is_empty()
            or causes.explain(network, theirs + [own], @overlaps + [theirs.size], place, moment))
      }
    })
    and every i in @overlaps {
      0 <= i < theirs.size and any moment: Moment {
        @period.contains(moment) and is_a_reason(network, theirs + [own], theirs[i], place, moment)
      }
    }
}

pub spec fn has_spell(spells: Map<Int, List<Spell>>, place: Int, spell: Spell) -> Bool {
  spells.get(place) is some(its_spells) and its_spells.has(spell)
}

pub spec fn has_spell_at(spells: Map<Int, List<Spell>>, place: Int, moment: Moment) -> Bool {
  spells.get(place) is some(its_spells)
    and any spell in its_spells { spell.period.contains(moment) }
}

pub spec fn are_all_true(
  spells: Map<Int, List<Spell>>,
  network: Network,
  own: Closure,
  theirs: [Closure],
) -> Bool {
  every place, its_spells in spells {
    every spell in its_spells { spell.is_true_of(place, network, own, theirs) }
  }
}

// ## Working it out

pub fn by_place(mains: Mains, own: Closure, theirs: [Closure]) -> Map<Int, List<Spell>> {
  claim are_all_true(result, mains.network, own, theirs)
  claim every place in mains.places {
    every moment: Moment {
      if is_dried_by(mains.network, own, theirs, place.id, moment) {
        has_spell_at(result, place.id, moment)
      }
    }
  }

  dry_alone = mains.dry_places(own.valves)
  var spells = overlap_spells(mains.network, own, theirs)
  spec by_overlap = spells
  for place in dry_alone {
    invariant are_all_true(spells, mains.network, own, theirs)
    invariant every id: Int { dry_alone.has(id) or spells.get(id) == by_overlap.get(id) }
    invariant every id: Int, moment: Moment {
      if dry_alone.has(id) and not _rest.has(id) and own.period.contains(moment) {
        has_spell_at(spells, id, moment)
      }
    }

    spells[place] = [Spell { period: own.period, overlaps: [] }]
  }

  spells
}

// For each place, when it's dry although neither this job nor the others would cut it off alone.
fn overlap_spells(network: Network, own: Closure, theirs: [Closure]) -> Map<Int, List<Spell>> {
  claim are_all_true(result, network, own, theirs)
  claim every place: Int, moment: Moment {
    if is_dried_by_overlap(network, own, theirs, place, moment) {
      has_spell_at(result, place, moment)
    }
  }

  all = theirs + [own]
  supplied_alone = network.supplied(own.valves)
  phases = phases_of(network, own, theirs)
  var spells = Map<Int, List<Spell>>()
  for done, phase in phases {
    invariant are_all_true(spells, network, own, theirs)
    invariant every earlier in phases[..done] {
      every place: Int, moment: Moment {
        if earlier.period.contains(moment)
            and is_dried_by_overlap(network, own, theirs, place, moment) {
          has_spell_at(spells, place, moment)
        }
      }
    }

    var reasons = Causes(network, all, phase.period.start)
    add_phase(edit spells, edit reasons, network, own, theirs, supplied_alone, phase)
  }

  spells
}

fn add_phase(
  edit spells: Map<Int, List<Spell>>,
  edit reasons: Causes,
  network: Network,
  own: Closure,
  theirs: [Closure],
  supplied_alone: Set<Int>,
  phase: Phase,
) {
  proved require every place: Int {
    supplied_alone.has(place) == network.has_supply(own.valves, place)
  }

  proved require reasons.is_about(network, theirs + [own], phase.period.start)
  proved require is_phase_of(phase, network, own, theirs)
    and are_all_true(spells, network, own, theirs)
  claim are_all_true(spells, network, own, theirs)
  claim every place: Int, moment: Moment {
    if has_spell_at(old spells, place, moment)
        or (phase.period.contains(moment)
          and is_dried_by_overlap(network, own, theirs, place, moment)) {
      has_spell_at(spells, place, moment)
    }
  }

  supplied_otherwise = network.supplied(forecast.closed_at(theirs, phase.period.start))
  proof dried_throughout(phase, network, own, theirs)
  for place in phase.dry {
    invariant reasons.is_about(network, theirs + [own], phase.period.start)
    invariant are_all_true(spells, network, own, theirs)
    invariant every id: Int, moment: Moment {
      if has_spell_at(old spells, id, moment)
          or (not _rest.has(id)
            and phase.period.contains(moment)
            and is_dried_by_overlap(network, own, theirs, id, moment)) {
        has_spell_at(spells, id, moment)
      }
    }

    if not supplied_alone.has(place) or not supplied_otherwise.has(place) { continue }
    found = reasons.for_place(place)
    spell = Spell { period: phase.period, overlaps: found.filter(i => i < theirs.size) }
    proof reasons_give_true_spell(spell, found, place, phase, network, own, theirs)
    add_spell(edit spells.get_or_insert(place, []), spell)
  }
}

// Cuts a job's period wherever another job starts or ends.
pub fn phases_of(network: Network, own: Closure, theirs: [Closure]) -> List<Phase> {
  claim every phase in result { is_phase_of(phase, network, own, theirs) }
  claim every place: Int, moment: Moment {
    if own.period.contains(moment) and is_cut_off(network, theirs + [own], place, moment) {
      forecast.is_dry_in(result, place, moment)
    }
  }

  overlapping = theirs.filter(closure => closure.period.overlaps(own.period)) + [own]
  ahead = Forecast(network, overlapping)
  proof only_overlapping_jobs_count(ahead, overlapping, network, own, theirs)
  ahead.phases.filter(phase => phase.period.overlaps(own.period))
}

// Joins the new spell to the last one, if the water doesn't come back between them.
fn add_spell(edit spells: List<Spell>, later: Spell) {
  claim every moment: Moment {
    if later.period.contains(moment) or (old spells).any(spell => spell.period.contains(moment)) {
      any spell in spells { spell.period.contains(moment) }
    }
  }

  claim every place: Int, network: Network, own: Closure, theirs: causes.Group {
    if later.is_true_of(place, network, own, theirs.closures)
        and every spell in old spells { spell.is_true_of(place, network, own, theirs.closures) } {
      every spell in spells { spell.is_true_of(place, network, own, theirs.closures) }
    }
  }

  if spells.last() is some(last) and last.period.end == later.period.start {
    joined = Spell {
      period: Period { start: last.period.start, end: later.period.end },
      overlaps: last.overlaps + later.overlaps.filter(i => not last.overlaps.has(i)),
    }

    proof joined_spell_is_true(last, later, joined)
    spells[spells.size - 1] = joined
  } else {
    spells.push(later)
  }
}
