// Lemmas that lead from each place's spells to the list that people read.
part of impact

spec fn is_under(grouped: Map<Spell, List<Text>>, spell: Spell, name: Text) -> Bool {
  grouped.get(spell) is some(names) and names.has(name)
}

spec fn are_grouped(
  grouped: Map<Spell, List<Text>>,
  streets: [Place],
  by_place: Map<Int, List<Spell>>,
) -> Bool {
  (every _, names in grouped { not names.is_empty() })
    and (every spell: Spell, name: Text {
      if is_under(grouped, spell, name) {
        any street in streets {
          street.details.is_street_named(name) and spells.has_spell(by_place, street.id, spell)
        }
      }
    })
    and every street in streets {
      every spell: Spell {
        if spells.has_spell(by_place, street.id, spell) {
          any name: Text {
            street.details.is_street_named(name) and is_under(grouped, spell, name)
          }
        }
      }
    }
}

proof fn titles_stand_for_positions(
  impact: Impact,
  spell: Spell,
  place: Int,
  network: Network,
  own: Closure,
  others: [Plan],
) {
  require spell.is_true_of(place, network, own, closures_of(others))
  require impact.period == spell.period and impact.overlaps.size == spell.overlaps.size
  require every at in 0..spell.overlaps.size {
    impact.overlaps[at] == others[spell.overlaps[at]].title
  }

  claim impact.is_true_of(place, network, own, others)

  spec all = closures_of(others) + [own]
  spec named = closures_of(others.filter(plan => impact.overlaps.has(plan.title)))
  prove every plan in others {
    if impact.overlaps.has(plan.title) { named.has(plan.closure) }
  }

  prove every i in spell.overlaps {
    0 <= i < others.size and impact.overlaps.has(others[i].title)
  }

  causes.what_is_explained(
    network,
    all,
    spell.overlaps + [others.size],
    causes.Group { closures: named + [own] },
    place,
  )
}

spec fn has_group(found: [Impact], spell: Spell, names: [Text]) -> Bool {
  any impact in found { impact.period == spell.period and impact.streets == names }
}

proof fn every_spell_is_listed(
  found: [Impact],
  grouped: Map<Spell, List<Text>>,
  streets: [Place],
  by_place: Map<Int, List<Spell>>,
) {
  require are_grouped(grouped, streets, by_place)
  require every spell, names in grouped { has_group(found, spell, names) }
  claim every street in streets {
    every moment: Moment {
      if spells.has_spell_at(by_place, street.id, moment) {
        is_listed(found, street.details, moment)
      }
    }
  }

  prove every street in streets {
    if by_place.get(street.id) is some(its_spells) {
      every spell in its_spells {
        spells.has_spell(by_place, street.id, spell)
          and grouped.get(spell) is some(names)
          and has_group(found, spell, names)
          and any name in names { street.details.is_street_named(name) }
      }
    }
  }
}

// A caller may leave out the jobs that don't overlap this one.
pub proof fn only_overlapping_plans_count(
  network: Network,
  own: Closure,
  some_of: [Plan],
  all: [Plan],
) {
  require every plan in some_of { all.has(plan) }
  require every plan in all {
    if plan.closure.period.overlaps(own.period) { some_of.has(plan) }
  }

  claim every place: Int, moment: Moment {
    is_dried_by(network, own, closures_of(some_of), place, moment)
      == is_dried_by(network, own, closures_of(all), place, moment)
  }

  claim every impact: Impact, place: Int {
    if impact.is_true_of(place, network, own, some_of) {
      impact.is_true_of(place, network, own, all)
    }
  } by {
    causes.is_a_reason_among_more(
      network,
      closures_of(some_of) + [own],
      closures_of(all) + [own],
      place,
    )
    spec named = closures_of(some_of.filter(plan => impact.overlaps.has(plan.title)))
    spec all_named = closures_of(all.filter(plan => impact.overlaps.has(plan.title)))
    prove every plan in all {
      if impact.overlaps.has(plan.title) { all_named.has(plan.closure) }
    }

    prove every closure in named { all_named.has(closure) }
    prove every moment: Moment {
      if is_cut_off(network, named + [own], place, moment) {
        is_cut_off(network, all_named + [own], place, moment)
      }
    } by {
      forecast.more_closures_never_bring_water(
        network,
        named + [own],
        all_named + [own],
        place,
        moment,
      )
    }
  }

  prove every plan in all { closures_of(all).has(plan.closure) }
  prove every plan in some_of { closures_of(some_of).has(plan.closure) }

  spells.dried_alike(network, own, closures_of(some_of), closures_of(all))
}
