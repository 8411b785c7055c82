// What one job does to residents, given the other jobs. The server works this out for a preview,
// and the page does as a planner picks valves.
part proofs/impact

import ./causes
import ./causes { is_a_reason }
import ./forecast
import ./forecast { Closure, is_cut_off }
import ./mains { Mains }
import ./period { Period }
import ./place { Place, PlaceDetails }
import ./plan { Plan }
import ./spells
import ./spells { Spell, is_dried_by }
import ./supply { Network }

// Some streets that go dry for one period. `overlaps` has the titles of the other jobs without
// which they wouldn't, so it's empty if this job cuts them off by itself.
pub data Impact { period: Period, overlaps: List<Text>, streets: List<Text> }

// ## What it means for the list to be right
// These definitions never run.

pub spec fn Impact.is_true(self, mains: Mains, own: Closure, others: [Plan]) -> Bool {
  not @streets.is_empty() and every name in @streets {
    any street in mains.places {
      street.details.is_street_named(name) and @is_true_of(street.id, mains.network, own, others)
    }
  }
}

pub spec fn is_listed(impacts: [Impact], street: PlaceDetails, moment: Moment) -> Bool {
  any impact in impacts {
    impact.period.contains(moment) and any name in impact.streets { street.is_street_named(name) }
  }
}

pub spec fn closures_of(plans: [Plan]) -> [Closure] { plans.map(plan => plan.closure) }

// The job dries the place for all of the period. Other jobs are only named if it doesn't do so by
// itself, and then each of them is a reason, and no more are needed.
pub spec fn Impact.is_true_of(
  self,
  place: Int,
  network: Network,
  own: Closure,
  others: [Plan],
) -> Bool {
  opaque

  named = closures_of(others.filter(plan => @overlaps.has(plan.title)))
  @overlaps.is_empty() != network.has_supply(own.valves, place)
    and (every moment: Moment {
      if @period.contains(moment) {
        is_dried_by(network, own, closures_of(others), place, moment)
          and (@overlaps.is_empty() or is_cut_off(network, named + [own], place, moment))
      }
    })
    and every title in @overlaps {
      any plan in others {
        plan.title == title and any moment: Moment {
          @period.contains(moment)
            and is_a_reason(network, closures_of(others) + [own], plan.closure, place, moment)
        }
      }
    }
}

// ## Working it out

pub fn impacts(mains: Mains, own: Closure, others: [Plan]) -> List<Impact> {
  claim every impact in result { impact.is_true(mains, own, others) }
  claim every street in mains.places {
    every moment: Moment {
      if street.details.kind is :street
          and is_dried_by(mains.network, own, closures_of(others), street.id, moment) {
        is_listed(result, street.details, moment)
      }
    }
  }

  (streets, by_place) =
    (mains.streets(), spells.by_place(mains, own, others.map(plan => plan.closure)))
  grouped = streets_by_spell(streets, by_place)
  var found = List<Impact>()
  for spell, names in grouped {
    invariant every impact in found { impact.is_true(mains, own, others) }
    invariant every done, its_names in grouped {
      _rest.has(done) or has_group(found, done, its_names)
    }

    found.push(Impact.of(spell, names, others))
  }

  found.sort_by(impact => (not impact.overlaps.is_empty(), impact.period.start))
  proof every_spell_is_listed(found, grouped, streets, by_place)
  found
}

fn Impact.of(spell: Spell, streets: [Text], others: [Plan]) -> Impact {
  claim result.period == spell.period and result.streets == streets
  claim every place: Int, network: Network, own: Closure {
    if spell.is_true_of(place, network, own, closures_of(others)) {
      result.is_true_of(place, network, own, others)
    }
  } by {
    titles_stand_for_positions(result, spell, place, network, own, others)
  }

  Impact { period: spell.period, overlaps: spell.overlaps.map(i => Text(others[i].title)), streets }
}

fn streets_by_spell(streets: [Place], by_place: Map<Int, List<Spell>>) -> Map<Spell, List<Text>> {
  proved require every street in streets { street.details.kind is :street }
  claim are_grouped(result, streets, by_place)

  var grouped = Map<Spell, List<Text>>()
  for done, street in streets {
    invariant are_grouped(grouped, streets[..done], by_place)

    if by_place.get(street.id) is some(its_spells) {
      add_street(edit grouped, street.details.full_name(), its_spells)
    }
  }

  grouped
}

fn add_street(edit grouped: Map<Spell, List<Text>>, name: Text, its_spells: [Spell]) {
  claim every spell: Spell, other: Text {
    is_under(grouped, spell, other)
      == (is_under(old grouped, spell, other) or (other == name and its_spells.has(spell)))
  }

  claim every spell, names in grouped { not names.is_empty() or (old grouped).get(spell) == names }

  for done, spell in its_spells {
    invariant every at: Spell, other: Text {
      is_under(grouped, at, other)
        == (is_under(old grouped, at, other) or (other == name and its_spells[..done].has(at)))
    }

    invariant every at, names in grouped { not names.is_empty() or (old grouped).get(at) == names }

    grouped.get_or_insert(spell, []).push(name)
  }
}

// How many different streets go dry.
pub fn count_streets(impacts: [Impact]) -> Int {
  Set.of(impacts.flat_map(impact => impact.streets)).size
}
