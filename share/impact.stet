// What one job does to residents, given the other jobs. The server works this out for a preview,
// and the page does as a planner picks valves.
import ./forecast { Closure }
import ./mains { Mains }
import ./period { Period }
import ./plan { Plan }
import ./spells
import ./spells { Spell }

// Some streets that go dry for one period. `overlaps` has the titles of the other jobs without
// which they wouldn't, so it's empty if this job cuts them off by itself.
pub data Impact { period: Period, overlaps: List<Text>, streets: List<Text> }

// A street that the other jobs have cut off already is only listed if this one would too.
pub fn impacts(mains: Mains, own: Closure, others: [Plan]) -> List<Impact> {
  by_place = spells.by_place(mains, own, others.map(plan => plan.closure))
  var streets_by_spell = Map<Spell, List<Text>>()
  for street in mains.streets() {
    its_spells = by_place.get(street.id) else continue
    name = street.details.full_name()
    for spell in its_spells { streets_by_spell.get_or_insert(spell, []).push(name) }
  }

  streets_by_spell
    .map((spell, streets) => Impact {
      period: spell.period,
      overlaps: spell.overlaps.map(i => Text(others[i].title)),
      streets,
    })
    .sorted_by(impact => (not impact.overlaps.is_empty(), impact.period.start))
}

// How many different streets go dry.
pub fn count_streets(impacts: [Impact]) -> Int {
  Set.of(impacts.flat_map(impact => impact.streets)).size
}
