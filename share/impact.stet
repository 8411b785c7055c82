// What one job does to residents, given the other jobs. The server works this out for a preview,
// and the page does as a planner picks valves.
import ./causes { Causes }
import ./forecast
import ./forecast { Closure, Forecast }
import ./mains { Mains }
import ./period { Period }
import ./plan { Plan }

// Some streets that go dry for one period. `overlaps` has the titles of the other jobs without
// which they wouldn't, so it's empty if this job cuts them off by itself.
pub data Impact { period: Period, overlaps: List<Text>, streets: List<Text> }

// A street that the other jobs have cut off already is only listed if this one would too.
pub fn impacts(mains: Mains, own: Closure, others: [Plan]) -> List<Impact> {
  dry_alone = mains.dry_places(own.valves)
  spells = overlap_spells(mains, own, others, dry_alone)
  var streets_by_spell = Map<Spell, List<Text>>()
  for street in mains.streets() {
    name = street.details.full_name()
    if dry_alone.has(street.id) {
      streets_by_spell.get_or_insert(Spell { period: own.period, overlaps: [] }, []).push(name)
    } else if spells.get(street.id) is some(its_spells) {
      for spell in its_spells { streets_by_spell.get_or_insert(spell, []).push(name) }
    }
  }

  streets_by_spell
    .map((spell, streets) => Impact {
      period: spell.period,
      overlaps: spell.overlaps.map(i => Text(others[i].title)),
      streets,
    })
    .sorted_by(impact => (not impact.overlaps.is_empty(), impact.period.start))
}

// How many different streets go dry.
pub fn count_streets(impacts: [Impact]) -> Int {
  Set.of(impacts.flat_map(impact => impact.streets)).size
}

// A period for which one place is dry. `overlaps` has positions in the list of other jobs.
data Spell { period: Period, overlaps: List<Int> }

// For each place, when it's dry although neither this job nor the others would cut it off alone.
fn overlap_spells(
  mains: Mains,
  own: Closure,
  others: [Plan],
  dry_alone: Set<Int>,
) -> Map<Int, List<Spell>> {
  theirs = others.map(plan => plan.closure)
  all = theirs + [own]
  var spells = Map<Int, List<Spell>>()
  for phase in phases_of(mains, own, theirs) {
    supplied_otherwise = mains.network.supplied(forecast.closed_at(theirs, phase.period.start))
    var causes = Causes(mains.network, all, phase.period.start)
    for place in phase.dry {
      if dry_alone.has(place) or not supplied_otherwise.has(place) { continue }
      overlaps = causes.for_place(place).filter(i => i < theirs.size)
      add_spell(edit spells.get_or_insert(place, []), Spell { period: phase.period, overlaps })
    }
  }

  spells
}

// Cuts a job's period wherever another job starts or ends.
pub fn phases_of(mains: Mains, own: Closure, theirs: [Closure]) -> List<forecast.Phase> {
  overlapping = theirs.filter(closure => closure.period.overlaps(own.period))
  Forecast(mains.network, overlapping + [own]).phases
    .filter(phase => phase.period.overlaps(own.period))
}

// Joins the new spell to the last one, if the water doesn't come back between them.
fn add_spell(edit spells: List<Spell>, later: Spell) {
  if spells.last() is some(last) and last.period.end == later.period.start {
    spells[spells.size - 1] = Spell {
      period: Period { start: last.period.start, end: later.period.end },
      overlaps: last.overlaps + later.overlaps.filter(i => not last.overlaps.has(i)),
    }
  } else {
    spells.push(later)
  }
}
