// What a change to the network or to a job would do to one street's coming dry periods.
import ./forecast { covers }
import ./period { Period }
import ./place { full_name }

// The code with which the server refuses a change until the planner has confirmed what it alters.
pub const unconfirmed = "unconfirmed"

// It has no id, since a street that's being added doesn't have one until it's saved.
pub data Alteration {
  name: Text,
  suburb: Text,
  before: List<Period>,
  after: List<Period>,
  leaves_board: Bool,
}

// Whether some moment that's listed as dry no longer would be. Periods that touch are always
// joined, so one that's kept lies within a single period.
pub fn Alteration.loses_dry_time(self) -> Bool {
  claim if every i in 0..@after.size {
    every j in 0..i { @after[j].end < @after[i].start }
  } {
    result == any moment: Moment { covers(@before, moment) and not covers(@after, moment) }
  }

  @before.any(was => not @after.any(kept => kept.start <= was.start and was.end <= kept.end))
}

// A false all-clear does most harm, so the streets that lose dry time come first.
pub fn losses_first(streets: [Alteration]) -> List<Alteration> {
  claim is_permutation(result, streets)
  claim every i in 0..result.size {
    every j in 0..i { result[j].loses_dry_time() or not result[i].loses_dry_time() }
  }

  sorted = streets.sorted_by(street => full_name(street.name, street.suburb).lower_ascii())
  sorted.filter(street => street.loses_dry_time())
    + sorted.filter(street => not street.loses_dry_time())
}
