import random
import ../../share/impact { listed_blame, random_closure, random_town }
import ../../share/plain_model

fn repairs(closures: [Closure]) -> List<Plan> {
  closures.map(closure => Plan { title: "Repair", advice: "", closure })
}

test "a street has a clash just when it takes a draft for the job to dry it" (seed: u32) {
  var rng = random.new(seed), published = List<Closure>(), drafts = List<Closure>()
  town = random_town(edit rng)
  own = random_closure(edit rng, town.network.pipes)
  for _ in 0..rng.below(4) { published.push(random_closure(edit rng, town.network.pipes)) }
  for _ in 0..rng.below(4) { drafts.push(random_closure(edit rng, town.network.pipes)) }

  others = OtherJobs { published: repairs(published), drafts: repairs(drafts) }
  found = others.effects(town, own).clashes
  for street in town.streets() {
    name = street.details.full_name()
    clashing = List.filled_by(8, hour => Moment.epoch() + 1h * hour).filter(moment => {
      plain_model.blame(town.network, own, published, street.id, moment) is none
        and plain_model.blame(town.network, own, published + drafts, street.id, moment) is not none
    })

    for moment in clashing { expect listed_blame(found, name, moment) == :by_overlap }
    for clash in found.filter(it => it.streets.has(name)) {
      expect clashing.any(moment => clash.period.contains(moment))
    }
  }
}
