// Which closures are the reason that a place is dry.
part proofs/causes

import ./forecast { Closure, is_cut_off, shut_at }
import ./period { Period }
import ./supply
import ./supply { Network }

// ## What it means to be a reason
// These definitions never run.

// With some of the others, or with none, the place would have water if it weren't for this closure.
pub spec fn is_a_reason(
  network: Network,
  all: [Closure],
  closure: Closure,
  place: Int,
  moment: Moment,
) -> Bool {
  opaque

  any others: Group {
    (every other in others.closures { all.has(other) })
      and not is_cut_off(network, others.closures, place, moment)
      and is_cut_off(network, others.closures + [closure], place, moment)
  }
}

pub spec data Group { closures: [Closure] }

pub spec fn is_under_way(closures: [Closure], i: Int, moment: Moment) -> Bool {
  0 <= i < closures.size and closures[i].period.start <= moment < closures[i].period.end
}

// The closures at these positions leave the place without water, whatever becomes of the rest.
pub spec fn are_enough(network: Network, closures: [Closure], choice: [Int], place: Int) -> Bool {
  opaque

  not network.has_supply(shut_by(closures, choice), place)
}

pub spec fn shut_by(closures: [Closure], choice: [Int]) -> [Text] {
  choice.flat_map(i => if 0 <= i < closures.size { closures[i].valves } else { [] })
}

// Whatever has the closures at these positions cuts the place off at this moment, and they include
// each one that does so by itself.
pub spec fn explain(
  network: Network,
  closures: [Closure],
  choice: [Int],
  place: Int,
  moment: Moment,
) -> Bool {
  opaque

  (every group: Group {
    if every i in choice { 0 <= i < closures.size and group.closures.has(closures[i]) } {
      is_cut_off(network, group.closures, place, moment)
    }
  })
    and every i in 0..closures.size {
      if is_cut_off(network, [closures[i]], place, moment) { choice.has(i) }
    }
}

// ## Working it out

// The positions of the closures that keep a place dry at any of these moments, each just once.
pub fn at_any(network: Network, closures: [Closure], place: Int, moments: [Moment]) -> List<Int> {
  proved require every moment in moments { is_cut_off(network, closures, place, moment) }
  claim every moment in moments { explain(network, closures, result, place, moment) }
  claim every i in result {
    0 <= i < closures.size
      and any moment in moments { is_a_reason(network, closures, closures[i], place, moment) }
  }

  claim every a in 0..result.size {
    every b in 0..a { result[b] != result[a] }
  }

  var found = List<Int>()
  for done, moment in moments {
    invariant every earlier in moments[..done] { explain(network, closures, found, place, earlier) }
    invariant every i in found {
      0 <= i < closures.size
        and any at in moments { is_a_reason(network, closures, closures[i], place, at) }
    }

    invariant every a in 0..found.size {
      every b in 0..a { found[b] != found[a] }
    }

    var causes = Causes(network, closures, moment)
    latest = causes.for_place(place)
    spec so_far = found
    add_missing(edit found, latest)
    proof more_explain_too(network, closures, latest, found, place)
    proof more_explain_too(network, closures, so_far, found, place)
  }

  found
}

fn add_missing(edit found: List<Int>, more: [Int]) {
  proved require every a in 0..found.size {
    every b in 0..a { found[b] != found[a] }
  }

  claim every a in 0..found.size {
    every b in 0..a { found[b] != found[a] }
  }

  claim every i: Int { found.has(i) == ((old found).has(i) or more.has(i)) }

  for i in more {
    if not found.has(i) { found.push(i) }
  }
}

// Answers for one moment. Neighbours ask about the same closures, so each search is remembered.
pub type Causes {
  pub readonly network: read Network,
  pub readonly closures: [Closure],
  pub readonly moment: Moment,
  active: List<Int>,
  supplied_by_choice: Map<List<Int>, Set<Int>> = Map(),
}
  claim every i: Int { @active.has(i) == is_under_way(@closures, i, @moment) }
  claim every choice, supplied in @supplied_by_choice {
    every place: Int {
      supplied.has(place) != are_enough(@network, @closures, choice, place)
    }
  }

pub fn Causes.new(network: Network, closures: [Closure], moment: Moment) -> Causes {
  claim result.is_about(network, closures, moment)

  var active = List<Int>()
  for i, closure in closures {
    if closure.period.contains(moment) { active.push(i) }
  }

  Causes { network, closures, moment, active }
}

pub spec fn Causes.is_about(self, network: Network, closures: [Closure], moment: Moment) -> Bool {
  identical(@network, network) and identical(@closures, closures) and @moment == moment
}

// For a place that's dry, gives the position of each closure that would cut it off by itself. If
// there's none, it gives some that do so together, of which none can be spared.
pub fn Causes.for_place(edit self, place: Int) -> List<Int> {
  spec is_dry = old is_cut_off(@network, @closures, place, @moment)
  claim every i in result { is_under_way(@closures, i, @moment) }
  claim if is_dry { explain(@network, @closures, result, place, @moment) }
  claim if is_dry {
    every i in result {
      is_a_reason(@network, @closures, @closures[i], place, @moment)
    }
  }

  claim @is_about(old @network, old @closures, old @moment)

  alone = @each_enough(place)
  proof each_is_a_reason(@network, @closures, alone, place, @moment)
  if not alone.is_empty() {
    proof explained_by(@network, @closures, alone, place, @moment)
    return alone
  }

  needed = @enough_together(place)
  proof all_are_reasons(@network, @closures, needed, place, @moment)
  proof explained_by(@network, @closures, needed, place, @moment)
  needed
}

fn Causes.each_enough(edit self, place: Int) -> List<Int> {
  claim every i: Int {
    result.has(i)
      == (is_under_way(@closures, i, @moment) and are_enough(@network, @closures, [i], place))
  }

  claim @is_about(old @network, old @closures, old @moment)

  var alone = List<Int>()
  for i in copy @active {
    if @is_cut_off_by([i], place) { alone.push(i) }
  }

  alone
}

fn Causes.enough_together(edit self, place: Int) -> List<Int> {
  spec is_dry = old is_cut_off(@network, @closures, place, @moment)
  claim every i in result { is_under_way(@closures, i, @moment) }
  claim if is_dry { are_enough(@network, @closures, result, place) }
  claim every i in result {
    not are_enough(@network, @closures, without(result, i), place)
  }

  claim @is_about(old @network, old @closures, old @moment)

  active = copy @active
  var needed = copy active
  proof all_under_way_are_enough(@network, @closures, active, place, @moment)
  for done, i in active {
    invariant @is_about(old @network, old @closures, old @moment)
    invariant every j in needed { active.has(j) }
    invariant if is_dry { are_enough(@network, @closures, needed, place) }
    invariant every j in active[..done] {
      if needed.has(j) {
        not are_enough(@network, @closures, without(needed, j), place)
      }
    }

    fewer = needed.filter(other => other != i)
    proof stays_needed(@network, @closures, fewer, needed, place)
    if @is_cut_off_by(fewer, place) { needed = fewer }
  }

  needed
}

fn Causes.is_cut_off_by(edit self, choice: List<Int>, place: Int) -> Bool {
  proved require every i in choice { 0 <= i < @closures.size }
  claim result == are_enough(@network, @closures, choice, place)
  claim @is_about(old @network, old @closures, old @moment)

  if not @supplied_by_choice.has(choice) {
    @supplied_by_choice[choice] = @network.supplied(choice.flat_map(i => @closures[i].valves))
  }

  not @supplied_by_choice[choice].has(place)
}
