// Which closures are the reason that a place is dry.
import ./forecast { Closure }
import ./supply { Network }

// Answers for one moment. Neighbours ask about the same closures, so each search is remembered.
pub type Causes {
  network: read Network,
  closures: [Closure],
  active: List<Int>,
  supplied_by_choice: Map<List<Int>, Set<Int>> = Map(),
}

pub fn Causes.new(network: Network, closures: [Closure], moment: Moment) -> Causes {
  var active = List<Int>()
  for i, closure in closures {
    if closure.period.contains(moment) { active.push(i) }
  }

  Causes { network, closures, active }
}

// For a place that's dry, gives the position of each closure that would cut it off by itself. If
// there's none, it gives some that do so together, of which none can be spared.
pub fn Causes.for_place(edit self, place: Int) -> List<Int> {
  var alone = List<Int>()
  for i in copy @active {
    if @is_cut_off_by([i], place) { alone.push(i) }
  }

  if not alone.is_empty() { return alone }

  var needed = copy @active
  for i in copy @active {
    fewer = needed.filter(other => other != i)
    if @is_cut_off_by(fewer, place) { needed = fewer }
  }

  needed
}

fn Causes.is_cut_off_by(edit self, choice: List<Int>, place: Int) -> Bool {
  if not @supplied_by_choice.has(choice) {
    @supplied_by_choice[choice] = @network.supplied(choice.flat_map(i => @closures[i].valves))
  }

  not @supplied_by_choice[choice].has(place)
}
