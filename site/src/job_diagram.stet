// The network while a job is under way. If other jobs start or end meanwhile, there's a tab for
// each phase.
import widgets/tabs
import ../../share/forecast
import ../../share/forecast { Closure, Phase }
import ../../share/mains { Mains }
import ../../share/period { Period }
import ../../share/plan { Plan }
import ../../share/sast
import ../../share/spells
import ./diagram { Diagram, Legend, PlaceBox, Pressable, ValveMark, ValveState, Water }

// If it `is_editable`, `on.toggle` is given the tag of a valve that's pressed.
pub view JobDiagram(
  mains: Mains,
  own: Closure,
  published: [Plan],
  is_editable: Bool = false,
  on.toggle: Text,
) {
  live theirs = published.map(plan => plan.closure)
  live phases = spells.phases_of(mains.network, own, @theirs)
  var chosen: Period? = none
  live shown = period_to_show(@phases, @chosen) else own.period

  <tabs.Tabs
    id="phases"
    aria-label="Phases"
    hidden={@phases.size < 2}
    items={@phases.map(phase => phase.period)}
    selected={@shown}
    on.select={@chosen = value}
  >
    view label(period) {
      "From {sast.short_day_text(period.start)}, {sast.clock_text(period.start)}"
    }
  </tabs.Tabs>
  <tabs.Panel id="phases">
    <PhaseDiagram
      mains={mains}
      own={own}
      closed_by_others={forecast.closed_at(@theirs, @shown.start)}
      is_editable={is_editable}
      on.toggle={on.toggle(value)}
    />
  </tabs.Panel>
  <Legend/>
}

view PhaseDiagram(
  mains: Mains,
  own: Closure,
  closed_by_others: List<Text>,
  is_editable: Bool,
  on.toggle: Text,
) {
  live closed = own.valves + closed_by_others
  live dry = mains.dry_places(@closed)
  live dry_alone = mains.dry_places(own.valves)
  live dry_anyway = mains.dry_places(closed_by_others)

  <Diagram mains={mains} closed={@closed} dry={@dry}>
    view valve(course) {
      tag = course.pipe.valve
      state = valve_state(own.valves.has(tag), closed_by_others.has(tag))
      if is_editable {
        <Pressable label="Valve {tag}" is_on={state is :shut} on.press={on.toggle(tag)}>
          <ValveMark course={course} state={state}/>
        </Pressable>
      } else {
        <ValveMark course={course} state={state}/>
      }
    }
    view place(it) {
      <PlaceBox
        place={it}
        water={water(@dry.has(it.id), @dry_alone.has(it.id), @dry_anyway.has(it.id))}
      />
    }
  </Diagram>
}

// Until a phase is chosen, the worst one is shown.
fn period_to_show(phases: [Phase], chosen: Period?) -> Period? {
  if phases.any(phase => chosen == phase.period) { return chosen }
  phases.max_by(phase => phase.dry.size)?.period
}

table valve_state(is_own: Bool, is_theirs: Bool) -> ValveState {
  true  | _     => :shut
  false | true  => :shut_elsewhere
  false | false => :open
}

table water(is_dry: Bool, is_dry_alone: Bool, is_dry_anyway: Bool) -> Water {
  false | _     | _     => :flowing
  true  | true  | _     => :cut_off
  true  | false | true  => :dry_anyway
  true  | false | false => :overlap
}
