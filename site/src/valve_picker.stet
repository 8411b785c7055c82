// The field in which a planner finds the valves that a job closes.
import browser
import editing { Draft }
import widgets/combobox
import ../../share/mains { Mains }
import ../../share/plan { Unpicked }
import ./search

// The valves that saving the form would replace, and what to call the plan that has them.
pub data SavedValves { plan_name: Text, tags: List<Text> }

pub view ValvePicker(
  mains: Mains,
  edit valves: Draft<List<Text>>,
  edit unpicked: Draft<Unpicked>,
  saved: SavedValves?,
) {
  live chosen = @valves.value() else []
  live typed = Text(@unpicked.text())
  live options = mains.network.pipes.map(pipe => combobox.Option {
    value: pipe.valve,
    label: "{pipe.valve}: {mains.describe(pipe)}",
  })

  live matches = search.best_matches(@options, @typed, option => option.label)

  // A MultiSelect keeps its own text, so it has to be given the draft's, as after a reload.
  task show_typed {
    restart on @typed

    field = document.get_element_by_id("valves")?.as<HTMLInputElement>() else return
    if field.value == @typed { return }
    field.value = @typed
    _ = await field.dispatch_event(Event("input", bubbles: true))
  }

  // If another planner has changed the valves too, the form asks whose to keep after this. It can't
  // quote a list, so theirs are given here.
  <div class="stack" style.gap="0.375rem" tabindex="-1" form-part={edit @valves}>
    <label for="valves">"Valves to close"</label>
    <combobox.MultiSelect
      id="valves"
      form-part={edit @unpicked}
      form-problem={problem_with(@typed, @chosen)}
      chosen={@chosen.map(tag => combobox.Option { value: tag, label: tag })}
      options={@matches}
      on.search={editing.enter(edit @unpicked, value)}
      on.change={@valves.set(value.map(option => option.value))}
    />
    if saved is some(it) {
      <p>"{it.plan_name} closes {in_words(it.tags)}."</p>
    }
  </div>
}

// Such as "V1, V2 and V3".
fn in_words(tags: [Text]) -> Text {
  if tags.size < 2 { return tags.join("") }
  "{tags[..tags.size - 1].join(", ")} and {tags[tags.size - 1]}"
}

pub fn is_tag(typed: Str, tag: Str) -> Bool { typed.trim().upper_ascii() == tag }

fn problem_with(typed: Str, chosen: [Text]) -> Text? {
  if typed.is_blank() { return none }
  if chosen.any(tag => is_tag(typed, tag)) { return "“{typed}” is chosen already. Clear the text." }
  "“{typed}” hasn't been chosen. Pick a valve, or clear the text."
}
