// The forms with which a planner enters the network. Only one is shown at a time, so they share an
// id.
import calls { Edit }
import editing { Draft }
import form_state
import widgets/combobox
import ../../share/mains { Mains, ValveTag }
import ../../share/place { Kind, Place, PlaceDetails }
import ../../src/network { Feed }
import ./layout { Field }
import ./network_warning { save_or_warn }
import ./search

// `beside` is the place that's offered as the new one's feed. `on.add` is given the new one's id.
pub view NewPlaceForm(mains: Mains, beside: Place?, on.add: Int, on.close) {
  var kind = if mains.places.is_empty() { Kind.reservoir } else { Kind.street }

  fn add(details: PlaceDetails, from: Int?, valve: ValveTag?) {
    feed = if from is some(id) and valve is some(tag) {
      some(Feed { from: id, valve: tag })
    } else {
      none
    }

    var added: Int? = none
    _ = await save_or_warn(
      "Add {details.full_name()}?",
      :add_place(details, feed),
      confirmed => added = await Server.network.add_place(details, feed, confirmed),
    )
    if added is some(id) { await on.add(id) }
  }

  // allow(unchecked-edit): The suburb, the feed and the tag are only suggestions.
  <form id="network-form" class="card" on.submit={await add(form)}>
    <h2>"New place"</h2>
    <label>
      "Kind"
      <select name="kind" value={edit @kind}>
        for choice in Kind.all key choice { <option value={choice.name}>{choice.label}</option> }
      </select>
    </label>
    <Field label="Name" name="name" required autofocus autocomplete="off"/>
    if @kind is :street {
      <Field label="Suburb" name="suburb" value={beside?.details.suburb else ""}/>
    }
    if @kind is not :reservoir {
      <PlacePicker label="Piped from" name="from" mains={mains} initial={beside}/>
      <Field label="Valve tag" name="valve" value={mains.unused_tag()} required/>
    }
    <footer>
      <button class="primary">"Add place"</button>
      <button type="button" on.click={on.close()}>"Cancel"</button>
    </footer>
  </form>
}

pub view NewPipeForm(mains: Mains, start: Place?, on.close) {
  fn add(from: Int, to: Int, valve: ValveTag) {
    is_saved = await save_or_warn(
      "Add {valve.trim().upper_ascii()} and its pipe?",
      :add_pipe(from, to, valve),
      confirmed => await Server.network.add_pipe(from, to, valve, confirmed),
    )
    if is_saved { on.close() }
  }

  // allow(unchecked-edit): The first end and the tag are only suggestions.
  <form id="network-form" class="card" on.submit={await add(form)}>
    <h2>"New pipe"</h2>
    <PlacePicker label="From" name="from" mains={mains} initial={start}/>
    <PlacePicker label="To" name="to" mains={mains} initial={none}/>
    <Field label="Valve tag" name="valve" value={mains.unused_tag()} required/>
    <footer>
      <button class="primary">"Add pipe"</button>
      <button type="button" on.click={on.close()}>"Cancel"</button>
    </footer>
  </form>
}

pub view PlaceEditor(place: Place, on.close) {
  var draft = Draft.of(place.details)

  fn save(change: Edit<PlaceDetails>) {
    (id, typed) = (place.id, form_state.typed(change))
    is_saved = await save_or_warn(
      "Make {place.details.full_name()} a {typed.kind.name}?",
      :edit_place(id, typed),
      confirmed => _ = await Server.network.edit_place(id, change, confirmed),
    )
    if is_saved { on.close() }
  }

  <form
    id="network-form"
    class="card"
    edits={edit @draft}
    key={place.id}
    on.submit={await save(form)}
  >
    <h2>"Edit place"</h2>
    <label>
      "Kind"
      <select value={edit @draft.kind}>
        for choice in Kind.all key choice { <option value={choice.name}>{choice.label}</option> }
      </select>
    </label>
    <Field label="Name" value={edit @draft.name} required autofocus/>
    <Field label="Suburb" value={edit @draft.suburb}/>
    <footer>
      <button class="primary">"Save"</button>
      <button type="button" on.click={on.close()}>"Cancel"</button>
    </footer>
  </form>
}

view PlacePicker(label: Str, name: HtmlName, mains: Mains, initial: Place?) {
  var typed = ""
  live matches = search.best_matches(mains.places.map(option_for), @typed, it => it.label)

  <div>
    <label>
      {label}
      <combobox.SearchableSelect
        name={name}
        aria-label={label}
        required
        options={@matches}
        initial={initial.map(option_for)}
        on.search={@typed = value}
      />
    </label>
  </div>
}

fn option_for(place: Place) -> combobox.Option {
  combobox.Option { value: "{place.id}", label: place.details.full_name() }
}
