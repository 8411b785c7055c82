// The forms with which a planner enters the network. Only one is shown at a time, so they share an
// id.
import calls
import editing { Draft }
import widgets/combobox
import ../../share/mains { Mains, ValveTag }
import ../../share/place { Kind, Place, PlaceDetails }
import ../../src/network { Feed }
import ./layout { Field }
import ./search

// `beside` is the place that's offered as the new one's feed. `on.add` is given the new one's id.
pub view NewPlaceForm(mains: Mains, beside: Place?, on.add: Int, on.close) {
  var kind = if mains.places.is_empty() { Kind.reservoir } else { Kind.street }

  fn add(details: PlaceDetails, from: Int?, valve: ValveTag?) {
    feed = if from is some(id) and valve is some(tag) {
      some(Feed { from: id, valve: tag })
    } else {
      none
    }

    added = await Server.network.add_place(details, feed)
    await on.add(added)
  }

  // allow(unchecked-edit): The suburb, the feed and the tag are only suggestions.
  <form id="network-form" class="card" on.submit={await add(form)}>
    <h2>"New place"</h2>
    <label>
      "Kind"
      <select name="kind" value={edit @kind}>
        for choice in Kind.all key choice { <option value={choice.name}>{choice.label}</option> }
      </select>
    </label>
    <Field label="Name" name="name" required autofocus autocomplete="off"/>
    if @kind is :street {
      <Field label="Suburb" name="suburb" value={beside?.details.suburb else ""}/>
    }
    if @kind is not :reservoir {
      <PlacePicker label="Piped from" name="from" mains={mains} initial={beside}/>
      <Field label="Valve tag" name="valve" value={mains.unused_tag()} required/>
    }
    <footer>
      <button class="primary">"Add place"</button>
      <button type="button" on.click={on.close()}>"Cancel"</button>
    </footer>
  </form>
}

pub view NewPipeForm(mains: Mains, from: Place?, on.close) {
  // allow(unchecked-edit): The first end and the tag are only suggestions.
  <form
    id="network-form"
    class="card"
    on.submit={
      await Server.network.add_pipe(form, confirmed: none)
      on.close()
    }
  >
    <h2>"New pipe"</h2>
    <PlacePicker label="From" name="from" mains={mains} initial={from}/>
    <PlacePicker label="To" name="to" mains={mains} initial={none}/>
    <Field label="Valve tag" name="valve" value={mains.unused_tag()} required/>
    <footer>
      <button class="primary">"Add pipe"</button>
      <button type="button" on.click={on.close()}>"Cancel"</button>
    </footer>
  </form>
}

pub view PlaceEditor(place: Place, on.close) {
  var draft = Draft.of(place.details)

  <form
    id="network-form"
    class="card"
    edits={edit @draft}
    key={place.id}
    on.submit={
      await Server.network.edit_place(place.id, form, confirmed: none)
      on.close()
    }
  >
    <h2>"Edit place"</h2>
    <label>
      "Kind"
      <select value={edit @draft.kind}>
        for choice in Kind.all key choice { <option value={choice.name}>{choice.label}</option> }
      </select>
    </label>
    <Field label="Name" value={edit @draft.name} required autofocus/>
    <Field label="Suburb" value={edit @draft.suburb}/>
    <footer>
      <button class="primary">"Save"</button>
      <button type="button" on.click={on.close()}>"Cancel"</button>
    </footer>
  </form>
}

view PlacePicker(label: Str, name: HtmlName, mains: Mains, initial: Place?) {
  var typed = ""
  live matches = search.best_matches(mains.places.map(option_for), @typed, it => it.label)

  <div>
    <label>
      {label}
      <combobox.SearchableSelect
        name={name}
        aria-label={label}
        required
        options={@matches}
        initial={initial.map(option_for)}
        on.search={@typed = value}
      />
    </label>
  </div>
}

fn option_for(place: Place) -> combobox.Option {
  combobox.Option { value: "{place.id}", label: place.details.full_name() }
}
