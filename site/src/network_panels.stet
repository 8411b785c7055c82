// What's shown beside the diagram when a place or a valve has been picked.
import calls { CallError, Seen }
import widgets/dialog
import ../../share/mains { Mains }
import ../../share/place { Place }
import ../../share/supply { Pipe }
import ../../src/confirmation { Confirmation }
import ../../src/network { Change, Removal }
import ./network_forms { PlaceEditor }
import ./network_warning { save_or_warn }

pub view PlacePanel(mains: Mains, place: Place, may_plan: Bool) {
  live pipes = mains.pipes_at(place.id)
  live decision = calls.deciding_on(Removal { id: place.id, details: place.details, pipes: @pipes })
  var is_editing = false

  fn remove() {
    await ask_and_remove(
      "Remove {place.details.full_name()} and its pipes?",
      @decision,
      removal => :remove_place(removal.id),
      (seen, confirmed) => await Server.network.remove_place(seen, confirmed),
    )
  }

  if @is_editing {
    <PlaceEditor key={place.id} place={place} on.close={@is_editing = false}/>
  } else {
    <div class="card stack">
      <hgroup><h2>{place.details.full_name()}</h2><p>{place.details.kind.label}</p></hgroup>
      <ul class="list">
        for pipe in @pipes {
          <li>
            <div>"To {mains.name_of(if pipe.from == place.id { pipe.to } else { pipe.from })}"</div>
            <span class="badge">{pipe.valve}</span>
          </li>
        }
      </ul>
      if may_plan {
        <div class="row">
          <button on.click={@is_editing = true}>"Edit"</button>
          <button class="ghost danger" on.click={await remove()}>"Remove place"</button>
        </div>
      }
    </div>
  }
}

// `dry` has the places that this valve would cut off by itself.
pub view ValvePanel(mains: Mains, pipe: Pipe, dry: Set<Int>, may_plan: Bool) {
  live streets = mains.streets().filter(street => dry.has(street.id))
  live decision = calls.deciding_on(pipe)

  fn remove() {
    await ask_and_remove(
      "Remove {pipe.valve} and its pipe?",
      @decision,
      shown => :remove_pipe(shown),
      (seen, confirmed) => await Server.network.remove_pipe(seen, confirmed),
    )
  }

  <div class="card stack">
    <hgroup><h2>"Valve {pipe.valve}"</h2><p>{mains.describe(pipe)}</p></hgroup>
    if @streets.is_empty() {
      <p>"Closing it alone leaves every street with water."</p>
    } else {
      <p>
        "Closing it alone cuts off {@streets.map(street => street.details.full_name()).join("; ")}."
      </p>
    }
    if may_plan {
      <div class="row">
        <button class="ghost danger" on.click={await remove()}>"Remove pipe"</button>
      </div>
    }
  </div>
}

// `send` calls the mutation, and `change_for` says what that does, in case it brings a warning.
fn ask_and_remove<T: Owned + Copy + Equal>(
  question: Str,
  decision: calls.deciding_on<T>,
  change_for: fn(T) -> Change,
  send: fn(Seen<T>, Confirmation?) fails CallError,
) {
  detail = "If that would alter a coming shutoff, you'll be warned first."
  if await dialog.confirm(question, detail: detail, accept: "Remove", is_destructive: true) {
    seen = decision.seen
    _ = await save_or_warn(
      question,
      change_for(seen.value),
      confirmed => await send(seen, confirmed),
    )
  }
}
