// The diagram of the whole network, where staff look into it and planners change it.
import form_state
import icons { Icon }
import widgets/dialog
import ../../share/mains { Mains }
import ../../share/place { Place }
import ../../src/account
import ../../src/network
import ../../src/sample
import ./diagram { Diagram, PlaceBox, Pressable, ValveMark }
import ./layout { Layout }
import ./movable { Movable }
import ./network_forms { NewPipeForm, NewPlaceForm }
import ./network_panels { PlacePanel, ValvePanel }
import ./network_warning { NetworkWarning }
import ./pipe_table { PipeTable }

type Picked = nothing | place(id: Int) | valve(tag: Text)
type Adding = nothing | place | pipe

view NetworkScreen() at "/network" in Layout {
  live saved = await Server.network.mains()

  // A place that has been moved stays where it was put while that's being saved.
  live places = @saved.places.map(place => Place {
    ..place,
    spot: Server.network.move_place.pending_for(place.id)?.spot else place.spot,
  })

  live mains = Mains { places: @places, network: @saved.network }
  live me = await Server.account.me()
  live may_plan = @me?.allowed.has(:plan) else false
  var picked = Picked.nothing
  var adding = Adding.nothing
  live picked_place = @mains.places.first_where(it => @picked == :place(it.id))
  live picked_pipe = @mains.network.pipes.first_where(it => @picked == :valve(it.valve))

  // Picking a valve shows what would happen if it were closed.
  live closed: List<Text> = if @picked_pipe is some(pipe) { [pipe.valve] } else { [] }
  live dry = @mains.dry_places(@closed)

  fn show(chosen: Picked) {
    @picked = chosen
    @adding = :nothing
  }

  fn pick(chosen: Picked) {
    is_shown = @adding is :nothing and @picked == chosen
    if not is_shown and await may_close_form() { show(chosen) }
  }

  fn begin(addition: Adding) {
    if @adding != addition and await may_close_form() { @adding = addition }
  }

  <title>"Network"</title>
  <header>
    <hgroup><h1>"Network"</h1><p>{census(@mains)}</p></hgroup>
    if @may_plan {
      <button disabled={@mains.places.size < 2} on.click={await begin(:pipe)}>"Add a pipe"</button>
      <button class="primary" on.click={await begin(:place)}>
        <Icon name={icons.plus}/>"Add a place"
      </button>
    }
  </header>
  <div class="with-aside">
    if @mains.places.is_empty() {
      <NoNetwork is_admin={@me?.role == :admin}/>
    } else {
      <Diagram mains={@mains} closed={@closed} dry={@dry}>
        view valve(course) {
          tag = course.pipe.valve
          <Pressable
            label="Valve {tag}"
            is_on={@closed.has(tag)}
            on.press={await pick(:valve(tag))}
          >
            <ValveMark course={course} state={if @closed.has(tag) { :shut } else { :open }}/>
          </Pressable>
        }
        view place(shown) {
          <Movable
            spot={shown.spot}
            is_enabled={@may_plan}
            on.move={Server.network.move_place(shown.id, value)}
          >
            <Pressable
              label={shown.details.full_name()}
              is_on={@picked == :place(shown.id)}
              on.press={await pick(:place(shown.id))}
            >
              <PlaceBox place={shown} water={if @dry.has(shown.id) { :cut_off } else { :flowing }}/>
            </Pressable>
          </Movable>
        }
      </Diagram>
    }
    <aside id="details" tabindex="-1">
      if @adding is :place {
        <NewPlaceForm
          mains={@mains}
          beside={@picked_place}
          on.add={show(:place(value))}
          on.close={@adding = :nothing}
        />
      } else if @adding is :pipe {
        <NewPipeForm mains={@mains} start={@picked_place} on.close={@adding = :nothing}/>
      } else if @picked_place is some(place) {
        <PlacePanel key={place.id} mains={@mains} place={place} may_plan={@may_plan}/>
      } else if @picked_pipe is some(pipe) {
        <ValvePanel key={pipe.valve} mains={@mains} pipe={pipe} dry={@dry} may_plan={@may_plan}/>
      } else if not @mains.places.is_empty() {
        <Hints may_plan={@may_plan}/>
      }
    </aside>
  </div>
  <section>
    <h2>"Pipes"</h2>
    <PipeTable
      mains={@saved}
      on.pick={
        await pick(:valve(value))
        Window.focus("details")
      }
    />
  </section>
  <NetworkWarning/>
}

fn may_close_form() -> Bool {
  if not form_state.is_dirty("network-form") { return true }
  await dialog.confirm(
    "Discard what you've typed?",
    accept: "Discard it",
    decline: "Keep it",
    is_destructive: true,
  )
}

fn census(mains: Mains) -> Text {
  reservoirs = mains.network.reservoirs.size.with_noun("reservoir", "reservoirs")
  streets = mains.streets().size.with_noun("street", "streets")
  "{reservoirs}, {streets} and {mains.network.pipes.size.with_noun("pipe", "pipes")}"
}

view Hints(may_plan: Bool) {
  <div class="card stack">
    <h2>"Using the diagram"</h2>
    <p class="muted">
      "Press a valve to see which streets depend on it, or a place to see its pipes."
    </p>
    if may_plan {
      <p class="muted">"To extend a main, press the place where it ends, and then add a place."</p>
      <p class="muted">"To tidy up, drag a place, or move it with the arrow keys."</p>
    }
  </div>
}

view NoNetwork(is_admin: Bool) {
  <div class="empty">
    <Icon name={icons.waypoints}/>
    <h2>"Nothing has been entered yet"</h2>
    <p>"A planner starts with a reservoir, and then adds the streets that it feeds."</p>
    if is_admin {
      <button on.click={await Server.sample.load()}>"Load a sample town"</button>
    }
  </div>
}
