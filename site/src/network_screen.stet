// The diagram of the whole network.
import icons { Icon }
import ../../share/mains { Mains }
import ../../src/account
import ../../src/network
import ../../src/sample
import ./diagram { Diagram, PlaceBox, ValveMark }
import ./layout { Layout }

view NetworkScreen() at "/network" in Layout {
  live mains = await Server.network.mains()
  live me = await Server.account.me()

  <title>"Network"</title>
  <header><hgroup><h1>"Network"</h1><p>{census(@mains)}</p></hgroup></header>
  if @mains.places.is_empty() {
    <NoNetwork is_admin={@me?.role == :admin}/>
  } else {
    <Diagram mains={@mains}>
      view valve(course) { <ValveMark course={course}/> }
      view place(shown) { <PlaceBox place={shown}/> }
    </Diagram>
  }
}

fn census(mains: Mains) -> Text {
  reservoirs = mains.network.reservoirs.size.with_noun("reservoir", "reservoirs")
  streets =
    mains.places.count(place => place.details.kind is :street).with_noun("street", "streets")
  "{reservoirs}, {streets} and {mains.network.pipes.size.with_noun("pipe", "pipes")}"
}

view NoNetwork(is_admin: Bool) {
  <div class="empty">
    <Icon name={icons.waypoints}/>
    <h2>"Nothing has been entered yet"</h2>
    <p>"A planner starts with a reservoir, and then adds the streets that it feeds."</p>
    if is_admin {
      <button on.click={await Server.sample.load()}>"Load a sample town"</button>
    }
  </div>
}
