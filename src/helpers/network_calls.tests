// The calls that the page makes to change the network.
import calls { Edit, Seen }
import server/scenarios { TestClient }
import ../network { Change, Removal, Warning }

pub fn warning_of(planner: TestClient, change: Change) -> Warning {
  planner.send(Server.network.warning(change))
}

pub fn confirm_change(planner: TestClient, change: Change) {
  send_change(planner, change, warning_of(planner, change))
}

// Calls whichever mutation makes the change.
pub fn send_change(planner: TestClient, change: Change, seen: Warning?) {
  confirmed = seen?.confirmation
  match change {
    :add_place(details, feed) =>
      _ = planner.send(Server.network.add_place(details, feed, confirmed))
    :edit_place(id, details) => {
      typed = Edit.of(removal_of(planner, id).value.details, details)
      _ = planner.send(Server.network.edit_place(id, typed, confirmed))
    }
    :remove_place(id) =>
      planner.send(Server.network.remove_place(removal_of(planner, id), confirmed))
    :add_pipe(from, to, valve) => planner.send(Server.network.add_pipe(from, to, valve, confirmed))
    :remove_pipe(pipe) => planner.send(Server.network.remove_pipe(Seen.of(pipe), confirmed))
  }
}

pub fn remove_pipe_tagged(planner: TestClient, valve: Str) {
  pipes = planner.send(Server.network.mains()).network.pipes
  pipe = pipes.first_where(it => it.valve == valve) else panic("there's no such pipe")
  planner.send(Server.network.remove_pipe(Seen.of(pipe)))
}

pub fn removal_of(planner: TestClient, id: Int) -> Seen<Removal> {
  shown = planner.send(Server.network.mains())
  place = shown.places.first_where(it => it.id == id) else panic("there's no such place")
  Seen.of(Removal { id, details: place.details, pipes: shown.pipes_at(id) })
}
