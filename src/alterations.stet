// Finds the streets whose coming dry periods a change to the network alters.
import ../share/alteration { Alteration }
import ../share/forecast { Forecast }
import ./alerts { coming_periods }
import ./board
import ./state { State }

// In the order of the streets' ids.
pub fn between(before: State, after: State, now: Moment) -> List<Alteration> {
  (old_board, new_board) = (board.forecast_from(before, now), board.forecast_from(after, now))
  places_in_either(before, after)
    .filter_map(id => alteration_of(before, old_board, after, new_board, now, id))
}

fn places_in_either(before: State, after: State) -> List<Int> {
  before.places.all().keys() + after.places.all().keys().filter(id => not before.places.has(id))
}

fn alteration_of(
  before: State,
  old_board: Forecast,
  after: State,
  new_board: Forecast,
  now: Moment,
  id: Int,
) -> Alteration? {
  told = coming_periods(before, old_board, now, id)
  coming = coming_periods(after, new_board, now, id)
  if told == coming { return none }

  // A street that leaves the board goes by the name that it had there.
  street = after.street(id) else before.street(id) else panic("only a street has dry periods")
  Alteration {
    name: street.details.name,
    suburb: street.details.suburb,
    before: told,
    after: coming,
    leaves_board: after.street(id) is none,
  }
}
