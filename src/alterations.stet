// Finds the streets whose coming dry periods a change to the network or to a job alters.
import ../share/alteration { Alteration }
import ../share/forecast { Forecast, covers }
import ../share/period { Period }
import ./board
import ./board { coming_periods, is_listed_as_dry }
import ./state { State }

// ## What's altered
// These definitions never run.

pub spec fn is_altered(before: State, after: State, now: Moment, id: Int) -> Bool {
  any moment: Moment {
    moment >= now and is_listed_as_dry(before, id, moment) != is_listed_as_dry(after, id, moment)
  }
}

pub spec fn alters_nothing(before: State, after: State, now: Moment) -> Bool {
  every id: Int { not is_altered(before, after, now, id) }
}

spec fn are_coming(periods: [Period], db: State, now: Moment, id: Int) -> Bool {
  board.is_in_order(periods) and every moment: Moment {
    covers(periods, moment) == (moment >= now and is_listed_as_dry(db, id, moment))
  }
}

spec fn tells_of(street: Alteration, before: State, after: State, now: Moment, id: Int) -> Bool {
  on_board = if street.leaves_board { before.places.row(id) } else { after.places.row(id) }
  on_board is some(place)
    and street.name == place.details.name
    and street.suburb == place.details.suburb
    and street.leaves_board == (after.places.row(id)?.details.kind != :street)
    and are_coming(street.before, before, now, id)
    and are_coming(street.after, after, now, id)
}

// Each street that's altered is listed, and no other is.
pub spec fn are_exact(streets: [Alteration], before: State, after: State, now: Moment) -> Bool {
  (every street in streets {
    any id: Int {
      is_altered(before, after, now, id) and tells_of(street, before, after, now, id)
    }
  })
    and every id: Int {
      if is_altered(before, after, now, id) {
        any street in streets { tells_of(street, before, after, now, id) }
      }
    }
}

// ## Working it out

// In the order of the streets' ids.
pub fn between(before: State, after: State, now: Moment) -> List<Alteration> {
  claim are_exact(result, before, after, now)
  claim result.is_empty() == alters_nothing(before, after, now)

  (old_board, new_board) = (board.forecast_from(before, now), board.forecast_from(after, now))
  places_in_either(before, after)
    .filter_map(id => alteration_of(before, old_board, after, new_board, now, id))
}

// The ids of the streets that are altered, apart from any that leave the board.
pub fn ids_on_board(before: State, after: State, now: Moment) -> List<Int> {
  claim every id: Int {
    result.has(id)
      == (after.places.row(id)?.details.kind == :street and is_altered(before, after, now, id))
  }

  claim every i in 0..result.size {
    every j in 0..i { result[j] != result[i] }
  }

  (old_board, new_board) = (board.forecast_from(before, now), board.forecast_from(after, now))
  after.places.all().keys().filter(id => {
    after.street(id) is not none
      and alteration_of(before, old_board, after, new_board, now, id) is not none
  })
}

fn places_in_either(before: State, after: State) -> List<Int> {
  claim every id: Int {
    result.has(id) == (before.places.row(id) is not none or after.places.row(id) is not none)
  }

  before.places.all().keys() + after.places.all().keys().filter(id => not before.places.has(id))
}

fn alteration_of(
  before: State,
  old_board: Forecast,
  after: State,
  new_board: Forecast,
  now: Moment,
  id: Int,
) -> Alteration? {
  claim if board.is_exact_from(old_board, before, now)
      and board.is_exact_from(new_board, after, now) {
    (result is not none) == is_altered(before, after, now, id)
      and if result is some(street) { tells_of(street, before, after, now, id) }
  }

  told = coming_periods(before, old_board, now, id)
  coming = coming_periods(after, new_board, now, id)
  proof board.periods_are_settled_by_their_moments(told, coming)
  if told == coming { return none }

  // A street that leaves the board goes by the name that it had there.
  street = after.street(id) else before.street(id) else panic("only a street has dry periods")
  Alteration {
    name: street.details.name,
    suburb: street.details.suburb,
    before: told,
    after: coming,
    leaves_board: after.street(id) is none,
  }
}
