// The lemmas about when the board has changed.
part of board

import ../../share/supply

// There's only one way to list some moments as periods that are in order and apart.
pub proof fn periods_are_settled_by_their_moments(a: [Period], b: [Period]) {
  require is_in_order(a) and is_in_order(b)
  claim (a == b) == every moment: Moment { covers(a, moment) == covers(b, moment) }

  if every moment: Moment { covers(a, moment) == covers(b, moment) } {
    same_moments_same_periods(a, b)
  }
}

proof fn same_moments_same_periods(a: [Period], b: [Period]) {
  require is_in_order(a) and is_in_order(b)
  require every moment: Moment { covers(a, moment) == covers(b, moment) }
  claim a == b

  if a.size > 0 { first_period(a) }
  if b.size > 0 { first_period(b) }
  if a.size > 0 and b.size > 0 {
    prove a[0] == b[0]
    same_moments_same_periods(a[1..], b[1..])
  }
}

proof fn first_period(periods: [Period]) {
  require periods.size > 0 and is_in_order(periods)
  claim covers(periods, periods[0].start) and not covers(periods, periods[0].end)
  claim every moment: Moment {
    if moment <= periods[0].end { covers(periods, moment) == periods[0].contains(moment) }
  }

  claim every moment: Moment {
    covers(periods[1..], moment) == (moment > periods[0].end and covers(periods, moment))
  }
}

// A change that leaves the board's rows alone is news to nobody.
pub proof fn same_rows_give_same_board(before: State, after: State) {
  require have_same_board_rows(before, after)
  claim every id: Int, moment: Moment {
    is_listed_as_dry(before, id, moment) == is_listed_as_dry(after, id, moment)
  } by {
    published_closures_are_the_notices(before)
    published_closures_are_the_notices(after)
    spec (was, now) = (published_closures(before), published_closures(after))
    forecast.more_closures_never_bring_water(after.network(), was, now, id, moment)
    forecast.more_closures_never_bring_water(after.network(), now, was, id, moment)
    supply.same_parts_same_supply(before.network(), after.network(), [])
    supply.same_parts_same_supply(before.network(), after.network(), forecast.shut_at(was, moment))
  }
}
