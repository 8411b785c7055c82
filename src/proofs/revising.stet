// The lemma that lets a supervisor confirm some time after they looked.
part of revising

import ../../share/forecast
import ../../share/supply
import ../board
import ../board { published_closures }

// Each job that's still to close its valves in one state is to close them alike in the other.
spec fn keeps_coming_closures(one: State, other: State, now: Moment) -> Bool {
  every id: Text {
    if one.notices.row(id) is some(job) and job.is_current(now) {
      other.notices.row(id) is some(twin)
        and twin.cancelled is none
        and twin.plan.closure == job.plan.closure
    }
  }
}

proof fn same_coming_closures_alter_nothing(one: State, other: State, now: Moment) {
  require identical(one.places, other.places) and identical(one.pipes, other.pipes)
  require keeps_coming_closures(one, other, now) and keeps_coming_closures(other, one, now)
  claim every id: Int, moment: Moment {
    if moment >= now {
      is_listed_as_dry(one, id, moment) == is_listed_as_dry(other, id, moment)
    }
  } by {
    board.published_closures_are_the_notices(one)
    board.published_closures_are_the_notices(other)
    spec (ones, others) = (published_closures(one), published_closures(other))
    if moment >= now {
      forecast.more_closures_never_bring_water(other.network(), ones, others, id, moment)
      forecast.more_closures_never_bring_water(other.network(), others, ones, id, moment)
      supply.same_parts_same_supply(one.network(), other.network(), [])
      supply.same_parts_same_supply(one.network(), other.network(), forecast.shut_at(ones, moment))
    }
  }
}
