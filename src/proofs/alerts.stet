// The lemmas about when the board has changed.
part of alerts

import ./drafts_stay_hidden { Unpublished }

// There's only one way to list some moments as periods that are in order and apart.
pub proof fn periods_are_settled_by_their_moments(a: [Period], b: [Period]) {
  require board.is_in_order(a) and board.is_in_order(b)
  claim (a == b) == every moment: Moment { covers(a, moment) == covers(b, moment) }

  if every moment: Moment { covers(a, moment) == covers(b, moment) } {
    same_moments_same_periods(a, b)
  }
}

proof fn same_moments_same_periods(a: [Period], b: [Period]) {
  require board.is_in_order(a) and board.is_in_order(b)
  require every moment: Moment { covers(a, moment) == covers(b, moment) }
  claim a == b

  if a.size > 0 { first_period(a) }
  if b.size > 0 { first_period(b) }
  if a.size > 0 and b.size > 0 {
    prove a[0] == b[0]
    same_moments_same_periods(a[1..], b[1..])
  }
}

proof fn first_period(periods: [Period]) {
  require periods.size > 0 and board.is_in_order(periods)
  claim covers(periods, periods[0].start) and not covers(periods, periods[0].end)
  claim every moment: Moment {
    if moment <= periods[0].end { covers(periods, moment) == periods[0].contains(moment) }
  }

  claim every moment: Moment {
    covers(periods[1..], moment) == (moment > periods[0].end and covers(periods, moment))
  }
}

pub spec fn have_same_board_rows(before: State, after: State) -> Bool {
  (every id: Text { before.notices.row(id) == after.notices.row(id) })
    and (every valve: Text { before.pipes.row(valve) == after.pipes.row(valve) })
    and every id: Int {
      before.places.row(id)?.details.kind == after.places.row(id)?.details.kind
    }
}

// So a change that leaves these rows alone is news to nobody.
pub proof fn same_rows_give_same_board(before: State, after: State) {
  require have_same_board_rows(before, after)
  claim every id: Int, moment: Moment {
    is_listed_as_dry(before, id, moment) == is_listed_as_dry(after, id, moment)
  } by {
    board.published_closures_are_the_notices(before)
    board.published_closures_are_the_notices(after)
    spec (was, now) = (published_closures(before), published_closures(after))
    forecast.more_closures_never_bring_water(after.network(), was, now, id, moment)
    forecast.more_closures_never_bring_water(after.network(), now, was, id, moment)
    supply.same_parts_same_supply(before.network(), after.network(), [])
    supply.same_parts_same_supply(before.network(), after.network(), forecast.shut_at(was, moment))
  }
}

// The same alerts are queued for a change, whatever was unpublished before it and after it.
pub fn drafts_change_no_alert(
  edit before: State,
  edit after: State,
  drafts_before: Unpublished,
  drafts_after: Unpublished,
  now: Moment,
) -> ProofOnly<Bool> fails nothing {
  claim result

  due = due_for_change(before, after, now)
  drafts_before.put_in(edit before)
  drafts_after.put_in(edit after)
  due_otherwise = due_for_change(before, after, now)
  proof_only(every alert: Alert { due.has(alert) == due_otherwise.has(alert) })
}

pub fn editing_drafts_alerts_nobody(before: State, drafts: Unpublished, now: Moment) -> Bool
    fails nothing {
  claim result

  var after = copy before

  // allow(lost-edit): This copy is only made to compare with.
  drafts.put_in(edit after)
  due = due_for_change(before, after, now)
  prove every alert: Alert { not due.has(alert) }
  due.is_empty()
}
