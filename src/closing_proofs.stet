// Steps toward the claims of `close_through`.
part of state

// What a close does to one stay.
spec fn was_closed(was: Stay, now: Stay, last_close: Date?, last_day: Date) -> Bool {
  identical(now, Stay { ..was, charges: now.charges })
    and keeps_charges(was, now, closing: last_day)
    and (if is_whole_month(last_close) and ends_a_month(last_day) {
      now.has_gained_its_due(was, last_close, last_day)
    })
}

proof fn a_close_leaves_charges_right(was: Stay, now: Stay, last_close: Date?, last_day: Date) {
  require was.has_right_charges(last_close) and was.is_next_close(last_close, last_day)
  require was_closed(was, now, last_close, last_day)

  about was_closed(was, now, last_close, last_day)
  claim now.has_right_charges(last_day) and is_settled(now, last_day)

  a_close_charges_one_month(was, now, last_close, last_day)
}

// Every stay has gained just what the month that ends on `last_day` was due to charge it.
pub spec fn closes_each_stay(before: State, after: State, last_day: Date) -> Bool {
  every id: Text {
    match (before.stays.row(id), after.stays.row(id)) {
      (some(was), some(now)) => was_closed(was, now, before.closed_through, last_day)
      (was, now) => was == now
    }
  }
}
