// Steps toward the claims of `close_through`.
part of state

// What a close does to one stay.
spec fn was_closed(was: Stay, now: Stay, last_close: Date?, last_day: Date) -> Bool {
  identical(now, Stay { ..was, charges: now.charges })
    and keeps_charges(was, now, closing: last_day)
    and (if was.has_right_charges(last_close)
        and adds_up(was, last_close)
        and was.is_next_close(last_close, last_day) {
          now.has_right_charges(last_day) and adds_up(now, last_day)
        })
}
