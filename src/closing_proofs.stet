// Steps toward the claims of `close_through`.
part of state

// What a close does to one stay.
spec fn was_closed(was: Stay, now: Stay, last_close: Date?, last_day: Date) -> Bool {
  identical(now, Stay { ..was, charges: now.charges })
    and keeps_charges(was, now, closing: last_day)
    and (if adds_up(was, last_close) { adds_up(now, last_day) })
    and gained_its_charge(was, now, last_close, last_day)
}

spec fn gained_its_charge(was: Stay, now: Stay, last_close: Date?, last_day: Date) -> Bool {
  is_settled = was.period.last_day is some(end) and last_close is some(day) and end <= day
  if is_settled or last_day < was.period.first_day { return now.charges == was.charges }
  added = now.charges.get(was.charges.size) else return false
  added.through == last_day
    and added.amount == was.price_through(last_day) - was.charges.sum(charge => charge.amount)
}

proof fn a_close_charges_one_month(was: Stay, now: Stay, last_close: Date?, last_day: Date) {
  require adds_up(was, last_close) and was.is_charged_monthly(last_close)
  require was.is_next_close(last_close, last_day) and was_closed(was, now, last_close, last_day)

  about was_closed(was, now, last_close, last_day)
  claim now.is_charged_monthly(last_day)
}
