// Steps toward the claim that every change leaves a stay's charges right, and that they add up.
part of stay

proof fn charges_come_to_the_price(stay: Stay, end: Date) {
  require ends_a_month(end) and stay.has_right_charges(end) and stay.late_reason is none
  claim stay.charges.sum(charge => charge.amount) == stay.basis().price_through(end)

  if stay.charges.size > 0 { prove stay.is_right_charge(stay.charges.size - 1, end) }
}

spec fn Stay.closed_total(self, closed_through: Date?) -> Money {
  if closed_through is none { 0 } else { @charges.sum(charge => charge.amount) }
}

// What it has been charged after this many open months, of which `first` is the earliest.
spec fn Stay.total_after(
  self,
  first: YearMonth,
  months: Int,
  closed_through: Date?,
  today: Date,
) -> Money {
  if months > 0 and first.plus_months(months - 1) is some(latest) {
    @basis().price_through(min(latest.last_day(), today))
  } else {
    @closed_total(closed_through)
  }
}

// ## A correction

// Either its closed lines have been kept, or all that has changed is a last day among the open
// days.
pub spec fn Stay.is_correction_of(self, was: Stay, closed_through: Date?) -> Bool {
  has_kept_all = @kept_bases.size == @charges.size
    and every i, basis in @kept_bases { basis == was.basis_of(i) }
  is_all_open = not is_closed(was.period.first_day, closed_through)
    and not is_closed(@period.first_day, closed_through)
  is_still_followed = (@kept_bases, @late_reason) == (was.kept_bases, was.late_reason)
    and @basis().differs_only_after(was.basis(), closed_through)
  is_kept = has_kept_all
    and (@late_reason is not none or (is_all_open and was.late_reason is none and not @is_deleted))
  @charges == was.charges and (is_kept or is_still_followed)
}

pub proof fn a_correction_leaves_charges_right(was: Stay, now: Stay, closed_through: Date?) {
  about now.is_correction_of(was, closed_through)
  claim if is_whole_month(closed_through)
      and was.has_right_charges(closed_through)
      and now.is_correction_of(was, closed_through) {
    now.has_right_charges(closed_through)
      and (if now.late_reason is none and closed_through is some(end) {
        now.charges.sum(charge => charge.amount) == now.basis().price_through(end)
      })
  } by {
    prove every i in 0..now.charges.size { now.is_right_charge(i, closed_through) } by {
      same_days(now.basis_of(i), was.basis_of(i), was.charges[i].through, closed_through)
    }

    if now.late_reason is none and closed_through is some(end) {
      charges_come_to_the_price(now, end)
    }
  }
}

proof fn same_days(basis: Basis, other: Basis, day: Date, closed_through: Date?) {
  require basis.differs_only_after(other, closed_through) and is_closed(day, closed_through)
  claim basis.price_through(day) == other.price_through(day)
  claim basis.price_before(day.year_month()) == other.price_before(day.year_month())
}

// ## A close

pub spec fn Stay.has_gained_its_due(self, was: Stay, last_close: Date?, last_day: Date) -> Bool {
  if not was.has_line_in(last_day.year_month(), last_close, last_day) {
    return @charges == was.charges
  }

  added = @charges.last() else return false
  @charges == was.charges + [added] and was.is_due(added, last_day, last_close)
}

pub proof fn a_close_charges_one_month(was: Stay, now: Stay, last_close: Date?, last_day: Date) {
  require was.has_right_charges(last_close) and was.is_next_close(last_close, last_day)
  require now == Stay { ..was, charges: now.charges }
    and now.has_gained_its_due(was, last_close, last_day)

  claim now.has_right_charges(last_day)
  claim now.charges.sum(charge => charge.amount) == now.basis().price_through(last_day)

  spec (month, count) = (last_day.year_month(), was.charges.size)
  prove was.charged_before(month, last_close) == was.charges.sum(charge => charge.amount)
  prove every i in 0..count { now.is_right_charge(i, last_day) }

  prove if now.charges.size > count { now.is_right_charge(count, last_day) } by {
    prove now.charges[..count] == was.charges
    prove every i in 0..count { now.charges[i].through < last_day }
  }

  prove if was.late_reason is none { now.is_charged_monthly(last_day) } by {
    if last_close is some(end) { charges_come_to_the_price(was, end) }
    prove was.charged_before(month, last_close) == was.basis().price_before(month)
    prove now.charges.size == now.months_through(last_day)
  }
}
