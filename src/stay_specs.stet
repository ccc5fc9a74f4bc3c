// What each calendar month ought to charge for a stay. None of this is run.
part of stay

// This depends only on the stay's days and rates, and not on what it has been charged.
pub spec fn Stay.due_for(self, month: YearMonth) -> Money {
  pricing.price(@rates, @period.days_through(month.last_day()))
    - pricing.price(@rates, @days_before(month))
}

pub spec fn Stay.days_before(self, month: YearMonth) -> Days {
  earlier = month.plus_months(-1) else return 0
  @period.days_through(earlier.last_day())
}

// The month in which it begins is number 0.
pub spec fn Stay.month_number(self, month: YearMonth) -> Int {
  @period.first_day.year_month().months_until(month)
}

// How many calendar months it has days in, up to and including `day`.
pub spec fn Stay.months_through(self, day: Date) -> Int {
  if day < @period.first_day { return 0 }
  @month_number(min(@period.last_day else day, day).year_month()) + 1
}

// It has one charge for each closed month that it has days in, and no others.
pub spec fn Stay.is_charged_monthly(self, closed_through: Date?) -> Bool {
  @charges.size == (if closed_through is some(day) { @months_through(day) } else { 0 })
    and @has_right_charges()
}

pub spec fn Stay.has_right_charges(self) -> Bool {
  every i, charge in @charges { @is_right_charge(i, charge) }
}

pub spec fn Stay.is_right_charge(self, number: Int, charge: Charge) -> Bool {
  month = charge.through.year_month()
  @month_number(month) == number
    and charge.through == month.last_day()
    and charge.amount == @due_for(month)
}

pub spec fn ends_a_month(day: Date) -> Bool { day == day.year_month().last_day() }

// Closing through `last_day` covers no more than one of its months.
pub spec fn Stay.is_next_close(self, last_close: Date?, last_day: Date) -> Bool {
  ends_a_month(last_day) and match last_close {
    some(day) => ends_a_month(day) and day.year_month().months_until(last_day.year_month()) == 1
    none => @month_number(last_day.year_month()) <= 0
  }
}

// Each figure is the one that its days and rates give. An open month stops at today.
pub spec fn Stay.is_explained_by(self, charge: MonthlyCharge, today: Date) -> Bool {
  end = if charge.is_closed { charge.month.last_day() } else { min(charge.month.last_day(), today) }
  (before, so_far) = (@days_before(charge.month), @period.days_through(end))
  charge.days == so_far - before
    and charge.days_so_far == so_far
    and charge.mix == pricing.cheapest_mix(@rates, so_far)
    and charge.price == pricing.price(@rates, so_far)
    and charge.charged_before == pricing.price(@rates, before)
    and charge.amount == charge.price - charge.charged_before
}

// A charge for an open month is like a closed one's, but only for the days through today.
spec fn Stay.is_right_draft(self, number: Int, charge: Charge, today: Date) -> Bool {
  month = charge.through.year_month()
  @month_number(month) == number
    and charge.through == min(month.last_day(), today)
    and charge.amount == @price_through(charge.through) - pricing.price(@rates, @days_before(month))
}

// Each month takes off what the ones before it charged, so together they come to the price so far.
proof fn charges_come_to_the_price(stay: Stay, count: Int, next: YearMonth) {
  require stay.has_right_charges() and 0 <= count <= stay.charges.size
  require stay.month_number(next) == count
  claim stay.charges[..count].sum(charge => charge.amount)
    == pricing.price(stay.rates, stay.days_before(next))

  if count > 0 {
    charges_come_to_the_price(stay, count - 1, stay.charges[count - 1].through.year_month())
  }
}

// Moving a stay's last day among the open days doesn't change what the closed months were due.
pub proof fn open_days_leave_charges_right(stay: Stay, period: Period, closed_through: Date?) {
  claim if closed_through is some(day) and ends_a_month(day) and stay.is_charged_monthly(day) {
    if period.first_day == stay.period.first_day
        and goes_past(period, day)
        and goes_past(stay.period, day) {
      Stay { ..stay, period }.is_charged_monthly(day)
    }
  }
}

spec fn goes_past(period: Period, day: Date) -> Bool {
  if period.last_day is some(last) { day < last }
}
