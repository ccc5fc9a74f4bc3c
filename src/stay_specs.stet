// What each calendar month ought to charge for a stay. None of this is run.
part of stay

pub spec fn ends_a_month(day: Date) -> Bool { day == day.year_month().last_day() }

pub spec fn is_whole_month(closed_through: Date?) -> Bool {
  if closed_through is some(day) { ends_a_month(day) }
}

// ## Saved charges

pub spec fn Stay.has_right_charges(self, closed_through: Date?) -> Bool {
  @kept_bases.size <= @charges.size
    and (every i in 0..@charges.size { @is_right_charge(i, closed_through) })
    and (if @late_reason is none { @is_charged_monthly(closed_through) })
}

// It's for a whole closed month, which charged the price so far less all that earlier ones had.
spec fn Stay.is_right_charge(self, number: Int, closed_through: Date?) -> Bool {
  charge = @charges.get(number) else return false
  (basis, charged_before) = (@basis_of(number), @charges[..number].sum(it => it.amount))
  ends_a_month(charge.through)
    and is_closed(charge.through, closed_through)
    and (every i in 0..number { @charges[i].through < charge.through })
    and charge.amount == basis.price_through(charge.through) - charged_before
    and if charge.late_correction is some(mark) {
      mark.amount != 0
        and mark.amount == basis.price_before(charge.through.year_month()) - charged_before
    } else {
      basis.price_before(charge.through.year_month()) == charged_before
    }
}

spec fn is_closed(day: Date, closed_through: Date?) -> Bool {
  closed_through is some(end) and day <= end
}

// Until it's corrected late, it has one charge for each closed month that it has days in, and no
// others. Each depends only on its days and rates, and not on what it has been charged.
spec fn Stay.is_charged_monthly(self, closed_through: Date?) -> Bool {
  @charges.size == (if closed_through is some(day) { @months_through(day) } else { 0 })
    and not @is_deleted
    and @kept_bases.is_empty()
    and every i, charge in @charges {
      month = charge.through.year_month()
      @month_number(month) == i
        and charge.amount == @basis().price_through(month.last_day()) - @basis().price_before(month)
    }
}

// The month in which it begins is number 0.
spec fn Stay.month_number(self, month: YearMonth) -> Int {
  @period.first_day.year_month().months_until(month)
}

// How many calendar months it has days in, up to and including `day`.
spec fn Stay.months_through(self, day: Date) -> Int {
  if day < @period.first_day { return 0 }
  @month_number(min(@period.last_day else day, day).year_month()) + 1
}

// Closing through `last_day` covers no more than one of its months.
pub spec fn Stay.is_next_close(self, last_close: Date?, last_day: Date) -> Bool {
  ends_a_month(last_day) and match last_close {
    some(day) => ends_a_month(day) and day.year_month().months_until(last_day.year_month()) == 1
    none => @month_number(last_day.year_month()) <= 0
  }
}

// All that may differ is a last day after the closed months.
pub spec fn Basis.differs_only_after(self, other: Basis, closed_through: Date?) -> Bool {
  self == other
    or ((@rates, @is_deleted, @period.first_day)
        == (other.rates, other.is_deleted, other.period.first_day)
      and goes_past(@period, closed_through)
      and goes_past(other.period, closed_through))
}

spec fn goes_past(period: Period, closed_through: Date?) -> Bool {
  if period.last_day is some(last) { not is_closed(last, closed_through) }
}

// ## Lines

// A closed month has the lines that it was closed with. An open one, which stops at today, has a
// line for a stay that has days in it, or that it charges or credits.
pub spec fn Stay.has_line_in(self, month: YearMonth, closed_through: Date?, today: Date) -> Bool {
  if is_closed(month.last_day(), closed_through) {
    return any charge in @charges { charge.through == month.last_day() }
  }

  end = min(month.last_day(), today)
  has_days = not @is_deleted
    and max(@period.first_day, month.first_day()) <= min(@period.last_day else end, end)
  month.first_day() <= today
    and (has_days or @charged_before(month, closed_through) != @basis().price_through(end))
}

// All that the months before an open one charge it. The first open month brings that to its price.
spec fn Stay.charged_before(self, month: YearMonth, closed_through: Date?) -> Money {
  if month.plus_months(-1) is some(previous) and previous.last_day() == closed_through {
    @charges.sum(charge => charge.amount)
  } else {
    @basis().price_before(month)
  }
}

// What an open month would save if it were closed on `day`.
pub spec fn Stay.is_due(self, charge: Charge, day: Date, closed_through: Date?) -> Bool {
  charged_before = @charged_before(day.year_month(), closed_through)
  difference = @basis().price_before(day.year_month()) - charged_before
  charge.through == day
    and charge.amount == @basis().price_through(day) - charged_before
    and match charge.late_correction {
      some(mark) => mark.amount == difference and difference != 0 and mark.reason == @late_reason
      none => difference == 0
    }
}

spec fn Stay.are_lines_in_order(
  self,
  lines: [MonthlyCharge],
  closed_through: Date?,
  today: Date,
) -> Bool {
  every i, line in lines {
    @has_line_in(line.month, closed_through, today)
      and @is_right_line(line, @basis_of(i).period, closed_through, today)
      and every j in 0..i { lines[j].month < line.month }
  }
}

spec fn Stay.are_open_lines(
  self,
  lines: [MonthlyCharge],
  closed_through: Date?,
  today: Date,
) -> Bool {
  every i, line in lines {
    not is_closed(line.month.last_day(), closed_through)
      and @has_line_in(line.month, closed_through, today)
      and @is_right_line(line, @period, closed_through, today)
      and every j in 0..i { lines[j].month < line.month }
  }
}

pub spec fn Stay.is_right_line(
  self,
  line: MonthlyCharge,
  period: Period,
  closed_through: Date?,
  today: Date,
) -> Bool {
  end = line.month.last_day()
  line.is_closed == is_closed(end, closed_through)
    and if line.is_closed {
      any i, charge in @charges {
        (charge.through, charge.amount, charge.late_correction)
            == (end, line.amount, line.late_correction)
          and period == @basis_of(i).period
          and line.charged_before == @charges[..i].sum(it => it.amount)
          and @basis_of(i).explains(line, end)
      }
    } else {
      period == @period
        and line.charged_before == @charged_before(line.month, closed_through)
        and (if line.late_correction is some(mark) { mark.reason == @late_reason })
        and @basis().explains(line, min(end, today))
    }
}

// Each figure is the one that the days and rates give. The line is marked just if the earlier days
// cost more or less than was charged for them.
spec fn Basis.explains(self, line: MonthlyCharge, end: Date) -> Bool {
  (before, so_far) = (@days_before(line.month), @days_through(end))
  difference = pricing.price(@rates, before) - line.charged_before
  line.days == so_far - before
    and line.days_so_far == so_far
    and line.mix == pricing.cheapest_mix(@rates, so_far)
    and line.price == pricing.price(@rates, so_far)
    and line.amount == line.price - line.charged_before
    and (line.late_correction is none) == (difference == 0)
    and (if line.late_correction is some(mark) { mark.amount == difference })
}
