// One machine's time on one job, and what it's charged for that.
part stay_proofs
part stay_specs

import time { Date, YearMonth }
import ../share/period { Period, day_after }
import ../share/pricing { Days, Mix }
import ../share/rates { Money, Rates }
import ../share/records { Reason }

// `rates` are its machine's on its first day, unless it was saved before rates had dates.
pub data Stay {
  machine_id: Text,
  job_id: Text,
  period: Period,
  rates: Rates,
  charges: List<Charge> = [],
  is_deleted: Bool = false,     // It's only kept because a closed statement lists it.
  late_reason: Reason? = none,  // that of its latest late correction, if it has ever had one

  // What its first charges were worked out from, in their order. The rest follow the stay as it is.
  kept_bases: List<Basis> = [],
}

// What one month charged. A negative amount is a credit.
pub data Charge { through: Date, amount: Money, late_correction: LateCorrection? = none }

// The part of a charge that's for days in earlier months.
pub data LateCorrection { amount: Money, reason: Reason }

// All that a stay's price depends on.
pub data Basis { period: Period, rates: Rates, is_deleted: Bool }

pub fn Basis.days_through(self, day: Date) -> Days {
  if @is_deleted { 0 } else { @period.days_through(day) }
}

fn Basis.days_before(self, month: YearMonth) -> Days {
  // The charges and their specs both call this, so only this claim would notice a mistake in it.
  claim result
    == @days_through(month.first_day())
      - (if not @is_deleted and @period.has(month.first_day()) { 1 } else { 0 })

  earlier = month.plus_months(-1) else return 0
  @days_through(earlier.last_day())
}

fn Basis.price_through(self, day: Date) -> Money { pricing.price(@rates, @days_through(day)) }

fn Basis.price_before(self, month: YearMonth) -> Money {
  pricing.price(@rates, @days_before(month))
}

pub fn Stay.basis(self) -> Basis {
  Basis { period: @period, rates: @rates, is_deleted: @is_deleted }
}

pub fn Stay.basis_of(self, charge_number: Int) -> Basis {
  @kept_bases.get(charge_number) else @basis()
}

// What each of its charges was worked out from.
pub fn Stay.closed_bases(self) -> List<Basis> {
  List.filled_by(@charges.size, number => @basis_of(number))
}

pub fn Stay.clashes_with(self, other: Stay) -> Bool {
  not @is_deleted
    and not other.is_deleted
    and @machine_id == other.machine_id
    and @period.overlaps(other.period)
}

pub fn Stay.charged(self) -> Money { @charges.sum(charge => charge.amount) }

// What an open month charges for the days through `day`, which is in it. That's none if the stay
// has no line there.
pub fn Stay.charge_due(self, day: Date, closed_through: Date?) -> Charge? {
  claim if is_whole_month(closed_through) and not is_closed(day, closed_through) {
    (result is not none) == @has_line_in(day.year_month(), closed_through, day)
      and (if result is some(charge) { @is_due(charge, day, closed_through) })
  }

  (basis, month) = (@basis(), day.year_month())
  is_first_open = closed_through is some(end) and end.year_month().months_until(month) == 1
  difference = if is_first_open { basis.price_before(month) - @charged() } else { 0 }
  amount = basis.price_through(day) - basis.price_before(month) + difference
  if amount == 0 and basis.days_through(day) == basis.days_before(month) { return none }
  if difference == 0 { return Charge { through: day, amount } }
  reason = @late_reason else panic("only a late correction changes the price of closed days")
  Charge { through: day, amount, late_correction: LateCorrection { amount: difference, reason } }
}

// A month's charge with its working. `mix` and `price` are for all the days so far.
pub data MonthlyCharge {
  month: YearMonth,
  days: Int,
  days_so_far: Int,
  mix: Mix,
  price: Money,
  charged_before: Money,
  amount: Money,
  late_correction: LateCorrection?,
  is_closed: Bool,
}

// The charges of the closed months, followed by what each open month would charge as of today.
pub fn Stay.monthly_charges(self, closed_through: Date?, today: Date) -> List<MonthlyCharge> {
  proved require not is_closed(today, closed_through)
  spec is_sound = @has_right_charges(closed_through) and is_whole_month(closed_through)

  // Whatever has been corrected, they add up to the price of its days as they're now recorded.
  claim if is_sound {
    result.sum(charge => charge.amount)
      == if @is_deleted { 0 } else { pricing.price(@rates, @period.days_through(today)) }
  }

  // They're the lines that the statements have for it, each once.
  claim if is_sound { @are_lines_in_order(result, closed_through, today) }
  claim if is_sound {
    every month: YearMonth {
      if @has_line_in(month, closed_through, today) {
        any line in result { line.month == month }
      }
    }
  }

  closed = List.filled_by(@charges.size, number => @closed_charge(number))
  open = @open_charges(closed_through, today)
  prove closed.sum(it => it.amount) == @charges.sum(it => it.amount)
  prove if is_sound and closed_through is none { @charges.is_empty() }

  prove if is_sound {
    every i, line in closed {
      line.month.last_day() == @charges[i].through
        and is_closed(line.month.last_day(), closed_through)
        and @has_line_in(line.month, closed_through, today)
        and @is_right_line(line, @basis_of(i).period, closed_through, today)
    }
  }

  prove if is_sound { @are_lines_in_order(closed, closed_through, today) }
  closed + open
}

fn Stay.open_charges(self, closed_through: Date?, today: Date) -> List<MonthlyCharge> {
  spec is_whole = is_whole_month(closed_through)
  spec has_begun = is_whole and not is_closed(today, closed_through)
  spec paid = @closed_total(closed_through)

  claim if has_begun {
    result.sum(charge => charge.amount) == @basis().price_through(today) - paid
  }

  claim if is_whole { @are_open_lines(result, closed_through, today) }
  claim if is_whole {
    every month: YearMonth {
      if not is_closed(month.last_day(), closed_through)
          and @has_line_in(month, closed_through, today) {
        any line in result { line.month == month }
      }
    }
  }

  first = (closed_through.map(day => day_after(day)) else @period.first_day).year_month()
  last = min(@period.last_day else today, today).year_month()
  prove if is_whole and closed_through is some(end) { end.year_month().months_until(first) == 1 }

  // The first open month may have a late correction for a stay that ended before it.
  month_count = max(first.months_until(last), 0) + 1
  var charges = List<MonthlyCharge>()
  for done in 0..month_count {
    invariant if has_begun {
      paid + charges.sum(charge => charge.amount)
        == @total_after(first, done, closed_through, today)
    }

    invariant if is_whole { @are_open_lines(charges, closed_through, today) }
    invariant if is_whole {
      every line in charges { first.months_until(line.month) < done }
    }

    invariant if is_whole {
      every earlier: YearMonth {
        if 0 <= first.months_until(earlier) < done
            and @has_line_in(earlier, closed_through, today) {
          any line in charges { line.month == earlier }
        }
      }
    }

    month = first.plus_months(done) else panic("it's no later than today")
    prove first.months_until(month) == done
    prove if is_whole { not is_closed(month.last_day(), closed_through) }
    prove if has_begun {
      @charged_before(month, closed_through) == @total_after(first, done, closed_through, today)
    }

    if @open_charge(month, closed_through, today) is some(charge) { charges.push(charge) }
  }

  prove first.plus_months(month_count - 1) is some(final)
    and @basis().days_through(min(final.last_day(), today)) == @basis().days_through(today)
  prove if is_whole {
    every month: YearMonth {
      if not is_closed(month.last_day(), closed_through)
          and @has_line_in(month, closed_through, today) {
        0 <= first.months_until(month) < month_count
      }
    }
  }

  charges
}

pub fn Stay.charge_in(
  self,
  month: YearMonth,
  closed_through: Date?,
  today: Date,
) -> MonthlyCharge? {
  claim if @has_right_charges(closed_through) and is_whole_month(closed_through) {
    (result is not none) == @has_line_in(month, closed_through, today)
      and (if result is some(line) {
        line.month == month and @is_right_line(line, @period_in(month), closed_through, today)
      })
  }

  if closed_through is some(end) and month.last_day() <= end {
    return @closed_charge(try @charge_number(month))
  }

  @open_charge(month, closed_through, today)
}

// The dates that a month's statement shows for it.
pub fn Stay.period_in(self, month: YearMonth) -> Period {
  if @charge_number(month) is some(number) { @basis_of(number).period } else { @period }
}

fn Stay.charge_number(self, month: YearMonth) -> Int? {
  @charges.find_where(charge => charge.through == month.last_day())
}

fn Stay.closed_charge(self, number: Int) -> MonthlyCharge {
  @basis_of(number).explain(@charges[number], is_closed: true)
}

fn Stay.open_charge(self, month: YearMonth, closed_through: Date?, today: Date) -> MonthlyCharge? {
  claim if is_whole_month(closed_through) and not is_closed(month.last_day(), closed_through) {
    (result is not none) == @has_line_in(month, closed_through, today)
      and (if result is some(line) {
        line.month == month and @is_right_line(line, @period, closed_through, today)
      })
  }

  claim if is_whole_month(closed_through)
      and not is_closed(month.last_day(), closed_through)
      and month.first_day() <= today {
    (result?.amount else 0)
      == @basis().price_through(min(month.last_day(), today))
        - @charged_before(month, closed_through)
  }

  if today < month.first_day() { return none }
  charge = try @charge_due(min(month.last_day(), today), closed_through)
  @basis().explain(charge, is_closed: false)
}

fn Basis.explain(self, charge: Charge, is_closed: Bool) -> MonthlyCharge {
  Charge { through, amount, late_correction } = charge
  (month, days_so_far, price) =
    (through.year_month(), @days_through(through), @price_through(through))
  MonthlyCharge {
    month,
    days: days_so_far - @days_before(month),
    days_so_far,
    mix: pricing.cheapest_mix(@rates, days_so_far),
    price,
    charged_before: price - amount,
    amount,
    late_correction,
    is_closed,
  }
}

// Whether closing each month in turn could have given it just these charges.
pub fn Stay.is_charged_as_due(self, closed_through: Date?) -> Bool {
  claim result == (@has_right_charges(closed_through) and is_whole_month(closed_through))

  if @kept_bases.size > @charges.size { return false }
  if @late_reason is none and not @has_charged_each_month(closed_through) { return false }
  end = closed_through else return @charges.is_empty()
  var charged_before: Money = 0
  for number, charge in @charges {
    (basis, month) = (@basis_of(number), charge.through.year_month())
    difference = basis.price_before(month) - charged_before
    is_right = charge.through == month.last_day()
      and charge.through <= end
      and @charges[..number].all(earlier => earlier.through < charge.through)
      and charged_before + charge.amount == basis.price_through(charge.through)
      and charge.late_correction?.amount == if difference == 0 { none } else { some(difference) }
    if not is_right { return false }
    charged_before += charge.amount
  }

  end == end.year_month().last_day()
}

// Whether just the closed months that it has days in have charged it, each for its own days.
fn Stay.has_charged_each_month(self, closed_through: Date?) -> Bool {
  first = @period.first_day.year_month()
  month_count = if closed_through is some(end) and @period.first_day <= end {
    first.months_until(min(@period.last_day else end, end).year_month()) + 1
  } else {
    0
  }

  for number, charge in @charges {
    is_own_month = first.months_until(charge.through.year_month()) == number
    if not is_own_month or charge.late_correction is not none { return false }
  }

  @charges.size == month_count and @kept_bases.is_empty() and not @is_deleted
}
