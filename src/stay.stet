// One machine's time on one job, and what it's charged for that.
part stay_specs

import time { Date, YearMonth }
import ../share/period { Period, day_after }
import ../share/pricing { Days, Mix }
import ../share/rates { Money, Rates }

// Why a late correction was made.
pub type Reason = Text where not it.is_blank() and it.char_count() <= 200

// `rates` are its machine's on its first day, unless it was saved before rates had dates.
pub data Stay {
  machine_id: Text,
  job_id: Text,
  period: Period,
  rates: Rates,
  charges: List<Charge> = [],
  is_deleted: Bool = false,     // It's only kept because a closed statement lists it.
  late_reason: Reason? = none,  // that of its latest late correction, if it has ever had one

  // What its first charges were worked out from, in their order. The rest follow the stay as it is.
  kept_bases: List<Basis> = [],
}

// What one month charged. A negative amount is a credit.
pub data Charge { through: Date, amount: Money, late_correction: LateCorrection? = none }

// The part of a charge that's for days in earlier months.
pub data LateCorrection { amount: Money, reason: Reason }

// All that a stay's price depends on.
pub data Basis { period: Period, rates: Rates, is_deleted: Bool }

pub fn Basis.days_through(self, day: Date) -> Days {
  if @is_deleted { 0 } else { @period.days_through(day) }
}

fn Basis.days_before(self, month: YearMonth) -> Days {
  earlier = month.plus_months(-1) else return 0
  @days_through(earlier.last_day())
}

fn Basis.price_through(self, day: Date) -> Money { pricing.price(@rates, @days_through(day)) }

fn Basis.price_before(self, month: YearMonth) -> Money {
  pricing.price(@rates, @days_before(month))
}

pub fn Stay.basis(self) -> Basis {
  Basis { period: @period, rates: @rates, is_deleted: @is_deleted }
}

fn Stay.basis_of(self, charge_number: Int) -> Basis { @kept_bases.get(charge_number) else @basis() }

// What each of its charges was worked out from.
pub fn Stay.closed_bases(self) -> List<Basis> {
  List.filled_by(@charges.size, number => @basis_of(number))
}

pub fn Stay.clashes_with(self, other: Stay) -> Bool {
  not @is_deleted
    and not other.is_deleted
    and @machine_id == other.machine_id
    and @period.overlaps(other.period)
}

pub fn Stay.charged(self) -> Money { @charges.sum(charge => charge.amount) }

// What an open month charges for the days through `day`, which is in it. That's none if the stay
// has no line there.
pub fn Stay.charge_due(self, day: Date, closed_through: Date?) -> Charge? {
  (basis, month) = (@basis(), day.year_month())
  is_first_open = closed_through is some(end) and end.year_month().months_until(month) == 1
  difference = if is_first_open { basis.price_before(month) - @charged() } else { 0 }
  amount = basis.price_through(day) - basis.price_before(month) + difference
  if amount == 0 and basis.days_through(day) == basis.days_before(month) { return none }
  if difference == 0 { return Charge { through: day, amount } }
  reason = @late_reason else panic("only a late correction changes the price of closed days")
  Charge { through: day, amount, late_correction: LateCorrection { amount: difference, reason } }
}

// A month's charge with its working. `mix` and `price` are for all the days so far.
pub data MonthlyCharge {
  month: YearMonth,
  days: Int,
  days_so_far: Int,
  mix: Mix,
  price: Money,
  charged_before: Money,
  amount: Money,
  late_correction: LateCorrection?,
  is_closed: Bool,
}

// The charges of the closed months, followed by what each open month would charge as of today.
pub fn Stay.monthly_charges(self, closed_through: Date?, today: Date) -> List<MonthlyCharge> {
  // Whatever has been corrected, they add up to the price of its days as they're now recorded.
  claim if @has_right_charges(closed_through)
      and (if closed_through is some(end) { ends_a_month(end) and end < today }) {
    result.sum(charge => charge.amount)
      == if @is_deleted { 0 } else { pricing.price(@rates, @period.days_through(today)) }
  }

  var charges = List.filled_by(@charges.size, number => @closed_charge(number))
  first = (closed_through.map(day => day_after(day)) else @period.first_day).year_month()
  last = min(@period.last_day else today, today).year_month()

  // The first open month may have a late correction for a stay that ended before it.
  for month in first.through(max(first, last)) {
    if @open_charge(month, closed_through, today) is some(charge) { charges.push(charge) }
  }

  charges
}

pub fn Stay.charge_in(
  self,
  month: YearMonth,
  closed_through: Date?,
  today: Date,
) -> MonthlyCharge? {
  claim if @has_right_charges(closed_through)
      and (if closed_through is some(end) { ends_a_month(end) }) {
    (result is not none) == @has_line_in(month, closed_through, today)
      and (if result is some(line) {
        line.month == month and @is_right_line(line, @period_in(month), closed_through, today)
      })
  }

  if closed_through is some(end) and month.last_day() <= end {
    return @closed_charge(try @charge_number(month))
  }

  @open_charge(month, closed_through, today)
}

// The dates that a month's statement shows for it.
pub fn Stay.period_in(self, month: YearMonth) -> Period {
  if @charge_number(month) is some(number) { @basis_of(number).period } else { @period }
}

fn Stay.charge_number(self, month: YearMonth) -> Int? {
  @charges.find_where(charge => charge.through == month.last_day())
}

fn Stay.closed_charge(self, number: Int) -> MonthlyCharge {
  @basis_of(number).explain(@charges[number], is_closed: true)
}

fn Stay.open_charge(self, month: YearMonth, closed_through: Date?, today: Date) -> MonthlyCharge? {
  if today < month.first_day() { return none }
  charge = try @charge_due(min(month.last_day(), today), closed_through)
  @basis().explain(charge, is_closed: false)
}

fn Basis.explain(self, charge: Charge, is_closed: Bool) -> MonthlyCharge {
  Charge { through, amount, late_correction } = charge
  (month, days_so_far, price) =
    (through.year_month(), @days_through(through), @price_through(through))
  MonthlyCharge {
    month,
    days: days_so_far - @days_before(month),
    days_so_far,
    mix: pricing.cheapest_mix(@rates, days_so_far),
    price,
    charged_before: price - amount,
    amount,
    late_correction,
    is_closed,
  }
}

// Whether closing each month in turn could have given it just these charges.
pub fn Stay.is_charged_as_due(self, closed_through: Date?) -> Bool {
  claim result
    == (@has_right_charges(closed_through)
      and (if closed_through is some(end) { ends_a_month(end) }))

  if @kept_bases.size > @charges.size { return false }
  if @late_reason is none and not @has_charged_each_month(closed_through) { return false }
  end = closed_through else return @charges.is_empty()
  var charged_before: Money = 0
  for number, charge in @charges {
    (basis, month) = (@basis_of(number), charge.through.year_month())
    difference = basis.price_before(month) - charged_before
    is_right = charge.through == month.last_day()
      and charge.through <= end
      and @charges[..number].all(earlier => earlier.through < charge.through)
      and charged_before + charge.amount == basis.price_through(charge.through)
      and charge.late_correction?.amount == if difference == 0 { none } else { some(difference) }
    if not is_right { return false }
    charged_before += charge.amount
  }

  end == end.year_month().last_day()
}

// Whether just the closed months that it has days in have charged it, each for its own days.
fn Stay.has_charged_each_month(self, closed_through: Date?) -> Bool {
  var months = List<YearMonth>()
  if closed_through is some(end) and @period.first_day <= end {
    months =
      @period.first_day.year_month().through(min(@period.last_day else end, end).year_month())
  }

  not @is_deleted
    and @kept_bases.is_empty()
    and @charges.all(charge => charge.late_correction is none)
    and @charges.map(charge => charge.through.year_month()) == months
}
