// One machine's time on one job, and what it's charged for that.
part stay_specs

import time { Date, YearMonth }
import ../share/period { Period }
import ../share/pricing { Days, Mix }
import ../share/rates { Money, Rates }

// `rates` are its machine's on its first day, unless it was saved before rates had dates.
pub data Stay {
  machine_id: Text,
  job_id: Text,
  period: Period,
  rates: Rates,
  charges: List<Charge> = [],
}

// What one month charged. Closing a month adds one to each stay that has days in it.
pub data Charge { through: Date, amount: Money }

pub fn Stay.clashes_with(self, other: Stay) -> Bool {
  @machine_id == other.machine_id and @period.overlaps(other.period)
}

pub fn Stay.price_through(self, day: Date) -> Money {
  pricing.price(@rates, @period.days_through(day))
}

pub fn Stay.charged(self) -> Money { @charges.sum(charge => charge.amount) }

// Charges the price of all the days so far, less what earlier months have charged.
pub fn Stay.charge_through(edit self, day: Date) {
  claim @charges.sum(charge => charge.amount) == @price_through(day)
  claim @charges.size == (old @charges).size + 1 and @charges[..@charges.size - 1] == old @charges
  claim @charges[@charges.size - 1].through == day
  claim identical(self, Stay { ..old self, charges: @charges })

  amount = @price_through(day) - @charged()
  @charges.push(Charge { through: day, amount })
}

// A month's charge with its working. `mix` and `price` are for all the days so far.
pub data MonthlyCharge {
  month: YearMonth,
  days: Int,
  days_so_far: Int,
  mix: Mix,
  price: Money,
  charged_before: Money,
  amount: Money,
  is_closed: Bool,
}

// The charges of the closed months, followed by what each open month would charge as of today.
pub fn Stay.monthly_charges(self, today: Date) -> List<MonthlyCharge> {
  claim if @has_right_charges() {
    result.size == max(@charges.size, @months_through(today)) and every i, charge in result {
      @month_number(charge.month) == i
        and charge.is_closed == (i < @charges.size)
        and @is_explained_by(charge, today)
    }
  }

  var explained = List<MonthlyCharge>(), charged_before: Money = 0, days_before: Days = 0
  charges = @with_open_months_charged(today).charges
  for i, charge in charges {
    invariant explained.size == i
    invariant days_before == if i == 0 { 0 } else { @period.days_through(charges[i - 1].through) }
    invariant if @has_right_charges() { charged_before == pricing.price(@rates, days_before) }
    invariant if @has_right_charges() {
      every j, done in explained {
        @month_number(done.month) == j
          and done.is_closed == (j < @charges.size)
          and @is_explained_by(done, today)
      }
    }

    prove if @has_right_charges() { days_before == @days_before(charge.through.year_month()) }
    days_so_far = @period.days_through(charge.through)
    explained.push(MonthlyCharge {
      month: charge.through.year_month(),
      days: days_so_far - days_before,
      days_so_far,
      mix: pricing.cheapest_mix(@rates, days_so_far),
      price: @price_through(charge.through),
      charged_before,
      amount: charge.amount,
      is_closed: i < @charges.size,
    })

    charged_before += charge.amount
    days_before = days_so_far
  }

  explained
}

// Whether it has just the charges that closing each month in turn would have given it.
pub fn Stay.is_charged_as_due(self, closed_through: Date?) -> Bool {
  claim result
    == (@is_charged_monthly(closed_through)
      and (if closed_through is some(end) { ends_a_month(end) }))

  day = closed_through else return @charges.is_empty()
  day == day.year_month().last_day()
    and @charges == Stay { ..self, charges: [] }.with_open_months_charged(day).charges
}

fn Stay.with_open_months_charged(self, today: Date) -> Stay {
  claim result.charges.size == max(@charges.size, @months_through(today))
  claim result.charges[..@charges.size] == @charges
  claim if @has_right_charges() {
    every i in @charges.size..result.charges.size { @is_right_draft(i, result.charges[i], today) }
  }

  var stay = self
  end = min(@period.last_day else today, today)
  if end < @period.first_day { return stay }
  first_month = @period.first_day.year_month()
  for number in @charges.size..first_month.months_until(end.year_month()) + 1 {
    invariant stay.charges.size == number and stay.charges[..@charges.size] == @charges
    invariant if number > @charges.size {
      stay.charges.sum(charge => charge.amount) == @price_through(stay.charges[number - 1].through)
    }

    invariant if @has_right_charges() {
      every i in @charges.size..number { @is_right_draft(i, stay.charges[i], today) }
    }

    month = first_month.plus_months(number) else panic("it's no later than today")
    prove if @has_right_charges() {
      stay.charges.sum(charge => charge.amount) == pricing.price(@rates, @days_before(month))
    } by {
      if number == @charges.size { charges_come_to_the_price(self, number, month) }
    }

    stay.charge_through(min(month.last_day(), today))
  }

  stay
}
