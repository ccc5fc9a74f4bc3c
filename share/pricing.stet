// The cheapest way to pay for a number of days.
part pricing_proofs

import ./rates { Money, Rates }

pub const week_length = 7
pub const month_length = 28

// This is enough for the days between any two dates.
pub type Days = Int where 0 <= it <= 10_000_000

// Some number of each rate's period.
pub data Mix { months: Days = 0, weeks: Days = 0, days: Days = 0 }

pub fn Mix.days_covered(self) -> Int { @months * month_length + @weeks * week_length + @days }

pub fn Mix.cost(self, rates: Rates) -> Money {
  rates.month * @months + rates.week * @weeks + rates.day * @days
}

// Of two mixes that cost the same, this gives the one that covers more days, so that all the days
// which are already paid for can be read from it.
pub fn cheapest_mix(rates: Rates, days: Days) -> Mix {
  claim result.days_covered() >= days

  // A month is a whole number of weeks, so each full month can be decided by itself.
  full_months = days / month_length
  full = cheapest_within_month(rates, month_length)
  rest = cheapest_within_month(rates, days % month_length)
  full.repeated(full_months, then: rest)
}

fn cheapest_within_month(rates: Rates, days: Days) -> Mix {
  full = cheapest_within_week(rates, week_length)
  rest = cheapest_within_week(rates, days % week_length)
  by_weeks = full.repeated(days / week_length, then: rest)
  if rates.month <= by_weeks.cost(rates) { Mix { months: 1 } } else { by_weeks }
}

fn cheapest_within_week(rates: Rates, days: Days) -> Mix {
  if rates.week <= rates.day * days { Mix { weeks: 1 } } else { Mix { days } }
}

fn Mix.repeated(self, times: Days, then: Mix) -> Mix {
  Mix {
    months: @months * times + then.months,
    weeks: @weeks * times + then.weeks,
    days: @days * times + then.days,
  }
}

pub fn price(rates: Rates, days: Days) -> Money { cheapest_mix(rates, days).cost(rates) }
