// What is proved about prices, for all rates and every length of stay.
part of pricing

// A price is what some mix that covers the stay really costs. The sums are written out, so that a
// mistake in Mix's own can't hide here.
pub proof fn the_price_buys_enough_days(rates: Rates, days: Days) {
  spec mix = cheapest_mix(rates, days)
  claim mix.months * 28 + mix.weeks * 7 + mix.days >= days
  claim price(rates, days)
    == rates.month * mix.months + rates.week * mix.weeks + rates.day * mix.days
}

// No months, weeks and days that cover a stay cost less than its price. If they cost the same, they
// don't last any longer than the chosen mix.
pub proof fn nothing_is_cheaper(rates: Rates, days: Days, other: Mix) {
  spec covered = other.months * 28 + other.weeks * 7 + other.days
  spec cost = rates.month * other.months + rates.week * other.weeks + rates.day * other.days

  require covered >= days

  claim price(rates, days) <= cost
  claim if price(rates, days) == cost { covered <= cheapest_mix(rates, days).days_covered() }

  decreases other.months + other.weeks + other.days

  // This is an induction, which takes one period at a time off the other mix.
  if other.months > 0 {
    nothing_is_cheaper(rates, max(0, days - 28), Mix { ..other, months: other.months - 1 })
    no_first_period_is_better(rates, days, 28, rates.month)
  } else if other.weeks > 0 {
    nothing_is_cheaper(rates, max(0, days - 7), Mix { ..other, weeks: other.weeks - 1 })
    no_first_period_is_better(rates, days, 7, rates.week)
  } else if other.days > 0 {
    nothing_is_cheaper(rates, max(0, days - 1), Mix { ..other, days: other.days - 1 })
    no_first_period_is_better(rates, days, 1, rates.day)
  }
}

// Nobody pays more for releasing a machine sooner, and no stay is free.
pub proof fn releasing_sooner_never_costs_more(rates: Rates, shorter: Days, longer: Days) {
  require 0 < shorter <= longer
  claim 0 < price(rates, shorter) <= price(rates, longer)

  nothing_is_cheaper(rates, shorter, cheapest_mix(rates, longer))
}

// A longer stay costs nothing more exactly when the chosen mix covers it.
pub proof fn just_the_covered_days_are_free(rates: Rates, days: Days, longer: Days) {
  require days <= longer
  claim (price(rates, longer) == price(rates, days))
    == (longer <= cheapest_mix(rates, days).days_covered())

  nothing_is_cheaper(rates, days, cheapest_mix(rates, longer))
  if longer <= cheapest_mix(rates, days).days_covered() {
    nothing_is_cheaper(rates, longer, cheapest_mix(rates, days))
  }
}

// One more day adds no more than the daily rate, and one more week no more than the weekly rate.
pub proof fn more_days_add_at_most_their_rate(rates: Rates, days: Days, longer: Days) {
  require days <= longer

  spec extra = price(rates, longer) - price(rates, days)
  claim extra >= 0
  claim if longer == days + 1 { extra <= rates.day }
  claim if longer == days + 7 { extra <= rates.week }

  nothing_is_cheaper(rates, days, cheapest_mix(rates, longer))
  no_first_period_is_better(rates, longer, 1, rates.day)
  no_first_period_is_better(rates, longer, 7, rates.week)
}

// ## Steps toward nothing_is_cheaper

spec fn is_no_worse(mix: Mix, rates: Rates, cents: Int, covered: Int) -> Bool {
  mix.cost(rates).units < cents
    or (mix.cost(rates).units == cents and mix.days_covered() >= covered)
}

// It never pays to buy one period, and then the cheapest mix for the days that are left.
proof fn no_first_period_is_better(rates: Rates, days: Days, length: Days, rate: Money) {
  require (length == 1 and rate == rates.day)
    or (length == 7 and rate == rates.week)
    or (length == 28 and rate == rates.month)

  spec rest = cheapest_mix(rates, max(0, days - length))
  claim is_no_worse(
    cheapest_mix(rates, days),
    rates,
    rest.cost(rates).units + rate.units,
    rest.days_covered() + length,
  )

  splits_into_months(rates, days)
  splits_into_months(rates, max(0, days - length))
}

proof fn splits_into_months(rates: Rates, days: Days) {
  spec full = cheapest_within_month(rates, 28)
  spec rest = cheapest_within_month(rates, days % 28)
  claim price(rates, days) == full.cost(rates) * (days / 28) + rest.cost(rates)
  claim cheapest_mix(rates, days).days_covered() == 28 * (days / 28) + rest.days_covered()
}
