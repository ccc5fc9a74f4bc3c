const usual = Rates { day: 100, week: 350, month: 1000 }

expect cheapest_mix(usual, 0) == Mix {}
expect cheapest_mix(usual, 3) == Mix { days: 3 }
expect cheapest_mix(usual, 4) == Mix { weeks: 1 }
expect cheapest_mix(usual, 10) == Mix { weeks: 1, days: 3 }
expect cheapest_mix(usual, 16) == Mix { weeks: 2, days: 2 }
expect cheapest_mix(usual, 29) == Mix { months: 1, days: 1 }
expect price(usual, 37) == 1550

test "a tie goes to the mix that covers more days" {
  expect cheapest_mix(usual, 17) == Mix { months: 1 }
}

test "a rate that's no bargain is never used" {
  expect cheapest_mix(Rates { day: 10, week: 80, month: 500 }, 60) == Mix { days: 60 }
  expect cheapest_mix(Rates { day: 10, week: 50, month: 500 }, 60) == Mix { weeks: 8, days: 4 }
}

// The price of each length of stay, found by trying all three ways to pay for its last days.
pub fn prices_by_search(rates: Rates, longest: Int) -> List<Money> {
  var prices: List<Money> = [0]
  for days in 1..=longest {
    by_day = prices[days - 1] + rates.day
    by_week = prices[max(0, days - 7)] + rates.week
    by_month = prices[max(0, days - 28)] + rates.month
    prices.push(min(by_day, min(by_week, by_month)))
  }

  prices
}

type Step = Int where 0 <= it <= 40

test "prices match a plain search" (day: Step, week: u8, month: u8) {
  day_cents = day + 1
  week_cents = day_cents + Int(week)
  rates = Rates {
    day: Money.units(day_cents),
    week: Money.units(week_cents),
    month: Money.units(week_cents + Int(month) * 4),
  }

  for days, expected in prices_by_search(rates, 90) { expect price(rates, days) == expected }
}
