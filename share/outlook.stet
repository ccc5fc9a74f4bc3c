// What a foreman weighs up when deciding whether to keep a machine.
import ./pricing { Days, Mix, price, week_length }
import ./rates { Money, Rates }

pub data Outlook {
  mix: Mix,
  price_so_far: Money,
  paid_days_left: Int,
  another_week: Money,
  next_days: List<Money>,  // what each day of that week would add
}

pub fn after_days(rates: Rates, days: Days) -> Outlook {
  // Keeping the machine costs nothing more for just the days that are said to be paid for.
  claim result.price_so_far == price(rates, days)
  claim every longer: Days {
    if longer >= days {
      (price(rates, longer) == result.price_so_far) == (longer <= days + result.paid_days_left)
    }
  }

  mix = pricing.cheapest_mix(rates, days)
  prove every longer: Days {
    if longer >= days {
      (price(rates, longer) == price(rates, days)) == (longer <= mix.days_covered())
    }
  } by {
    if longer >= days { pricing.just_the_covered_days_are_free(rates, days, longer) }
  }

  Outlook {
    mix,
    price_so_far: price(rates, days),
    paid_days_left: mix.days_covered() - days,
    another_week: price(rates, days + week_length) - price(rates, days),
    next_days: List.filled_by(
      week_length,
      i => price(rates, days + i + 1) - price(rates, days + i),
    ),
  }
}
