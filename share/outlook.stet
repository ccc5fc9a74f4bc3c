// What a foreman weighs up when deciding whether to keep a machine.
import ./pricing { Days, Mix, price, week_length }
import ./rates { Money, Rates }

pub data Outlook {
  mix: Mix,
  price_so_far: Money,
  paid_days_left: Int,
  another_week: Money,
  next_days: List<Money>,  // what each day of that week would add
}

pub fn after_days(rates: Rates, days: Days) -> Outlook {
  // Keeping the machine costs nothing more for just the days that are said to be paid for.
  claim result.price_so_far == price(rates, days)
  claim every longer: Days {
    if longer >= days {
      (price(rates, longer) == result.price_so_far) == (longer <= days + result.paid_days_left)
    }
  }

  claim result.mix.cost(rates) == result.price_so_far
  claim result.mix.days_covered() == days + result.paid_days_left

  // Someone who keeps it for another week, or for part of one, pays just what they were told.
  claim result.price_so_far + result.another_week == price(rates, days + 7)
  claim result.next_days.size == 7 and result.next_days.sum() == result.another_week
  claim every i, extra in result.next_days {
    price(rates, days + i) + extra == price(rates, days + i + 1)
  }

  // They're never promised a refund, quoted more than the rate, or asked to pay for a day again.
  claim 0 <= result.another_week <= rates.week
  claim (result.another_week == 0) == (result.paid_days_left >= 7)
  claim every i, extra in result.next_days {
    0 <= extra <= rates.day and (if i < result.paid_days_left { extra == 0 })
  }

  week_later: Days = days + week_length
  proof pricing.more_days_add_at_most_their_rate(rates, days, week_later)
  prove every i in 0..7 {
    0 <= price(rates, days + i + 1) - price(rates, days + i) <= rates.day
  } by {
    pricing.more_days_add_at_most_their_rate(rates, days + i, days + i + 1)
  }

  mix = pricing.cheapest_mix(rates, days)
  prove every longer: Days {
    if longer >= days {
      (price(rates, longer) == price(rates, days)) == (longer <= mix.days_covered())
    }
  } by {
    if longer >= days { pricing.just_the_covered_days_are_free(rates, days, longer) }
  }

  Outlook {
    mix,
    price_so_far: price(rates, days),
    paid_days_left: mix.days_covered() - days,
    another_week: price(rates, week_later) - price(rates, days),
    next_days: List.filled_by(
      week_length,
      i => price(rates, days + i + 1) - price(rates, days + i),
    ),
  }
}
