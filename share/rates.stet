// Money, and the three rates that each machine has.
import time { Date }

// Amounts are saved without a currency, so this only decides how they're shown.
pub const currency = "USD"

pub type Money = Decimal(2)
pub type Rate = Money where 0 < it <= 1_000_000, "Enter a rate from 0.01 to 1,000,000."

// A longer period that costs less than a shorter one is taken for a slip of the keyboard.
pub data Rates { day: Rate, week: Rate, month: Rate }
  where day <= week and week <= month,
    "A week can't cost less than a day, nor a month less than a week."

// Rates that a machine had until the day on which the next ones began.
pub data EarlierRates { key replaced_on: Date, rates: Rates }

// `earlier` has the oldest first. A change is never dated after the day on which it's made, so
// `latest` holds for every later day.
pub fn rates_on(day: Date, earlier: [EarlierRates], latest: Rates) -> Rates {
  claim if earlier.is_empty() { result == latest }

  earlier.first_where(it => day < it.replaced_on)?.rates else latest
}
