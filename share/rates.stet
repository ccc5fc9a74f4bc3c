// Money, and the three rates that each machine has.

// Amounts are saved without a currency, so this only decides how they're shown.
pub const currency = "USD"

pub type Money = Decimal(2)
pub type Rate = Money where 0 < it <= 1_000_000, "Enter a rate from 0.01 to 1,000,000."

// A longer period that costs less than a shorter one is taken for a slip of the keyboard.
pub data Rates { day: Rate, week: Rate, month: Rate }
  where day <= week and week <= month,
    "A week can't cost less than a day, nor a month less than a week."
