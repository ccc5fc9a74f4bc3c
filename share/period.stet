// The days on which a job has a machine.
import time { Date }
import ./pricing { Days }

// Both days count. `last_day` is none until the machine is released.
pub data Period { first_day: Date, last_day: Date? = none }
  where first_day <= (last_day else first_day), "The last day can't be before the first."

pub fn Period.has(self, day: Date) -> Bool { @first_day <= day and not @ends_before(day) }

pub fn Period.ends_before(self, day: Date) -> Bool { @last_day is some(last) and last < day }

pub fn Period.overlaps(self, other: Period) -> Bool {
  claim if not result {
    every day: Date { not (@has(day) and other.has(day)) }
  }

  claim if result { @has(other.first_day) or other.has(@first_day) }

  not @ends_before(other.first_day) and not other.ends_before(@first_day)
}

// How many of its days there are, up to and including `day`.
pub fn Period.days_through(self, day: Date) -> Days {
  if day < @first_day { return 0 }
  end = if @last_day is some(last) and last < day { last } else { day }
  time.days_between(@first_day, end) + 1
}

pub fn day_after(day: Date, days: Int = 1) -> Date {
  day.plus_days(days) else panic("the app's dates are all close to today")
}
