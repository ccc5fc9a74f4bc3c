// The days on which a job has a machine.
import time { Date }
import ./pricing { Days }

// Both days count. `last_day` is none until the machine is released.
pub data Period { first_day: Date, last_day: Date? = none }
  where first_day <= (last_day else first_day), "The last day can't be before the first."

pub fn Period.has(self, day: Date) -> Bool { @first_day <= day and not @ends_before(day) }

pub fn Period.ends_before(self, day: Date) -> Bool { @last_day is some(last) and last < day }

pub fn Period.overlaps(self, other: Period) -> Bool {
  claim if not result {
    every day: Date { not (@has(day) and other.has(day)) }
  }

  claim if result { @has(other.first_day) or other.has(@first_day) }

  not @ends_before(other.first_day) and not other.ends_before(@first_day)
}

// The earliest day on which a move is added or removed by changing to the other period.
pub fn Period.earliest_change(self, other: Period) -> Date? {
  if @first_day != other.first_day { return min(@first_day, other.first_day) }
  if @last_day == other.last_day { return none }
  (some(day), some(other_day)) =
    (@last_day, other.last_day) else return @last_day else other.last_day
  min(day, other_day)
}

// How many of its days there are, up to and including `day`.
pub fn Period.days_through(self, day: Date) -> Days {
  // The charges and their proofs both rely on this count, so it's compared with a list of the
  // dates.
  claim result == @first_day.through(min(@last_day else day, day)).size

  if day < @first_day { return 0 }
  end = if @last_day is some(last) and last < day { last } else { day }
  time.days_between(@first_day, end) + 1
}

// The same count, without the library's sums on dates. It starts from nothing, and goes up by one
// on each of the period's days.
pub proof fn each_day_counts_once(period: Period, day: Date, next: Date) {
  require follows(day, next)

  spec is_held = period.first_day <= next <= (period.last_day else next)
  claim period.days_through(next) == period.days_through(day) + (if is_held { 1 } else { 0 })
  claim if day < period.first_day { period.days_through(day) == 0 }
}

// Whether `next` is the next date on a calendar.
spec fn follows(day: Date, next: Date) -> Bool {
  (next.year, next.month, next.day)
    == if day.day < time.days_in_month(day.year, day.month) {
      (day.year, day.month, day.day + 1)
    } else if day.month < 12 {
      (day.year, day.month + 1, 1)
    } else {
      (day.year + 1, 1, 1)
    }
}

pub fn day_after(day: Date) -> Date { days_from(day, 1) }
pub fn day_before(day: Date) -> Date { days_from(day, -1) }

pub fn days_from(day: Date, days: Int) -> Date {
  claim time.days_between(day, result) == days

  day.plus_days(days) else panic("the app's dates are all close to today")
}
