// How amounts and dates are written on the screens.
import locale
import time { Date, YearMonth }
import ../../share/period { Period, day_after }
import ../../share/pricing { Mix }
import ../../share/rates { Money, Rates, currency }
import ../../src/bookings { Booking }

pub fn money(amount: Money) -> Text { locale.money(amount, currency) }

// Two jobs may have the same name, but not the same number.
pub fn job(number: Str, name: Str) -> Text { "{number} · {name}" }

pub fn foremen(names: [Text]) -> Text {
  if names.is_empty() { "No foreman" } else { locale.list(names) }
}

// Leaves the cents off a whole amount, for where there's little room.
pub fn short_money(amount: Money) -> Text {
  if amount.units % 100 == 0 { locale.money(amount, currency, decimals: 0) } else { money(amount) }
}

pub fn all_rates(of: Rates) -> Text {
  "{short_money(of.day)} a day · {short_money(of.week)} a week · {short_money(of.month)} a month"
}

// As in "1 month + 2 days".
pub fn mix(periods: Mix) -> Text {
  var parts = List<Text>()
  if periods.months > 0 { parts.push(periods.months.with_noun("month", "months")) }
  if periods.weeks > 0 { parts.push(periods.weeks.with_noun("week", "weeks")) }
  if periods.days > 0 or parts.is_empty() { parts.push(periods.days.with_noun("day", "days")) }
  parts.join(" + ")
}

// It has no year, so it's only for beside a date that has one, or for the days just ahead.
fn day(date: Date) -> Text { locale.date(date, :month_and_day) }

pub fn weekday_and_day(date: Date) -> Text { "{locale.date(date, :short_weekday)}, {day(date)}" }

// It's only later than tomorrow if the clock has been put back.
pub fn coming_day(date: Date, today: Date) -> Text {
  if date == day_after(today) { "tomorrow" } else { locale.date(date) }
}

// Says when a machine will be free, or else whom to ask for it.
pub fn booking_note(booking: Booking, today: Date) -> Text {
  if booking.period.last_day is some(last) {
    return "Released, and free from {coming_day(day_after(last), today)}"
  }

  "From {locale.date(booking.period.first_day)} · {foremen(booking.foremen)}"
}

pub fn month(of: YearMonth) -> Text { locale.date(of.first_day(), :month_and_year) }

// As in "Feb 3 – Mar 1, 2027", or "From Feb 3, 2027".
pub fn dates(of: Period) -> Text {
  first = of.first_day
  last = of.last_day else return "From {locale.date(first)}"
  if first == last { return locale.date(first) }
  start = if first.year == last.year { day(first) } else { locale.date(first) }
  "{start} – {locale.date(last)}"
}
