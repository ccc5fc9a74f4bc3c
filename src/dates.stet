// The company's calendar. Its time zone is the server's, which the setting TZ chooses.
import calls
import time { Date }
import zone { Zone }

const most_days_back = 330

// Use `State.today`, which allows for a clock that has been put back.
pub fn day_on_clock(company_zone: Zone, now: Moment) -> Date { company_zone.to_local(now).date }

pub fn check_not_too_early(day: Date, today: Date, field: Str) {
  claim fails == (time.days_between(day, today) > 330)

  // Whichever day someone means, up to tomorrow, it's refused if they type an earlier year.
  claim every meant: Date {
    is_slip = (day.month, day.day) == (meant.month, meant.day) and day.year < meant.year
    if is_slip and time.days_between(today, meant) <= 1 { fails }
  }

  if time.days_between(day, today) > most_days_back {
    fail calls.invalid("That's over {most_days_back} days ago. Check the year.", field: field)
  }
}

// A day as it's written in a refusal, such as "March 1, 2027".
pub fn in_words(day: Date) -> Text { "{time.month_names[day.month - 1]} {day.day}, {day.year}" }

pub fn month_in_words(month: time.YearMonth) -> Text {
  "{time.month_names[month.month - 1]} {month.year}"
}
