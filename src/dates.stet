// The company's calendar. Its time zone is the server's, which the setting TZ chooses.
import time { Date }
import zone { Zone }

pub fn today(company_zone: Zone, now: Moment) -> Date { company_zone.to_local(now).date }

// A day as it's written in a refusal, such as "March 1, 2027".
pub fn in_words(day: Date) -> Text { "{time.month_names[day.month - 1]} {day.day}, {day.year}" }

pub fn month_in_words(month: time.YearMonth) -> Text {
  "{time.month_names[month.month - 1]} {month.year}"
}
