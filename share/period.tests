pub fn date(text: Str) -> Date { Date.parse(text) else panic("that isn't a date") }

// These are days in the winter that runs from 2026 into 2027.
pub fn oct(day: Int) -> Date { date("2026-10-{day.zero_pad(2)}") }
pub fn nov(day: Int) -> Date { date("2026-11-{day.zero_pad(2)}") }
pub fn dec(day: Int) -> Date { date("2026-12-{day.zero_pad(2)}") }
pub fn jan(day: Int) -> Date { date("2027-01-{day.zero_pad(2)}") }
pub fn feb(day: Int) -> Date { date("2027-02-{day.zero_pad(2)}") }
pub fn mar(day: Int) -> Date { date("2027-03-{day.zero_pad(2)}") }

test "the first and the last day both count" {
  period = Period { first_day: feb(26), last_day: mar(2) }
  days = [feb(25), feb(26), feb(28), mar(2), mar(3)]
  expect days.map(day => period.days_through(day)) == [0, 1, 3, 5, 5]
  expect days.map(day => period.has(day)) == [false, true, true, true, false]
}

test "a leap day counts" {
  expect Period { first_day: date("2028-02-01") }.days_through(date("2028-03-01")) == 30
}

test "periods that share only one day overlap, and neighbors don't" {
  period = Period { first_day: feb(10), last_day: feb(20) }
  expect period.overlaps(Period { first_day: each(jan(1), feb(20)) })
  expect period.overlaps(Period { first_day: feb(1), last_day: feb(10) })
  expect not period.overlaps(Period { first_day: feb(21) })
  expect not period.overlaps(Period { first_day: feb(1), last_day: feb(9) })
}
