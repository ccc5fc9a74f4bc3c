import ../share/period { dec, feb, jan, mar, nov }

const usual = Rates { day: 100, week: 350, month: 1000 }

fn stay_from(first_day: Date, last_day: Date? = none, rates: Rates = usual) -> Stay {
  Stay { machine_id: "generator", job_id: "school", period: Period { first_day, last_day }, rates }
}

fn Stay.close(edit self, last_day: Date, last_close: Date? = none) {
  if @charge_due(last_day, last_close) is some(charge) { @charges.push(charge) }
}

test "each month charges the price so far, less what was charged before" {
  var stay = stay_from(jan(29), mar(2))
  stay.close(jan(31))
  charges = stay.monthly_charges(jan(31), mar(20))
  expect charges.map(it => (it.days, it.days_so_far)) == [(3, 3), (28, 31), (2, 33)]
  expect charges.map(it => it.price) == [300, 1300, 1350]
  expect charges.map(it => it.charged_before) == [0, 300, 1300]
  expect charges.map(it => it.amount) == [300, 1000, 50]
  expect charges.map(it => it.is_closed) == [true, false, false]
}

test "a month whose days were already paid for charges nothing" {
  expect stay_from(jan(27), feb(2)).monthly_charges(none, mar(1)).map(it => it.amount) == [350, 0]
}

test "a machine that's still on site is charged through today" {
  expect stay_from(feb(27)).monthly_charges(none, mar(1)).map(it => it.amount) == [200, 100]
  expect stay_from(mar(2)).monthly_charges(none, mar(1)).is_empty()
}

test "the months add up to the whole stay, and none is a refund" (
  rates: Rates,
  start: u8,
  extra_days: u8,
) {
  first_day = jan(1).plus_days(start) else panic("that's in 2027")
  stay = stay_from(first_day, first_day.plus_days(extra_days), rates)
  charges = stay.monthly_charges(none, period.date("2030-01-01"))
  length = Int(extra_days) + 1
  expect charges.sum(it => it.days) == length
  expect charges.sum(it => it.amount) == pricing.price(rates, length)
  expect charges.all(it => it.amount >= 0 and 1 <= it.days <= 31)
}

fn Stay.correct_late(edit self, first_day: Date, last_day: Date?) {
  @kept_bases = @closed_bases()
  (@period, @late_reason) = (Period { first_day, last_day }, "A slip")
}

test "the first open month takes the difference, and a closed one reads as it did" {
  var stay = stay_from(nov(25))
  stay.close(nov(30))
  november = stay.charge_in(nov(1).year_month(), nov(30), jan(8))
  stay.correct_late(nov(20), none)
  charges = stay.monthly_charges(nov(30), jan(8))
  expect charges[0] == november and stay.period_in(nov(1).year_month()).first_day == nov(25)
  expect charges.map(it => (it.days, it.days_so_far)) == [(6, 6), (31, 42), (8, 50)]
  expect charges.map(it => it.charged_before) == [0, 350, 1700]
  expect charges.map(it => it.amount) == [350, 1350, 300]
  expect charges.map(it => it.late_correction?.amount) == [none, 350, none]
}

test "a month without days only has a line if there's a difference" {
  var stay = stay_from(nov(2), nov(6))
  stay.close(nov(30))
  stay.correct_late(nov(2), nov(8))
  expect stay.monthly_charges(nov(30), jan(8)).map(it => it.amount) == [350]
  stay.correct_late(nov(2), nov(2))
  expect stay.monthly_charges(nov(30), jan(8)).map(it => it.amount) == [350, -250]
  stay.close(dec(31), last_close: nov(30))
  expect stay.monthly_charges(dec(31), jan(8)).map(it => it.amount) == [350, -250]
}

test "a credit that cancels a month's own days still leaves a marked line" {
  var stay = stay_from(nov(28), nov(30))
  stay.close(nov(30))
  stay.correct_late(dec(1), dec(3))
  december = stay.monthly_charges(nov(30), jan(8))[1]
  expect (december.days, december.amount, december.late_correction?.amount) == (3, 0, -300)
}
