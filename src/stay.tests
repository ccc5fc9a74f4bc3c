import ../share/period { feb, jan, mar }

const usual = Rates { day: 100, week: 350, month: 1000 }

fn stay_from(first_day: Date, last_day: Date? = none, rates: Rates = usual) -> Stay {
  Stay { machine_id: "generator", job_id: "school", period: Period { first_day, last_day }, rates }
}

test "each month charges the price so far, less what was charged before" {
  var stay = stay_from(jan(29), mar(2))
  stay.charge_through(jan(31))
  charges = stay.monthly_charges(mar(20))
  expect charges.map(it => (it.days, it.days_so_far)) == [(3, 3), (28, 31), (2, 33)]
  expect charges.map(it => it.price) == [300, 1300, 1350]
  expect charges.map(it => it.charged_before) == [0, 300, 1300]
  expect charges.map(it => it.amount) == [300, 1000, 50]
  expect charges.map(it => it.is_closed) == [true, false, false]
}

test "a month whose days were already paid for charges nothing" {
  expect stay_from(jan(27), feb(2)).monthly_charges(mar(1)).map(it => it.amount) == [350, 0]
}

test "a machine that's still on site is charged through today" {
  expect stay_from(feb(27)).monthly_charges(mar(1)).map(it => it.amount) == [200, 100]
  expect stay_from(mar(2)).monthly_charges(mar(1)).is_empty()
}

test "the months add up to the whole stay, and none is a refund" (
  rates: Rates,
  start: u8,
  extra_days: u8,
) {
  first_day = jan(1).plus_days(start) else panic("that's in 2027")
  stay = stay_from(first_day, first_day.plus_days(extra_days), rates)
  charges = stay.monthly_charges(period.date("2030-01-01"))
  length = Int(extra_days) + 1
  expect charges.sum(it => it.days) == length
  expect charges.sum(it => it.amount) == pricing.price(rates, length)
  expect charges.all(it => it.amount >= 0 and 1 <= it.days <= 31)
}
