const usual = Rates { day: 100, week: 350, month: 1000 }

test "on the fifth day, the rest of the week is paid for" {
  outlook = after_days(usual, 5)
  expect outlook.price_so_far == 350 and outlook.paid_days_left == 2
  expect outlook.another_week == 350 and outlook.next_days == [0, 0, 100, 100, 100, 50, 0]
}

test "another week may cost less than the weekly rate, or nothing" {
  expect after_days(usual, 14).another_week == 300
  expect after_days(usual, 21).another_week == 0
  expect after_days(usual, 22).another_week == 100
}

test "a stay that starts tomorrow has paid for nothing" {
  outlook = after_days(usual, 0)
  expect outlook.price_so_far == 0 and outlook.paid_days_left == 0
  expect outlook.another_week == 350 and outlook.next_days == [100, 100, 100, 50, 0, 0, 0]
}
