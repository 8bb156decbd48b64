test "a contribution is the pay times the rate, to the nearest cent" {
  expect Earnings { pay: 4000, rate: 12 }.owed() == 48_000
  expect Earnings { pay: 1234.56, rate: 11.5 }.owed() == 14_197
  expect Earnings { pay: 0.04, rate: 12 }.owed() == 0
  expect Earnings { pay: 4000, rate: 0 }.owed() == 0
}

test "half a cent goes to the employee" {
  expect Earnings { pay: 1, rate: 12.5 }.owed() == 13
  expect Earnings { pay: 1, rate: 12.4999 }.owed() == 12
}

test "the largest pay doesn't overflow" {
  expect Earnings { pay: 92233720368547758.07, rate: 100 }.owed() == Int.max_value()
}

test "cents are shown as dollars" {
  expect show(0) == "0.00" and show(5) == "0.05" and show(123_450) == "1234.50"
}
