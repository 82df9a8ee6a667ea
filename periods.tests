import ./samples { periods_of }

expect price([], 7) == 0
expect price(periods_of([(540, 17)]), 7) == 643

test "a price is rounded up once, and not for each period" {
  expect price(periods_of([(1, 30), (1, 20), (1, 10)]), 1) == 1
  expect price(periods_of([(1, 60), (1, 40)]), 1) == 1
  expect price(periods_of([(1, 60), (1, 41)]), 1) == 2
}

test "a price is exact up to the largest amount" {
  most = Int.max_value()
  expect price(periods_of([(most, 100)]), 1) == most
  expect price(periods_of([(1, 100)]), most) == most
  expect price(periods_of([(most, 99)]), 1) == 9_131_138_316_486_228_049
  expect price(periods_of([(most, 100)]), 0) == 0
}

test "a deeper loss takes its days from the first period, and replaces it if it takes them all" {
  var lost = List<Period>()
  deepen(edit lost, 510, 20)
  deepen(edit lost, 60, 40)
  expect lost == periods_of([(60, 40), (450, 20)])

  deepen(edit lost, 60, 50)
  expect lost == periods_of([(60, 50), (450, 20)])
}
