test "counts go beyond 64 bits" {
  counting = Counting(70)
  expect "{counting.orders(25)}" == "15511210043330985984000000"
  expect "{counting.choices(70, 35)}" == "112186277816662845432"
  expect counting.orders_around(68) == nat(69 * 70)
}

test "choosing none, all or too many" {
  counting = Counting(3)
  expect [0, 1, 3, 4].map(k => counting.choices(3, k)) == [1, 3, 1, 0].map(n => nat(n))
  expect Counting(0).orders(0) == nat(1)
}

expect convolve([nat(1), nat(2)], [nat(3), nat(0), nat(5)]) == [3, 6, 5, 10].map(n => nat(n))
expect weighted_sum([nat(2), nat(3)], [nat(10), nat(100), nat(7)]) == nat(320)
