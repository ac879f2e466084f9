fn over(numerator: Int, denominator: Int) -> Fraction {
  Fraction { numerator: nat(numerator), denominator: nat(denominator) }
}

fn texts(numerator: Int, denominator: Int) -> (Text, Text, Text) {
  value = over(numerator, denominator)
  (value.percent_text(), value.decimal_text(), value.exact_text())
}

test texts {
  0, 7               => ("0.00%", "0.00", "0")
  1, 10_001          => ("<0.01%", "0.00", "1/10001")
  1, 10_000          => ("0.01%", "0.00", "1/10000")
  2, 16              => ("12.50%", "0.13", "1/8")
  1, 3               => ("33.33%", "0.33", "1/3")
  4, 6               => ("66.66%", "0.67", "2/3")
  999_999, 1_000_000 => ("99.99%", "1.00", "999999/1000000")
  7, 7               => ("100.00%", "1.00", "1")
}

expect over(2469, 2).decimal_text() == "1234.50"

test "odds that equal a chance reach it, and anything less doesn't" {
  ninety = Percent { hundredths: 9000 }
  expect over(9, 10).reaches(ninety)
  expect not over(899_999_999_999_999_999, 1_000_000_000_000_000_000).reaches(ninety)
}

test "fractions are compared by value" {
  expect over(1, 2).compare(over(3, 6)) == 0
  expect over(1, 2).compare(over(4, 7)) == -1
  expect over(1, 2).compare(over(3, 7)) == 1
}

test "fractions with the same denominator are compared too" {
  expect over(3, 7).compare(over(3, 7)) == 0
  expect over(3, 7).compare(over(4, 7)) == -1
  expect over(3, 7).compare(over(2, 7)) == 1
}
