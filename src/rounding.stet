// Defines how odds and averages are rounded and printed, for the claims. fraction.stet has the code
// that does it.

// These odds in hundredths of a percent, rounded down, or none for those that print as <0.01%.
pub spec fn odds(numerator: Int, denominator: Int) -> Int? {
  if 0 < numerator * 10_000 < denominator { return none }
  numerator * 10_000 / denominator
}

// This average in hundredths, rounded to the nearest. A half goes up.
pub spec fn average(numerator: Int, denominator: Int) -> Int {
  (numerator * 200 / denominator + 1) / 2
}

pub spec fn is_odds_text(text: [u8], numerator: Int, denominator: Int) -> Bool {
  if denominator <= 0 { return false }
  hundredths = odds(numerator, denominator) else return text == "<0.01%"
  text.size > 0 and text[text.size - 1] == '%' and reads_as(text[..text.size - 1], hundredths)
}

pub spec fn is_average_text(text: [u8], numerator: Int, denominator: Int) -> Bool {
  denominator > 0 and reads_as(text, average(numerator, denominator))
}

// True if the text is digits, a point and two more digits, and means this many hundredths.
pub spec fn reads_as(text: [u8], hundredths: Int) -> Bool {
  point = text.size - 3
  if point < 1 or text[point] != '.' { return false }
  digits = text[..point] + text[point + 1..]
  value_of_digits(digits, 10) == hundredths and every digit in digits { '0' <= digit <= '9' }
}
