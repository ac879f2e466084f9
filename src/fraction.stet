// Exact odds and averages, and how they're printed.
import big { Nat }
import ./nats { divide, nat }
import ./percent { Percent, hundredths_in_all }
import ./rounding

// Isn't kept in lowest terms, since reducing is slow. So use `compare` and not `==`.
pub data Fraction { numerator: Nat, denominator: Nat } where not denominator.is_zero()

pub spec fn Fraction.is_above(self, other: Fraction) -> Bool {
  @numerator.value() * other.denominator.value() > other.numerator.value() * @denominator.value()
}

pub spec fn Fraction.is_at_least(self, chance: Percent) -> Bool {
  @numerator.value() * 10_000 >= chance.hundredths * @denominator.value()
}

// It can't be below zero, since both of its parts are Nats.
pub spec fn Fraction.is_at_most_one(self) -> Bool { @numerator.value() <= @denominator.value() }

pub spec fn Fraction.as_rounded_odds(self) -> Int? {
  rounding.odds(@numerator.value(), @denominator.value())
}

pub spec fn Fraction.as_rounded_average(self) -> Int {
  rounding.average(@numerator.value(), @denominator.value())
}

pub fn Fraction.is_zero(self) -> Bool { @numerator.is_zero() }

// Returns -1, 0 or 1, as this is less than, equal to or more than `other`.
pub fn Fraction.compare(self, other: Fraction) -> Int {
  claim (result > 0) == @is_above(other)
  claim (result < 0) == other.is_above(self)

  // Plans with the same evenings have the same denominator, and multiplying long numbers is slow.
  if @denominator == other.denominator { return @numerator.compare(other.numerator) }
  @numerator.mul(other.denominator).compare(other.numerator.mul(@denominator))
}

pub fn Fraction.reaches(self, chance: Percent) -> Bool {
  claim result == @is_at_least(chance)

  @rounded_down(hundredths_in_all).compare(nat(chance.hundredths)) >= 0
}

// Returns how many whole parts this holds, if one is divided into `parts`.
fn Fraction.rounded_down(self, parts: Size) -> Nat {
  claim result.value() * @denominator.value() <= @numerator.value() * parts
  claim (result.value() + 1) * @denominator.value() > @numerator.value() * parts

  divide(@numerator.mul(nat(parts)), @denominator)
}

// Rounds down, so that 100.00% means certain, and odds never seem to reach a chance that they miss.
pub fn Fraction.percent_text(self) -> Text {
  claim rounding.is_odds_text(result, @numerator.value(), @denominator.value())

  hundredths = @rounded_down(hundredths_in_all)
  if hundredths.is_zero() and not @numerator.is_zero() { return "<0.01%" }
  "{with_two_places(hundredths)}%"
}

// Rounds to the nearest hundredth, and a half goes up.
pub fn Fraction.decimal_text(self) -> Text {
  claim rounding.is_average_text(result, @numerator.value(), @denominator.value())

  with_two_places(@rounded_down(200).add(nat(1)).shr(1))
}

// Returns the fraction in lowest terms, as in "3/8", or a whole number by itself.
pub fn Fraction.exact_text(self) -> Text {
  common = @numerator.gcd(@denominator)
  numerator = divide(@numerator, common)
  if common == @denominator { "{numerator}" } else { "{numerator}/{divide(@denominator, common)}" }
}

fn with_two_places(hundredths: Nat) -> Text {
  claim rounding.reads_as(result, hundredths.value())

  digits = hundredths.decimal().pad_start(3, '0')
  proof zeros_add_nothing(3 - decimal(hundredths.value()).char_count(), decimal(hundredths.value()))
  "{digits[..digits.size - 2]}.{digits[digits.size - 2..]}"
}

proof fn zeros_add_nothing(zeros: Int, digits: [u8]) {
  claim value_of_digits(repeated_byte('0', zeros) + digits, 10) == value_of_digits(digits, 10)
}
