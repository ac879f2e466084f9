// A whole number as the user types it. It may have any number of digits, so that even one that's
// too large for an Int can be refused in the same words as any other over a limit.
import big { Integer }
import system

pub type Count { number: Integer }

pub Count is Shown {
  fn text(self) -> Text { @number.decimal() }
}

pub Count is FromText {
  misfit = "has to be an integer"

  fn read(text: Str) -> Count? {
    Count { number: try Integer.parse_decimal(text, system.no_limit) }
  }
}

pub fn count(number: Size) -> Count { Count { number: Integer.from_int(number) } }

pub spec fn Count.value(self) -> Int { @number.value() }

pub fn Count.is_negative(self) -> Bool { @number.negative }

pub fn Count.is_at_least(self, other: Count) -> Bool { @number.compare(other.number) >= 0 }

pub fn Count.plus(self, other: Count) -> Count { Count { number: @number.add(other.number) } }

pub fn Count.minus(self, other: Count) -> Count { Count { number: @number.sub(other.number) } }

pub fn Count.times(self, other: Count) -> Count { Count { number: @number.mul(other.number) } }

pub fn Count.fits_int(self) -> Bool {
  claim result == (Int.min_value() <= @value() <= Int.max_value())

  @number.to_int() is not none
}

// For a count that's already known to be within a limit.
pub fn Count.int(self) -> Int {
  proved require Int.min_value() <= @value() <= Int.max_value()
  claim result == @value()

  @number.to_int() else panic("the count is within a limit")
}

// The same, where that limit makes it a Size.
pub fn Count.size(self) -> Size {
  proved require 0 <= @value() <= Size.largest()
  claim result == @value()

  @int()
}

// Returns the count as an ordinary number, or none if it isn't from 0 to the limit.
pub fn Count.up_to(self, limit: Size) -> Size? {
  claim (result is not none) == (0 <= @value() <= limit)
  claim if result is some(size) { size == @value() }

  size = try Size.of(try @number.to_int())
  if size <= limit { size } else { none }
}
