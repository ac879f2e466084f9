// A number of traps or places as the user types it, or a range of them such as 4-10. Its ends may
// have any number of digits, so that a range is refused for its width however wide it is.
import ./count { Count, count }
import ./search { Range }

// Both ends of a single number are the same. 3-3 is still a range, and starts a search.
pub data Span { low: Count, high: Count, is_range: Bool }

pub Span is Shown {
  fn text(self) -> Text {
    if @is_range { "{@low}-{@high}" } else { "{@low}" }
  }
}

pub Span is FromText {
  misfit = "has to be an integer, or a range such as 4-10"

  fn read(text: Str) -> Span? {
    if Count.read(text) is some(only) { return Span { low: only, high: only, is_range: false } }

    // The first dash may be a minus sign.
    (low, high) = text.cut_last('-')
    Span { low: try Count.read(low), high: try Count.read(try high), is_range: true }
  }
}

pub fn Span.starts_below_one(self) -> Bool { not @low.is_at_least(count(1)) }

pub fn Span.runs_backward(self) -> Bool { not @high.is_at_least(@low) }

// Returns how many numbers it includes.
pub fn Span.width(self) -> Count {
  claim result.value() == @high.value() - @low.value() + 1

  @high.minus(@low).plus(count(1))
}

pub fn Span.is_too_high(self) -> Bool {
  claim if @high.value() >= 1 { result == (@high.value() > Int.max_value()) }

  not @high.fits_int()
}

// For a span that's already known to be valid and within the limits.
pub fn Span.range(self) -> Range {
  proved require 1 <= @low.value() <= @high.value() <= Int.max_value()
  claim result.low == @low.value() and result.high == @high.value()

  Range { low: @low.int(), high: @high.int() }
}
