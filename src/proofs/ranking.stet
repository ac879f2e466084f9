// Why a ranking stays in order, and why no saving is missed.
part of ranking

// True if, whenever one is above another, the third is below the first or above the second.
spec fn are_in_line(a: Fraction, b: Fraction, c: Fraction) -> Bool {
  (not a.is_above(c) or a.is_above(b) or b.is_above(c))
    and (not b.is_above(a) or b.is_above(c) or c.is_above(a))
    and (not c.is_above(b) or c.is_above(a) or a.is_above(b))
}

proof fn fractions_are_in_line(a: Fraction, b: Fraction, c: Fraction) {
  claim are_in_line(a, b, c) and are_in_line(c, b, a)
}

proof fn candidates_are_in_line(high: Candidate, middle: Candidate, low: Candidate) {
  claim if high.outranks(low) { high.outranks(middle) or middle.outranks(low) }

  fractions_are_in_line(high.outlook.odds, middle.outlook.odds, low.outlook.odds)
  fractions_are_in_line(high.outlook.caught, middle.outlook.caught, low.outlook.caught)
}

// Those that outrank a newcomer come before all the others, so a binary search finds its place.
proof fn betters_come_first(ranked: [Candidate], newcomer: Candidate) {
  require is_ranked(ranked)
  claim ranked.is_partitioned(other => other.outranks(newcomer))

  prove every later in 0..ranked.size {
    every earlier in 0..later {
      if ranked[later].outranks(newcomer) { ranked[earlier].outranks(newcomer) }
    }
  } by {
    candidates_are_in_line(ranked[later], ranked[earlier], newcomer)
  }
}

proof fn fits_at(ranked: [Candidate], newcomer: Candidate, place: Int) {
  require is_ranked(ranked), 0 <= place <= ranked.size
  require place == 0 or ranked[place - 1].outranks(newcomer)
  require place == ranked.size or not ranked[place].outranks(newcomer)
  claim is_ranked(ranked[..place] + [newcomer] + ranked[place..])

  betters_come_first(ranked, newcomer)
  prove every at in 0..ranked.size { ranked[at].outranks(newcomer) == (at < place) }
  prove every at in 0..place { not newcomer.outranks(ranked[at]) }
}

proof fn rounding_keeps_order(low: Fraction, high: Fraction) {
  claim if not low.is_above(high) { low.as_rounded_average() <= high.as_rounded_average() }

  if not low.is_above(high) {
    // As many halves of a hundredth fit in `high` as in `low`.
    halves = low.numerator.value() * 200 / low.denominator.value()
    prove halves * high.denominator.value() * low.denominator.value()
      <= high.numerator.value() * 200 * low.denominator.value()
  }
}

// So if the cheapest of some candidates shows no saving, none of them does.
proof fn none_prints_lower(candidates: [Candidate], cheapest: Candidate) {
  claim every other in candidates {
    cheapest.cost.is_above(other.cost)
      or cheapest.cost.as_rounded_average() <= other.cost.as_rounded_average()
  } by {
    rounding_keeps_order(cheapest.cost, other.cost)
  }
}
