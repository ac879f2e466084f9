import ./fraction { nat }
import ./traps { AtLeastOne }

// The figures are in parts of 10^18, so those that differ by one would print alike.
fn candidate(
  qualifies: Bool,
  odds: Int,
  caught: Int,
  cost: Int,
  traps: AtLeastOne,
  places: AtLeastOne,
) -> Candidate {
  Candidate {
    resources: Resources { traps, places },
    outlook: Outlook {
      evenings: 1,
      odds: tiny(odds, traps),
      caught: tiny(caught, traps),
      held: tiny(0, traps),
      booked: tiny(0, traps),
      unused: tiny(0, traps),
    },
    qualifies,
    cost: tiny(cost, places),
  }
}

// The scale makes equal values have different parts.
fn tiny(parts: Int, scale: Int) -> Fraction {
  Fraction { numerator: nat(parts * scale), denominator: nat(10).pow(18).mul(nat(scale)) }
}

// Each beats the next by one rule, and loses or ties by the later ones.
fn best_first() -> List<Candidate> {
  [
    candidate(true, 5, 1, 5, 9, 9),
    candidate(true, 6, 2, 6, 1, 8),   // It costs more, and its odds and catch don't count.
    candidate(true, 7, 3, 6, 2, 1),   // More traps.
    candidate(true, 8, 4, 6, 2, 2),   // More places.
    candidate(false, 4, 5, 4, 8, 8),  // It falls short.
    candidate(false, 3, 7, 3, 7, 7),  // Lower odds.
    candidate(false, 3, 6, 1, 6, 6),  // Fewer cats.
    candidate(false, 3, 6, 2, 3, 5),  // It costs more.
    candidate(false, 3, 6, 2, 4, 1),  // More traps.
    candidate(false, 3, 6, 2, 4, 2),  // More places.
  ]
}

test "each rule decides only when those before it tie" {
  (first, second) = (each(0..10), each(0..10))
  expect best_first()[first].goes_before(best_first()[second]) == (first < second)
}

test "the ranking doesn't depend on the order that the plans come in" {
  (start, step) = (each(0..10), each(1, 3, 7, 9))
  var ranked = List<Candidate>()
  for turn in 0..10 {
    next = best_first()[(start + turn * step) % 10]
    place = insert(edit ranked, next)
    expect ranked[place] == next
  }

  expect ranked == best_first()
}
