import ./nats { nat }
import ./traps { AtLeastOne }

// The figures are in parts of 10^18, so those that differ by one would print alike.
fn candidate(
  qualifies: Bool,
  odds: Int,
  caught: Int,
  cost: Int,
  traps: AtLeastOne,
  places: AtLeastOne,
) -> Candidate {
  Candidate {
    resources: Resources { traps, places },
    outlook: Outlook {
      evenings: 1,
      odds: tiny(odds, traps),
      caught: tiny(caught, traps),
      held: tiny(0, traps),
      booked: tiny(0, traps),
      unused: tiny(0, traps),
    },
    qualifies,
    cost: tiny(cost, places),
  }
}

// The scale makes equal values have different parts.
fn tiny(parts: Int, scale: Int) -> Fraction {
  Fraction { numerator: nat(parts * scale), denominator: nat(10).pow(18).mul(nat(scale)) }
}

// Each beats the next by one rule, and loses or ties by the later ones. Among those that qualify,
// the odds and the catch don't count.
fn best_first() -> List<Candidate> {
  [
    candidate(qualifies: true, odds: 5, caught: 1, cost: 5, traps: 9, places: 9),
    candidate(qualifies: true, odds: 6, caught: 2, cost: 6, traps: 1, places: 8),   // Costs more.
    candidate(qualifies: true, odds: 7, caught: 3, cost: 6, traps: 2, places: 1),   // More traps.
    candidate(qualifies: true, odds: 8, caught: 4, cost: 6, traps: 2, places: 2),   // More places.
    candidate(qualifies: false, odds: 4, caught: 5, cost: 4, traps: 8, places: 8),  // Falls short.
    candidate(qualifies: false, odds: 3, caught: 7, cost: 3, traps: 7, places: 7),  // Lower odds.
    candidate(qualifies: false, odds: 3, caught: 6, cost: 1, traps: 6, places: 6),  // Fewer cats.
    candidate(qualifies: false, odds: 3, caught: 6, cost: 2, traps: 3, places: 5),  // Costs more.
    candidate(qualifies: false, odds: 3, caught: 6, cost: 2, traps: 4, places: 1),  // More traps.
    candidate(qualifies: false, odds: 3, caught: 6, cost: 2, traps: 4, places: 2),  // More places.
  ]
}

test "each rule decides only when those before it tie" {
  (first, second) = (each(0..10), each(0..10))
  expect best_first()[first].goes_before(best_first()[second]) == (first < second)
}

test "the ranking doesn't depend on the order that the candidates come in" {
  (start, step) = (each(0..10), each(1, 3, 7, 9))
  var ranked = List<Candidate>()
  for turn in 0..10 {
    next = best_first()[(start + turn * step) % 10]
    place = insert(edit ranked, next)
    expect ranked[place] == next
  }

  expect ranked == best_first()
}

// A candidate that falls short, with figures in millionths.
fn short(traps: AtLeastOne, odds: Int, caught: Int, cost: Int) -> Candidate {
  scale = 1_000_000_000_000
  Candidate {
    ..candidate(qualifies: false, odds * scale, caught * scale, cost * scale, traps: 1, places: 1),
    resources: Resources { traps, places: 1 },
  }
}

// Takes each row's odds, cats caught and cost, in the table's order. Returns the row that's almost
// as close, counting from 1.
fn almost_as_close_among(figures: List<(Int, Int, Int)>) -> Int? {
  ranked = List.filled_by(figures.size, at => {
    (odds, caught, cost) = figures[at]
    short(traps: at + 1, odds, caught, cost)
  })

  almost_as_close(ranked)?.resources.traps
}

test almost_as_close_among {
  [(199, 0, 90_000)]                                     => none

  // The odds are rounded down, and <0.01% isn't 0.00%.
  [(199, 0, 90_000), (100, 0, 50_000), (99, 0, 0)]       => 2
  [(99, 0, 90_000), (1, 0, 50_000), (0, 0, 0)]           => 2

  // The cats are rounded to the nearest, and one that prints more isn't alike either.
  [(0, 14_999, 90_000), (0, 5000, 50_000), (0, 4999, 0)] => 2
  [(9, 5000, 90_000), (8, 15_000, 0), (7, 5000, 50_000)] => 3

  // The cost has to print lower, however small or large the exact saving is.
  [(9, 0, 15_000), (8, 0, 14_999)]                       => 2
  [(9, 0, 14_999), (8, 0, 5000)]                         => none
  [(9, 0, 5000), (8, 0, 90_000)]                         => none

  // The lowest exact cost wins, and of those that tie, the first.
  [(9, 0, 90_000), (8, 0, 2), (7, 0, 1), (6, 0, 1)]      => 3
}

test "a candidate that qualifies has none that's almost as close" {
  first = Candidate { ..short(traps: 2, odds: 9, caught: 0, cost: 90_000), qualifies: true }
  expect almost_as_close([first, short(traps: 1, odds: 8, caught: 0, cost: 0)]) is none
}
