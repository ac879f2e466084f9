import random
import ./samples { Evenings, Sample, colony_of, habits }

pub fn outlook_after(effort: Effort, evenings: Int) -> Outlook {
  var forecast = Forecast(effort)
  for _ in 0..evenings { forecast.add_evening() }
  forecast.outlook()
}

fn Outlook.figures(self) -> Text {
  [@odds, @caught, @booked, @unused].map(figure => figure.exact_text()).join(" ")
}

const one_of_each = Resources { traps: 1, places: 1 }

test "no places are booked once the last cat is caught" {
  colony = colony_of((0, 0), (1, 0))
  effort = Effort { colony, habits: habits((0, 0), (5000, 0)), resources: one_of_each, goal: 1 }
  expect outlook_after(effort, 0).figures() == "0 0 0 0"
  expect outlook_after(effort, 1).figures() == "1/2 1/2 1 1/2"
  expect outlook_after(effort, 3).figures() == "7/8 7/8 7/4 7/8"
}

test "a cat that was caught competes for the trap only if it's still willing" {
  colony = colony_of((2, 0), (0, 0))
  keen = Effort {
    colony,
    habits: habits((10_000, 10_000), (0, 0)),
    resources: one_of_each,
    goal: 2,
  }

  wary = Effort { ..keen, habits: habits((10_000, 0), (0, 0)) }
  expect outlook_after(keen, 2).odds.exact_text() == "1/2"
  expect outlook_after(wary, 2).odds.exact_text() == "1"
}

test "as needed, 3 places for 5 cats become 2 once three are caught, and 1 once four are" {
  effort = Effort {
    colony: colony_of((7, 1), (0, 0)),
    habits: habits((10_000, 0), (0, 0)),
    resources: Resources { traps: 1, places: 3 },
    goal: 5,
    books_as_needed: true,
  }

  // The one trap catches a cat on every evening.
  expect List.filled_by(7, evenings => outlook_after(effort, evenings).booked.exact_text())
    == ["0", "3", "6", "9", "11", "12", "12"]
  expect outlook_after(effort, 6).held.exact_text() == "5"
}

test "as needed, no cat is caught beyond the goal, since it would have no place" {
  in_full = Effort {
    colony: colony_of((2, 0), (1, 0)),
    habits: habits((5000, 0), (5000, 0)),
    resources: Resources { traps: 3, places: 3 },
    goal: 1,
  }

  expect outlook_after(in_full, 1).figures() == "7/8 3/2 3 3/2"
  expect outlook_after(Effort { ..in_full, books_as_needed: true }, 1).figures() == "7/8 7/8 1 1/8"
}

type CatsUpTo12 = Int where 0 <= it <= 12
type EveningsFrom1 = Int where 1 <= it <= 4

test "booking as needed keeps the odds and the evenings, and leaves no more places unused" (
  bold: CatsUpTo12,
  shy: CatsUpTo12,
  neutered: CatsUpTo12,
  chances: Habits,
  resources: Resources,
  goal: CatsUpTo12,
  evenings: EveningsFrom1,
) {
  colony = colony_of((bold + neutered, neutered), (shy, 0))
  effort = Effort { colony, habits: chances, resources, goal }
  in_full = outlook_after(effort, evenings)
  as_needed = outlook_after(Effort { ..effort, books_as_needed: true }, evenings)
  expect as_needed.odds.compare(in_full.odds) == 0 and as_needed.held.compare(in_full.held) == 0
  expect as_needed.unused.compare(in_full.unused) <= 0
}

test "a forecast is that of following each cat" (sample: Sample, evenings: EveningsFrom1) {
  totals = sample.model_totals(evenings)
  expected = [totals.done, totals.caught, totals.booked, totals.unused].map(
    numerator => Fraction { numerator, denominator: totals.denominator }.exact_text()
  )
  expect outlook_after(sample.effort(), evenings).figures() == expected.join(" ")
}

test "the evenings held are those that the model counts" (sample: Sample, evenings: Evenings) {
  totals = sample.model_totals(evenings)
  held = outlook_after(sample.effort(), evenings).held
  expect held.compare(Fraction { numerator: totals.held, denominator: totals.denominator }) == 0
}

// Acts out six evenings for a colony that's too large for the model, and returns the cats caught.
fn act_out(edit rng: random.Rng) -> Int {
  // Of 18 cats, the first 10 are bold. Six of those and two shy ones are neutered.
  var is_neutered = List.filled_by(18, cat => cat < 6 or cat >= 16)
  var order = List.filled_by(18, cat => cat), caught = 0
  for _ in 0..6 {
    if caught >= 6 { break }
    var traps = 4, places = 2
    rng.shuffle(edit order)
    for cat in order {
      (before, after) = if cat < 10 { (60, 85) } else { (25, 5) }
      chance = if is_neutered[cat] { after } else { before }
      if traps == 0 or places == 0 or rng.below(100) >= chance { continue }
      traps -= 1
      if not is_neutered[cat] {
        is_neutered[cat] = true
        places -= 1
        caught += 1
      }
    }
  }

  caught
}

test "a larger colony's odds agree with acting its evenings out" {
  effort = Effort {
    colony: colony_of((10, 6), (8, 2)),
    habits: habits((6000, 8500), (2500, 500)),
    resources: Resources { traps: 4, places: 2 },
    goal: 6,
  }

  var rng = random.new(1), successes = 0
  for _ in 0..20_000 {
    if act_out(edit rng) >= 6 { successes += 1 }
  }

  // 200 in 20,000 is about three standard deviations.
  odds = outlook_after(effort, 6).odds
  expect odds.compare(Fraction { numerator: nat(successes - 200), denominator: nat(20_000) }) > 0
  expect odds.compare(Fraction { numerator: nat(successes + 200), denominator: nat(20_000) }) < 0
}
