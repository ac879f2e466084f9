import ./fraction { Fraction }
import ./model
import ./samples { ExtraTrapsOrPlaces, Sample, colony_of, habits }
import ./tally_model

// Lists each catch as its bold cats, its shy cats and its odds.
fn catches(colony: Colony, chances: Habits, resources: Resources) -> Text {
  evening = Evening(colony, chances, resources)
  evening.outcomes(colony, resources.places)
    .map(outcome => {
      odds = Fraction { numerator: outcome.weight, denominator: evening.denominator }
      "{outcome.caught.bold}+{outcome.caught.shy}:{odds.exact_text()}"
    })
    .join(" ")
}

test "two neutered cats that always come compete with a shy one that comes half the time" {
  colony = colony_of((2, 2), (1, 0))
  chances = habits((0, 10_000), (5000, 0))
  expect catches(colony, chances, Resources { traps: 1, places: 1 }) == "0+0:5/6 0+1:1/6"
  expect catches(colony, chances, Resources { traps: 2, places: 1 }) == "0+0:2/3 0+1:1/3"
  expect catches(colony, chances, Resources { traps: 3, places: 1 }) == "0+0:1/2 0+1:1/2"
}

test "spare traps catch no more cats than there are places" {
  always_come = habits((10_000, 10_000), (10_000, 10_000))
  expect catches(colony_of((2, 0), (1, 0)), always_come, Resources { traps: 3, places: 1 })
    == "0+1:1/3 1+0:2/3"
}

test "an evening's odds are those of following each cat" (
  sample: Sample,
  unbooked: ExtraTrapsOrPlaces,
) {
  colony = sample.colony()
  var expected = Map<Catch, Nat>()
  for cats, weight in model.one_evening(sample.cats(), sample.traps, sample.places) {
    if weight.is_zero() { continue }
    bold = cats.count(cat => cat.is_bold and cat.is_neutered) - colony.bold.neutered
    shy = cats.count(cat => not cat.is_bold and cat.is_neutered) - colony.shy.neutered
    edit total = expected.get_or_insert(Catch { bold, shy }, Nat.zero())
    total = total.add(weight)
  }

  most = Resources { traps: sample.traps, places: sample.places + unbooked }
  evening = Evening(colony, sample.habits, most)
  outcomes = evening.outcomes(colony, sample.places)
  expect outcomes.size == expected.size
  for outcome in outcomes {
    expect expected.get(outcome.caught)?.mul(evening.denominator)
      == outcome.weight.mul(model.all_ways(sample.members.size))
  }
}

// Compares the odds for `colony` with the model's, when the effort began with `start`. It tries
// each number of places that can be booked.
fn expect_tallied_odds(start: Colony, colony: Colony, chances: Habits, resources: Resources) {
  evening = Evening(start, chances, resources)
  for places in 1..=resources.places {
    expected = tally_model.one_evening(colony, chances, resources.traps, places)
    outcomes = evening.outcomes(colony, places)
    expect outcomes.size == expected.size
    for outcome in outcomes {
      expect expected.get(outcome.caught)?.mul(evening.denominator)
        == outcome.weight.mul(model.all_ways(colony.total()))
    }
  }
}

type CatsUpTo3 = Int where 0 <= it <= 3
type TrapsOrPlacesUpTo12 = Int where 1 <= it <= 12
data Kind { unneutered: CatsUpTo3, newly_neutered: Bool, neutered: CatsUpTo3 }

fn Kind.at_start(self) -> (Size, Size) {
  (@unneutered + @neutered + if @newly_neutered { 1 } else { 0 }, @neutered)
}

fn Kind.now(self) -> (Size, Size) { (@at_start().0, @at_start().0 - @unneutered) }

test "the odds for up to 14 cats are those of keeping a tally" (
  bold: Kind,
  shy: Kind,
  chances: Habits,
  traps: TrapsOrPlacesUpTo12,
  places: TrapsOrPlacesUpTo12,
) {
  expect_tallied_odds(
    colony_of(bold.at_start(), shy.at_start()),
    colony_of(bold.now(), shy.now()),
    chances,
    Resources { traps, places },
  )
}

test "the odds for 20 cats are those of keeping a tally" {
  (traps, places) = each((6, 4), (8, 8), (7, 9), (15, 6), (19, 10))
  expect_tallied_odds(
    colony_of((12, 5), (8, 1)),
    colony_of((12, 7), (8, 2)),
    habits((6001, 8500), (2500, 333)),
    Resources { traps, places },
  )
}

test "both ways of closing the traps give the same odds" (
  bold: Kind,
  shy: Kind,
  chances: Habits,
  traps: TrapsOrPlacesUpTo12,
  most_places: TrapsOrPlacesUpTo12,
) {
  (start, now) = (colony_of(bold.at_start(), shy.at_start()), colony_of(bold.now(), shy.now()))
  roomy = Evening(start, chances, Resources { traps, places: most_places })
  for places in 1..most_places {
    fully_booked = Evening(start, chances, Resources { traps, places })
    expect roomy.outcomes(now, places) == fully_booked.outcomes(now, places)
  }
}
