// Follows a colony through successive evenings, keeping the odds of each state that it can be in.
part proofs/forecast

import big { Nat }
import ./colony { Colony }
import ./evening { Evening, Habits, Outcome, is_possible }
import ./exact { Branch, Figure, expected, places_booked, ways }
import ./fraction { Fraction }
import ./nats { nat }
import ./traps { AtLeastOne, Resources }

// An effort to neuter `goal` more cats. It ends with the evening on which the goal is reached.
pub data Effort {
  colony: Colony,
  habits: Habits,
  resources: Resources,
  goal: Int,
  books_as_needed: Bool = false,  // If so, no evening books more places than the goal still needs.
}

// What to expect from allowing a number of evenings. All but the odds are averages.
pub data Outlook {
  evenings: Int,
  odds: Fraction,    // Of having reached the goal.
  caught: Fraction,  // Unneutered cats.
  held: Fraction,    // Evenings, since none is held once the goal is reached.
  booked: Fraction,  // Veterinary places, on the evenings that are held.
  unused: Fraction,
}

// True if all of the outlook's figures are those that exact.stet defines for this effort.
pub spec fn Outlook.is_exact(self, effort: Effort) -> Bool {
  exact.is_figure(@odds, :odds, effort, @evenings)
    and exact.is_figure(@caught, :caught, effort, @evenings)
    and exact.is_figure(@held, :held, effort, @evenings)
    and exact.is_figure(@booked, :booked, effort, @evenings)
    and @unused.denominator == @booked.denominator
    and @unused.numerator.value() == @booked.numerator.value() - @caught.numerator.value()
}

// The places booked are worked out from `held` and `spared`, since a total of their own would be
// one more long number to multiply on every evening.
pub type Forecast {
  pub readonly effort: Effort,
  pub readonly evenings: Int = 0,
  evening: Evening,
  weights: Map<Colony, Nat>,  // Only has the states that can happen.
  held: Nat,                  // The average number of evenings held so far.
  spared: Nat,                // The average number of places not booked on those evenings.
  denominator: Nat,           // Of `weights`, `held` and `spared`.
  known_outcomes: Map<Colony, List<Outcome>> = Map(),
}
  claim @evening.resources == @effort.resources
  claim every colony, _ in @weights { can_follow(colony, @effort, @evenings) }

  // If places are booked as needed, a cat beyond the goal would have none, so none is ever caught.
  claim every colony, _ in @weights {
    if @effort.books_as_needed {
      exact.newly_neutered(@effort, colony) <= max(@effort.goal, 0)
    }
  }

  claim every colony, outcomes in @known_outcomes {
    every outcome in outcomes {
      is_possible(outcome.caught, colony, @effort.resources.traps, places_booked(@effort, colony))
    }
  }

  // What's kept from one evening to the next belongs to this effort, and is never stale.
  claim exact.evening_of(@effort) == some(@evening)
  claim every colony, outcomes in @known_outcomes {
    not exact.has_reached_goal(@effort, colony)
      and exact.outcomes_of(@evening, colony, places_booked(@effort, colony)) == some(outcomes)
  }

  claim @evenings >= 0 and @denominator.value() == ways(@effort).power(@evenings)
  claim leads_to_figures(@effort, @evenings, @weights, tally_of(@effort, @held, @spared))

// No cat has appeared, vanished or changed its kind, and no more are newly neutered than had
// places.
spec fn can_follow(colony: Colony, effort: Effort, evenings: Int) -> Bool {
  start = effort.colony
  colony.bold.cats == start.bold.cats
    and colony.shy.cats == start.shy.cats
    and colony.bold.neutered >= start.bold.neutered
    and colony.shy.neutered >= start.shy.neutered
    and colony.bold.neutered + colony.shy.neutered
      <= start.bold.neutered + start.shy.neutered + evenings * effort.resources.places
}

fn Effort.caught(self, colony: Colony) -> Int { colony.neutered() - @colony.neutered() }

fn Effort.is_done(self, colony: Colony) -> Bool { @caught(colony) >= @goal }

fn Effort.places_to_book(self, colony: Colony) -> AtLeastOne {
  proved require not exact.has_reached_goal(self, colony)
  claim result == places_booked(self, colony)

  // No evening books more than the neighbors allowed, or, as needed, any place beyond the goal.
  claim result <= @resources.places
  claim if @books_as_needed { exact.newly_neutered(self, colony) + result <= @goal }

  // Booking fewer never turns away a cat that the goal needs.
  claim if result < @resources.places { exact.newly_neutered(self, colony) + result >= @goal }

  if @books_as_needed { min(@resources.places, @goal - @caught(colony)) } else { @resources.places }
}

pub fn Forecast.new(effort: Effort) -> Forecast {
  claim result.effort == effort and result.evenings == 0

  var weights = Map<Colony, Nat>()
  weights[effort.colony] = nat(1)
  Forecast {
    effort,
    evening: Evening(effort.colony, effort.habits, effort.resources),
    weights,
    held: Nat.zero(),
    spared: Nat.zero(),
    denominator: nat(1),
  }
}

pub fn Forecast.add_evening(edit self) {
  claim @effort == old @effort and @evenings == old @evenings + 1

  var next = Map<Colony, Nat>()
  spec var seen = List<State>()
  spec earlier = tally_of(@effort, @held, @spared)
  spec var added = Tally { held: 0, booked: 0 }
  for colony, weight in @weights {
    invariant seen + _rest.entry_list() == @weights.entry_list()
    invariant tally_of(@effort, @held, @spared) == earlier.plus(added)
    invariant has_advanced(@effort, seen, next, added)

    spec before = next
    spec state = MapEntry { key: colony, value: weight }
    if @effort.is_done(colony) {
      add_weight(edit next, colony, weight.mul(@evening.denominator))
      proof stays(@effort, seen, added, state, before, next)
    } else {
      places = @effort.places_to_book(colony)
      @held = @held.add(weight)
      @spared = @spared.add(weight.mul(nat(@effort.resources.places - places)))
      if not @known_outcomes.has(colony) {
        @known_outcomes[colony] = @evening.outcomes(colony, places)
      }

      spec branches = exact.branches(@effort, colony)
      prove branches == @known_outcomes[colony].map(outcome => exact.branch_of(colony, outcome))
      for at, outcome in @known_outcomes[colony] {
        invariant has_spread(@effort, weight, branches[..at], before, next)

        spec partway = next
        add_weight(edit next, colony.after(outcome.caught), weight.mul(outcome.weight))
        proof spreads_further(@effort, weight, branches, at, before, partway, next)
      }

      proof moves_on(@effort, seen, added, state, before, next)
      spec added = added.with_evening(@effort, state)
    }

    spec seen += [state]
  }

  proof evening_is_over(@effort, @evenings, @weights, earlier, next, added)
  @weights = next
  @held = @held.mul(@evening.denominator)
  @spared = @spared.mul(@evening.denominator)
  @denominator = @denominator.mul(@evening.denominator)
  @evenings += 1
}

fn add_weight(edit weights: Map<Colony, Nat>, colony: Colony, weight: Nat) {
  claim has_gained(colony, weight.value(), old weights, weights)

  edit total = weights.get_or_insert(colony, Nat.zero())
  total = total.add(weight)
}

pub fn Forecast.outlook(self) -> Outlook {
  claim result.evenings == @evenings and result.is_exact(@effort)

  // The odds are at most one, and no more cats are expected than places.
  claim result.odds.is_at_most_one() by {
    exact.odds_are_at_most_one(@effort, @effort.colony, @evenings)
  }

  claim not result.caught.is_above(result.booked)

  var done = Nat.zero(), caught = Nat.zero()
  proof ends_here(@effort, @evenings, @weights, tally_of(@effort, @held, @spared))
  for colony, weight in @weights {
    invariant done.value() + carried_on(:odds, @effort, _rest.entry_list(), 0)
      == expected(:odds, @effort, @effort.colony, @evenings)
    invariant caught.value() + carried_on(:caught, @effort, _rest.entry_list(), 0)
      == expected(:caught, @effort, @effort.colony, @evenings)

    if @effort.is_done(colony) { done = done.add(weight) }
    caught = caught.add(weight.mul(nat(@effort.caught(colony))))
  }

  in_full = @held.mul(nat(@effort.resources.places))

  // So the panics below can't happen.
  prove caught.value() + @spared.value() <= in_full.value() by {
    exact.catch_has_places(@effort, @effort.colony, @evenings)
  }

  booked = in_full.checked_sub(@spared) else panic("more places were spared than were allowed")
  unused = booked.checked_sub(caught) else panic("more cats were caught than had places")
  Outlook {
    evenings: @evenings,
    odds: @fraction(done),
    caught: @fraction(caught),
    held: @fraction(@held),
    booked: @fraction(booked),
    unused: @fraction(unused),
  }
}

fn Forecast.fraction(self, weight: Nat) -> Fraction {
  Fraction { numerator: weight, denominator: @denominator }
}
