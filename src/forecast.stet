// Follows a colony through successive evenings, keeping the odds of each state that it can be in.
import big { Nat }
import ./colony { Colony }
import ./evening { Evening, Habits, Outcome, is_possible }
import ./fraction { Fraction, nat }
import ./traps { Resources }

// An effort to neuter `goal` more cats. It ends with the evening on which the goal is reached.
pub data Effort { colony: Colony, habits: Habits, resources: Resources, goal: Int }

// What to expect from allowing a number of evenings. All but the odds are averages.
pub data Outlook {
  evenings: Int,
  odds: Fraction,    // Of having reached the goal.
  caught: Fraction,  // Unneutered cats.
  booked: Fraction,  // Veterinary places, on the evenings that are held.
  unused: Fraction,
}

pub type Forecast {
  pub readonly effort: Effort,
  pub readonly evenings: Int = 0,
  evening: Evening,
  weights: Map<Colony, Nat>,  // Only has the states that can happen.
  booked: Nat,                // The average number of places booked so far.
  denominator: Nat,           // Of `weights` and `booked`.
  known_outcomes: Map<Colony, List<Outcome>> = Map(),
}
  claim @evening.resources == @effort.resources
  claim every colony, _ in @weights { can_follow(colony, @effort, @evenings) }
  claim every colony, outcomes in @known_outcomes {
    every outcome in outcomes { is_possible(outcome.caught, colony, @effort.resources) }
  }

// No cat has appeared, vanished or changed its kind, and no more are newly neutered than had
// places.
spec fn can_follow(colony: Colony, effort: Effort, evenings: Int) -> Bool {
  start = effort.colony
  colony.bold.cats == start.bold.cats
    and colony.shy.cats == start.shy.cats
    and colony.bold.neutered >= start.bold.neutered
    and colony.shy.neutered >= start.shy.neutered
    and colony.bold.neutered + colony.shy.neutered
      <= start.bold.neutered + start.shy.neutered + evenings * effort.resources.places
}

fn Effort.caught(self, colony: Colony) -> Int { colony.neutered() - @colony.neutered() }

fn Effort.is_done(self, colony: Colony) -> Bool { @caught(colony) >= @goal }

pub fn Forecast.new(effort: Effort) -> Forecast {
  claim result.effort == effort and result.evenings == 0

  var weights = Map<Colony, Nat>()
  weights[effort.colony] = nat(1)
  Forecast {
    effort,
    evening: Evening(effort.colony, effort.habits, effort.resources),
    weights,
    booked: Nat.zero(),
    denominator: nat(1),
  }
}

pub fn Forecast.add_evening(edit self) {
  claim @effort == old @effort and @evenings == old @evenings + 1

  var next = Map<Colony, Nat>()
  for colony, weight in @weights {
    if @effort.is_done(colony) {
      add_weight(edit next, colony, weight.mul(@evening.denominator))
      continue
    }

    @booked = @booked.add(weight.mul(nat(@effort.resources.places)))
    if not @known_outcomes.has(colony) { @known_outcomes[colony] = @evening.outcomes(colony) }
    for outcome in @known_outcomes[colony] {
      add_weight(edit next, colony.after(outcome.caught), weight.mul(outcome.weight))
    }
  }

  @weights = next
  @booked = @booked.mul(@evening.denominator)
  @denominator = @denominator.mul(@evening.denominator)
  @evenings += 1
}

fn add_weight(edit weights: Map<Colony, Nat>, colony: Colony, weight: Nat) {
  edit total = weights.get_or_insert(colony, Nat.zero())
  total = total.add(weight)
}

pub fn Forecast.outlook(self) -> Outlook {
  claim result.evenings == @evenings

  var done = Nat.zero(), caught = Nat.zero()
  for colony, weight in @weights {
    if @effort.is_done(colony) { done = done.add(weight) }
    caught = caught.add(weight.mul(nat(@effort.caught(colony))))
  }

  unused = @booked.checked_sub(caught) else panic("more cats were caught than had places")
  Outlook {
    evenings: @evenings,
    odds: @fraction(done),
    caught: @fraction(caught),
    booked: @fraction(@booked),
    unused: @fraction(unused),
  }
}

fn Forecast.fraction(self, weight: Nat) -> Fraction {
  Fraction { numerator: weight, denominator: @denominator }
}
