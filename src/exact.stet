// Defines an effort's odds and averages for the claims, given the odds of one evening's catches.
//
// A forecast works forward, and merges the ways of reaching each state. These definitions go down
// every branch instead, which would be far too slow to run.
part proofs/exact

import ./colony { Colony }
import ./evening { Evening, Outcome }
import ./forecast { Effort }
import ./fraction { Fraction }
import ./traps { AtLeastOne }

pub type Figure = odds | caught | held | booked

// True if `value` is that figure, for an effort that's allowed this many evenings.
pub spec fn is_figure(value: Fraction, figure: Figure, effort: Effort, evenings: Int) -> Bool {
  value.numerator.value() == expected(figure, effort, effort.colony, evenings)
    and value.denominator.value() == ways(effort).power(evenings)
}

// The numerator of a figure, over `ways(effort).power(evenings)`, when the colony is in this state
// and that many evenings are left. It leaves out the evenings and places that came before.
pub spec fn expected(figure: Figure, effort: Effort, colony: Colony, evenings: Int) -> Int {
  decreases evenings
  claim if figure is :odds { result >= 0 }

  if evenings <= 0 { return at_end(figure, effort, colony) }
  if has_reached_goal(effort, colony) {
    return ways(effort) * expected(figure, effort, colony, evenings - 1)
  }

  added_by_evening(figure, effort, colony) * ways(effort).power(evenings)
    + branches(effort, colony).sum(branch => {
      branch.weight * expected(figure, effort, branch.later, evenings - 1)
    })
}

pub spec fn at_end(figure: Figure, effort: Effort, colony: Colony) -> Int {
  match figure {
    :odds => if has_reached_goal(effort, colony) { 1 } else { 0 }
    :caught => newly_neutered(effort, colony)
    :held | :booked => 0
  }
}

pub spec fn added_by_evening(figure: Figure, effort: Effort, colony: Colony) -> Int {
  match figure {
    :odds | :caught => 0
    :held => 1
    :booked => places_booked(effort, colony)
  }
}

// For an evening that starts with the colony in this state.
pub spec fn places_booked(effort: Effort, colony: Colony) -> Int {
  if has_reached_goal(effort, colony) { return 0 }
  still_needed = effort.goal - newly_neutered(effort, colony)
  if effort.books_as_needed and still_needed < effort.resources.places {
    still_needed
  } else {
    effort.resources.places
  }
}

pub spec fn newly_neutered(effort: Effort, colony: Colony) -> Int {
  start = effort.colony
  (colony.bold.neutered - start.bold.neutered) + (colony.shy.neutered - start.shy.neutered)
}

pub spec fn has_reached_goal(effort: Effort, colony: Colony) -> Bool {
  newly_neutered(effort, colony) >= effort.goal
}

// One way that an evening can go. Its odds are `weight` over `ways(effort)`.
pub spec data Branch { weight: Int, later: Colony }

pub spec fn ways(effort: Effort) -> Int {
  opaque

  claim result >= 0

  if evening_of(effort) is some(evening) { evening.denominator.value() } else { 0 }
}

pub spec fn branches(effort: Effort, colony: Colony) -> [Branch] {
  opaque

  claim every branch in result { branch.weight >= 0 }
  claim result.sum(branch => branch.weight) <= ways(effort)
  claim every branch in result {
    0
      <= newly_neutered(effort, branch.later) - newly_neutered(effort, colony)
      <= places_booked(effort, colony)
  }

  if has_reached_goal(effort, colony) { return [] }
  evening = evening_of(effort) else return []
  outcomes = outcomes_of(evening, colony, places_booked(effort, colony)) else return []
  outcomes.map(outcome => branch_of(colony, outcome))
}

pub spec fn branch_of(colony: Colony, outcome: Outcome) -> Branch {
  later = if colony.can_give(outcome.caught) { colony.after(outcome.caught) } else { colony }
  Branch { weight: outcome.weight.value(), later }
}

// A definition can only call code that may panic through an optional, which is none if it does.
pub fn evening_of(effort: Effort) -> Evening? {
  Evening(effort.colony, effort.habits, effort.resources)
}

pub fn outcomes_of(evening: Evening, colony: Colony, places: AtLeastOne) -> List<Outcome>? {
  evening.outcomes(colony, places)
}
