// Why working forward, an evening at a time, gives the figures that exact.stet defines.
part of forecast

type Weights = Map<Colony, Nat>
type State = MapEntry<Colony, Nat>

// The figures that are added up as the evenings go by, since the states don't show them.
spec data Tally { held: Int, booked: Int }

spec fn tally_of(effort: Effort, held: Nat, spared: Nat) -> Tally {
  Tally { held: held.value(), booked: held.value() * effort.resources.places - spared.value() }
}

spec fn Tally.plus(self, other: Tally) -> Tally {
  Tally { held: @held + other.held, booked: @booked + other.booked }
}

// The tally once this state has held an evening too.
spec fn Tally.with_evening(self, effort: Effort, state: State) -> Tally {
  weight = state.value.value()
  Tally { held: @held + weight, booked: @booked + weight * places_booked(effort, state.key) }
}

// What these states add to a figure, if the effort goes on for `left` more evenings.
spec fn carried_on(figure: Figure, effort: Effort, states: [State], left: Int) -> Int {
  states.sum(state => state.value.value() * expected(figure, effort, state.key, left))
}

// What the evenings that were already held add to it, over the same denominator.
spec fn so_far(figure: Figure, effort: Effort, tally: Tally, left: Int) -> Int {
  match figure {
    :odds | :caught => 0
    :held => tally.held * ways(effort).power(left)
    :booked => tally.booked * ways(effort).power(left)
  }
}

// Going on from these weights, for any number of evenings, gives the figures of the whole effort.
spec fn leads_to_figures(effort: Effort, evenings: Int, weights: Weights, tally: Tally) -> Bool {
  opaque
  every figure: Figure {
    every left in 0..=Int.max_value() - evenings {
      carried_on(figure, effort, weights.entry_list(), left) + so_far(figure, effort, tally, left)
        == expected(figure, effort, effort.colony, evenings + left)
    }
  }
}

// `next` is what an evening makes of the `seen` states, and `added` is what they hold and book.
spec fn has_advanced(effort: Effort, seen: [State], next: Weights, added: Tally) -> Bool {
  opaque
  every figure: Figure {
    every left in 0..Int.max_value() {
      carried_on(figure, effort, next.entry_list(), left) + so_far(figure, effort, added, left + 1)
        == carried_on(figure, effort, seen, left + 1)
    }
  }
}

// One state's weight has been shared out among these branches.
spec fn has_spread(
  effort: Effort,
  weight: Nat,
  branches: [Branch],
  before: Weights,
  now: Weights,
) -> Bool {
  opaque
  every figure: Figure {
    every left in 0..Int.max_value() {
      carried_on(figure, effort, now.entry_list(), left)
        == carried_on(figure, effort, before.entry_list(), left)
          + weight.value() * branches.sum(
            branch => branch.weight * expected(figure, effort, branch.later, left)
          )
    }
  }
}

// One state has gained this much weight.
spec fn has_gained(colony: Colony, weight: Int, before: Weights, now: Weights) -> Bool {
  opaque
  every effort: Effort {
    every figure: Figure {
      every left in 0..Int.max_value() {
        carried_on(figure, effort, now.entry_list(), left)
          == carried_on(figure, effort, before.entry_list(), left)
            + weight * expected(figure, effort, colony, left)
      }
    }
  }
}

// A state that has reached the goal stays as it is.
proof fn stays(
  effort: Effort,
  seen: [State],
  added: Tally,
  state: State,
  before: Weights,
  now: Weights,
) {
  require has_advanced(effort, seen, before, added), exact.has_reached_goal(effort, state.key)
  require has_gained(state.key, state.value.value() * ways(effort), before, now)
  claim has_advanced(effort, seen + [state], now, added)
}

// Any other state holds an evening, and goes down each of its branches.
proof fn moves_on(
  effort: Effort,
  seen: [State],
  added: Tally,
  state: State,
  before: Weights,
  now: Weights,
) {
  require has_advanced(effort, seen, before, added), not exact.has_reached_goal(effort, state.key)
  require has_spread(effort, state.value, exact.branches(effort, state.key), before, now)
  claim has_advanced(effort, seen + [state], now, added.with_evening(effort, state))
}

proof fn spreads_further(
  effort: Effort,
  weight: Nat,
  branches: [Branch],
  at: Int,
  before: Weights,
  partway: Weights,
  now: Weights,
) {
  require 0 <= at < branches.size, has_spread(effort, weight, branches[..at], before, partway)
  require has_gained(branches[at].later, weight.value() * branches[at].weight, partway, now)
  claim has_spread(effort, weight, branches[..at + 1], before, now)
}

proof fn evening_is_over(
  effort: Effort,
  evenings: Int,
  weights: Weights,
  tally: Tally,
  next: Weights,
  added: Tally,
) {
  require evenings >= 0, leads_to_figures(effort, evenings, weights, tally)
  require has_advanced(effort, weights.entry_list(), next, added)
  claim leads_to_figures(effort, evenings + 1, next, Tally {
    held: (tally.held + added.held) * ways(effort),
    booked: (tally.booked + added.booked) * ways(effort),
  })
}

// With no evenings left, the figures can be read off the weights.
proof fn ends_here(effort: Effort, evenings: Int, weights: Weights, tally: Tally) {
  require 0 <= evenings <= Int.max_value(), leads_to_figures(effort, evenings, weights, tally)
  claim carried_on(:odds, effort, weights.entry_list(), 0)
    == expected(:odds, effort, effort.colony, evenings)
  claim carried_on(:caught, effort, weights.entry_list(), 0)
    == expected(:caught, effort, effort.colony, evenings)
  claim tally.held == expected(:held, effort, effort.colony, evenings) by {
    prove carried_on(:held, effort, weights.entry_list(), 0) == 0
  }

  claim tally.booked == expected(:booked, effort, effort.colony, evenings) by {
    prove carried_on(:booked, effort, weights.entry_list(), 0) == 0
  }
}
