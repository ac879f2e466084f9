// Why working forward, an evening at a time, gives the figures that exact.stet defines.
part of forecast

type Weights = Map<Colony, Nat>
type State = MapEntry<Colony, Nat>

// What these states add to a figure, if the effort goes on for `left` more evenings.
spec fn carried_on(figure: Figure, effort: Effort, states: [State], left: Int) -> Int {
  states.sum(state => state.value.value() * expected(figure, effort, state.key, left))
}

// What the places that are already booked add to it, over the same denominator.
spec fn so_far(figure: Figure, effort: Effort, booked: Int, left: Int) -> Int {
  if figure is :booked { booked * ways(effort).power(left) } else { 0 }
}

// Going on from these weights, for any number of evenings, gives the figures of the whole effort.
spec fn leads_to_figures(effort: Effort, evenings: Int, weights: Weights, booked: Int) -> Bool {
  opaque
  every figure: Figure {
    every left in 0..=Int.max_value() - evenings {
      carried_on(figure, effort, weights.entry_list(), left) + so_far(figure, effort, booked, left)
        == expected(figure, effort, effort.colony, evenings + left)
    }
  }
}

// `next` is what an evening makes of the `seen` states, for which it books `places`.
spec fn has_advanced(effort: Effort, seen: [State], next: Weights, places: Int) -> Bool {
  opaque
  every figure: Figure {
    every left in 0..Int.max_value() {
      carried_on(figure, effort, next.entry_list(), left) + so_far(figure, effort, places, left + 1)
        == carried_on(figure, effort, seen, left + 1)
    }
  }
}

// One state's weight has been shared out among these branches.
spec fn has_spread(
  effort: Effort,
  weight: Nat,
  branches: [Branch],
  before: Weights,
  now: Weights,
) -> Bool {
  opaque
  every figure: Figure {
    every left in 0..Int.max_value() {
      carried_on(figure, effort, now.entry_list(), left)
        == carried_on(figure, effort, before.entry_list(), left)
          + weight.value() * branches.sum(
            branch => branch.weight * expected(figure, effort, branch.later, left)
          )
    }
  }
}

// One state has gained this much weight.
spec fn has_gained(colony: Colony, weight: Int, before: Weights, now: Weights) -> Bool {
  opaque
  every effort: Effort {
    every figure: Figure {
      every left in 0..Int.max_value() {
        carried_on(figure, effort, now.entry_list(), left)
          == carried_on(figure, effort, before.entry_list(), left)
            + weight * expected(figure, effort, colony, left)
      }
    }
  }
}

// A state that has reached the goal stays as it is.
proof fn stays(
  effort: Effort,
  seen: [State],
  places: Int,
  state: State,
  before: Weights,
  now: Weights,
) {
  require has_advanced(effort, seen, before, places), exact.has_reached_goal(effort, state.key)
  require has_gained(state.key, state.value.value() * ways(effort), before, now)
  claim has_advanced(effort, seen + [state], now, places)
}

// Any other state books its places, and goes down each of its branches.
proof fn moves_on(
  effort: Effort,
  seen: [State],
  places: Int,
  state: State,
  before: Weights,
  now: Weights,
) {
  require has_advanced(effort, seen, before, places), not exact.has_reached_goal(effort, state.key)
  require has_spread(effort, state.value, exact.branches(effort, state.key), before, now)
  claim has_advanced(
    effort,
    seen + [state],
    now,
    places + state.value.value() * effort.resources.places,
  )
}

proof fn spreads_further(
  effort: Effort,
  weight: Nat,
  branches: [Branch],
  at: Int,
  before: Weights,
  partway: Weights,
  now: Weights,
) {
  require 0 <= at < branches.size, has_spread(effort, weight, branches[..at], before, partway)
  require has_gained(branches[at].later, weight.value() * branches[at].weight, partway, now)
  claim has_spread(effort, weight, branches[..at + 1], before, now)
}

proof fn evening_is_over(
  effort: Effort,
  evenings: Int,
  weights: Weights,
  booked: Int,
  next: Weights,
  places: Int,
) {
  require evenings >= 0, leads_to_figures(effort, evenings, weights, booked)
  require has_advanced(effort, weights.entry_list(), next, places)
  claim leads_to_figures(effort, evenings + 1, next, (booked + places) * ways(effort))
}

// With no evenings left, the figures can be read off the weights.
proof fn ends_here(effort: Effort, evenings: Int, weights: Weights, booked: Int) {
  require 0 <= evenings <= Int.max_value(), leads_to_figures(effort, evenings, weights, booked)
  claim carried_on(:odds, effort, weights.entry_list(), 0)
    == expected(:odds, effort, effort.colony, evenings)
  claim carried_on(:caught, effort, weights.entry_list(), 0)
    == expected(:caught, effort, effort.colony, evenings)
  claim booked == expected(:booked, effort, effort.colony, evenings) by {
    prove carried_on(:booked, effort, weights.entry_list(), 0) == 0
  }
}
