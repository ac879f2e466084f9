// Why working forward, an evening at a time, gives the figures that exact.stet defines.
part of forecast

type State = MapEntry<Colony, Nat>

// What these states add to a figure, if the effort goes on for `left` more evenings.
spec fn carried_on(figure: Figure, effort: Effort, states: [State], left: Int) -> Int {
  states.sum(state => state.value.value() * expected(figure, effort, state.key, left))
}

// What the places that are already booked add to it, over the same denominator.
spec fn so_far(figure: Figure, effort: Effort, booked: Int, left: Int) -> Int {
  if figure is :booked { booked * ways(effort).power(left) } else { 0 }
}

// Going on from these states, for any number of evenings, gives the figures of the whole effort.
spec fn leads_to_figures(effort: Effort, evenings: Int, states: [State], booked: Int) -> Bool {
  every figure: Figure {
    every left in 0..=Int.max_value() - evenings {
      carried_on(figure, effort, states, left) + so_far(figure, effort, booked, left)
        == expected(figure, effort, effort.colony, evenings + left)
    }
  }
}

// `next` is what an evening makes of `states`, and `booked` is the places that it books for them.
spec fn has_advanced(effort: Effort, states: [State], next: [State], booked: Int) -> Bool {
  every figure: Figure {
    every left in 0..Int.max_value() {
      carried_on(figure, effort, next, left) + so_far(figure, effort, booked, left + 1)
        == carried_on(figure, effort, states, left + 1)
    }
  }
}

// A state of this weight has been shared out among these branches.
spec fn has_spread(
  effort: Effort,
  before: [State],
  now: [State],
  weight: Int,
  added: [Branch],
) -> Bool {
  every figure: Figure {
    every left in 0..Int.max_value() {
      carried_on(figure, effort, now, left)
        == carried_on(figure, effort, before, left)
          + weight * added.sum(
            branch => branch.weight * expected(figure, effort, branch.later, left)
          )
    }
  }
}

// One state has gained this much weight.
spec fn has_gained(before: [State], now: [State], colony: Colony, weight: Int) -> Bool {
  every effort: Effort {
    every figure: Figure {
      every left in 0..Int.max_value() {
        carried_on(figure, effort, now, left)
          == carried_on(figure, effort, before, left)
            + weight * expected(figure, effort, colony, left)
      }
    }
  }
}

// A state that has reached the goal stays as it is.
proof fn stays(
  effort: Effort,
  states: [State],
  before: [State],
  booked: Int,
  state: State,
  now: [State],
) {
  require has_advanced(effort, states, before, booked), exact.has_reached_goal(effort, state.key)
  require has_gained(before, now, state.key, state.value.value() * ways(effort))
  claim has_advanced(effort, states + [state], now, booked)
}

proof fn spreads_further(
  effort: Effort,
  before: [State],
  partway: [State],
  now: [State],
  weight: Int,
  branches: [Branch],
  at: Int,
) {
  require 0 <= at < branches.size, has_spread(effort, before, partway, weight, branches[..at])
  require has_gained(partway, now, branches[at].later, weight * branches[at].weight)
  claim has_spread(effort, before, now, weight, branches[..at + 1])
}

// Any other state books its places, and goes down each of its branches.
proof fn moves_on(
  effort: Effort,
  states: [State],
  before: [State],
  booked: Int,
  state: State,
  now: [State],
) {
  require has_advanced(effort, states, before, booked),
    not exact.has_reached_goal(effort, state.key)
  require has_spread(effort, before, now, state.value.value(), exact.branches(effort, state.key))
  claim has_advanced(
    effort,
    states + [state],
    now,
    booked + state.value.value() * effort.resources.places,
  )
}

proof fn evening_is_over(
  effort: Effort,
  evenings: Int,
  states: [State],
  booked_before: Int,
  next: [State],
  booked: Int,
) {
  require evenings >= 0, leads_to_figures(effort, evenings, states, booked_before)
  require has_advanced(effort, states, next, booked - booked_before)
  claim leads_to_figures(effort, evenings + 1, next, booked * ways(effort))
}
