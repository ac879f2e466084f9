// What follows from the definitions of the odds and averages.
part of exact

pub proof fn odds_are_at_most_one(effort: Effort, colony: Colony, evenings: Int) {
  decreases evenings
  claim expected(:odds, effort, colony, evenings) <= ways(effort).power(evenings)

  if evenings > 0 {
    left = evenings - 1
    odds_are_at_most_one(effort, colony, left)
    prove every branch in branches(effort, colony) {
      expected(:odds, effort, branch.later, left) <= ways(effort).power(left)
    } by {
      odds_are_at_most_one(effort, branch.later, left)
    }

    compare_sums(
      branches(effort, colony),
      1,
      later => expected(:odds, effort, later, left),
      _ => 0,
      ways(effort).power(left),
    )
  }
}

pub proof fn odds_never_fall(effort: Effort, colony: Colony, evenings: Int) {
  require evenings >= 0
  decreases evenings
  claim expected(:odds, effort, colony, evenings + 1)
    >= ways(effort) * expected(:odds, effort, colony, evenings)

  if evenings > 0 and not has_reached_goal(effort, colony) {
    left = evenings - 1
    prove every branch in branches(effort, colony) {
      ways(effort) * expected(:odds, effort, branch.later, left)
        <= expected(:odds, effort, branch.later, evenings)
    } by {
      odds_never_fall(effort, branch.later, left)
    }

    compare_sums(
      branches(effort, colony),
      ways(effort),
      later => expected(:odds, effort, later, left),
      later => expected(:odds, effort, later, evenings),
      0,
    )
  }
}

pub proof fn later_odds_are_no_lower(
  effort: Effort,
  earlier: Int,
  earlier_odds: Fraction,
  later: Int,
  later_odds: Fraction,
) {
  require 0 <= earlier <= later
  require is_figure(earlier_odds, :odds, effort, earlier),
    is_figure(later_odds, :odds, effort, later)
  claim not earlier_odds.is_above(later_odds)

  odds_keep_rising(effort, earlier, later)
}

proof fn odds_keep_rising(effort: Effort, earlier: Int, later: Int) {
  require 0 <= earlier <= later
  decreases later
  claim expected(:odds, effort, effort.colony, earlier) * ways(effort).power(later)
    <= expected(:odds, effort, effort.colony, later) * ways(effort).power(earlier)

  if earlier < later {
    odds_keep_rising(effort, earlier, later - 1)
    odds_never_fall(effort, effort.colony, later - 1)
    prove ways(effort).power(earlier) >= 0
  }
}

// The cats that are still to be caught have places among those that are still to be booked.
pub proof fn catch_has_places(effort: Effort, colony: Colony, evenings: Int) {
  require newly_neutered(effort, colony) >= 0
  decreases evenings
  claim expected(:caught, effort, colony, evenings)
    <= expected(:booked, effort, colony, evenings)
      + newly_neutered(effort, colony) * ways(effort).power(evenings)

  if evenings > 0 {
    left = evenings - 1
    catch_has_places(effort, colony, left)
    most =
      (newly_neutered(effort, colony) + places_booked(effort, colony)) * ways(effort).power(left)
    prove every branch in branches(effort, colony) {
      expected(:caught, effort, branch.later, left)
        <= expected(:booked, effort, branch.later, left) + most
    } by {
      catch_has_places(effort, branch.later, left)
    }

    compare_sums(
      branches(effort, colony),
      1,
      later => expected(:caught, effort, later, left),
      later => expected(:booked, effort, later, left),
      most,
    )

    // Stating this apart keeps the proof quick.
    prove most * branches(effort, colony).sum(branch => branch.weight) <= most * ways(effort)
  }
}

// A bound that holds after each branch holds for their weighted sum.
proof fn compare_sums(
  choices: [Branch],
  scale: Int,
  low: fn(Colony) -> Int,
  high: fn(Colony) -> Int,
  margin: Int,
) {
  require every branch in choices {
    branch.weight >= 0 and scale * low(branch.later) <= high(branch.later) + margin
  }

  claim scale * choices.sum(branch => branch.weight * low(branch.later))
    <= choices.sum(branch => branch.weight * high(branch.later))
      + margin * choices.sum(branch => branch.weight)

  if choices.size > 0 {
    compare_sums(choices[..choices.size - 1], scale, low, high, margin)
  }
}
