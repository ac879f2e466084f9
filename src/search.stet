// Tries every pair of traps and places in two ranges, and chooses one.
//
// The user is shown each pair as a "plan". Here a pair is `Resources`, and with the figures that
// rank it, it's a `Candidate`. Only the chosen one is worked out into a whole `Plan`.
import ./cost { Prices }
import ./forecast { Effort }
import ./plan { Draft, Plan, Request }
import ./ranking { Candidate, is_ranked }
import ./traps { AtLeastOne, Resources }

// Includes both ends.
pub data Range { low: AtLeastOne, high: AtLeastOne } where low <= high

// The traps and places to choose among, and what they're charged.
pub data Choices { traps: Range, places: Range, prices: Prices }

pub data Search {
  ranked: List<Candidate>,  // The first is the chosen one.
  request: Request,         // With the chosen traps and places.
  plan: Plan,               // For that request.
}

// Each candidate has its own traps and places, and takes all the rest from the request.
pub fn Search.new(request: Request, choices: Choices) -> Search {
  // Every pair in the ranges is listed once, and no other is, with the figures it would have alone.
  claim every resources: Resources {
    result.ranked.count(candidate => candidate.resources == resources)
      == if choices.has(resources) { 1 } else { 0 }
  }

  claim every candidate in result.ranked { is_accurate(candidate, request, choices.prices) }
  claim is_ranked(result.ranked)

  // The plan that's reported is the first candidate's.
  claim result.ranked.size > 0
    and result.request == with_resources(request, result.ranked[0].resources)
    and result.plan.outlook == result.ranked[0].outlook

  // The neighbors never pay more than they have to, or miss a chance that they could have had.
  claim every other in result.ranked {
    if other.qualifies {
      result.ranked[0].qualifies and not result.ranked[0].cost.is_above(other.cost)
    }
  }

  // The leader's draft is kept, so that its evenings aren't worked out twice.
  var ranked = List<Candidate>(), leader: Draft? = none
  pairs = choices.pairs()
  for at, resources in pairs {
    invariant every listed: Resources {
      ranked.count(candidate => candidate.resources == listed) == pairs[..at].count_of(listed)
    }

    // Each candidate goes in with its own figures.
    invariant every candidate in ranked { is_accurate(candidate, request, choices.prices) }

    // The list is in order after each one, so it needs no sorting at the end.
    invariant is_ranked(ranked)
    invariant if leader is some(first) {
      ranked.size > 0
        and first.is_ready()
        and first.request == with_resources(request, ranked[0].resources)
        and first.latest == ranked[0].outlook
    }

    draft = Draft(with_resources(request, resources))
    if ranking.insert(edit ranked, candidate_of(draft, choices.prices)) == 0 { leader = draft }
  }

  chosen = leader else panic("a range is never empty")
  Search { ranked, request: chosen.request, plan: Plan(chosen) }
}

spec fn Choices.has(self, resources: Resources) -> Bool {
  @traps.low <= resources.traps <= @traps.high and @places.low <= resources.places <= @places.high
}

// True if the candidate has the evenings and the exact figures that it would have alone.
spec fn is_accurate(candidate: Candidate, request: Request, prices: Prices) -> Bool {
  alone = with_resources(request, candidate.resources)
  alone.plans_for(candidate.outlook.evenings)
    and candidate.outlook.is_exact(alone.effort)
    and candidate.qualifies == candidate.outlook.odds.is_at_least(request.chance)
    and prices.is_total(candidate.cost, candidate.resources, candidate.outlook)
}

fn Choices.pairs(self) -> List<Resources> {
  claim every resources: Resources {
    result.count_of(resources) == if @has(resources) { 1 } else { 0 }
  }

  var found = List<Resources>()
  for traps in @traps.low..=@traps.high {
    // Every pair with fewer traps has been listed.
    invariant @has_all_before(found, traps, @places.low)

    for places in @places.low..=@places.high {
      invariant @has_all_before(found, traps, places)

      found.push(Resources { traps, places })
    }
  }

  found
}

// True if `found` has each pair with fewer traps, or as many and fewer places, once, and no others.
spec fn Choices.has_all_before(self, found: [Resources], traps: Int, places: Int) -> Bool {
  every resources: Resources {
    is_earlier = resources.traps < traps or (resources.traps == traps and resources.places < places)
    found.count_of(resources) == if is_earlier and @has(resources) { 1 } else { 0 }
  }
}

fn with_resources(request: Request, resources: Resources) -> Request {
  Request { ..request, effort: Effort { ..request.effort, resources } }
}

fn candidate_of(draft: Draft, prices: Prices) -> Candidate {
  resources = draft.request.effort.resources
  Candidate {
    resources,
    outlook: draft.latest,
    qualifies: draft.latest.odds.reaches(draft.request.chance),
    cost: prices.total(resources, draft.latest),
  }
}
