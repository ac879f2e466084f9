// Tries every number of traps and places in two ranges, and chooses one plan.
import ./cost { Prices }
import ./forecast { Effort }
import ./plan { Draft, Plan, Request }
import ./ranking { Candidate, is_ranked }
import ./traps { AtLeastOne, Resources }

// Includes both ends.
pub data Range { low: AtLeastOne, high: AtLeastOne } where low <= high

// The plans to choose among, and what they're charged.
pub data Choices { traps: Range, places: Range, prices: Prices }

pub data Search {
  ranked: List<Candidate>,  // The first is the chosen one.
  request: Request,         // With the chosen traps and places.
  plan: Plan,               // For that request.
}

// Each plan has its own traps and places, and takes all the rest from the request.
pub fn Search.new(request: Request, choices: Choices) -> Search {
  // Every plan in the ranges is listed once, and no other is, with the figures of that plan alone.
  claim every resources: Resources {
    result.ranked.count(candidate => candidate.resources == resources)
      == if choices.has(resources) { 1 } else { 0 }
  }

  claim every candidate in result.ranked { is_accurate(candidate, request, choices.prices) }
  claim is_ranked(result.ranked)

  // The plan that's reported is the first.
  claim result.ranked.size > 0
    and result.request == with_resources(request, result.ranked[0].resources)
    and result.plan.outlook == result.ranked[0].outlook

  // The neighbors never pay more than they have to, or miss a chance that they could have had.
  claim every other in result.ranked {
    if other.qualifies {
      result.ranked[0].qualifies and not result.ranked[0].cost.is_above(other.cost)
    }
  }

  // The leader's draft is kept, so that no plan is worked out twice.
  var ranked = List<Candidate>(), leader: Draft? = none
  for resources in choices.all() {
    draft = Draft(with_resources(request, resources))
    if ranking.insert(edit ranked, candidate_of(draft, choices.prices)) == 0 { leader = draft }
  }

  chosen = leader else panic("a range is never empty")
  Search { ranked, request: chosen.request, plan: Plan(chosen) }
}

spec fn Choices.has(self, resources: Resources) -> Bool {
  @traps.low <= resources.traps <= @traps.high and @places.low <= resources.places <= @places.high
}

// True if the candidate has the evenings and the exact figures of its own plan.
spec fn is_accurate(candidate: Candidate, request: Request, prices: Prices) -> Bool {
  alone = with_resources(request, candidate.resources)
  alone.plans_for(candidate.outlook.evenings)
    and candidate.outlook.is_exact(alone.effort)
    and candidate.qualifies == candidate.outlook.odds.is_at_least(request.chance)
    and prices.is_total(candidate.cost, candidate.resources, candidate.outlook)
}

fn Choices.all(self) -> List<Resources> {
  claim every resources: Resources {
    result.count_of(resources) == if @has(resources) { 1 } else { 0 }
  }

  var found = List<Resources>()
  for traps in @traps.low..=@traps.high {
    for places in @places.low..=@places.high { found.push(Resources { traps, places }) }
  }

  found
}

fn with_resources(request: Request, resources: Resources) -> Request {
  Request { ..request, effort: Effort { ..request.effort, resources } }
}

fn candidate_of(draft: Draft, prices: Prices) -> Candidate {
  resources = draft.request.effort.resources
  Candidate {
    resources,
    outlook: draft.latest,
    qualifies: draft.latest.odds.reaches(draft.request.chance),
    cost: prices.total(resources, draft.latest),
  }
}
