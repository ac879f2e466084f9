// Chooses how many evenings to plan for, and tries the plan with another trap or evening.
import ./advice { Advice }
import ./exact { is_figure }
import ./forecast { Effort, Forecast, Outlook }
import ./fraction { Fraction }
import ./percent { Percent }
import ./traps { Resources }

pub data Request {
  effort: Effort,
  chance: Percent,     // The chance of reaching the goal that the neighbors want.
  max_evenings: Size,  // The most that may be suggested.
  evenings: Size?,     // The number that they have in mind, if any.
}

pub data Plan {
  outlooks: List<Outlook>,  // After no evenings, one evening and so on.
  suggested: Size?,
  evenings: Size,  // The number that was asked for, or else suggested, or else the limit.
  advice: Advice,
}

pub fn Plan.new(request: Request) -> Plan {
  claim every evenings, outlook in result.outlooks { outlook.evenings == evenings }
  claim every outlook in result.outlooks { outlook.is_exact(request.effort) }
  claim result.evenings == (request.evenings else result.suggested else request.max_evenings)
  claim result.evenings < result.outlooks.size

  // The suggestion is within the limit and reaches the chance, and no fewer evenings do.
  claim if result.suggested is some(suggested) {
    suggested <= request.max_evenings
      and suggested < result.outlooks.size
      and result.outlooks[suggested].odds.is_at_least(request.chance)
      and all_miss(result.outlooks, suggested, request.chance)
  }

  // There's no suggestion only if every number within the limit was tried, and fell short.
  claim if result.suggested is none {
    all_miss(result.outlooks, request.max_evenings + 1, request.chance)
  }

  // The verdict compares the plan with itself plus one trap, and with itself plus one evening.
  claim result.advice.is_fair(result.outlooks[result.evenings].odds)
  claim is_figure(result.advice.with_trap, :odds, one_more_trap(request.effort), result.evenings)
  claim is_figure(result.advice.with_evening, :odds, request.effort, result.evenings + 1)

  // No odds are above one, and allowing more evenings never makes them worse.
  claim every outlook in result.outlooks { outlook.odds.is_at_most_one() }
  claim result.advice.with_trap.is_at_most_one() and result.advice.with_evening.is_at_most_one()
  claim every later, outlook in result.outlooks {
    every earlier in 0..later { not result.outlooks[earlier].odds.is_above(outlook.odds) }
  }

  claim not result.outlooks[result.evenings].odds.is_above(result.advice.with_evening)

  var forecast = Forecast(request.effort)
  var outlooks: List<Outlook> = [forecast.outlook()]
  var suggested: Size? = none
  for evenings in 0..=request.max_evenings {
    follow(edit forecast, edit outlooks, evenings)
    if outlooks[evenings].odds.reaches(request.chance) {
      suggested = evenings
      break
    }
  }

  planned = request.evenings else suggested else request.max_evenings
  follow(edit forecast, edit outlooks, planned + 1)
  advice = Advice(
    planned: outlooks[planned].odds,
    with_trap: odds_with_another_trap(request.effort, planned),
    with_evening: outlooks[planned + 1].odds,
  )

  prove every later, outlook in outlooks {
    every earlier in 0..later { not outlooks[earlier].odds.is_above(outlook.odds) }
  } by {
    exact.later_odds_are_no_lower(
      request.effort,
      earlier,
      outlooks[earlier].odds,
      later,
      outlook.odds,
    )
  }

  Plan { outlooks, suggested, evenings: planned, advice }
}

fn odds_with_another_trap(effort: Effort, evenings: Size) -> Fraction {
  claim is_figure(result, :odds, one_more_trap(effort), evenings) and result.is_at_most_one()

  // The largest Int is more traps than there can be cats, so another would change nothing.
  resources = Resources { ..effort.resources, traps: effort.resources.traps.saturating_add(1) }
  var forecast = Forecast(Effort { ..effort, resources })
  for _ in 0..evenings { forecast.add_evening() }
  forecast.outlook().odds
}

spec fn one_more_trap(effort: Effort) -> Effort {
  traps = effort.resources.traps
  if traps == Int.max_value() { return effort }
  Effort { ..effort, resources: Resources { traps: traps + 1, places: effort.resources.places } }
}

spec fn all_miss(outlooks: [Outlook], count: Int, chance: Percent) -> Bool {
  count <= outlooks.size and every at in 0..count { not outlooks[at].odds.is_at_least(chance) }
}

spec fn is_history(outlooks: [Outlook], forecast: Forecast) -> Bool {
  outlooks.size == forecast.evenings + 1
    and every evenings, outlook in outlooks { outlook.evenings == evenings }
    and every outlook in outlooks {
      outlook.is_exact(forecast.effort) and outlook.odds.is_at_most_one()
    }
}

// Adds evenings to the forecast, and their outlooks to the list, until there are at least this
// many.
fn follow(edit forecast: Forecast, edit outlooks: List<Outlook>, evenings: Int) {
  proved require is_history(outlooks, forecast)
  claim is_history(outlooks, forecast) and evenings < outlooks.size
  claim forecast.effort == old forecast.effort
  claim outlooks[..(old outlooks).size] == old outlooks

  while forecast.evenings < evenings {
    forecast.add_evening()
    outlooks.push(forecast.outlook())
  }
}
