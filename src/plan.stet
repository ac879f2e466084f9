// Chooses how many evenings to plan for, and tries the plan with another trap or evening.
import ./advice { Advice }
import ./forecast { Effort, Forecast, Outlook }
import ./fraction { Fraction }
import ./percent { Percent }
import ./traps { Resources }

pub data Request {
  effort: Effort,
  chance: Percent,     // The chance of reaching the goal that the neighbors want.
  max_evenings: Size,  // The most that may be suggested.
  evenings: Size?,     // The number that they have in mind, if any.
}

pub data Plan {
  outlooks: List<Outlook>,  // After no evenings, one evening and so on.
  suggested: Size?,
  evenings: Size,  // The number that was asked for, or else suggested, or else the limit.
  advice: Advice,
}

pub fn Plan.new(request: Request) -> Plan {
  claim every evenings, outlook in result.outlooks { outlook.evenings == evenings }
  claim result.evenings == (request.evenings else result.suggested else request.max_evenings)
  claim result.evenings < result.outlooks.size

  // The suggestion is within the limit and reaches the chance, and no fewer evenings do.
  claim if result.suggested is some(suggested) {
    suggested <= request.max_evenings
      and suggested < result.outlooks.size
      and result.outlooks[suggested].odds.is_at_least(request.chance)
      and all_miss(result.outlooks, suggested, request.chance)
  }

  // There's no suggestion only if every number within the limit was tried, and fell short.
  claim if result.suggested is none {
    all_miss(result.outlooks, request.max_evenings + 1, request.chance)
  }

  var forecast = Forecast(request.effort)
  var outlooks: List<Outlook> = [forecast.outlook()]
  var suggested: Size? = none
  for evenings in 0..=request.max_evenings {
    follow(edit forecast, edit outlooks, evenings)
    if outlooks[evenings].odds.reaches(request.chance) {
      suggested = evenings
      break
    }
  }

  planned = request.evenings else suggested else request.max_evenings
  follow(edit forecast, edit outlooks, planned + 1)
  advice = Advice(
    planned: outlooks[planned].odds,
    with_trap: odds_with_another_trap(request.effort, planned),
    with_evening: outlooks[planned + 1].odds,
  )

  Plan { outlooks, suggested, evenings: planned, advice }
}

fn odds_with_another_trap(effort: Effort, evenings: Size) -> Fraction {
  // More traps than cats change nothing, and leaving those out keeps the sum from overflowing.
  useful_traps = min(effort.resources.traps, effort.colony.total())
  resources = Resources { ..effort.resources, traps: useful_traps + 1 }
  var forecast = Forecast(Effort { ..effort, resources })
  for _ in 0..evenings { forecast.add_evening() }
  forecast.outlook().odds
}

spec fn all_miss(outlooks: [Outlook], count: Int, chance: Percent) -> Bool {
  count <= outlooks.size and every at in 0..count { not outlooks[at].odds.is_at_least(chance) }
}

spec fn is_history(outlooks: [Outlook], forecast: Forecast) -> Bool {
  outlooks.size == forecast.evenings + 1
    and every evenings, outlook in outlooks { outlook.evenings == evenings }
}

// Adds evenings to the forecast, and their outlooks to the list, until there are at least this
// many.
fn follow(edit forecast: Forecast, edit outlooks: List<Outlook>, evenings: Int) {
  proved require is_history(outlooks, forecast)
  claim is_history(outlooks, forecast) and evenings < outlooks.size
  claim outlooks[..(old outlooks).size] == old outlooks

  while forecast.evenings < evenings {
    forecast.add_evening()
    outlooks.push(forecast.outlook())
  }
}
