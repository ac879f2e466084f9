// Chooses how many evenings to plan for, and tries the plan with another trap or evening.
import ./comparison { Comparison }
import ./exact { expected, is_figure, ways }
import ./forecast { Effort, Forecast, Outlook }
import ./percent { Percent }
import ./row { Row }
import ./traps { Resources }

pub data Request {
  effort: Effort,
  chance: Percent,     // The chance of reaching the goal that the neighbors want.
  max_evenings: Size,  // The most that may be suggested.
  evenings: Size?,     // The number that they have in mind, if any.
}

// The whole answer to one request, which a report puts into words.
pub data Plan {
  rows: List<Row>,  // After no evenings, one evening and so on.
  suggested: Size?,
  outlook: Outlook,  // For the evenings that were asked for, or else suggested, or else the limit.
  by_odds: Comparison,  // Of another trap and another evening, by the odds of the goal.
  by_cats: Comparison?,  // The same by the cats caught, if neither gives the goal any chance.
}

pub fn Plan.new(take draft: Draft) -> Plan {
  proved require draft.is_ready()
  spec request = (old draft).request
  claim result.outlook == (old draft).latest
  claim is_table(result.rows, request.effort)
  claim result.rows.size > max(result.outlook.evenings, result.suggested else request.max_evenings)
  claim is_fewest(result.suggested, request, request.max_evenings)
  claim result.outlook.evenings
    == (request.evenings else result.suggested else request.max_evenings)
  claim result.outlook.is_exact(request.effort)

  // The verdict compares the plan with itself plus one trap, and with itself plus one evening.
  claim result.by_odds.is_fair(result.outlook.odds)
  claim is_figure(
    result.by_odds.with_trap,
    :odds,
    one_more_trap(request.effort),
    result.outlook.evenings,
  )
  claim is_figure(result.by_odds.with_evening, :odds, request.effort, result.outlook.evenings + 1)

  // The catches of the same three plans are compared just when both additions' odds are zero.
  claim (result.by_cats is not none)
    == (result.by_odds.with_trap.numerator.value() == 0
      and result.by_odds.with_evening.numerator.value() == 0)
  claim if result.by_cats is some(by_cats) {
    by_cats.is_fair(result.outlook.caught)
      and is_figure(
        by_cats.with_trap,
        :caught,
        one_more_trap(request.effort),
        result.outlook.evenings,
      )
      and is_figure(by_cats.with_evening, :caught, request.effort, result.outlook.evenings + 1)
  }

  // Turning to the catches never hides a chance of the goal, or an addition that raises it.
  claim if result.by_cats is not none {
    result.outlook.odds.numerator.value() == 0 and result.by_odds.verdict is :neither
  }

  // No odds are above one, and another evening never makes them worse.
  claim result.outlook.odds.is_at_most_one()
  claim result.by_odds.with_trap.is_at_most_one() and result.by_odds.with_evening.is_at_most_one()
  claim not result.outlook.odds.is_above(result.by_odds.with_evening)

  effort = draft.request.effort
  outlook = draft.latest
  draft.add_evening()
  proof exact.later_odds_are_no_lower(
    effort, outlook.evenings, outlook.odds, draft.latest.evenings, draft.latest.odds,
  )
  with_evening = draft.latest
  with_trap = outlook_with_another_trap(effort, outlook.evenings)
  by_odds = Comparison(outlook.odds, with_trap.odds, with_evening.odds)
  by_cats: Comparison? = if with_trap.odds.is_zero() and with_evening.odds.is_zero() {
    Comparison(outlook.caught, with_trap.caught, with_evening.caught)
  } else {
    none
  }

  // The neighbors may have asked about fewer evenings than it takes.
  while draft.suggested is none and draft.latest.evenings < draft.request.max_evenings {
    draft.add_evening()
  }

  Plan { rows: draft.rows, suggested: draft.suggested, outlook, by_odds, by_cats }
}

fn outlook_with_another_trap(effort: Effort, evenings: Size) -> Outlook {
  claim result.evenings == evenings and result.is_exact(one_more_trap(effort))
  claim result.odds.is_at_most_one()

  // The largest Int is more traps than there can be cats, so another would change nothing.
  resources = Resources { ..effort.resources, traps: effort.resources.traps.saturating_add(1) }
  var forecast = Forecast(Effort { ..effort, resources })
  for _ in 0..evenings { forecast.add_evening() }
  forecast.outlook()
}

spec fn one_more_trap(effort: Effort) -> Effort {
  traps = effort.resources.traps
  if traps == Int.max_value() { return effort }
  Effort { ..effort, resources: Resources { traps: traps + 1, places: effort.resources.places } }
}

spec fn is_table(rows: [Row], effort: Effort) -> Bool {
  every evenings, row in rows { row.evenings == evenings and row.is_for(effort) }
}

// A suggestion is within the limit and reaches the chance, and no fewer evenings do. There's none
// only if every number within the limit falls short.
spec fn is_fewest(suggested: Size?, request: Request, limit: Int) -> Bool {
  if suggested is some(evenings) {
    evenings <= limit
      and is_enough(evenings, request)
      and every fewer in 0..evenings { not is_enough(fewer, request) }
  } else {
    every evenings in 0..=limit { not is_enough(evenings, request) }
  }
}

// True if these are the evenings that were asked for, or else the suggestion, or else the limit.
pub spec fn Request.plans_for(self, evenings: Int) -> Bool {
  if @evenings is some(asked) { return evenings == asked }
  0 <= evenings <= @max_evenings
    and (evenings == @max_evenings or is_enough(evenings, self))
    and every fewer in 0..evenings { not is_enough(fewer, self) }
}

spec fn is_enough(evenings: Int, request: Request) -> Bool {
  expected(:odds, request.effort, request.effort.colony, evenings) * 10_000
    >= request.chance.hundredths * ways(request.effort).power(evenings)
}

// A plan that's being worked out. It goes through the evenings in turn, looking for the first that
// reaches the chance.
pub type Draft {
  pub readonly request: Request,
  forecast: Forecast,
  pub readonly latest: Outlook,
  rows: List<Row>,
  suggested: Size?,
}
  claim @forecast.effort == @request.effort and @latest.evenings == @forecast.evenings
  claim @latest.is_exact(@request.effort) and @latest.odds.is_at_most_one()
  claim is_table(@rows, @request.effort) and @rows.size == @latest.evenings + 1
  claim is_fewest(@suggested, @request, min(@latest.evenings, @request.max_evenings))

// Goes as far as the plan's own evenings, which is enough to make a search's candidate of it.
pub fn Draft.new(request: Request) -> Draft {
  claim result.request == request and result.is_ready()
  claim request.plans_for(result.latest.evenings)

  forecast = Forecast(request.effort)
  latest = forecast.outlook()
  var draft = Draft {
    request,
    forecast,
    latest,
    rows: [Row(latest)],
    suggested: if latest.odds.reaches(request.chance) { 0 } else { none },
  }

  while draft.latest.evenings < draft.planned() {
    invariant draft.request == request and draft.latest.evenings <= draft.planned()

    draft.add_evening()
  }

  draft
}

pub spec fn Draft.is_ready(self) -> Bool { @latest.evenings == @planned() }

// The evenings to plan for, going by what's been found so far.
fn Draft.planned(self) -> Size { @request.evenings else @suggested else @request.max_evenings }

fn Draft.add_evening(edit self) {
  claim @request == old @request and @latest.evenings == old @latest.evenings + 1

  @forecast.add_evening()
  @latest = @forecast.outlook()
  @rows.push(Row(@latest))
  if @suggested is none
      and @latest.evenings <= @request.max_evenings
      and @latest.odds.reaches(@request.chance) {
    @suggested = @latest.evenings
  }
}
