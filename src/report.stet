// Puts a plan into words.
import unicode
import ./colony { Group }
import ./comparison { Comparison, Verdict }
import ./evening { Readiness }
import ./forecast { Effort, Outlook }
import ./plan { Plan, Request }
import ./row { Row }
import ./traps { Resources }

pub fn text(request: Request, plan: Plan, is_exact: Bool) -> Text {
  var sections: List<Text> = [colony_table(request.effort), aims(request.effort)]

  last_row = max(plan.outlook.evenings, plan.suggested else request.max_evenings)
  if last_row > 0 { sections.push(evenings_table(plan.rows[1..last_row + 1])) }

  sections.push(suggestion(request, plan))
  sections.push(expectations(plan.outlook))
  if plan.by_cats is some(by_cats) {
    sections.push(odds_comparison(out_of_reach, plan.by_odds))
    sections.push(catch_comparison(plan.outlook, by_cats))
  } else {
    sections.push(odds_comparison(odds_heading(plan.by_odds.verdict), plan.by_odds))
  }

  if is_exact { sections.push(exact_figures(plan) + exact_catches(plan)) }
  sections.join("\n")
}

// Repeats what was entered, so that a slip such as 0.5 for 50% gets noticed.
fn colony_table(effort: Effort) -> Text {
  unicode.format_table(
    [
      ["Kind", "Cats", "Neutered", "Enters a trap", "After a capture"],
      group_row("Bold", effort.colony.bold, effort.habits.bold),
      group_row("Shy", effort.colony.shy, effort.habits.shy),
    ],
    [:left, :right, :right, :right, :right],
  )
}

fn group_row(kind: Str, group: Group, readiness: Readiness) -> List<Text> {
  [kind, "{group.cats}", "{group.neutered}", "{readiness.before}", "{readiness.after}"]
}

fn aims(effort: Effort) -> Text {
  resources = resources_text(effort.resources, effort.books_as_needed)
  remaining = effort.colony.unneutered().with_noun("unneutered cat")
  "Each evening: {resources}.\nGoal: catch {effort.goal} of {remaining}.\n"
}

pub fn resources_text(resources: Resources, books_as_needed: Bool) -> Text {
  traps = resources.traps.with_noun("trap")
  places = resources.places.with_noun("veterinary place")
  if books_as_needed { "{traps} and up to {places}" } else { "{traps} and {places}" }
}

fn evenings_table(rows: [Row]) -> Text {
  var cells: List<List<Text>> = [
    ["Evenings", "Odds of goal", "Cats caught", "Places booked", "Places unused"],
  ]

  for row in rows {
    cells.push(["{row.evenings}", row.odds, row.caught, row.booked, row.unused])
  }

  unicode.format_table(cells, [:right, :right, :right, :right, :right])
}

fn suggestion(request: Request, plan: Plan) -> Text {
  wanted = "a chance of at least {request.chance}"
  if plan.suggested is some(evenings) {
    "Suggested: {evenings.with_noun("evening")}, the fewest with {wanted}.\n"
  } else {
    "No suggestion: no number of evenings up to {request.max_evenings} has {wanted}.\n"
  }
}

fn expectations(outlook: Outlook) -> Text {
  """
    With {outlook.evenings.with_noun("evening")}:
      Odds of reaching the goal: {outlook.odds.percent_text()}
      Expected unused appointments: {outlook.unused.decimal_text()}

    """
}

fn odds_comparison(heading: Str, by_odds: Comparison) -> Text {
  with_trap = by_odds.with_trap.percent_text()
  with_evening = by_odds.with_evening.percent_text()
  """
    {heading}
      Odds with one more trap: {with_trap}
      Odds with one more evening: {with_evening}
    {hidden_lead(by_odds.verdict, with_trap, with_evening)}
    """
}

table odds_heading(verdict: Verdict) -> Str {
  :trap    => "Another trap helps more than another evening:"
  :evening => "Another evening helps more than another trap:"
  :equal   => "Another trap and another evening help equally:"
  :neither => "Neither another trap nor another evening helps:"
}

const out_of_reach = "Neither another trap nor another evening brings the goal within reach:"

fn catch_comparison(planned: Outlook, by_cats: Comparison) -> Text {
  with_trap = by_cats.with_trap.decimal_text()
  with_evening = by_cats.with_evening.decimal_text()
  """
    {catch_heading(by_cats.verdict)}
      Cats caught as planned: {planned.caught.decimal_text()}
      Cats caught with one more trap: {with_trap}
      Cats caught with one more evening: {with_evening}
    {hidden_lead(by_cats.verdict, with_trap, with_evening)}
    """
}

table catch_heading(verdict: Verdict) -> Str {
  :trap    => "Another trap catches more cats than another evening:"
  :evening => "Another evening catches more cats than another trap:"
  :equal   => "Another trap and another evening add equally to the catch:"
  :neither => "Neither another trap nor another evening catches more cats:"
}

// Returns a line for a winner whose figure prints like the loser's, and otherwise nothing.
fn hidden_lead(verdict: Verdict, with_trap: Str, with_evening: Str) -> Str {
  has_winner = verdict is :trap | :evening
  if has_winner and with_trap == with_evening {
    "  The difference is too small to show.\n"
  } else {
    ""
  }
}

fn exact_figures(plan: Plan) -> Text {
  """
    As exact fractions:
      Odds of reaching the goal: {plan.outlook.odds.exact_text()}
      Expected unused appointments: {plan.outlook.unused.exact_text()}
      Odds with one more trap: {plan.by_odds.with_trap.exact_text()}
      Odds with one more evening: {plan.by_odds.with_evening.exact_text()}

    """
}

fn exact_catches(plan: Plan) -> Text {
  by_cats = plan.by_cats else return ""
  "  Cats caught as planned: {plan.outlook.caught.exact_text()}\n"
    + "  Cats caught with one more trap: {by_cats.with_trap.exact_text()}\n"
    + "  Cats caught with one more evening: {by_cats.with_evening.exact_text()}\n"
}
