// Puts a search into words.
import unicode
import ./ranking { Candidate }
import ./report
import ./search { Search }

pub fn text(search: Search, is_exact: Bool) -> Text {
  wanted = "Plans with a chance of at least {search.request.chance}, cheapest first:"
  var sections = List<Text>()
  for (qualifies, heading) in [(true, wanted), (false, "Plans that fall short, closest first:")] {
    rows = search.ranked.filter(candidate => candidate.qualifies == qualifies).map(row)
    if not rows.is_empty() { sections.push("{heading}\n{plans_table(rows)}") }
  }

  chosen = search.ranked[0]
  as_needed = search.request.effort.books_as_needed
  sections.push(choice(chosen, as_needed) + almost_as_close_line(search.ranked, as_needed))
  sections.push(report.text(search.request, search.plan, is_exact))
  exact_cost = if is_exact { "  Expected cost: {chosen.cost.exact_text()}\n" } else { "" }
  sections.join("\n") + exact_cost
}

fn plans_table(rows: List<List<Text>>) -> Text {
  titles: List<List<Text>> = [
    ["Traps", "Places", "Evenings", "Odds of goal", "Cats caught", "Places unused", "Cost"],
  ]

  unicode.format_table(titles + rows, [:right; 7])
}

fn row(candidate: Candidate) -> List<Text> {
  [
    "{candidate.resources.traps}",
    "{candidate.resources.places}",
    "{candidate.outlook.evenings}",
    candidate.outlook.odds.percent_text(),
    candidate.outlook.caught.decimal_text(),
    candidate.outlook.unused.decimal_text(),
    candidate.cost.decimal_text(),
  ]
}

fn choice(chosen: Candidate, books_as_needed: Bool) -> Text {
  merit = if chosen.qualifies { "Cheapest" } else { "Closest" }
  """
    {merit} plan: {report.resources_text(chosen.resources, books_as_needed)}.
      Expected evenings held: {chosen.outlook.held.decimal_text()}
      Expected cost: {chosen.cost.decimal_text()}

    """
}

// Returns nothing if no candidate is almost as close for less.
fn almost_as_close_line(ranked: [Candidate], books_as_needed: Bool) -> Text {
  other = ranking.almost_as_close(ranked) else return ""
  resources = report.resources_text(other.resources, books_as_needed)
  "  Almost as close for less: {resources}, at {other.cost.decimal_text()}.\n"
}
