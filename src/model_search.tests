// What a search should print, worked out from the cat-by-cat model. It shares no logic with the
// program, and doesn't line up the columns.
import big { Nat }
import ./cost { Cents }
import ./model { Totals }
import ./model_report { Question, average, exact, odds, times, two_places, typed }
import ./samples { Sample, TrapsOrPlaces }

// The ranges run between the question's own traps and places and these.
pub data SearchQuestion {
  question: Question,
  other_traps: TrapsOrPlaces,
  other_places: TrapsOrPlaces,
  trap_cost: Cents?,
  evening_cost: Cents?,
  unused_cost: Cents?,
}

// A plan as it goes when it's run alone. Its cost is in hundredths, over the totals' denominator.
data Run { question: Question, evenings: Int, totals: Totals, qualifies: Bool, cost: Nat }

pub fn SearchQuestion.arguments(self) -> Text {
  (traps, places) = (@traps(), @places())

  // The last value of an option is the one that's used.
  var text = @question.arguments()
  text += " --traps {traps.0}-{traps.1} --places {places.0}-{places.1}"
  if @trap_cost is some(cents) { text += " --trap-cost {two_places(cents)}" }
  if @evening_cost is some(cents) { text += " --evening-cost {two_places(cents)}" }
  if @unused_cost is some(cents) { text += " --unused-cost {two_places(cents)}" }
  text
}

pub fn SearchQuestion.report(self) -> List<Text> {
  var runs = List<Run>()
  for traps in @traps().0..=@traps().1 {
    for places in @places().0..=@places().1 { runs.push(@run(traps, places)) }
  }

  // These sorts are stable, so the last one matters most, and ties stay in the order above.
  runs.sort_with((a, b) => is_more(b, a, run => run.cost))
  good = runs.filter(run => run.qualifies)
  var short = runs.filter(run => not run.qualifies)
  short.sort_with((a, b) => is_more(a, b, run => run.totals.caught))
  short.sort_with((a, b) => is_more(a, b, run => run.totals.done))

  wanted = "Plans with a chance of at least {typed(@question.chance)}, cheapest first:"
  var lines =
    table_lines(wanted, good) + table_lines("Plans that fall short, closest first:", short)
  chosen = (good + short)[0]
  lines.extend([
    "{if good.is_empty() { "Closest" } else { "Cheapest" }} plan: {chosen.name()}.",
    "Expected evenings held: {average(chosen.totals.held, chosen.totals)}",
    "Expected cost: {chosen.cost_text()}",
  ])

  if good.is_empty() { lines.extend(almost_as_close_lines(short)) }
  lines.push("")
  lines.extend(chosen.question.report())
  if @question.is_exact {
    lines.push("Expected cost: {exact(chosen.cost, in_hundredths(chosen.totals))}")
  }

  lines
}

fn SearchQuestion.traps(self) -> (TrapsOrPlaces, TrapsOrPlaces) {
  in_order(@question.sample.traps, @other_traps)
}

fn SearchQuestion.places(self) -> (TrapsOrPlaces, TrapsOrPlaces) {
  in_order(@question.sample.places, @other_places)
}

fn in_order(a: TrapsOrPlaces, b: TrapsOrPlaces) -> (TrapsOrPlaces, TrapsOrPlaces) {
  (min(a, b), max(a, b))
}

fn SearchQuestion.run(self, traps: TrapsOrPlaces, places: TrapsOrPlaces) -> Run {
  question = Question { ..@question, sample: Sample { ..@question.sample, traps, places } }
  history = question.sample.model_history(max(question.max_evenings, question.evenings else 0))
  evenings = question.evenings
    else history[..question.max_evenings + 1].find_where(totals => question.is_enough(totals))
    else question.max_evenings

  totals = history[evenings]
  cost = times(totals.denominator, traps * (@trap_cost else 0))
    .add(times(totals.held, @evening_cost else 0))
    .add(times(totals.unused, @unused_cost else 0))
  Run { question, evenings, totals, qualifies: question.is_enough(totals), cost }
}

fn Run.name(self) -> Text {
  "{@question.sample.traps.with_noun("trap")} and {@question.places_text()}"
}

fn Run.cost_text(self) -> Text { average(@cost, in_hundredths(@totals)) }

fn Run.closeness_text(self) -> Text { "{odds(@totals)} {average(@totals.caught, @totals)}" }

// The runs are in the table's order, so the first is the closest.
fn almost_as_close_lines(short: [Run]) -> List<Text> {
  var alike = short.filter(run => run.closeness_text() == short[0].closeness_text())
  alike.sort_with((a, b) => is_more(b, a, run => run.cost))
  if alike[0].cost_text() == short[0].cost_text() { return [] }
  ["Almost as close for less: {alike[0].name()}, at {alike[0].cost_text()}."]
}

fn is_more(a: Run, b: Run, figure: fn(Run) -> Nat) -> Bool {
  figure(a).mul(b.totals.denominator).compare(figure(b).mul(a.totals.denominator)) > 0
}

fn table_lines(heading: Str, runs: [Run]) -> List<Text> {
  if runs.is_empty() { return [] }

  var lines: List<Text> = [
    heading,
    "Traps Places Evenings Odds of goal Cats caught Places unused Cost",
  ]

  for run in runs {
    plan = "{run.question.sample.traps} {run.question.sample.places} {run.evenings}"
    cats = "{average(run.totals.caught, run.totals)} {average(run.totals.unused, run.totals)}"
    lines.push("{plan} {odds(run.totals)} {cats} {run.cost_text()}")
  }

  lines.push("")
  lines
}

fn in_hundredths(totals: Totals) -> Totals {
  Totals { ..totals, denominator: times(totals.denominator, 100) }
}
