// What the command should print, worked out from the cat-by-cat model. It shares no logic with the
// program, and doesn't line up the columns.
import big { Nat }
import ./model { Totals }
import ./percent { Hundredths }
import ./samples { Evenings, Sample }

// All that a user can ask for.
pub data Question {
  sample: Sample,
  chance: Hundredths,
  max_evenings: Evenings,
  evenings: Evenings?,
  is_exact: Bool,
}

pub fn Question.arguments(self) -> Text {
  colony = @sample.colony()
  var text = "--traps {@sample.traps} --places {@sample.places} --goal {@sample.goal()}"
  for (kind, group, chances) in [
    ("bold", colony.bold, @sample.habits.bold),
    ("shy", colony.shy, @sample.habits.shy),
  ] {
    text += " --{kind} {group.cats} --{kind}-neutered {group.neutered}"
    text += " --{kind}-enters {typed(chances.before.hundredths)}"
    text += " --{kind}-reenters {typed(chances.after.hundredths)}"
  }

  text += " --chance {typed(@chance)} --max-evenings {@max_evenings}"
  if @evenings is some(evenings) { text += " --evenings {evenings}" }
  if @is_exact { text += " --exact" }
  if @sample.books_as_needed { text += " --book-as-needed" }
  text
}

pub fn Question.report(self) -> List<Text> {
  history = @sample.model_history(max(@max_evenings, @evenings else 0) + 1)
  suggested = history[..@max_evenings + 1].find_where(totals => @is_enough(totals))
  evenings = @evenings else suggested else @max_evenings
  planned = history[evenings]
  with_trap = @sample.model_totals(evenings, more_traps: 1)
  with_evening = history[evenings + 1]
  is_out_of_reach = with_trap.done.is_zero() and with_evening.done.is_zero()
  catches: List<(Text, Totals)> = [
    ("Cats caught as planned", planned),
    ("Cats caught with one more trap", with_trap),
    ("Cats caught with one more evening", with_evening),
  ]

  var lines = @heading() + table_lines(history[..max(evenings, suggested else @max_evenings) + 1])
  wanted = "a chance of at least {typed(@chance)}"
  lines.extend([
    if suggested is some(fewest) {
      "Suggested: {fewest.with_noun("evening")}, the fewest with {wanted}."
    } else {
      "No suggestion: no number of evenings up to {@max_evenings} has {wanted}."
    },
    "",
    "With {evenings.with_noun("evening")}:",
    "Odds of reaching the goal: {odds(planned)}",
    "Expected unused appointments: {average(planned.unused, planned)}",
    "",
    if is_out_of_reach {
      "Neither another trap nor another evening brings the goal within reach:"
    } else {
      verdict(planned, with_trap, with_evening)
    },
    "Odds with one more trap: {odds(with_trap)}",
    "Odds with one more evening: {odds(with_evening)}",
  ])

  explain_winner(edit lines)
  if is_out_of_reach {
    lines.extend(["", catch_verdict(planned, with_trap, with_evening)])
    lines.extend(catches.map(((label, totals)) => "{label}: {average(totals.caught, totals)}"))
    explain_winner(edit lines)
  }

  if @is_exact {
    lines.extend([
      "",
      "As exact fractions:",
      "Odds of reaching the goal: {exact(planned.done, planned)}",
      "Expected unused appointments: {exact(planned.unused, planned)}",
      "Odds with one more trap: {exact(with_trap.done, with_trap)}",
      "Odds with one more evening: {exact(with_evening.done, with_evening)}",
    ])

    if is_out_of_reach {
      lines.extend(catches.map(((label, totals)) => "{label}: {exact(totals.caught, totals)}"))
    }
  }

  lines
}

pub fn Question.is_enough(self, totals: Totals) -> Bool {
  times(totals.done, 10_000).compare(times(totals.denominator, @chance)) >= 0
}

pub fn Question.places_text(self) -> Text {
  prefix = if @sample.books_as_needed { "up to " } else { "" }
  "{prefix}{@sample.places.with_noun("veterinary place")}"
}

fn Question.heading(self) -> List<Text> {
  colony = @sample.colony()
  var lines: List<Text> = ["Kind Cats Neutered Enters a trap After a capture"]
  for (kind, group, chances) in [
    ("Bold", colony.bold, @sample.habits.bold),
    ("Shy", colony.shy, @sample.habits.shy),
  ] {
    readiness = "{typed(chances.before.hundredths)} {typed(chances.after.hundredths)}"
    lines.push("{kind} {group.cats} {group.neutered} {readiness}")
  }

  remaining = @sample.members.count(cat => not cat.is_neutered)
  lines.extend([
    "",
    "Each evening: {@sample.traps.with_noun("trap")} and {@places_text()}.",
    "Goal: catch {@sample.goal()} of {remaining.with_noun("unneutered cat")}.",
    "",
  ])

  lines
}

fn table_lines(history: [Totals]) -> List<Text> {
  if history.size == 1 { return [] }

  var lines: List<Text> = ["Evenings Odds of goal Cats caught Places booked Places unused"]
  for evenings in 1..history.size {
    totals = history[evenings]
    averages = [totals.caught, totals.booked, totals.unused].map(sum => average(sum, totals))
    lines.push("{evenings} {odds(totals)} {averages.join(" ")}")
  }

  lines.push("")
  lines
}

fn verdict(planned: Totals, with_trap: Totals, with_evening: Totals) -> Text {
  if beats(with_trap, planned) and beats(with_trap, with_evening) {
    "Another trap helps more than another evening:"
  } else if beats(with_evening, planned) and beats(with_evening, with_trap) {
    "Another evening helps more than another trap:"
  } else if beats(with_trap, planned) {
    "Another trap and another evening help equally:"
  } else {
    "Neither another trap nor another evening helps:"
  }
}

fn beats(first: Totals, second: Totals) -> Bool {
  first.done.mul(second.denominator).compare(second.done.mul(first.denominator)) > 0
}

fn catch_verdict(planned: Totals, with_trap: Totals, with_evening: Totals) -> Text {
  if not catches_more(with_trap, planned) and not catches_more(with_evening, planned) {
    "Neither another trap nor another evening catches more cats:"
  } else if catches_more(with_trap, with_evening) {
    "Another trap catches more cats than another evening:"
  } else if catches_more(with_evening, with_trap) {
    "Another evening catches more cats than another trap:"
  } else {
    "Another trap and another evening add equally to the catch:"
  }
}

fn catches_more(first: Totals, second: Totals) -> Bool {
  first.caught.mul(second.denominator).compare(second.caught.mul(first.denominator)) > 0
}

// Reads the last block as a user would: does it name a winner, and end with the same figure twice?
fn explain_winner(edit lines: List<Text>) {
  blank = lines.find_last_where(line => line.is_empty()) else panic("there's a block before it")
  figures = lines.last_items(2).map(line => copy line.cut(':').1 else "")
  if lines[blank + 1].contains(" than ") and figures[0] == figures[1] {
    lines.push("The difference is too small to show.")
  }
}

pub fn typed(hundredths: Int) -> Text {
  "{two_places(hundredths).trim_suffix("0").trim_suffix(".0")}%"
}

pub fn odds(totals: Totals) -> Text {
  hundredths = small(quotient(times(totals.done, 10_000), totals.denominator))
  if hundredths == 0 and not totals.done.is_zero() { "<0.01%" } else { "{two_places(hundredths)}%" }
}

pub fn average(sum: Nat, totals: Totals) -> Text {
  two_places((small(quotient(times(sum, 1000), totals.denominator)) + 5) / 10)
}

pub fn exact(sum: Nat, totals: Totals) -> Text {
  common = sum.gcd(totals.denominator)
  "{quotient(sum, common)}/{quotient(totals.denominator, common)}".trim_suffix("/1")
}

pub fn two_places(hundredths: Int) -> Text { "{hundredths / 100}.{(hundredths % 100).zero_pad(2)}" }

pub fn times(number: Nat, factor: Int) -> Nat { number.mul(Nat.from_u64(u64(factor))) }

fn quotient(dividend: Nat, divisor: Nat) -> Nat {
  dividend.div_rem(divisor)?.quotient else panic("the divisor is zero")
}

fn small(number: Nat) -> Int { Int(number.to_u64() else panic("the number is too large")) }
