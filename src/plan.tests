import tasks
import ./fraction { Fraction }
import ./nats { nat }
import ./percent { Hundredths }
import ./report
import ./samples { Evenings, Sample, colony_of, habits }
import ./traps { Resources }

// One cat that's caught on half of all evenings, so the odds go 50%, 75%, 87.5% and so on.
const coin_toss = Effort {
  colony: colony_of((0, 0), (1, 0)),
  habits: habits((0, 0), (5000, 0)),
  resources: Resources { traps: 1, places: 1 },
  goal: 1,
}

fn plan_for(hundredths: Hundredths, max_evenings: Size, evenings: Size?) -> (Size?, Int) {
  request = Request { effort: coin_toss, chance: Percent { hundredths }, max_evenings, evenings }
  plan = Plan(Draft(request))
  (plan.suggested, plan.outlook.evenings)
}

test plan_for {
  0, 9, none       => (0, 0)
  8750, 9, none    => (3, 3)
  8751, 9, none    => (4, 4)
  8750, 3, none    => (3, 3)
  8750, 2, none    => (none, 2)
  8750, 0, none    => (none, 0)
  8750, 9, 1       => (3, 1)
  8750, 2, 5       => (none, 5)
  // A float would have rounded these odds up to certainty.
  10_000, 80, none => (none, 80)
}

test "the suggestion is the first that's enough in the model" (
  sample: Sample,
  chance: Percent,
  max_evenings: Evenings,
) {
  wanted = Fraction { numerator: nat(chance.hundredths), denominator: nat(10_000) }
  expected = List.filled_by(max_evenings + 1, evenings => evenings).find_where(evenings => {
    totals = sample.model_totals(evenings)
    totals.done.mul(wanted.denominator).compare(wanted.numerator.mul(totals.denominator)) >= 0
  })

  request = Request { effort: sample.effort(), chance, max_evenings, evenings: none }
  plan = Plan(Draft(request))
  expect plan.suggested == expected
}

fn model_odds(sample: Sample, evenings: Int, more_traps: Int = 0) -> Text {
  totals = sample.model_totals(evenings, more_traps)
  Fraction { numerator: totals.done, denominator: totals.denominator }.exact_text()
}

test "another trap and another evening have the model's odds" (sample: Sample, evenings: Evenings) {
  chance = Percent { hundredths: 9000 }
  request = Request { effort: sample.effort(), chance, max_evenings: 3, evenings }
  by_odds = Plan(Draft(request)).by_odds
  expect by_odds.with_trap.exact_text() == model_odds(sample, evenings, more_traps: 1)
  expect by_odds.with_evening.exact_text() == model_odds(sample, evenings + 1)
}

test "looking through 1,000 evenings for a chance that's out of reach takes little memory" {
  effort = Effort {
    colony: colony_of((8, 6), (4, 1)),
    habits: habits((6000, 8000), (3000, 500)),
    resources: Resources { traps: 4, places: 2 },
    goal: 4,
  }

  chance = Percent { hundredths: 10_000 }
  request = Request { effort, chance, max_evenings: 1000, evenings: none }
  limits = tasks.Limits { memory: 4 << 20 }
  expect tasks.isolated(limits: limits, () => Plan(Draft(request)).suggested) is none
}

// The options that can make a plan long.
type Length = by_limit | by_evenings | by_both

test "a plan and its report take no more than a fixed amount of memory for each evening" (
  sample: Sample,
  chance: Percent,
  length: Length,
  is_exact: Bool,
) {
  many = 400
  request = Request {
    effort: sample.effort(),
    chance,
    max_evenings: if length is :by_evenings { 3 } else { many },
    evenings: if length is :by_limit { none } else { many },
  }

  // The test fails if this goes over its limit.
  limits = tasks.Limits { memory: many * 4096 }
  text = tasks.isolated(limits: limits, () => report.text(request, Plan(Draft(request)), is_exact))
  expect length is :by_limit or text.contains("With {many} evenings:")
}
