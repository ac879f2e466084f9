// The report for one plan: its layout, its evenings and the fractions of --exact.
import server/scenarios
import ../main { output_of, readme_colony, rivals, rows_in, unaligned_lines_of, with_tool }
import ../model_report { Question }

test "a report has the colony, the evenings, the suggestion and the comparison" with scenarios {
  expected = """
    Kind  Cats  Neutered  Enters a trap  After a capture
    Bold     1         1            80%             100%
    Shy      1         0            50%             2.5%

    Each evening: 1 trap and 2 veterinary places.
    Goal: catch 1 of 1 unneutered cat.

    Evenings  Odds of goal  Cats caught  Places booked  Places unused
           1        25.00%         0.25           2.00           1.75
           2        43.75%         0.44           3.50           3.06
           3        57.81%         0.58           4.63           4.05

    Suggested: 3 evenings, the fewest with a chance of at least 50%.

    With 3 evenings:
      Odds of reaching the goal: 57.81%
      Expected unused appointments: 4.05

    Another trap helps more than another evening:
      Odds with one more trap: 87.50%
      Odds with one more evening: 68.35%

    """
  with_tool(() => { expect output_of("{rivals} --chance 50") == expected })
}

test "README.md's first example prints the report that it shows" with scenarios {
  arguments = "{readme_colony} --traps 4 --places 2 --goal 4 --chance 80"
  expected = """
    Kind  Cats  Neutered  Enters a trap  After a capture
    Bold     8         6            60%              80%
    Shy      4         1            30%               5%

    Each evening: 4 traps and 2 veterinary places.
    Goal: catch 4 of 5 unneutered cats.

    Evenings  Odds of goal  Cats caught  Places booked  Places unused
           1         0.00%         1.12           2.00           0.88
           2         3.07%         1.97           4.00           2.03
           3        16.25%         2.61           5.94           3.33
           4        33.81%         3.07           7.61           4.55
           5        50.51%         3.39           8.94           5.55
           6        64.18%         3.61           9.93           6.32
           7        74.53%         3.75          10.64           6.89
           8        82.06%         3.85          11.15           7.30

    Suggested: 8 evenings, the fewest with a chance of at least 80%.

    With 8 evenings:
      Odds of reaching the goal: 82.06%
      Expected unused appointments: 7.30

    Another trap helps more than another evening:
      Odds with one more trap: 91.74%
      Odds with one more evening: 87.42%

    """
  with_tool(() => { expect output_of(arguments) == expected })
}

test "every line of the report is the model's" (question: Question) with scenarios {
  with_tool(() => {
    expect unaligned_lines_of(question.arguments()) == question.report()
  })
}

// The evenings that it covers.

test "the odds are for the evenings that were asked for, even beyond the limit" with scenarios {
  with_tool(() => {
    fewer = output_of("{rivals} --chance 50 --evenings 1")
    expect fewer.contains("57.81%") and fewer.contains("Suggested: 3 evenings")
    expect fewer.contains("With 1 evening:\n  Odds of reaching the goal: 25.00%")

    more = output_of("{rivals} --chance 50 --max-evenings 2 --evenings 4")
    expect more.contains(
      "No suggestion: no number of evenings up to 2 has a chance of at least 50%."
    )
    expect more.contains("With 4 evenings:\n  Odds of reaching the goal: 68.35%")
  })
}

test "the table runs to the suggestion or the limit, or to --evenings if later" with scenarios {
  // It takes three evenings to reach a chance of 50%.
  (arguments, last_row) = each(
    ("--chance 50", 3),
    ("--chance 50 --evenings 0", 3),
    ("--chance 50 --evenings 2", 3),
    ("--chance 50 --evenings 5", 5),
    ("--chance 100 --max-evenings 4", 4),
    ("--chance 100 --max-evenings 4 --evenings 2", 4),
    ("--chance 100 --max-evenings 4 --evenings 6", 6),
    ("--chance 100", 30),
    ("--chance 25", 1),
    ("--chance 0 --evenings 1", 1),
    ("--max-evenings 1", 1),
  )

  with_tool(() => {
    expect rows_in(output_of("{rivals} {arguments}")) == List.filled_by(last_row, at => "{at + 1}")
  })
}

test "there's no table of evenings if it would have no rows" with scenarios {
  arguments = each("--chance 0", "--goal 0", "--max-evenings 0", "--chance 0 --evenings 0")
  with_tool(() => { expect rows_in(output_of("{rivals} {arguments}")) is none })
}

// --exact.

test "--exact adds the fractions to the report" with scenarios {
  fractions = """

    As exact fractions:
      Odds of reaching the goal: 37/64
      Expected unused appointments: 259/64
      Odds with one more trap: 7/8
      Odds with one more evening: 175/256

    """
  with_tool(() => {
    expect output_of("{rivals} --chance 50 --exact")
      == output_of("{rivals} --chance 50") + fractions
  })
}

test "--exact gives the fractions for the evenings that were asked for" with scenarios {
  fractions = """
    As exact fractions:
      Odds of reaching the goal: 7/16
      Expected unused appointments: 49/16
      Odds with one more trap: 3/4
      Odds with one more evening: 37/64

    """

  // The suggestion is earlier, later and missing.
  chance = each(25, 50, 100)
  with_tool(() => {
    expect output_of("{rivals} --chance {chance} --evenings 2 --exact").ends_with(fractions)
  })
}
