// What starts a search, and how its plans are costed, ranked and printed.
import server/scenarios
import ../main { output_of, readme_colony, rivals, unaligned_lines_of, with_tool }
import ../model_search { SearchQuestion }

test "a search prints its tables, the cheapest plan and that plan's report" with scenarios {
  arguments = "{readme_colony} --traps 4-5 --places 1-2 --goal 4 --chance 80 --max-evenings 7 "
    + "--trap-cost 200 --evening-cost 150 --unused-cost 100"
  expected = """
    Plans with a chance of at least 80%, cheapest first:
    Traps  Places  Evenings  Odds of goal  Cats caught  Places unused     Cost
        5       2         7        86.99%         3.93           5.37  2234.80

    Plans that fall short, closest first:
    Traps  Places  Evenings  Odds of goal  Cats caught  Places unused     Cost
        5       1         7        76.63%         3.74           1.97  2053.38
        4       2         7        74.53%         3.75           6.89  2287.17
        4       1         7        61.58%         3.55           2.57  1974.03

    Cheapest plan: 5 traps and 2 veterinary places.
      Expected evenings held: 4.65
      Expected cost: 2234.80

    Kind  Cats  Neutered  Enters a trap  After a capture
    Bold     8         6            60%              80%
    Shy      4         1            30%               5%

    Each evening: 5 traps and 2 veterinary places.
    Goal: catch 4 of 5 unneutered cats.

    Evenings  Odds of goal  Cats caught  Places booked  Places unused
           1         0.00%         1.35           2.00           0.65
           2         7.06%         2.32           4.00           1.68
           3        29.01%         2.99           5.86           2.87
           4        51.19%         3.42           7.28           3.86
           5        68.06%         3.68           8.25           4.58
           6        79.54%         3.84           8.89           5.06
           7        86.99%         3.93           9.30           5.37

    Suggested: 7 evenings, the fewest with a chance of at least 80%.

    With 7 evenings:
      Odds of reaching the goal: 86.99%
      Expected unused appointments: 5.37

    Another trap helps more than another evening:
      Odds with one more trap: 93.22%
      Odds with one more evening: 91.74%

    """
  with_tool(() => { expect output_of(arguments) == expected })
}

test "every line of a search is the model's" (question: SearchQuestion) with scenarios {
  with_tool(() => {
    expect unaligned_lines_of(question.arguments()) == question.report()
  })
}

test "every plan of a search has --evenings, and --exact ends with the cost" with scenarios {
  arguments = "--bold 2 --bold-neutered 1 --bold-enters 50 --bold-reenters 100 --shy 1 "
    + "--shy-enters 50 --shy-reenters 0 --traps 1-3 --places 1-2 --chance 50 "
    + "--evenings 3 --max-evenings 2 --trap-cost 2.5 --evening-cost 40 "
    + "--unused-cost 1.25 --exact"
  expected = """
    Plans with a chance of at least 50%, cheapest first:
    Traps  Places  Evenings  Odds of goal  Cats caught  Places unused    Cost
        3       2         3        76.56%         1.75           2.63   98.28
        2       2         3        61.40%         1.60           3.47  110.73
        3       1         3        65.62%         1.64           0.98  113.73
        2       1         3        56.77%         1.55           1.14  113.92

    Plans that fall short, closest first:
    Traps  Places  Evenings  Odds of goal  Cats caught  Places unused    Cost
        1       1         3        20.54%         1.01           1.91  121.41
        1       2         3        20.54%         1.01           4.82  125.05

    Cheapest plan: 3 traps and 2 veterinary places.
      Expected evenings held: 2.19
      Expected cost: 98.28

    Kind  Cats  Neutered  Enters a trap  After a capture
    Bold     2         1            50%             100%
    Shy      1         0            50%               0%

    Each evening: 3 traps and 2 veterinary places.
    Goal: catch 2 of 2 unneutered cats.

    Evenings  Odds of goal  Cats caught  Places booked  Places unused
           1        25.00%         1.00           2.00           1.00
           2        56.25%         1.50           3.50           2.00
           3        76.56%         1.75           4.38           2.63

    Suggested: 2 evenings, the fewest with a chance of at least 50%.

    With 3 evenings:
      Odds of reaching the goal: 76.56%
      Expected unused appointments: 2.63

    Another evening helps more than another trap:
      Odds with one more trap: 76.56%
      Odds with one more evening: 87.89%

    As exact fractions:
      Odds of reaching the goal: 49/64
      Expected unused appointments: 21/8
      Odds with one more trap: 49/64
      Odds with one more evening: 225/256
      Expected cost: 3145/32

    """
  with_tool(() => { expect output_of(arguments) == expected })
}

// What starts a search.

test "a range of one number starts a search" with scenarios {
  range = each("--traps 1-1", "--places 2-2")
  with_tool(() => {
    expect output_of("{rivals} {range}") == output_of("{rivals} --trap-cost 0")
  })
}

test "a cost of 0 starts a search too, which ends with the plan's own report" with scenarios {
  option = each("trap", "evening", "unused")
  opening = """
    Plans with a chance of at least 50%, cheapest first:
    Traps  Places  Evenings  Odds of goal  Cats caught  Places unused  Cost
        1       2         3        57.81%         0.58           4.05  0.00

    Cheapest plan: 1 trap and 2 veterinary places.
      Expected evenings held: 2.31
      Expected cost: 0.00


    """
  with_tool(() => {
    expect output_of("{rivals} --chance 50 --{option}-cost 0")
      == opening + output_of("{rivals} --chance 50")
  })
}

test "a cost starts a search, and traps are paid for even if no evening is held" with scenarios {
  arguments = "--bold 3 --bold-neutered 3 --bold-enters 60 --shy 0 --shy-enters 0 --traps 2 "
    + "--places 1 --trap-cost 1000000 --evening-cost 5"
  expected = """
    Plans with a chance of at least 90%, cheapest first:
    Traps  Places  Evenings  Odds of goal  Cats caught  Places unused        Cost
        2       1         0       100.00%         0.00           0.00  2000000.00

    Cheapest plan: 2 traps and 1 veterinary place.
      Expected evenings held: 0.00
      Expected cost: 2000000.00

    Kind  Cats  Neutered  Enters a trap  After a capture
    Bold     3         3            60%              60%
    Shy      0         0             0%               0%

    Each evening: 2 traps and 1 veterinary place.
    Goal: catch 0 of 0 unneutered cats.

    Suggested: 0 evenings, the fewest with a chance of at least 90%.

    With 0 evenings:
      Odds of reaching the goal: 100.00%
      Expected unused appointments: 0.00

    Neither another trap nor another evening helps:
      Odds with one more trap: 100.00%
      Odds with one more evening: 100.00%

    """
  with_tool(() => { expect output_of(arguments) == expected })
}

// Costs and ranking.

test "each cost is paid for its own thing, and --exact ends with the total" with scenarios {
  // There's one trap, 37/16 evenings are held, and 259/64 places are unused.
  (option, total) = each(("trap", "1/100"), ("evening", "37/1600"), ("unused", "259/6400"))
  with_tool(() => {
    alone = output_of("{rivals} --chance 50 --exact")
    expect output_of("{rivals} --chance 50 --exact --{option}-cost 0.01")
      .ends_with("\n\n{alone}  Expected cost: {total}\n")
  })
}

test "costs that print alike are ranked by their exact values" with scenarios {
  arguments = "--bold 3 --bold-neutered 1 --bold-enters 80 --shy 0 --shy-enters 0 --traps 2-3 "
    + "--places 1-2 --chance 75 --evening-cost 0.01"
  expected = """
    Plans with a chance of at least 75%, cheapest first:
    Traps  Places  Evenings  Odds of goal  Cats caught  Places unused  Cost
        3       2         2        92.16%         1.92           0.80  0.01
        2       2         3        89.82%         1.90           2.05  0.02
        3       1         2        76.80%         1.77           0.23  0.02
        2       1         3        85.22%         1.85           0.54  0.02

    Cheapest plan: 3 traps and 2 veterinary places.
      Expected evenings held: 1.36
      Expected cost: 0.01

    Kind  Cats  Neutered  Enters a trap  After a capture
    Bold     3         1            80%              80%
    Shy      0         0             0%               0%

    Each evening: 3 traps and 2 veterinary places.
    Goal: catch 2 of 2 unneutered cats.

    Evenings  Odds of goal  Cats caught  Places booked  Places unused
           1        64.00%         1.60           2.00           0.40
           2        92.16%         1.92           2.72           0.80

    Suggested: 2 evenings, the fewest with a chance of at least 75%.

    With 2 evenings:
      Odds of reaching the goal: 92.16%
      Expected unused appointments: 0.80

    Another evening helps more than another trap:
      Odds with one more trap: 92.16%
      Odds with one more evening: 98.40%

    """
  with_tool(() => { expect output_of(arguments) == expected })
}

test "with no costs, the fewest traps and then the fewest places win" with scenarios {
  arguments = "{readme_colony} --traps 4-7 --places 1-2 --goal 4 --chance 80 --max-evenings 7"
  expected = """
    Plans with a chance of at least 80%, cheapest first:
    Traps  Places  Evenings  Odds of goal  Cats caught  Places unused  Cost
        5       2         7        86.99%         3.93           5.37  0.00
        6       1         7        85.60%         3.85           1.54  0.00
        6       2         6        88.23%         3.96           4.06  0.00
        7       1         6        81.28%         3.80           1.19  0.00
        7       2         5        85.90%         3.94           3.20  0.00

    Plans that fall short, closest first:
    Traps  Places  Evenings  Odds of goal  Cats caught  Places unused  Cost
        5       1         7        76.63%         3.74           1.97  0.00
        4       2         7        74.53%         3.75           6.89  0.00
        4       1         7        61.58%         3.55           2.57  0.00

    Cheapest plan: 5 traps and 2 veterinary places.
      Expected evenings held: 4.65
      Expected cost: 0.00

    Kind  Cats  Neutered  Enters a trap  After a capture
    Bold     8         6            60%              80%
    Shy      4         1            30%               5%

    Each evening: 5 traps and 2 veterinary places.
    Goal: catch 4 of 5 unneutered cats.

    Evenings  Odds of goal  Cats caught  Places booked  Places unused
           1         0.00%         1.35           2.00           0.65
           2         7.06%         2.32           4.00           1.68
           3        29.01%         2.99           5.86           2.87
           4        51.19%         3.42           7.28           3.86
           5        68.06%         3.68           8.25           4.58
           6        79.54%         3.84           8.89           5.06
           7        86.99%         3.93           9.30           5.37

    Suggested: 7 evenings, the fewest with a chance of at least 80%.

    With 7 evenings:
      Odds of reaching the goal: 86.99%
      Expected unused appointments: 5.37

    Another trap helps more than another evening:
      Odds with one more trap: 93.22%
      Odds with one more evening: 91.74%

    """
  with_tool(() => { expect output_of(arguments) == expected })
}

test "when no plan qualifies, the catch and then the cost decide" with scenarios {
  arguments = "--bold 6 --bold-enters 100 --bold-reenters 0 --shy 1 --shy-enters 0 --traps 1-3 "
    + "--places 1-3 --max-evenings 1 --trap-cost 10 --unused-cost 25 --exact"
  expected = """
    Plans that fall short, closest first:
    Traps  Places  Evenings  Odds of goal  Cats caught  Places unused   Cost
        3       3         1         0.00%         3.00           0.00  30.00
        2       2         1         0.00%         2.00           0.00  20.00
        3       2         1         0.00%         2.00           0.00  30.00
        2       3         1         0.00%         2.00           1.00  45.00
        1       1         1         0.00%         1.00           0.00  10.00
        2       1         1         0.00%         1.00           0.00  20.00
        3       1         1         0.00%         1.00           0.00  30.00
        1       2         1         0.00%         1.00           1.00  35.00
        1       3         1         0.00%         1.00           2.00  60.00

    Closest plan: 3 traps and 3 veterinary places.
      Expected evenings held: 1.00
      Expected cost: 30.00

    Kind  Cats  Neutered  Enters a trap  After a capture
    Bold     6         0           100%               0%
    Shy      1         0             0%               0%

    Each evening: 3 traps and 3 veterinary places.
    Goal: catch 7 of 7 unneutered cats.

    Evenings  Odds of goal  Cats caught  Places booked  Places unused
           1         0.00%         3.00           3.00           0.00

    No suggestion: no number of evenings up to 1 has a chance of at least 90%.

    With 1 evening:
      Odds of reaching the goal: 0.00%
      Expected unused appointments: 0.00

    Neither another trap nor another evening brings the goal within reach:
      Odds with one more trap: 0.00%
      Odds with one more evening: 0.00%

    Another evening catches more cats than another trap:
      Cats caught as planned: 3.00
      Cats caught with one more trap: 3.00
      Cats caught with one more evening: 6.00

    As exact fractions:
      Odds of reaching the goal: 0
      Expected unused appointments: 0
      Odds with one more trap: 0
      Odds with one more evening: 0
      Cats caught as planned: 3
      Cats caught with one more trap: 3
      Cats caught with one more evening: 6
      Expected cost: 30

    """
  with_tool(() => { expect output_of(arguments) == expected })
}
