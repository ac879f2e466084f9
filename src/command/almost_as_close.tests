// When a search's "Closest plan" gets the line "Almost as close for less".
import server/scenarios
import ../main { output_of, readme_colony, unaligned_lines_of, with_tool }
import ../model_report { Question }
import ../model_search { SearchQuestion }
import ../percent { Hundredths }
import ../samples { Sample, habits }

test "the cheapest plan that prints like the closest is called almost as close" with scenarios {
  arguments = "{readme_colony} --chance 100 --max-evenings 60"
  search = """
    Plans that fall short, closest first:
    Traps  Places  Evenings  Odds of goal  Cats caught  Places unused     Cost
       12       5        60        99.99%         5.00          23.88  4787.56
       11       5        60        99.99%         5.00          23.88  4587.70
       12       4        60        99.99%         5.00          18.21  4221.02
       11       4        60        99.99%         5.00          18.21  4021.07
       10       5        60        99.99%         5.00          23.91  4391.47
       10       4        60        99.99%         5.00          18.23  3822.71
       12       3        60        99.99%         5.00          12.73  3673.38
       11       3        60        99.99%         5.00          12.73  3473.41
       10       3        60        99.99%         5.00          12.74  3274.29
        9       5        60        99.99%         5.00          24.17  4217.49
        9       4        60        99.99%         5.00          18.41  3640.60
        9       3        60        99.99%         5.00          12.84  3084.31
       12       2        60        99.99%         5.00           7.69  3168.70
       11       2        60        99.99%         5.00           7.69  2968.71
       10       2        60        99.99%         5.00           7.69  2768.97
        9       2        60        99.99%         5.00           7.74  2573.71
        8       5        60        99.99%         5.00          25.23  4122.67
        8       4        60        99.99%         5.00          19.22  3521.72
        8       3        60        99.99%         5.00          13.38  2938.30
        8       2        60        99.99%         5.00           8.03  2402.84
       12       1        60        99.99%         5.00           3.33  2733.47
       11       1        60        99.99%         5.00           3.33  2533.47
       10       1        60        99.99%         5.00           3.34  2333.51
        9       1        60        99.99%         5.00           3.34  2134.48
        8       1        60        99.99%         5.00           3.45  1944.93

    Closest plan: 12 traps and 5 veterinary places.
      Expected evenings held: 5.78
      Expected cost: 4787.56
      Almost as close for less: 8 traps and 1 veterinary place, at 1944.93.


    """
  with_tool(() => {
    expect output_of("{arguments} --traps 8-12 --places 1-5 --trap-cost 200 --unused-cost 100")
      == search + output_of("{arguments} --traps 12 --places 5")
  })
}

test "a plan is only almost as close if its cats caught print alike too" with scenarios {
  arguments = "{readme_colony} --traps 6-12 --places 1-2 --evenings 2 --max-evenings 2 "
    + "--trap-cost 200 --unused-cost 100 --book-as-needed"
  expected = """
    Plans that fall short, closest first:
    Traps  Places  Evenings  Odds of goal  Cats caught  Places unused     Cost
       11       2         2         0.00%         2.86           1.14  2314.11
       12       2         2         0.00%         2.86           1.14  2514.11
       10       2         2         0.00%         2.86           1.14  2114.12
        9       2         2         0.00%         2.86           1.14  1914.34
        8       2         2         0.00%         2.84           1.16  1716.16
        7       2         2         0.00%         2.76           1.24  1523.92
        6       2         2         0.00%         2.59           1.41  1341.25
        9       1         2         0.00%         1.83           0.17  1816.56
       10       1         2         0.00%         1.83           0.17  2016.56
       11       1         2         0.00%         1.83           0.17  2216.56
       12       1         2         0.00%         1.83           0.17  2416.56
        8       1         2         0.00%         1.83           0.17  1616.59
        7       1         2         0.00%         1.83           0.17  1417.45
        6       1         2         0.00%         1.78           0.22  1221.82

    Closest plan: 11 traps and up to 2 veterinary places.
      Expected evenings held: 2.00
      Expected cost: 2314.11
      Almost as close for less: 9 traps and up to 2 veterinary places, at 1914.34.

    Kind  Cats  Neutered  Enters a trap  After a capture
    Bold     8         6            60%              80%
    Shy      4         1            30%               5%

    Each evening: 11 traps and up to 2 veterinary places.
    Goal: catch 5 of 5 unneutered cats.

    Evenings  Odds of goal  Cats caught  Places booked  Places unused
           1         0.00%         1.66           2.00           0.34
           2         0.00%         2.86           4.00           1.14

    No suggestion: no number of evenings up to 2 has a chance of at least 90%.

    With 2 evenings:
      Odds of reaching the goal: 0.00%
      Expected unused appointments: 1.14

    Another evening helps more than another trap:
      Odds with one more trap: 0.00%
      Odds with one more evening: 13.72%

    """
  with_tool(() => { expect output_of(arguments) == expected })
}

test "a plan at 0.00% isn't almost as close as one at <0.01%" with scenarios {
  arguments = "--bold 2 --bold-enters 0.5% --shy 0 --shy-enters 0 --traps 1-3 --places 1-2 "
    + "--max-evenings 1 --trap-cost 10 --unused-cost 1"
  expected = """
    Plans that fall short, closest first:
    Traps  Places  Evenings  Odds of goal  Cats caught  Places unused   Cost
        2       2         1        <0.01%         0.01           1.99  21.99
        3       2         1        <0.01%         0.01           1.99  31.99
        1       1         1         0.00%         0.01           0.99  10.99
        1       2         1         0.00%         0.01           1.99  11.99
        2       1         1         0.00%         0.01           0.99  20.99
        3       1         1         0.00%         0.01           0.99  30.99

    Closest plan: 2 traps and 2 veterinary places.
      Expected evenings held: 1.00
      Expected cost: 21.99

    Kind  Cats  Neutered  Enters a trap  After a capture
    Bold     2         0           0.5%             0.5%
    Shy      0         0             0%               0%

    Each evening: 2 traps and 2 veterinary places.
    Goal: catch 2 of 2 unneutered cats.

    Evenings  Odds of goal  Cats caught  Places booked  Places unused
           1        <0.01%         0.01           2.00           1.99

    No suggestion: no number of evenings up to 1 has a chance of at least 90%.

    With 1 evening:
      Odds of reaching the goal: <0.01%
      Expected unused appointments: 1.99

    Another evening helps more than another trap:
      Odds with one more trap: <0.01%
      Odds with one more evening: <0.01%
      The difference is too small to show.

    """
  with_tool(() => { expect output_of(arguments) == expected })
}

test "the traps that are almost as close have a thousands separator" with scenarios {
  arguments = "--bold 2 --bold-enters 99.99 --shy 0 --shy-enters 0 --traps 1000-1001 --places 1-2 "
    + "--chance 100 --max-evenings 3 --trap-cost 2.5 --evening-cost 10 --unused-cost 100000"
  expected = """
    Plans that fall short, closest first:
    Traps  Places  Evenings  Odds of goal  Cats caught  Places unused     Cost
     1000       2         3        99.99%         2.00           0.00  2550.00
     1001       2         3        99.99%         2.00           0.00  2552.50
     1000       1         3        99.99%         2.00           0.00  2530.00
     1001       1         3        99.99%         2.00           0.00  2532.50

    Closest plan: 1,000 traps and 2 veterinary places.
      Expected evenings held: 1.00
      Expected cost: 2550.00
      Almost as close for less: 1,000 traps and 1 veterinary place, at 2530.00.

    Kind  Cats  Neutered  Enters a trap  After a capture
    Bold     2         0         99.99%           99.99%
    Shy      0         0             0%               0%

    Each evening: 1,000 traps and 2 veterinary places.
    Goal: catch 2 of 2 unneutered cats.

    Evenings  Odds of goal  Cats caught  Places booked  Places unused
           1        99.98%         2.00           2.00           0.00
           2        99.99%         2.00           2.00           0.00
           3        99.99%         2.00           2.00           0.00

    No suggestion: no number of evenings up to 3 has a chance of at least 100%.

    With 3 evenings:
      Odds of reaching the goal: 99.99%
      Expected unused appointments: 0.00

    Another evening helps more than another trap:
      Odds with one more trap: 99.99%
      Odds with one more evening: 99.99%
      The difference is too small to show.

    """
  with_tool(() => { expect output_of(arguments) == expected })
}

test "of tied plans the first is almost as close, and --exact adds nothing" with scenarios {
  arguments = "--bold 3 --bold-neutered 1 --bold-enters 95 --bold-reenters 10 --shy 0 "
    + "--shy-enters 0 --traps 2-3 --places 1-2 --chance 100 --max-evenings 6 --trap-cost 2.5 "
    + "--exact"
  expected = """
    Plans that fall short, closest first:
    Traps  Places  Evenings  Odds of goal  Cats caught  Places unused  Cost
        3       2         6        99.99%         2.00           0.21  7.50
        2       2         6        99.99%         2.00           0.33  5.00
        3       1         6        99.99%         2.00           0.06  7.50
        2       1         6        99.99%         2.00           0.06  5.00

    Closest plan: 3 traps and 2 veterinary places.
      Expected evenings held: 1.10
      Expected cost: 7.50
      Almost as close for less: 2 traps and 2 veterinary places, at 5.00.

    Kind  Cats  Neutered  Enters a trap  After a capture
    Bold     3         1            95%              10%
    Shy      0         0             0%               0%

    Each evening: 3 traps and 2 veterinary places.
    Goal: catch 2 of 2 unneutered cats.

    Evenings  Odds of goal  Cats caught  Places booked  Places unused
           1        90.25%         1.90           2.00           0.10
           2        99.50%         2.00           2.20           0.20
           3        99.97%         2.00           2.20           0.21
           4        99.99%         2.00           2.21           0.21
           5        99.99%         2.00           2.21           0.21
           6        99.99%         2.00           2.21           0.21

    No suggestion: no number of evenings up to 6 has a chance of at least 100%.

    With 6 evenings:
      Odds of reaching the goal: 99.99%
      Expected unused appointments: 0.21

    Another evening helps more than another trap:
      Odds with one more trap: 99.99%
      Odds with one more evening: 99.99%
      The difference is too small to show.

    As exact fractions:
      Odds of reaching the goal: 4095999872000001/4096000000000000
      Expected unused appointments: 1052230399599/5120000000000
      Odds with one more trap: 4095999872000001/4096000000000000
      Odds with one more evening: 1638399997440000001/1638400000000000000
      Expected cost: 15/2

    """
  with_tool(() => { expect output_of(arguments) == expected })
}

test "a plan that costs the same isn't called almost as close for less" with scenarios {
  arguments = "--bold 3 --bold-neutered 1 --bold-enters 95 --bold-reenters 10 --shy 0 "
    + "--shy-enters 0 --traps 2-3 --places 1-2 --chance 100 --max-evenings 6"
  expected = """
    Plans that fall short, closest first:
    Traps  Places  Evenings  Odds of goal  Cats caught  Places unused  Cost
        3       2         6        99.99%         2.00           0.21  0.00
        2       2         6        99.99%         2.00           0.33  0.00
        3       1         6        99.99%         2.00           0.06  0.00
        2       1         6        99.99%         2.00           0.06  0.00

    Closest plan: 3 traps and 2 veterinary places.
      Expected evenings held: 1.10
      Expected cost: 0.00

    Kind  Cats  Neutered  Enters a trap  After a capture
    Bold     3         1            95%              10%
    Shy      0         0             0%               0%

    Each evening: 3 traps and 2 veterinary places.
    Goal: catch 2 of 2 unneutered cats.

    Evenings  Odds of goal  Cats caught  Places booked  Places unused
           1        90.25%         1.90           2.00           0.10
           2        99.50%         2.00           2.20           0.20
           3        99.97%         2.00           2.20           0.21
           4        99.99%         2.00           2.21           0.21
           5        99.99%         2.00           2.21           0.21
           6        99.99%         2.00           2.21           0.21

    No suggestion: no number of evenings up to 6 has a chance of at least 100%.

    With 6 evenings:
      Odds of reaching the goal: 99.99%
      Expected unused appointments: 0.21

    Another evening helps more than another trap:
      Odds with one more trap: 99.99%
      Odds with one more evening: 99.99%
      The difference is too small to show.

    """
  with_tool(() => { expect output_of(arguments) == expected })
}

test "a lower cost that prints the same doesn't make a plan almost as close" with scenarios {
  arguments = "--bold 3 --bold-neutered 1 --bold-enters 95 --bold-reenters 10 --shy 0 "
    + "--shy-enters 0 --traps 2-3 --places 1-2 --chance 100 --max-evenings 6 --unused-cost 0.01 "
    + "--book-as-needed"
  expected = """
    Plans that fall short, closest first:
    Traps  Places  Evenings  Odds of goal  Cats caught  Places unused  Cost
        3       2         6        99.99%         2.00           0.11  0.00
        2       2         6        99.99%         2.00           0.17  0.00
        3       1         6        99.99%         2.00           0.06  0.00
        2       1         6        99.99%         2.00           0.06  0.00

    Closest plan: 3 traps and up to 2 veterinary places.
      Expected evenings held: 1.10
      Expected cost: 0.00

    Kind  Cats  Neutered  Enters a trap  After a capture
    Bold     3         1            95%              10%
    Shy      0         0             0%               0%

    Each evening: 3 traps and up to 2 veterinary places.
    Goal: catch 2 of 2 unneutered cats.

    Evenings  Odds of goal  Cats caught  Places booked  Places unused
           1        90.25%         1.90           2.00           0.10
           2        99.50%         2.00           2.10           0.11
           3        99.97%         2.00           2.11           0.11
           4        99.99%         2.00           2.11           0.11
           5        99.99%         2.00           2.11           0.11
           6        99.99%         2.00           2.11           0.11

    No suggestion: no number of evenings up to 6 has a chance of at least 100%.

    With 6 evenings:
      Odds of reaching the goal: 99.99%
      Expected unused appointments: 0.11

    Another evening helps more than another trap:
      Odds with one more trap: 99.99%
      Odds with one more evening: 99.99%
      The difference is too small to show.

    """
  with_tool(() => { expect output_of(arguments) == expected })
}

// How often the cats come. Near either end, another trap or place adds too little to show.
table Eagerness | hundredths: Hundredths {
  hardly_ever   | 1
  seldom        | 300
  mostly        | 9500
  nearly_always | 9999
}

test "every line of a search is the model's when plans print alike" (
  drawn: SearchQuestion,
  bold: Eagerness,
  shy: Eagerness,
  neutered: Eagerness,
) with scenarios {
  sample = Sample {
    ..drawn.question.sample,
    habits: habits((bold.hundredths, neutered.hundredths), (shy.hundredths, neutered.hundredths)),
    cats_to_spare: 0,
  }

  question = SearchQuestion {
    ..drawn,
    question: Question { ..drawn.question, sample, chance: 10_000, max_evenings: 3 },
  }

  with_tool(() => {
    expect unaligned_lines_of(question.arguments()) == question.report()
  })
}
