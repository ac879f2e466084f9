// What --book-as-needed does to a report and to a search.
import server/scenarios
import ../main { expect_refusal, output_of, readme_colony, rivals, with_tool }

test "--book-as-needed takes no value, and doesn't start a search" with scenarios {
  with_tool(() => {
    expect output_of("{rivals} --book-as-needed").starts_with("Kind  Cats")
    expect_refusal("{rivals} --book-as-needed=2", "--book-as-needed doesn't take a value")
  })
}

test "as needed, the first evening books fewer too, and --exact follows" with scenarios {
  arguments = "--bold 2 --bold-enters 50 --shy 0 --shy-enters 0 --traps 2 --places 3 --chance 50 "
    + "--book-as-needed --exact"
  expected = """
    Kind  Cats  Neutered  Enters a trap  After a capture
    Bold     2         0            50%              50%
    Shy      0         0             0%               0%

    Each evening: 2 traps and up to 3 veterinary places.
    Goal: catch 2 of 2 unneutered cats.

    Evenings  Odds of goal  Cats caught  Places booked  Places unused
           1        25.00%         1.00           2.00           1.00
           2        56.25%         1.50           3.00           1.50

    Suggested: 2 evenings, the fewest with a chance of at least 50%.

    With 2 evenings:
      Odds of reaching the goal: 56.25%
      Expected unused appointments: 1.50

    Another evening helps more than another trap:
      Odds with one more trap: 56.25%
      Odds with one more evening: 76.56%

    As exact fractions:
      Odds of reaching the goal: 9/16
      Expected unused appointments: 3/2
      Odds with one more trap: 9/16
      Odds with one more evening: 49/64

    """
  with_tool(() => { expect output_of(arguments) == expected })
}

test "as needed, the last evening books just the cats that are left" with scenarios {
  arguments = "--bold 5 --bold-enters 100 --bold-reenters 0 --shy 0 --shy-enters 0 --traps 4 "
    + "--places 3 --book-as-needed"
  expected = """
    Kind  Cats  Neutered  Enters a trap  After a capture
    Bold     5         0           100%               0%
    Shy      0         0             0%               0%

    Each evening: 4 traps and up to 3 veterinary places.
    Goal: catch 5 of 5 unneutered cats.

    Evenings  Odds of goal  Cats caught  Places booked  Places unused
           1         0.00%         3.00           3.00           0.00
           2       100.00%         5.00           5.00           0.00

    Suggested: 2 evenings, the fewest with a chance of at least 90%.

    With 2 evenings:
      Odds of reaching the goal: 100.00%
      Expected unused appointments: 0.00

    Neither another trap nor another evening helps:
      Odds with one more trap: 100.00%
      Odds with one more evening: 100.00%

    """
  with_tool(() => { expect output_of(arguments) == expected })
}

test "as needed, the comparison's plans book for a goal that isn't every cat" with scenarios {
  arguments = "--bold 4 --bold-neutered 1 --bold-enters 80 --bold-reenters 50 --shy 2 "
    + "--shy-enters 30 --traps 4 --places 3 --goal 4 --chance 50 --book-as-needed --exact"
  expected = """
    Kind  Cats  Neutered  Enters a trap  After a capture
    Bold     4         1            80%              50%
    Shy      2         0            30%              30%

    Each evening: 4 traps and up to 3 veterinary places.
    Goal: catch 4 of 5 unneutered cats.

    Evenings  Odds of goal  Cats caught  Places booked  Places unused
           1         0.00%         2.66           3.00           0.34
           2        63.04%         3.60           4.34           0.74

    Suggested: 2 evenings, the fewest with a chance of at least 50%.

    With 2 evenings:
      Odds of reaching the goal: 63.04%
      Expected unused appointments: 0.74

    Another evening helps more than another trap:
      Odds with one more trap: 64.12%
      Odds with one more evening: 84.78%

    As exact fractions:
      Odds of reaching the goal: 98506629/156250000
      Expected unused appointments: 115405199/156250000
      Odds with one more trap: 50094/78125
      Odds with one more evening: 13246905405993/15625000000000

    """
  with_tool(() => { expect output_of(arguments) == expected })
}

test "as needed, a goal of 0 books nothing" with scenarios {
  arguments = "--bold 2 --bold-neutered 2 --bold-enters 50 --shy 0 --shy-enters 0 --traps 2 "
    + "--places 2 --evenings 1 --book-as-needed"
  expected = """
    Kind  Cats  Neutered  Enters a trap  After a capture
    Bold     2         2            50%              50%
    Shy      0         0             0%               0%

    Each evening: 2 traps and up to 2 veterinary places.
    Goal: catch 0 of 0 unneutered cats.

    Evenings  Odds of goal  Cats caught  Places booked  Places unused
           1       100.00%         0.00           0.00           0.00

    Suggested: 0 evenings, the fewest with a chance of at least 90%.

    With 1 evening:
      Odds of reaching the goal: 100.00%
      Expected unused appointments: 0.00

    Neither another trap nor another evening helps:
      Odds with one more trap: 100.00%
      Odds with one more evening: 100.00%

    """
  with_tool(() => { expect output_of(arguments) == expected })
}

test "as needed, even one place is \"up to\"" with scenarios {
  arguments = "--book-as-needed --bold 3 --bold-neutered 1 --bold-enters 50 --shy 1 "
    + "--shy-enters 25 --traps 2 --places 1 --goal 3 --evenings 4 --max-evenings 4"
  expected = """
    Kind  Cats  Neutered  Enters a trap  After a capture
    Bold     3         1            50%              50%
    Shy      1         0            25%              25%

    Each evening: 2 traps and up to 1 veterinary place.
    Goal: catch 3 of 3 unneutered cats.

    Evenings  Odds of goal  Cats caught  Places booked  Places unused
           1         0.00%         0.81           1.00           0.19
           2         0.00%         1.46           2.00           0.54
           3        15.05%         1.92           3.00           1.08
           4        33.37%         2.24           3.85           1.61

    No suggestion: no number of evenings up to 4 has a chance of at least 90%.

    With 4 evenings:
      Odds of reaching the goal: 33.37%
      Expected unused appointments: 1.61

    Another evening helps more than another trap:
      Odds with one more trap: 39.59%
      Odds with one more evening: 49.33%

    """
  with_tool(() => { expect output_of(arguments) == expected })
}

test "as needed, the largest number of places books just one for one cat" with scenarios {
  most = Int.max_value()
  colony = "--bold 1 --bold-enters 50 --shy 0 --shy-enters 0 --evenings 2 --book-as-needed"
  with_tool(() => {
    output = output_of("{colony} --traps {most} --places {most}")
    expect output.contains("and up to 9,223,372,036,854,775,807 veterinary places.")
    expect output.contains("Expected unused appointments: 0.75\n")
  })
}

test "as needed, a colony's last cats leave fewer places unused" with scenarios {
  arguments = "{readme_colony} --traps 4 --places 3 --chance 50 --book-as-needed"
  expected = """
    Kind  Cats  Neutered  Enters a trap  After a capture
    Bold     8         6            60%              80%
    Shy      4         1            30%               5%

    Each evening: 4 traps and up to 3 veterinary places.
    Goal: catch 5 of 5 unneutered cats.

    Evenings  Odds of goal  Cats caught  Places booked  Places unused
           1         0.00%         1.16           3.00           1.84
           2         0.23%         2.02           5.96           3.94
           3         2.13%         2.66           8.61           5.95
           4         6.67%         3.14          10.84           7.70
           5        13.54%         3.51          12.66           9.15
           6        21.80%         3.79          14.14          10.35
           7        30.57%         4.02          15.34          11.32
           8        39.19%         4.20          16.32          12.13
           9        47.26%         4.34          17.12          12.79
          10        54.60%         4.45          17.79          13.33

    Suggested: 10 evenings, the fewest with a chance of at least 50%.

    With 10 evenings:
      Odds of reaching the goal: 54.60%
      Expected unused appointments: 13.33

    Another trap helps more than another evening:
      Odds with one more trap: 70.68%
      Odds with one more evening: 61.13%

    """
  with_tool(() => { expect output_of(arguments) == expected })
}

test "without --book-as-needed, a colony's last cats still get every place booked" with scenarios {
  arguments = "{readme_colony} --traps 4 --places 3 --chance 50"
  expected = """
    Kind  Cats  Neutered  Enters a trap  After a capture
    Bold     8         6            60%              80%
    Shy      4         1            30%               5%

    Each evening: 4 traps and 3 veterinary places.
    Goal: catch 5 of 5 unneutered cats.

    Evenings  Odds of goal  Cats caught  Places booked  Places unused
           1         0.00%         1.16           3.00           1.84
           2         0.23%         2.02           6.00           3.98
           3         2.13%         2.66           8.99           6.33
           4         6.67%         3.14          11.93           8.79
           5        13.54%         3.51          14.73          11.22
           6        21.80%         3.79          17.32          13.53
           7        30.57%         4.02          19.67          15.65
           8        39.19%         4.20          21.75          17.55
           9        47.26%         4.34          23.57          19.24
          10        54.60%         4.45          25.16          20.70

    Suggested: 10 evenings, the fewest with a chance of at least 50%.

    With 10 evenings:
      Odds of reaching the goal: 54.60%
      Expected unused appointments: 20.70

    Another trap helps more than another evening:
      Odds with one more trap: 70.68%
      Odds with one more evening: 61.13%

    """
  with_tool(() => { expect output_of(arguments) == expected })
}

test "--book-as-needed can get fewer cats neutered, and --help says so" with scenarios {
  colony = "--bold 10 --bold-enters 80 --shy 0 --shy-enters 0 --traps 4 --places 4 --goal 5"
  with_tool(() => {
    expect output_of(colony).contains("  6.40  ")
    expect output_of("{colony} --book-as-needed").contains("  5.00  ")

    help = output_of("--help").cut_text("--book-as-needed").1 else ""
    expect help.cut_text("--goal").0
      .contains("no cat beyond the goal is caught, so fewer may be neutered")
  })
}

// In a search.

test "as needed, a search's costs and ranking follow the bookings" with scenarios {
  arguments = "{readme_colony} --traps 4-5 --places 1-3 --chance 50 --max-evenings 9 "
    + "--trap-cost 200 --evening-cost 150 --unused-cost 100 --book-as-needed"
  expected = """
    Plans with a chance of at least 50%, cheapest first:
    Traps  Places  Evenings  Odds of goal  Cats caught  Places unused     Cost
        5       2         8        54.56%         4.46           7.15  2738.29
        5       3         8        56.05%         4.48           9.78  2984.38

    Plans that fall short, closest first:
    Traps  Places  Evenings  Odds of goal  Cats caught  Places unused     Cost
        5       1         9        48.26%         4.38           3.77  2600.81
        4       3         9        47.26%         4.34          12.79  3257.33
        4       2         9        46.38%         4.33           9.35  2923.85
        4       1         9        33.24%         4.12           4.38  2512.32

    Cheapest plan: 5 traps and up to 2 veterinary places.
      Expected evenings held: 6.82
      Expected cost: 2738.29

    Kind  Cats  Neutered  Enters a trap  After a capture
    Bold     8         6            60%              80%
    Shy      4         1            30%               5%

    Each evening: 5 traps and up to 2 veterinary places.
    Goal: catch 5 of 5 unneutered cats.

    Evenings  Odds of goal  Cats caught  Places booked  Places unused
           1         0.00%         1.35           2.00           0.65
           2         0.00%         2.32           4.00           1.68
           3         3.61%         3.01           5.93           2.92
           4        11.92%         3.50           7.60           4.11
           5        22.81%         3.85           8.97           5.12
           6        34.24%         4.11          10.06           5.95
           7        45.00%         4.31          10.92           6.62
           8        54.56%         4.46          11.60           7.15

    Suggested: 8 evenings, the fewest with a chance of at least 50%.

    With 8 evenings:
      Odds of reaching the goal: 54.56%
      Expected unused appointments: 7.15

    Another trap helps more than another evening:
      Odds with one more trap: 66.96%
      Odds with one more evening: 62.76%

    """
  with_tool(() => { expect output_of(arguments) == expected })
}

test "as needed, an evening costs the same however few places it books" with scenarios {
  arguments = "--bold 2 --bold-enters 50 --shy 1 --shy-enters 0 --traps 1-2 --places 3 "
    + "--max-evenings 2 --evening-cost 10 --unused-cost 2.5 --book-as-needed --exact"
  expected = """
    Plans that fall short, closest first:
    Traps  Places  Evenings  Odds of goal  Cats caught  Places unused   Cost
        2       3         2         0.00%         1.50           3.50  28.75
        1       3         2         0.00%         1.22           4.03  30.08

    Closest plan: 2 traps and up to 3 veterinary places.
      Expected evenings held: 2.00
      Expected cost: 28.75

    Kind  Cats  Neutered  Enters a trap  After a capture
    Bold     2         0            50%              50%
    Shy      1         0             0%               0%

    Each evening: 2 traps and up to 3 veterinary places.
    Goal: catch 3 of 3 unneutered cats.

    Evenings  Odds of goal  Cats caught  Places booked  Places unused
           1         0.00%         1.00           3.00           2.00
           2         0.00%         1.50           5.00           3.50

    No suggestion: no number of evenings up to 2 has a chance of at least 90%.

    With 2 evenings:
      Odds of reaching the goal: 0.00%
      Expected unused appointments: 3.50

    Neither another trap nor another evening brings the goal within reach:
      Odds with one more trap: 0.00%
      Odds with one more evening: 0.00%

    Another evening catches more cats than another trap:
      Cats caught as planned: 1.50
      Cats caught with one more trap: 1.50
      Cats caught with one more evening: 1.75

    As exact fractions:
      Odds of reaching the goal: 0
      Expected unused appointments: 7/2
      Odds with one more trap: 0
      Odds with one more evening: 0
      Cats caught as planned: 3/2
      Cats caught with one more trap: 3/2
      Cats caught with one more evening: 7/4
      Expected cost: 115/4

    """
  with_tool(() => { expect output_of(arguments) == expected })
}
