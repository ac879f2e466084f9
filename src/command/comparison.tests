// Whether another trap or another evening helps more.
import server/scenarios
import ../main { output_of, three_left, with_tool }

// By the odds of the goal.

test "another evening can help more than another trap, or as much, or neither helps"
    with scenarios {
  keen = "--bold 2 --bold-enters 100 --bold-reenters 0 --shy 0 --shy-enters 0 --traps 1"
  with_tool(() => {
    expect output_of("{keen} --places 1 --evenings 1").contains("Another evening helps more")
    expect output_of("{keen} --places 2 --evenings 1").contains("help equally")
    expect output_of("{keen} --places 2 --evenings 2").contains("Neither another trap nor")
  })
}

test "the odds alone decide if either addition has any chance, however small" with scenarios {
  (arguments, winner, with_trap, with_evening) = each(
    ("--bold 2 --places 1 --evenings 1", "evening helps more than another trap", "0.00%", "<0.01%"),
    ("--bold 4 --places 2 --evenings 2", "trap helps more than another evening", "<0.01%", "0.00%"),
  )

  ending = """
    Another {winner}:
      Odds with one more trap: {with_trap}
      Odds with one more evening: {with_evening}

    """
  timid = "--bold-enters 0.1 --shy 0 --shy-enters 0 --traps 1"
  with_tool(() => { expect output_of("{timid} {arguments}").ends_with(ending) })
}

test "a goal that's already certain isn't called out of reach" with scenarios {
  ending = """
    Neither another trap nor another evening helps:
      Odds with one more trap: 100.00%
      Odds with one more evening: 100.00%

    """
  arguments = each("--goal 0", "--goal 1 --evenings 1", "--evenings 3")
  with_tool(() => {
    expect output_of("{three_left} {arguments}").ends_with(ending)
  })
}

// By the cats caught, when the goal is out of reach.

test "when the goal is out of reach, another evening can catch more" with scenarios {
  arguments = "--bold 10 --bold-enters 65 --bold-reenters 50 --shy 10 --shy-enters 20 "
    + "--shy-reenters 5 --traps 4 --places 2 --evenings 3 --max-evenings 3"
  expected = """
    Kind  Cats  Neutered  Enters a trap  After a capture
    Bold    10         0            65%              50%
    Shy     10         0            20%               5%

    Each evening: 4 traps and 2 veterinary places.
    Goal: catch 20 of 20 unneutered cats.

    Evenings  Odds of goal  Cats caught  Places booked  Places unused
           1         0.00%         2.00           2.00           0.00
           2         0.00%         4.00           4.00           0.00
           3         0.00%         5.98           6.00           0.02

    No suggestion: no number of evenings up to 3 has a chance of at least 90%.

    With 3 evenings:
      Odds of reaching the goal: 0.00%
      Expected unused appointments: 0.02

    Neither another trap nor another evening brings the goal within reach:
      Odds with one more trap: 0.00%
      Odds with one more evening: 0.00%

    Another evening catches more cats than another trap:
      Cats caught as planned: 5.98
      Cats caught with one more trap: 6.00
      Cats caught with one more evening: 7.91

    """
  with_tool(() => { expect output_of(arguments) == expected })
}

test "another trap can catch more, and --exact ends with the catches" with scenarios {
  arguments = "--bold 8 --bold-enters 100 --bold-reenters 100 --shy 0 --shy-enters 0 --traps 1 "
    + "--places 2 --evenings 2 --max-evenings 2 --exact"
  expected = """
    Kind  Cats  Neutered  Enters a trap  After a capture
    Bold     8         0           100%             100%
    Shy      0         0             0%               0%

    Each evening: 1 trap and 2 veterinary places.
    Goal: catch 8 of 8 unneutered cats.

    Evenings  Odds of goal  Cats caught  Places booked  Places unused
           1         0.00%         1.00           2.00           1.00
           2         0.00%         1.88           4.00           2.13

    No suggestion: no number of evenings up to 2 has a chance of at least 90%.

    With 2 evenings:
      Odds of reaching the goal: 0.00%
      Expected unused appointments: 2.13

    Neither another trap nor another evening brings the goal within reach:
      Odds with one more trap: 0.00%
      Odds with one more evening: 0.00%

    Another trap catches more cats than another evening:
      Cats caught as planned: 1.88
      Cats caught with one more trap: 3.50
      Cats caught with one more evening: 2.64

    As exact fractions:
      Odds of reaching the goal: 0
      Expected unused appointments: 17/8
      Odds with one more trap: 0
      Odds with one more evening: 0
      Cats caught as planned: 15/8
      Cats caught with one more trap: 7/2
      Cats caught with one more evening: 169/64

    """
  with_tool(() => { expect output_of(arguments) == expected })
}

test "another trap and another evening can add equally to the catch" with scenarios {
  arguments = "--bold 4 --bold-enters 100 --bold-reenters 0 --shy 0 --shy-enters 0 --traps 1 "
    + "--places 2 --evenings 1"
  expected = """
    Kind  Cats  Neutered  Enters a trap  After a capture
    Bold     4         0           100%               0%
    Shy      0         0             0%               0%

    Each evening: 1 trap and 2 veterinary places.
    Goal: catch 4 of 4 unneutered cats.

    Evenings  Odds of goal  Cats caught  Places booked  Places unused
           1         0.00%         1.00           2.00           1.00
           2         0.00%         2.00           4.00           2.00
           3         0.00%         3.00           6.00           3.00
           4       100.00%         4.00           8.00           4.00

    Suggested: 4 evenings, the fewest with a chance of at least 90%.

    With 1 evening:
      Odds of reaching the goal: 0.00%
      Expected unused appointments: 1.00

    Neither another trap nor another evening brings the goal within reach:
      Odds with one more trap: 0.00%
      Odds with one more evening: 0.00%

    Another trap and another evening add equally to the catch:
      Cats caught as planned: 1.00
      Cats caught with one more trap: 2.00
      Cats caught with one more evening: 2.00

    """
  with_tool(() => { expect output_of(arguments) == expected })
}

test "neither another trap nor another evening catches a cat that never enters" with scenarios {
  arguments = "--bold 2 --bold-neutered 2 --bold-enters 60 --shy 2 --shy-enters 0 --traps 2 "
    + "--places 1 --max-evenings 2"
  expected = """
    Kind  Cats  Neutered  Enters a trap  After a capture
    Bold     2         2            60%              60%
    Shy      2         0             0%               0%

    Each evening: 2 traps and 1 veterinary place.
    Goal: catch 2 of 2 unneutered cats.

    Evenings  Odds of goal  Cats caught  Places booked  Places unused
           1         0.00%         0.00           1.00           1.00
           2         0.00%         0.00           2.00           2.00

    No suggestion: no number of evenings up to 2 has a chance of at least 90%.

    With 2 evenings:
      Odds of reaching the goal: 0.00%
      Expected unused appointments: 2.00

    Neither another trap nor another evening brings the goal within reach:
      Odds with one more trap: 0.00%
      Odds with one more evening: 0.00%

    Neither another trap nor another evening catches more cats:
      Cats caught as planned: 0.00
      Cats caught with one more trap: 0.00
      Cats caught with one more evening: 0.00

    """
  with_tool(() => { expect output_of(arguments) == expected })
}

// "The difference is too small to show."

test "a lead of 99.99% over 99.99% is called too small to show" with scenarios {
  arguments = "--bold 2 --bold-neutered 1 --bold-enters 95 --bold-reenters 10 --shy 0 "
    + "--shy-enters 0 --traps 1 --places 1 --evenings 5"
  expected = """
    Kind  Cats  Neutered  Enters a trap  After a capture
    Bold     2         1            95%              10%
    Shy      0         0             0%               0%

    Each evening: 1 trap and 1 veterinary place.
    Goal: catch 1 of 1 unneutered cat.

    Evenings  Odds of goal  Cats caught  Places booked  Places unused
           1        90.25%         0.90           1.00           0.10
           2        99.04%         0.99           1.10           0.11
           3        99.90%         1.00           1.11           0.11
           4        99.99%         1.00           1.11           0.11
           5        99.99%         1.00           1.11           0.11

    Suggested: 1 evening, the fewest with a chance of at least 90%.

    With 5 evenings:
      Odds of reaching the goal: 99.99%
      Expected unused appointments: 0.11

    Another trap helps more than another evening:
      Odds with one more trap: 99.99%
      Odds with one more evening: 99.99%
      The difference is too small to show.

    """
  with_tool(() => { expect output_of(arguments) == expected })
}

test "a lead of <0.01% over <0.01% is called too small to show" with scenarios {
  arguments = "--bold 2 --bold-enters 0.1 --shy 0 --shy-enters 0 --traps 1 --places 2 --evenings 1"
  ending = """
    Another evening helps more than another trap:
      Odds with one more trap: <0.01%
      Odds with one more evening: <0.01%
      The difference is too small to show.

    """
  with_tool(() => { expect output_of(arguments).ends_with(ending) })
}

test "a lead in cats can be called too small to show, but not in the fractions" with scenarios {
  arguments = "--bold 3 --bold-enters 0.01 --shy 0 --shy-enters 0 --traps 1 --places 1 --evenings 0"
  ending = """
    Neither another trap nor another evening brings the goal within reach:
      Odds with one more trap: 0.00%
      Odds with one more evening: 0.00%

    Another evening catches more cats than another trap:
      Cats caught as planned: 0.00
      Cats caught with one more trap: 0.00
      Cats caught with one more evening: 0.00
      The difference is too small to show.

    As exact fractions:
      Odds of reaching the goal: 0
      Expected unused appointments: 0
      Odds with one more trap: 0
      Odds with one more evening: 0
      Cats caught as planned: 0
      Cats caught with one more trap: 0
      Cats caught with one more evening: 299970001/1000000000000

    """
  with_tool(() => { expect output_of("{arguments} --exact").ends_with(ending) })
}

test "a tie in the odds isn't called a difference too small to show" with scenarios {
  keen = "--bold 2 --bold-enters 100 --bold-reenters 0 --shy 0 --shy-enters 0 --traps 1"
  ending = """
    Another trap and another evening help equally:
      Odds with one more trap: 100.00%
      Odds with one more evening: 100.00%

    """
  with_tool(() => {
    expect output_of("{keen} --places 2 --evenings 1").ends_with(ending)
  })
}
