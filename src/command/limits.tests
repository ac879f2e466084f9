// The largest commands that are accepted. refusals.tests has those that go beyond the limits.
import big
import server/scenarios
import ../main { output_of, rivals, rows_in, with_tool }

test "exactly 200 cats and a limit of exactly 365 evenings are accepted" with scenarios {
  arguments = "--bold 150 --bold-neutered 148 --bold-enters 80 --bold-reenters 0 --shy 50 "
    + "--shy-neutered 50 --shy-enters 0 --traps 2 --places 2 --max-evenings 365"
  expected = """
    Kind  Cats  Neutered  Enters a trap  After a capture
    Bold   150       148            80%               0%
    Shy     50        50             0%               0%

    Each evening: 2 traps and 2 veterinary places.
    Goal: catch 2 of 2 unneutered cats.

    Evenings  Odds of goal  Cats caught  Places booked  Places unused
           1        64.00%         1.60           2.00           0.40
           2        92.16%         1.92           2.72           0.80

    Suggested: 2 evenings, the fewest with a chance of at least 90%.

    With 2 evenings:
      Odds of reaching the goal: 92.16%
      Expected unused appointments: 0.80

    Another evening helps more than another trap:
      Odds with one more trap: 92.16%
      Odds with one more evening: 98.40%

    """
  with_tool(() => { expect output_of(arguments) == expected })
}

test "exactly 365 evenings are accepted, and the extra one is the 366th" with scenarios {
  colony = "--bold 1 --bold-enters 50 --shy 0 --shy-enters 0 --traps 1 --places 1"
  with_tool(() => {
    output = output_of("{colony} --evenings 365 --exact")
    expect rows_in(output)?.size == 365
    expect output.ends_with("/{big.Nat.from_u64(2).pow(366)}\n")
  })
}

test "exactly 100 plans are accepted" with scenarios {
  (traps, places) = each(("1-100", "7"), ("7", "1-100"), ("11-20", "21-30"))
  with_tool(() => {
    output = output_of("{rivals} --traps {traps} --places {places}")
    expect output.cut_text("\n\n").0.lines().size == 2 + 100
  })
}

test "a range of traps or places can end at the largest number" with scenarios {
  option = each("--traps", "--places")
  most = Int.max_value()
  with_tool(() => {
    expect output_of("{rivals} {option} {most - 1}-{most}").contains("{most}  ")
  })
}

test "the largest numbers of traps and places get exact figures" with scenarios {
  most = Int.max_value()
  colony = "--bold 1 --bold-enters 50 --shy 0 --shy-enters 0 --evenings 2"
  with_tool(() => {
    output = output_of("{colony} --traps {most} --places {most}")
    expect output.contains("Expected unused appointments: 13835058055282163709.75")
    expect output.contains("Odds with one more trap: 75.00%")
  })
}
