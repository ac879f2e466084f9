// Which runs warn that they're large. test/large.sh tries the warning in the built program.
import server/scenarios { run_command }
import ../main { output_of, with_tool }

const large_run = "This is a large run. It can take minutes or hours, and gigabytes of memory. "
  + "Press Ctrl-C to stop it.\n"

// Nobody enters a trap, so even the largest of these is quick.
fn idle_colony(bold_left: Int, shy_left: Int) -> Text {
  "--bold {bold_left + 60} --bold-neutered 60 --bold-enters 0 --shy {shy_left + 60} "
    + "--shy-neutered 60 --shy-enters 0 --traps 1 --places 1 --goal 0"
}

test "a run warns just if it's large, on both sides of each limit" with scenarios {
  // The most unneutered cats that get no warning with these options.
  (options, most) = each(
    ("", 50),
    ("--max-evenings 0 --evenings 0", 50),
    ("--max-evenings 60 --evenings 60 --book-as-needed --exact", 50),
    ("--max-evenings 61", 20),
    ("--max-evenings 61 --evenings 0", 20),
    ("--max-evenings 0 --evenings 61", 20),
    ("--traps 1-1", 20),
    ("--places 1-2", 20),
    ("--trap-cost 0", 20),
    ("--evening-cost 0", 20),
    ("--unused-cost 0", 20),
    ("--traps 1-2 --max-evenings 365 --evenings 61", 20),
  )

  with_tool(() => {
    for left in [0, 20, 21, 50, 51] {
      for bold_left in [0, left / 2, left] {
        run = run_command("{idle_colony(bold_left, left - bold_left)} {options}")
        expect (run.exit_code, run.stderr) == (0, if left > most { large_run } else { "" })
      }
    }
  })
}

test "51 unneutered cats make a large run, even for one evening" with scenarios {
  arguments = "--bold 51 --bold-enters 100 --bold-reenters 0 --shy 0 --shy-enters 0 --traps 3 "
    + "--places 2 --max-evenings 1"
  expected = """
    Kind  Cats  Neutered  Enters a trap  After a capture
    Bold    51         0           100%               0%
    Shy      0         0             0%               0%

    Each evening: 3 traps and 2 veterinary places.
    Goal: catch 51 of 51 unneutered cats.

    Evenings  Odds of goal  Cats caught  Places booked  Places unused
           1         0.00%         2.00           2.00           0.00

    No suggestion: no number of evenings up to 1 has a chance of at least 90%.

    With 1 evening:
      Odds of reaching the goal: 0.00%
      Expected unused appointments: 0.00

    Neither another trap nor another evening brings the goal within reach:
      Odds with one more trap: 0.00%
      Odds with one more evening: 0.00%

    Another evening catches more cats than another trap:
      Cats caught as planned: 2.00
      Cats caught with one more trap: 2.00
      Cats caught with one more evening: 4.00

    """
  with_tool(() => { expect output_of(arguments, stderr: large_run) == expected })
}

test "21 unneutered cats make a search large, whatever the goal" with scenarios {
  arguments = "--bold 20 --bold-enters 100 --bold-reenters 0 --shy 1 --shy-enters 0 --traps 2-3 "
    + "--places 2 --goal 4 --trap-cost 10"
  expected = """
    Plans with a chance of at least 90%, cheapest first:
    Traps  Places  Evenings  Odds of goal  Cats caught  Places unused   Cost
        2       2         2       100.00%         4.00           0.00  20.00
        3       2         2       100.00%         4.00           0.00  30.00

    Cheapest plan: 2 traps and 2 veterinary places.
      Expected evenings held: 2.00
      Expected cost: 20.00

    Kind  Cats  Neutered  Enters a trap  After a capture
    Bold    20         0           100%               0%
    Shy      1         0             0%               0%

    Each evening: 2 traps and 2 veterinary places.
    Goal: catch 4 of 21 unneutered cats.

    Evenings  Odds of goal  Cats caught  Places booked  Places unused
           1         0.00%         2.00           2.00           0.00
           2       100.00%         4.00           4.00           0.00

    Suggested: 2 evenings, the fewest with a chance of at least 90%.

    With 2 evenings:
      Odds of reaching the goal: 100.00%
      Expected unused appointments: 0.00

    Neither another trap nor another evening helps:
      Odds with one more trap: 100.00%
      Odds with one more evening: 100.00%

    """
  with_tool(() => { expect output_of(arguments, stderr: large_run) == expected })
}

test "21 unneutered cats and a limit of 61 evenings make a large run" with scenarios {
  arguments = "--bold 21 --bold-enters 100 --bold-reenters 0 --shy 0 --shy-enters 0 --traps 7 "
    + "--places 7 --max-evenings 61"
  expected = """
    Kind  Cats  Neutered  Enters a trap  After a capture
    Bold    21         0           100%               0%
    Shy      0         0             0%               0%

    Each evening: 7 traps and 7 veterinary places.
    Goal: catch 21 of 21 unneutered cats.

    Evenings  Odds of goal  Cats caught  Places booked  Places unused
           1         0.00%         7.00           7.00           0.00
           2         0.00%        14.00          14.00           0.00
           3       100.00%        21.00          21.00           0.00

    Suggested: 3 evenings, the fewest with a chance of at least 90%.

    With 3 evenings:
      Odds of reaching the goal: 100.00%
      Expected unused appointments: 0.00

    Neither another trap nor another evening helps:
      Odds with one more trap: 100.00%
      Odds with one more evening: 100.00%

    """
  with_tool(() => { expect output_of(arguments, stderr: large_run) == expected })
}

test "21 unneutered cats and --evenings 61 make a large run, despite a low limit" with scenarios {
  arguments = "--bold 21 --bold-enters 100 --bold-reenters 0 --shy 0 --shy-enters 0 --traps 7 "
    + "--places 7 --max-evenings 2 --evenings 61"
  opening = """
    Kind  Cats  Neutered  Enters a trap  After a capture
    Bold    21         0           100%               0%
    Shy      0         0             0%               0%

    Each evening: 7 traps and 7 veterinary places.
    Goal: catch 21 of 21 unneutered cats.

    Evenings  Odds of goal  Cats caught  Places booked  Places unused
           1         0.00%         7.00           7.00           0.00
           2         0.00%        14.00          14.00           0.00

    """
  later_rows = List.filled_by(59, at => {
    "{"{at + 3}".pad_start(8)}       100.00%        21.00          21.00           0.00\n"
  })

  ending = """

    No suggestion: no number of evenings up to 2 has a chance of at least 90%.

    With 61 evenings:
      Odds of reaching the goal: 100.00%
      Expected unused appointments: 0.00

    Neither another trap nor another evening helps:
      Odds with one more trap: 100.00%
      Odds with one more evening: 100.00%

    """
  with_tool(() => {
    expect output_of(arguments, stderr: large_run) == opening + later_rows.join("") + ending
  })
}
