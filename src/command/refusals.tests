// Which commands are refused, and in what words. limits.tests has the largest that are accepted.
import server/scenarios
import ../main { expect_refusal, with_tool }

// The required options, apart from --bold and --shy. The last value of an option is the one that's
// used, so a test can give one of these again.
const basics = "--bold-enters 80 --shy-enters 0 --traps 2 --places 2"

const too_many_cats = "--bold and --shy add up to more than the limit of 200 cats"
const too_long_a_limit = "--max-evenings is more than the limit of 365"
const too_many_evenings = "--evenings is more than the limit of 365"
const too_many_plans = "--traps and --places make more than the limit of 100 plans"

// An option that isn't valid by itself.

test "a kind's chance is needed even if it has no cats" with scenarios {
  (given, missing) = each(("bold", "shy"), ("shy", "bold"))
  with_tool(() => {
    expect_refusal(
      "--{given} 1 --{given}-enters 50 --{missing} 0 --traps 1 --places 1",
      "--{missing}-enters is needed",
    )
  })
}

test "each count is refused by name if it's negative or isn't a number" with scenarios {
  option = each("bold", "bold-neutered", "shy", "shy-neutered", "goal", "max-evenings", "evenings")
  with_tool(() => {
    arguments = "{basics} --bold 2 --shy 1 --{option}"
    expect_refusal("{arguments} -1", "--{option} must be at least 0, and not too large")
    expect_refusal("{arguments} 1.5", "--{option} has to be an integer")
  })
}

test "a cost that breaks the rules is refused by name" with scenarios {
  option = each("--trap-cost", "--evening-cost", "--unused-cost")
  with_tool(() => {
    for amount in ["-1", "1000000.01", "0.001", "1.500", "5%", "free"] {
      expect_refusal(
        "{basics} --bold 2 --shy 1 {option} {amount}",
        "{option} must be an amount from 0 to 1000000, with at most two decimals",
      )
    }
  })
}

test "a range that runs backward, lacks an end or starts below 1 is refused" with scenarios {
  option = each("--traps", "--places")
  with_tool(() => {
    for (range, complaint) in [
      ("3-2", "has a range that runs backward"),
      ("1-0", "has a range that runs backward"),
      ("18446744073709551617-1", "has a range that runs backward"),
      ("3-", "has to be an integer, or a range such as 4-10"),
      ("-3", "must be at least 1"),
      ("0-3", "must be at least 1"),
      ("-1-3", "must be at least 1"),
    ] {
      expect_refusal("{basics} --bold 3 --shy 1 {option} {range}", "{option} {complaint}")
    }
  })
}

test "a cost of 1.500 is refused, since in Turkey that's how 1500 is written" with scenarios {
  arguments =
    "--bold 3 --bold-enters 60 --shy 1 --shy-enters 20 --traps 2 --places 1 " + "--trap-cost 1.500"
  with_tool(() => {
    expect_refusal(
      arguments,
      "--trap-cost must be an amount from 0 to 1000000, with at most two decimals",
    )
  })
}

// A command that's beyond the limits.

test "one cat or one evening too many is refused" with scenarios {
  with_tool(() => {
    expect_refusal(
      "{basics} --bold 150 --bold-neutered 148 --bold-reenters 0 --shy 51 --shy-neutered 51",
      too_many_cats,
    )
    expect_refusal("{basics} --bold 201 --shy 0", too_many_cats)
    expect_refusal("{basics} --bold 0 --shy 201", too_many_cats)
    expect_refusal("{basics} --bold 2 --shy 0 --max-evenings 366", too_long_a_limit)
    expect_refusal("{basics} --bold 2 --shy 0 --max-evenings 366 --evenings 1", too_long_a_limit)
    expect_refusal("{basics} --bold 2 --shy 0 --evenings 366", too_many_evenings)
  })
}

test "a refusal names every option at fault and its limit, however large they are" with scenarios {
  huge = each("1000", "{Int.max_value()}", "18446744073709551617", "9".repeat(6000))
  with_tool(() => {
    expect_refusal("{basics} --bold {huge} --shy {huge}", too_many_cats)
    expect_refusal("{basics} --bold {huge} --bold-neutered {huge} --shy 0", too_many_cats)
    expect_refusal(
      "{basics} --bold 0 --shy {huge} --shy-neutered {huge} --goal {huge}",
      too_many_cats,
    )
    expect_refusal("{basics} --bold 2 --shy 0 --max-evenings {huge}", too_long_a_limit)
    expect_refusal("{basics} --bold 2 --shy 0 --evenings {huge}", too_many_evenings)
    expect_refusal(
      "{basics} --bold {huge} --shy 0 --max-evenings {huge} --evenings {huge}",
      "{too_many_cats}; {too_long_a_limit}; {too_many_evenings}",
    )
  })
}

test "more than 100 plans are refused, however wide the ranges" with scenarios {
  most = Int.max_value()
  huge = "9".repeat(6000)
  with_tool(() => {
    for (traps, places) in [
      ("1-101", "1"),
      ("1", "1-101"),
      ("1-17", "1-6"),
      ("1-4294967296", "1-4294967296"),
      ("1-{most}", "1-{most}"),
    ] {
      expect_refusal("{basics} --bold 3 --shy 1 --traps {traps} --places {places}", too_many_plans)
    }

    expect_refusal(
      "{basics} --bold 201 --shy 0 --traps 1-{huge} --places 1-{huge}",
      "{too_many_cats}; --traps is out of range; --places is out of range; {too_many_plans}",
    )
  })
}

test "traps and places can't go beyond the largest number" with scenarios {
  option = each("--traps", "--places")
  with_tool(() => {
    for value in ["9223372036854775808", "{Int.max_value()}-9223372036854775808"] {
      expect_refusal("{basics} --bold 3 --shy 1 {option} {value}", "{option} is out of range")
    }
  })
}

// Options that contradict each other, among others.

test "options that make no sense are refused" with scenarios {
  (arguments, message) = each(
    ("--traps 1 --places 1 --bold-neutered 3", "--bold-neutered is more than --bold"),
    ("--traps 1 --places 1 --shy-neutered 2", "--shy-neutered is more than --shy"),
    (
      "--traps 1 --places 1 --bold-neutered 1 --goal 3",
      "--goal is more than the number of unneutered cats",
    ),
    (
      "--traps 1 --places 1 --shy-neutered 1 --goal 3",
      "--goal is more than the number of unneutered cats",
    ),
    ("--traps 1 --places 1 --goal 4", "--goal is more than the number of unneutered cats"),
    ("--traps 1 --places 1 --goal -1", "--goal must be at least 0, and not too large"),
    (
      "--traps 1 --places 1 --chance 101",
      "--chance must be a percentage from 0 to 100, with at most two decimals",
    ),
    ("--traps 1 --places 1 --evenings -1", "--evenings must be at least 0, and not too large"),
    ("--traps 0 --places 1", "--traps must be at least 1"),
    ("--traps 1 --places 0", "--places must be at least 1"),
    ("--traps 1", "--places is needed"),
    ("--places 1", "--traps is needed"),
  )

  with_tool(() => {
    expect_refusal("--bold 2 --bold-enters 70 --shy 1 --shy-enters 20 {arguments}", message)
  })
}

// Which complaint comes first.

test "each fault is reported only once those of the earlier checks are mended" with scenarios {
  // These are in the order that options.stet gives.
  faults: List<(Text, Text)> = [
    ("--dogs", "unknown option --dogs"),
    ("--chance 101", "--chance must be a percentage from 0 to 100, with at most two decimals"),
    ("--traps 0", "--traps must be at least 1"),
    ("--evenings 366", too_many_evenings),
    ("--bold-neutered 3", "--bold-neutered is more than --bold"),
    ("--goal 4", "--goal is more than the number of unneutered cats"),
  ]

  with_tool(() => {
    for at, (_, message) in faults {
      unmended = faults[at..].map(fault => copy fault.0).reversed().join(" ")
      expect_refusal("{basics} --bold 2 --shy 1 {unmended}", message)
    }

    expect_refusal("{basics} --bold many", "--shy is needed")
  })
}

test "a value that's too low is refused before a colony that's too large" with scenarios {
  arguments = "--bold 300 --bold-enters 60 --shy 1 --shy-enters 20 --traps 2 --places 1 --goal -1"
  with_tool(() => expect_refusal(arguments, "--goal must be at least 0, and not too large"))
}

test "every broken limit is named, before there are too many neutered cats" with scenarios {
  arguments = "--bold 201 --bold-neutered 300 --bold-enters 60 --shy 0 --shy-enters 20 "
    + "--traps 1-9223372036854775808 --places 1 --evenings 366"
  with_tool(() => {
    expect_refusal(
      arguments,
      "{too_many_cats}; {too_many_evenings}; --traps is out of range; {too_many_plans}",
    )
  })
}

test "a negative number can't bring a colony under the limit" with scenarios {
  with_tool(() => {
    expect_refusal("{basics} --bold 300 --shy -100", "--shy must be at least 0, and not too large")
  })
}

test "a range that runs backward can't bring a search under the limit" with scenarios {
  with_tool(() => {
    expect_refusal(
      "{basics} --bold 3 --shy 1 --traps 1-1000 --places 3-2",
      "--places has a range that runs backward",
    )
  })
}

test "a large command that's refused gets only its refusal" with scenarios {
  with_tool(() => {
    expect_refusal("{basics} --bold 201 --shy 0", too_many_cats)
    expect_refusal("{basics} --bold 60 --shy 0 --evenings 366", too_many_evenings)
    expect_refusal("{basics} --bold 60 --shy 0 --traps 1-101", too_many_plans)
    expect_refusal(
      "{basics} --bold 60 --shy 1 --shy-neutered 2",
      "--shy-neutered is more than --shy",
    )
    expect_refusal(
      "{basics} --bold 60 --shy 0 --goal 61",
      "--goal is more than the number of unneutered cats",
    )
  })
}
