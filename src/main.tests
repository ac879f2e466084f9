// These tests run the real main on a simulated machine.
import server/scenarios { CommandResult, run_command }
import ./model_report { Question }

pub fn with_tool(scene: fn()) { scenarios.run(main, autostart: false, scene) }

// A neutered cat that always comes, and a shy one that comes half the time. With one trap, the shy
// one is caught on a quarter of all evenings.
pub const rivals = "--bold 1 --bold-neutered 1 --bold-enters 80 --bold-reenters 100 "
  + "--shy 1 --shy-enters 50% --shy-reenters 2.5 --traps 1 --places 2"

// The colony of README.md's examples. Five of its 12 cats are unneutered.
pub const readme_colony = "--bold 8 --bold-neutered 6 --bold-enters 60 --bold-reenters 80 "
  + "--shy 4 --shy-neutered 1 --shy-enters 30 --shy-reenters 5"

// Returns what a run prints, which has to succeed, with just `stderr` on standard error.
pub fn output_of(arguments: Str, stderr: Str = "") -> Text {
  run = run_command(arguments)
  expect (run.exit_code, run.stderr) == (0, stderr)
  run.stdout
}

// Returns the lines that a run prints, with one space between words, as the models write them.
pub fn unaligned_lines_of(arguments: Str) -> List<Text> {
  output_of(arguments).lines().map(line => line.words().list().join(" "))
}

pub fn expect_refusal(arguments: Str, message: Str) {
  expect run_command(arguments)
    == CommandResult { exit_code: 2, stderr: "lastcats: {message} (see --help)\n" }
}

test "a report has the colony, the evenings, the suggestion and the comparison" with scenarios {
  expected = """
    Kind  Cats  Neutered  Enters a trap  After a capture
    Bold     1         1            80%             100%
    Shy      1         0            50%             2.5%

    Each evening: 1 trap and 2 veterinary places.
    Goal: catch 1 of 1 unneutered cat.

    Evenings  Odds of goal  Cats caught  Places booked  Places unused
           1        25.00%         0.25           2.00           1.75
           2        43.75%         0.44           3.50           3.06
           3        57.81%         0.58           4.63           4.05

    Suggested: 3 evenings, the fewest with a chance of at least 50%.

    With 3 evenings:
      Odds of reaching the goal: 57.81%
      Expected unused appointments: 4.05

    Another trap helps more than another evening:
      Odds with one more trap: 87.50%
      Odds with one more evening: 68.35%

    """
  with_tool(() => { expect output_of("{rivals} --chance 50") == expected })
}

test "every line of the report is the model's" (question: Question) with scenarios {
  with_tool(() => {
    expect unaligned_lines_of(question.arguments()) == question.report()
  })
}

test "--exact adds the fractions to the report" with scenarios {
  fractions = """

    As exact fractions:
      Odds of reaching the goal: 37/64
      Expected unused appointments: 259/64
      Odds with one more trap: 7/8
      Odds with one more evening: 175/256

    """
  with_tool(() => {
    expect output_of("{rivals} --chance 50 --exact")
      == output_of("{rivals} --chance 50") + fractions
  })
}

test "the odds are for the evenings that were asked for, even beyond the limit" with scenarios {
  with_tool(() => {
    fewer = output_of("{rivals} --chance 50 --evenings 1")
    expect fewer.contains("57.81%") and fewer.contains("Suggested: 3 evenings")
    expect fewer.contains("With 1 evening:\n  Odds of reaching the goal: 25.00%")

    more = output_of("{rivals} --chance 50 --max-evenings 2 --evenings 4")
    expect more.contains(
      "No suggestion: no number of evenings up to 2 has a chance of at least 50%."
    )
    expect more.contains("With 4 evenings:\n  Odds of reaching the goal: 68.35%")
  })
}

// Returns the first column of the table of evenings, or none if there's no table.
pub fn rows_in(output: Str) -> List<Text>? {
  table = try output.cut_text("Places unused\n").1
  table.cut_text("\n\n").0.lines().map(line => copy line.trim().cut(' ').0)
}

test "the table runs to the suggestion or the limit, or to --evenings if later" with scenarios {
  // It takes three evenings to reach a chance of 50%.
  (arguments, last_row) = each(
    ("--chance 50", 3),
    ("--chance 50 --evenings 0", 3),
    ("--chance 50 --evenings 2", 3),
    ("--chance 50 --evenings 5", 5),
    ("--chance 100 --max-evenings 4", 4),
    ("--chance 100 --max-evenings 4 --evenings 2", 4),
    ("--chance 100 --max-evenings 4 --evenings 6", 6),
    ("--chance 100", 30),
    ("--chance 25", 1),
    ("--chance 0 --evenings 1", 1),
    ("--max-evenings 1", 1),
  )

  with_tool(() => {
    expect rows_in(output_of("{rivals} {arguments}")) == List.filled_by(last_row, at => "{at + 1}")
  })
}

test "there's no table of evenings if it would have no rows" with scenarios {
  arguments = each("--chance 0", "--goal 0", "--max-evenings 0", "--chance 0 --evenings 0")
  with_tool(() => { expect rows_in(output_of("{rivals} {arguments}")) is none })
}

test "--exact gives the fractions for the evenings that were asked for" with scenarios {
  fractions = """
    As exact fractions:
      Odds of reaching the goal: 7/16
      Expected unused appointments: 49/16
      Odds with one more trap: 3/4
      Odds with one more evening: 37/64

    """

  // The suggestion is earlier, later and missing.
  chance = each(25, 50, 100)
  with_tool(() => {
    expect output_of("{rivals} --chance {chance} --evenings 2 --exact").ends_with(fractions)
  })
}

// Two bold cats and one shy one are unneutered. Only they come, and one is caught on each evening.
pub const three_left = "--bold 3 --bold-neutered 1 --bold-enters 100 --bold-reenters 0 "
  + "--shy 3 --shy-neutered 2 --shy-enters 100 --shy-reenters 0 --traps 1 --places 1"

test "the goal is the one that was asked for, from none of the cats to all" with scenarios {
  goal = each(0..=3)
  with_tool(() => {
    output = output_of("{three_left} --goal {goal}")
    expect output.contains("\nGoal: catch {goal} of 3 unneutered cats.\n")
    expect output.contains("\nSuggested: {goal} evening")
  })
}

test "the goal is all the unneutered cats unless the user says so" with scenarios {
  with_tool(() => {
    expect output_of(three_left) == output_of("{three_left} --goal 3")
  })
}

test "a cat that never enters a trap leaves only a smaller goal within reach" with scenarios {
  colony = "--bold 1 --bold-enters 100 --shy 1 --shy-enters 0 --traps 2 --places 1"
  with_tool(() => {
    all_cats = output_of(colony)
    expect all_cats.contains("no number of evenings up to 30 has a chance of at least 90%")
    expect all_cats.contains("goal: 0.00%\n  Expected unused appointments: 29.00")
    expect output_of("{colony} --goal 1 --chance 100").contains("Suggested: 1 evening,")
  })
}

test "a capture changes nothing unless the user says so" with scenarios {
  colony = "--bold 2 --bold-enters 70 --shy 2 --shy-enters 20 --traps 1 --places 1 --max-evenings 6"
  with_tool(() => {
    expect output_of(colony) == output_of("{colony} --bold-reenters 70 --shy-reenters 20")
  })
}

// Returns the arguments without this option and its value.
fn without(arguments: Str, option: Str) -> Text {
  (before, some(rest)) = arguments.cut_text("{option} ") else panic("the option was given")
  "{before}{rest.cut(' ').1 else ""}"
}

test "an option that's left out has its default, whatever the others are" (question: Question)
    with scenarios {
  sample = question.sample
  defaults: List<(Text, Text)> = [
    ("--bold-neutered", "0"),
    ("--shy-neutered", "0"),
    ("--bold-reenters", "{sample.habits.bold.before}"),
    ("--shy-reenters", "{sample.habits.shy.before}"),
    ("--goal", "{sample.members.count(cat => not cat.is_neutered)}"),
    ("--chance", "90"),
    ("--max-evenings", "30"),
  ]

  with_tool(() => {
    for (option, value) in defaults {
      others = without(question.arguments(), option)
      expect output_of(others) == output_of("{others} {option} {value}")
    }
  })
}

test "a colony with no cats left to catch needs no evenings" with scenarios {
  with_tool(() => {
    output = output_of("--bold 0 --bold-enters 50 --shy 0 --shy-enters 5 --traps 1 --places 1")
    expect output.contains("Suggested: 0 evenings") and output.contains("goal: 100.00%")
  })
}
