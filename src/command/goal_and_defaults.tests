// The goal, and what's assumed for the options that are left out.
import server/scenarios
import ../main { output_of, three_left, with_tool }
import ../model_report { Question }

test "the goal is the one that was asked for, from none of the cats to all" with scenarios {
  goal = each(0..=3)
  with_tool(() => {
    output = output_of("{three_left} --goal {goal}")
    expect output.contains("\nGoal: catch {goal} of 3 unneutered cats.\n")
    expect output.contains("\nSuggested: {goal} evening")
  })
}

test "a cat that never enters a trap leaves only a smaller goal within reach" with scenarios {
  colony = "--bold 1 --bold-enters 100 --shy 1 --shy-enters 0 --traps 2 --places 1"
  with_tool(() => {
    all_cats = output_of(colony)
    expect all_cats.contains("no number of evenings up to 30 has a chance of at least 90%")
    expect all_cats.contains("goal: 0.00%\n  Expected unused appointments: 29.00")
    expect output_of("{colony} --goal 1 --chance 100").contains("Suggested: 1 evening,")
  })
}

test "a colony with no cats left to catch needs no evenings" with scenarios {
  with_tool(() => {
    output = output_of("--bold 0 --bold-enters 50 --shy 0 --shy-enters 5 --traps 1 --places 1")
    expect output.contains("Suggested: 0 evenings") and output.contains("goal: 100.00%")
  })
}

// Defaults.

test "the goal is all the unneutered cats unless the user says so" with scenarios {
  with_tool(() => {
    expect output_of(three_left) == output_of("{three_left} --goal 3")
  })
}

test "a capture changes nothing unless the user says so" with scenarios {
  colony = "--bold 2 --bold-enters 70 --shy 2 --shy-enters 20 --traps 1 --places 1 --max-evenings 6"
  with_tool(() => {
    expect output_of(colony) == output_of("{colony} --bold-reenters 70 --shy-reenters 20")
  })
}

// Returns the arguments without this option and its value.
fn without(arguments: Str, option: Str) -> Text {
  (before, some(rest)) = arguments.cut_text("{option} ") else panic("the option was given")
  "{before}{rest.cut(' ').1 else ""}"
}

test "an option that's left out has its default, whatever the others are" (question: Question)
    with scenarios {
  sample = question.sample
  defaults: List<(Text, Text)> = [
    ("--bold-neutered", "0"),
    ("--shy-neutered", "0"),
    ("--bold-reenters", "{sample.habits.bold.before}"),
    ("--shy-reenters", "{sample.habits.shy.before}"),
    ("--goal", "{sample.members.count(cat => not cat.is_neutered)}"),
    ("--chance", "90"),
    ("--max-evenings", "30"),
  ]

  with_tool(() => {
    for (option, value) in defaults {
      others = without(question.arguments(), option)
      expect output_of(others) == output_of("{others} {option} {value}")
    }
  })
}
