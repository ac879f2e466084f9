// The command: reads the options, makes a plan and prints it.
import cli
import system
import ./colony { Colony, Group }
import ./cost { Price, Prices, free }
import ./count { Count, count }
import ./evening { Habits, Readiness }
import ./forecast { Effort }
import ./percent { Percent }
import ./plan { Draft, Plan, Request }
import ./report
import ./search { Choices, Range, Search }
import ./search_report
import ./traps { AtLeastOne, Resources }

const most_cats = 200
const most_evenings = 365

// Nothing beyond the limits is worked out.
claim before Draft.new(request) {
  request.effort.colony.bold.cats + request.effort.colony.shy.cats <= 200
    and request.max_evenings <= 365
    and (request.evenings else 0) <= 365
}

// Gives the exact odds of catching a colony's unneutered cats, and plans the number of evenings.
data Options {
  bold: Count,  // bold cats, including the neutered ones (at least 0, at most 200 with --shy)
  bold_neutered: Count = count(0),  // how many of them are already neutered (at least 0)
  bold_enters: Percent,  // chance that a bold cat tries a trap on an evening
  bold_reenters: Percent?,  // the same once it has been caught (unchanged by default)
  shy: Count,  // shy cats, including the neutered ones (at least 0, at most 200 with --bold)
  shy_neutered: Count = count(0),  // how many of them are already neutered (at least 0)
  shy_enters: Percent,  // chance that a shy cat tries a trap on an evening
  shy_reenters: Percent?,  // the same once it has been caught (unchanged by default)
  traps: AtLeastOne,  // traps set on each evening
  places: AtLeastOne,  // veterinary places booked for each evening
  goal: Count?,  // unneutered cats to catch (all by default) (at least 0)
  chance: Percent = Percent { hundredths: 9000 },  // wanted chance of reaching the goal
  max_evenings: Count = count(30),  // most evenings to suggest (0 to 365)
  evenings: Count?,  // evenings to give the odds for (the suggestion by default) (0 to 365)
  trap_cost: Price?,  // paid once for each trap (0 to 1000000, 0 by default)
  evening_cost: Price?,  // paid for each evening that's held (0 to 1000000, 0 by default)
  unused_cost: Price?,  // paid for each unused place (0 to 1000000, 0 by default)
  exact: Bool,  // also print the results as exact fractions
}
  where not bold.is_negative(), "--bold must be at least 0, and not too large",
    not bold_neutered.is_negative(), "--bold-neutered must be at least 0, and not too large",
    not shy.is_negative(), "--shy must be at least 0, and not too large",
    not shy_neutered.is_negative(), "--shy-neutered must be at least 0, and not too large",
    not (goal?.is_negative() else false), "--goal must be at least 0, and not too large",
    not max_evenings.is_negative(), "--max-evenings must be at least 0, and not too large",
    not (evenings?.is_negative() else false), "--evenings must be at least 0, and not too large"

Options is cli.Cli {
  bold as "--bold N"
  bold_neutered as "--bold-neutered N"
  shy as "--shy N"
  shy_neutered as "--shy-neutered N"
  goal as "--goal N"
  max_evenings as "--max-evenings N"
  evenings as "--evenings N"
  bold_enters as "--bold-enters PERCENT"
  bold_reenters as "--bold-reenters PERCENT"
  shy_enters as "--shy-enters PERCENT"
  shy_reenters as "--shy-reenters PERCENT"
  chance as "--chance PERCENT"
  trap_cost as "--trap-cost AMOUNT"
  evening_cost as "--evening-cost AMOUNT"
  unused_cost as "--unused-cost AMOUNT"
}

// Fails if the options are beyond the limits, or contradict each other.
fn Options.request(self) -> Request {
  claim fails == not (@is_within_limits() and @makes_sense())
  claim if succeeds { @has_numbers_of(result) }

  excesses = @excesses()
  if not excesses.is_empty() { fail refusal(excesses.join("; ")) }

  bold = @bold.size()
  shy = @shy.size()
  bold_neutered =
    @bold_neutered.up_to(bold) else fail refusal("--bold-neutered is more than --bold")
  shy_neutered = @shy_neutered.up_to(shy) else fail refusal("--shy-neutered is more than --shy")
  colony = Colony {
    bold: Group { cats: bold, neutered: bold_neutered },
    shy: Group { cats: shy, neutered: shy_neutered },
  }

  goal = (@goal else count(colony.unneutered())).up_to(colony.unneutered())
    else fail refusal("--goal is more than the number of unneutered cats")

  effort = Effort {
    colony,
    habits: Habits {
      bold: Readiness { before: @bold_enters, after: @bold_reenters else @bold_enters },
      shy: Readiness { before: @shy_enters, after: @shy_reenters else @shy_enters },
    },
    resources: Resources { traps: @traps, places: @places },
    goal,
  }

  Request {
    effort,
    chance: @chance,
    max_evenings: @max_evenings.size(),
    evenings: @evenings.map(evenings => evenings.size()),
  }
}

// Returns none if no search was asked for.
fn Options.choices(self) -> Choices? {
  if @trap_cost is none and @evening_cost is none and @unused_cost is none { return none }

  Choices {
    traps: Range { low: @traps, high: @traps },
    places: Range { low: @places, high: @places },
    prices: Prices {
      trap: @trap_cost else free,
      evening: @evening_cost else free,
      unused: @unused_cost else free,
    },
  }
}

// Returns a complaint for each limit that's broken.
fn Options.excesses(self) -> List<Text> {
  claim result.is_empty() == @is_within_limits()

  var found = List<Text>()
  if @bold.plus(@shy).up_to(most_cats) is none {
    found.push("--bold and --shy add up to more than the limit of {most_cats} cats")
  }

  if @max_evenings.up_to(most_evenings) is none {
    found.push("--max-evenings is more than the limit of {most_evenings}")
  }

  if @evenings is some(evenings) and evenings.up_to(most_evenings) is none {
    found.push("--evenings is more than the limit of {most_evenings}")
  }

  found
}

fn refusal(message: Str) -> cli.Error { cli.invalid("lastcats", system.unquoted_line(message)) }

spec fn Options.is_within_limits(self) -> Bool {
  @bold.value() + @shy.value() <= 200
    and @max_evenings.value() <= 365
    and (@evenings?.value() else 0) <= 365
}

spec fn Options.makes_sense(self) -> Bool {
  bold_left = @bold.value() - @bold_neutered.value()
  shy_left = @shy.value() - @shy_neutered.value()
  bold_left >= 0 and shy_left >= 0 and (@goal?.value() else 0) <= bold_left + shy_left
}

// True if no number of cats or evenings was cut down to fit a limit.
spec fn Options.has_numbers_of(self, request: Request) -> Bool {
  colony = request.effort.colony
  (colony.bold.cats, colony.bold.neutered) == (@bold.value(), @bold_neutered.value())
    and (colony.shy.cats, colony.shy.neutered) == (@shy.value(), @shy_neutered.value())
    and request.effort.goal == (@goal?.value() else colony.unneutered())
    and request.max_evenings == @max_evenings.value()
    and request.evenings == @evenings?.value()
}

fn main() -> u8 {
  options = cli.read<Options>("lastcats") catch e { return cli.report(e) }
  request = options.request() catch e { return cli.report(e) }
  text = if options.choices() is some(choices) {
    search_report.text(Search(request, choices), options.exact)
  } else {
    report.text(request, Plan(Draft(request)), options.exact)
  }

  Console.print(text.trim_end())
  0
}
