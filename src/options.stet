// The command's options, and what they ask for.
import cli
import system
import ./colony { Colony, Group }
import ./cost { Price, Prices, free }
import ./count { Count, count }
import ./evening { Habits, Readiness }
import ./forecast { Effort }
import ./percent { Percent }
import ./plan { Request }
import ./search { Choices }
import ./span { Span }
import ./traps { Resources }

const most_cats = 200
const most_evenings = 365
const most_plans = 100

// Gives the exact odds of catching a colony's unneutered cats, and plans the number of evenings.
//
// Any range or cost starts a search, which tries each pair of traps and places, up to 100 plans.
// It chooses the cheapest plan that reaches --chance, or else the one that comes closest.
pub data Options {
  bold: Count,  // bold cats, including the neutered ones (at least 0, at most 200 with --shy)
  bold_neutered: Count = count(0),  // how many of them are already neutered (at least 0)
  bold_enters: Percent,  // chance that a bold cat tries a trap on an evening
  bold_reenters: Percent?,  // the same once it has been caught (unchanged by default)
  shy: Count,  // shy cats, including the neutered ones (at least 0, at most 200 with --bold)
  shy_neutered: Count = count(0),  // how many of them are already neutered (at least 0)
  shy_enters: Percent,  // chance that a shy cat tries a trap on an evening
  shy_reenters: Percent?,  // the same once it has been caught (unchanged by default)
  traps: Span,  // traps set on each evening, or a range such as 4-10 (at least 1)
  places: Span,  // veterinary places booked for each evening, or a range (at least 1)
  // book no more places on an evening than the goal still needs
  // (no cat beyond the goal is caught, so fewer may be neutered)
  book_as_needed: Bool,
  goal: Count?,  // unneutered cats to catch (all by default) (at least 0)
  chance: Percent = Percent { hundredths: 9000 },  // wanted chance of reaching the goal
  max_evenings: Count = count(30),  // most evenings to suggest (0 to 365)
  evenings: Count?,  // evenings to give the odds for (the suggestion by default) (0 to 365)
  trap_cost: Price?,  // paid once for each trap (0 to 1000000, 0 by default)
  evening_cost: Price?,  // paid for each evening that's held (0 to 1000000, 0 by default)
  unused_cost: Price?,  // paid for each unused place (0 to 1000000, 0 by default)
  exact: Bool,  // also print the results as exact fractions
}
  where not bold.is_negative(), "--bold must be at least 0, and not too large",
    not bold_neutered.is_negative(), "--bold-neutered must be at least 0, and not too large",
    not shy.is_negative(), "--shy must be at least 0, and not too large",
    not shy_neutered.is_negative(), "--shy-neutered must be at least 0, and not too large",
    not traps.starts_below_one(), "--traps must be at least 1",
    not traps.runs_backward(), "--traps has a range that runs backward",
    not places.starts_below_one(), "--places must be at least 1",
    not places.runs_backward(), "--places has a range that runs backward",
    not (goal?.is_negative() else false), "--goal must be at least 0, and not too large",
    not max_evenings.is_negative(), "--max-evenings must be at least 0, and not too large",
    not (evenings?.is_negative() else false), "--evenings must be at least 0, and not too large"

pub Options is cli.Cli {
  bold as "--bold N"
  bold_neutered as "--bold-neutered N"
  shy as "--shy N"
  shy_neutered as "--shy-neutered N"
  traps as "--traps N[-N]"
  places as "--places N[-N]"
  goal as "--goal N"
  max_evenings as "--max-evenings N"
  evenings as "--evenings N"
  bold_enters as "--bold-enters PERCENT"
  bold_reenters as "--bold-reenters PERCENT"
  shy_enters as "--shy-enters PERCENT"
  shy_reenters as "--shy-reenters PERCENT"
  chance as "--chance PERCENT"
  trap_cost as "--trap-cost AMOUNT"
  evening_cost as "--evening-cost AMOUNT"
  unused_cost as "--unused-cost AMOUNT"
}

// Fails if the options are beyond the limits, or contradict each other. If there are ranges, this
// is the request for their low ends.
pub fn Options.request(self) -> Request {
  claim fails == not (@is_within_limits() and @makes_sense())
  claim if succeeds { @has_numbers_of(result) }
  claim if succeeds { result.effort.books_as_needed == @book_as_needed }

  excesses = @excesses()
  if not excesses.is_empty() { fail refusal(excesses.join("; ")) }

  bold = @bold.int()
  shy = @shy.int()
  bold_neutered =
    @bold_neutered.up_to(bold) else fail refusal("--bold-neutered is more than --bold")
  shy_neutered = @shy_neutered.up_to(shy) else fail refusal("--shy-neutered is more than --shy")
  colony = Colony {
    bold: Group { cats: bold, neutered: bold_neutered },
    shy: Group { cats: shy, neutered: shy_neutered },
  }

  goal = (@goal else count(colony.unneutered())).up_to(colony.unneutered())
    else fail refusal("--goal is more than the number of unneutered cats")

  effort = Effort {
    colony,
    habits: Habits {
      bold: Readiness { before: @bold_enters, after: @bold_reenters else @bold_enters },
      shy: Readiness { before: @shy_enters, after: @shy_reenters else @shy_enters },
    },
    resources: Resources { traps: @traps.range().low, places: @places.range().low },
    goal,
    books_as_needed: @book_as_needed,
  }

  Request {
    effort,
    chance: @chance,
    max_evenings: @max_evenings.int(),
    evenings: @evenings.map(evenings => evenings.int()),
  }
}

// Returns none if no search was asked for.
pub fn Options.choices(self) -> Choices? {
  proved require @is_within_limits()
  claim (result is not none) == @is_search()
  claim if result is some(choices) { @has_choices(choices) }

  has_cost = @trap_cost is not none or @evening_cost is not none or @unused_cost is not none
  if not (has_cost or @traps.is_range or @places.is_range) { return none }

  Choices {
    traps: @traps.range(),
    places: @places.range(),
    prices: Prices {
      trap: @trap_cost else free,
      evening: @evening_cost else free,
      unused: @unused_cost else free,
    },
  }
}

// Returns a complaint for each limit that's broken.
fn Options.excesses(self) -> List<Text> {
  claim result.is_empty() == @is_within_limits()

  var found = List<Text>()
  if @bold.plus(@shy).up_to(most_cats) is none {
    found.push("--bold and --shy add up to more than the limit of {most_cats} cats")
  }

  if @max_evenings.up_to(most_evenings) is none {
    found.push("--max-evenings is more than the limit of {most_evenings}")
  }

  if @evenings is some(evenings) and evenings.up_to(most_evenings) is none {
    found.push("--evenings is more than the limit of {most_evenings}")
  }

  if @traps.is_too_high() { found.push("--traps is out of range") }
  if @places.is_too_high() { found.push("--places is out of range") }
  if @traps.width().times(@places.width()).up_to(most_plans) is none {
    found.push("--traps and --places make more than the limit of {most_plans} plans")
  }

  found
}

fn refusal(message: Str) -> cli.Error { cli.invalid("lastcats", system.unquoted_line(message)) }

spec fn Options.is_within_limits(self) -> Bool {
  @bold.value() + @shy.value() <= 200
    and @max_evenings.value() <= 365
    and (@evenings?.value() else 0) <= 365
    and max(@traps.high.value(), @places.high.value()) <= 9_223_372_036_854_775_807
    and (@traps.high.value() - @traps.low.value() + 1)
        * (@places.high.value() - @places.low.value() + 1)
      <= 100
}

spec fn Options.makes_sense(self) -> Bool {
  bold_left = @bold.value() - @bold_neutered.value()
  shy_left = @shy.value() - @shy_neutered.value()
  bold_left >= 0 and shy_left >= 0 and (@goal?.value() else 0) <= bold_left + shy_left
}

pub spec fn Options.is_search(self) -> Bool {
  @traps.is_range
    or @places.is_range
    or (@trap_cost else @evening_cost else @unused_cost) is not none
}

// True if no number was cut down to fit a limit.
spec fn Options.has_numbers_of(self, request: Request) -> Bool {
  colony = request.effort.colony
  (colony.bold.cats, colony.bold.neutered) == (@bold.value(), @bold_neutered.value())
    and (colony.shy.cats, colony.shy.neutered) == (@shy.value(), @shy_neutered.value())
    and request.effort.goal == (@goal?.value() else colony.unneutered())
    and request.max_evenings == @max_evenings.value()
    and request.evenings == @evenings?.value()
    and request.effort.resources.traps == @traps.low.value()
    and request.effort.resources.places == @places.low.value()
}

spec fn Options.has_choices(self, choices: Choices) -> Bool {
  (choices.traps.low, choices.traps.high) == (@traps.low.value(), @traps.high.value())
    and (choices.places.low, choices.places.high) == (@places.low.value(), @places.high.value())
    and choices.prices.trap.cents == (@trap_cost?.cents else 0)
    and choices.prices.evening.cents == (@evening_cost?.cents else 0)
    and choices.prices.unused.cents == (@unused_cost?.cents else 0)
}
