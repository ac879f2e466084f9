// The command's options, and what they ask for.
//
// A command is refused by the first of these checks that it fails, so users see their order:
// 1. `cli.read` finds an option that's unknown, then one that's missing, then a value that can't be
//    read. A percentage or a cost that's out of range can't be read.
// 2. The `where` clauses of `Options` find a number that's too low, or a range that runs backward.
//    They come before the limits, so that a negative number can't bring a total under one.
// 3. `limits.excesses` finds the numbers that are too high. Only this check names every fault.
// 4. The rest of `Options.request` finds options that contradict each other.
part proofs/options

import cli
import system
import ./colony { Colony, Group }
import ./cost { Price, Prices, free }
import ./count { Count, count }
import ./evening { Habits, Readiness }
import ./forecast { Effort }
import ./limits
import ./percent { Percent }
import ./plan { Request }
import ./search { Choices }
import ./span { Span }
import ./traps { Resources }

// Gives the exact odds of catching a colony's unneutered cats, and plans the number of evenings.
//
// Any range or cost starts a search, which tries each pair of traps and places, up to 100 plans.
// It chooses the cheapest plan that reaches --chance, or else the one that comes closest.
pub data Options {
  bold: Count,  // bold cats, including the neutered ones (at least 0, at most 200 with --shy)
  bold_neutered: Count = count(0),  // how many of them are already neutered (at least 0)
  bold_enters: Percent,  // chance that a bold cat tries a trap on an evening
  bold_reenters: Percent?,  // the same once it has been caught (unchanged by default)
  shy: Count,  // shy cats, including the neutered ones (at least 0, at most 200 with --bold)
  shy_neutered: Count = count(0),  // how many of them are already neutered (at least 0)
  shy_enters: Percent,  // chance that a shy cat tries a trap on an evening
  shy_reenters: Percent?,  // the same once it has been caught (unchanged by default)
  traps: Span,  // traps set on each evening, or a range such as 4-10 (at least 1)
  places: Span,  // veterinary places booked for each evening, or a range (at least 1)
  // book no more places on an evening than the goal still needs
  // (no cat beyond the goal is caught, so fewer may be neutered)
  book_as_needed: Bool,
  goal: Count?,  // unneutered cats to catch (all by default) (at least 0)
  chance: Percent = Percent { hundredths: 9000 },  // wanted chance of reaching the goal
  max_evenings: Count = count(30),  // most evenings to suggest (0 to 365)
  evenings: Count?,  // evenings to give the odds for (the suggestion by default) (0 to 365)
  trap_cost: Price?,  // paid once for each trap (0 to 1000000, 0 by default)
  evening_cost: Price?,  // paid for each evening that's held (0 to 1000000, 0 by default)
  unused_cost: Price?,  // paid for each unused place (0 to 1000000, 0 by default)
  exact: Bool,  // also print the results as exact fractions
}
  where not bold.is_negative(), "--bold must be at least 0, and not too large",
    not bold_neutered.is_negative(), "--bold-neutered must be at least 0, and not too large",
    not shy.is_negative(), "--shy must be at least 0, and not too large",
    not shy_neutered.is_negative(), "--shy-neutered must be at least 0, and not too large",
    not traps.starts_below_one(), "--traps must be at least 1",
    not traps.runs_backward(), "--traps has a range that runs backward",
    not places.starts_below_one(), "--places must be at least 1",
    not places.runs_backward(), "--places has a range that runs backward",
    not (goal?.is_negative() else false), "--goal must be at least 0, and not too large",
    not max_evenings.is_negative(), "--max-evenings must be at least 0, and not too large",
    not (evenings?.is_negative() else false), "--evenings must be at least 0, and not too large"

pub Options is cli.Cli {
  bold as "--bold N"
  bold_neutered as "--bold-neutered N"
  shy as "--shy N"
  shy_neutered as "--shy-neutered N"
  traps as "--traps N[-N]"
  places as "--places N[-N]"
  goal as "--goal N"
  max_evenings as "--max-evenings N"
  evenings as "--evenings N"
  bold_enters as "--bold-enters PERCENT"
  bold_reenters as "--bold-reenters PERCENT"
  shy_enters as "--shy-enters PERCENT"
  shy_reenters as "--shy-reenters PERCENT"
  chance as "--chance PERCENT"
  trap_cost as "--trap-cost AMOUNT"
  evening_cost as "--evening-cost AMOUNT"
  unused_cost as "--unused-cost AMOUNT"
}

// Fails if the options are beyond the limits, or contradict each other. If there are ranges, this
// is the request for their low ends.
pub fn Options.request(self) -> Request {
  claim fails == not (limits.allow(self) and @makes_sense())
  claim if succeeds { @has_numbers_of(result) }
  claim if succeeds { result.effort.books_as_needed == @book_as_needed }

  excesses = limits.excesses(self)
  if not excesses.is_empty() { fail refusal(excesses.join("; ")) }

  bold = @bold.size()
  shy = @shy.size()
  bold_neutered =
    @bold_neutered.up_to(bold) else fail refusal("--bold-neutered is more than --bold")
  shy_neutered = @shy_neutered.up_to(shy) else fail refusal("--shy-neutered is more than --shy")
  colony = Colony {
    bold: Group { cats: bold, neutered: bold_neutered },
    shy: Group { cats: shy, neutered: shy_neutered },
  }

  goal = (@goal else count(colony.unneutered())).up_to(colony.unneutered())
    else fail refusal("--goal is more than the number of unneutered cats")

  effort = Effort {
    colony,
    habits: Habits {
      bold: Readiness { before: @bold_enters, after: @bold_reenters else @bold_enters },
      shy: Readiness { before: @shy_enters, after: @shy_reenters else @shy_enters },
    },
    resources: Resources { traps: @traps.range().low, places: @places.range().low },
    goal,
    books_as_needed: @book_as_needed,
  }

  Request {
    effort,
    chance: @chance,
    max_evenings: @max_evenings.size(),
    evenings: @evenings.map(evenings => evenings.size()),
  }
}

// Returns none if no search was asked for.
pub fn Options.choices(self) -> Choices? {
  proved require limits.allow(self)
  claim (result is not none) == @is_search()
  claim if result is some(choices) { @has_choices(choices) }

  has_cost = @trap_cost is not none or @evening_cost is not none or @unused_cost is not none
  if not (has_cost or @traps.is_range or @places.is_range) { return none }

  Choices {
    traps: @traps.range(),
    places: @places.range(),
    prices: Prices {
      trap: @trap_cost else free,
      evening: @evening_cost else free,
      unused: @unused_cost else free,
    },
  }
}

fn refusal(message: Str) -> cli.Error { cli.invalid("lastcats", system.unquoted_line(message)) }
