// The command: reads the options, makes a plan and prints it.
import cli
import ./colony { Colony, Group }
import ./evening { Habits, Readiness }
import ./forecast { Effort }
import ./percent { Percent }
import ./plan { Plan, Request }
import ./report
import ./traps { AtLeastOne, Resources }

// Gives the exact odds of catching a colony's unneutered cats, and plans the number of evenings.
data Options {
  bold: Size,  // bold cats, including the neutered ones
  bold_neutered: Size = 0,  // how many of them are already neutered
  bold_enters: Percent,  // chance that a bold cat tries a trap on an evening
  bold_reenters: Percent?,  // the same once it has been caught (unchanged by default)
  shy: Size,  // shy cats, including the neutered ones
  shy_neutered: Size = 0,  // how many of them are already neutered
  shy_enters: Percent,  // chance that a shy cat tries a trap on an evening
  shy_reenters: Percent?,  // the same once it has been caught (unchanged by default)
  traps: AtLeastOne,  // traps set on each evening
  places: AtLeastOne,  // veterinary places booked for each evening
  goal: Size?,  // unneutered cats to catch (all by default)
  chance: Percent = Percent { hundredths: 9000 },  // wanted chance of reaching the goal
  max_evenings: Size = 30,  // most evenings to suggest
  evenings: Size?,  // evenings to give the odds for (the suggestion by default)
  exact: Bool,  // also print the results as exact fractions
}
  where bold_neutered <= bold, "--bold-neutered is more than --bold",
    shy_neutered <= shy, "--shy-neutered is more than --shy",
    (goal else 0) <= (bold - bold_neutered) + (shy - shy_neutered),
    "--goal is more than the number of unneutered cats"

Options is cli.Cli {
  bold_enters as "--bold-enters PERCENT"
  bold_reenters as "--bold-reenters PERCENT"
  shy_enters as "--shy-enters PERCENT"
  shy_reenters as "--shy-reenters PERCENT"
  chance as "--chance PERCENT"
}

fn Options.request(self) -> Request {
  colony = Colony {
    bold: Group { cats: @bold, neutered: @bold_neutered },
    shy: Group { cats: @shy, neutered: @shy_neutered },
  }

  effort = Effort {
    colony,
    habits: Habits {
      bold: Readiness { before: @bold_enters, after: @bold_reenters else @bold_enters },
      shy: Readiness { before: @shy_enters, after: @shy_reenters else @shy_enters },
    },
    resources: Resources { traps: @traps, places: @places },
    goal: @goal else colony.unneutered(),
  }

  Request { effort, chance: @chance, max_evenings: @max_evenings, evenings: @evenings }
}

fn main() -> u8 {
  options = cli.read<Options>("lastcats") catch e { return cli.report(e) }
  request = options.request()
  Console.print(report.text(request, Plan(request), options.exact).trim_end())
  0
}
