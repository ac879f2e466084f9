import ./forecast { Effort, outlook_after }
import ./samples { colony_of, habits }

fn cents_in(text: Str) -> Int? { Price.read(text)?.cents }

test cents_in {
  "0"                    => 0
  "0.01"                 => 1
  "2.5"                  => 250
  "1000000"              => 100_000_000
  "1000000.00"           => 100_000_000
  "1000000.01"           => none
  "18446744073709551617" => none
  "-0.01"                => none
  "0.001"                => none
  "1.500"                => none
  "1,500"                => none
  "1e3"                  => none
  "5%"                   => none
  "."                    => none
  ""                     => none
}

test "a price reads back as it's printed" (price: Price) { expect Price.read("{price}") == price }

// One cat that's caught on half of all evenings, with 3 traps and 2 places. If two evenings are
// allowed, 1.5 are held, and 2.25 places are unused.
fn cost_of(trap: Cents, evening: Cents, unused: Cents, evenings: Int) -> Text {
  effort = Effort {
    colony: colony_of((0, 0), (1, 0)),
    habits: habits((0, 0), (5000, 0)),
    resources: Resources { traps: 3, places: 2 },
    goal: 1,
  }

  prices = Prices {
    trap: Price { cents: trap },
    evening: Price { cents: evening },
    unused: Price { cents: unused },
  }

  prices.total(effort.resources, outlook_after(effort, evenings)).exact_text()
}

test cost_of {
  0, 0, 0, 2       => "0"
  100, 0, 0, 2     => "3"
  0, 100, 0, 2     => "3/2"
  0, 0, 100, 2     => "9/4"
  1, 1, 1, 2       => "27/400"
  100, 100, 100, 0 => "3"
}
