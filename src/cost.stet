// What the neighbors pay for traps, evenings and unused places.
import big { Nat }
import ./forecast { Outlook }
import ./fraction { Fraction }
import ./nats { nat }
import ./traps { Resources }

type TwoPlaces = Decimal(2)

pub type Cents = Int where 0 <= it <= 1_000_000 * 100

// An amount of money as the user types it.
pub data Price { cents: Cents }

pub const free = Price { cents: 0 }

pub Price is Shown {
  fn text(self) -> Text { TwoPlaces.units(@cents).text() }
}

pub Price is FromText {
  misfit = "must be an amount from 0 to 1000000, with at most two decimals"

  fn read(text: Str) -> Price? {
    // A Decimal would take 1.500 for 1.50, but in Turkey that's how 1500 is written.
    decimals = text.cut('.').1 else ""
    if decimals.size > 2 or text.bytes.any(byte => byte.is_letter()) { return none }

    amount = try TwoPlaces.read(text)
    Price { cents: try Cents.of(amount.units) }
  }
}

pub data Prices {
  trap: Price,     // Paid once, even if no evening is held.
  evening: Price,  // Paid for each evening that's held.
  unused: Price,   // Paid for each unused place.
}

// Returns the expected total of the three costs.
pub fn Prices.total(self, resources: Resources, outlook: Outlook) -> Fraction {
  proved require outlook.unused.denominator.value() == outlook.held.denominator.value()
  claim @is_total(result, resources, outlook)

  for_traps = @trap.times(outlook.held.denominator.mul(nat(resources.traps)))
  for_evenings = @evening.times(outlook.held.numerator)
  for_unused = @unused.times(outlook.unused.numerator)
  Fraction {
    numerator: for_traps.add(for_evenings).add(for_unused),
    denominator: outlook.held.denominator.mul(nat(100)),
  }
}

// True if `cost` is exactly trap * traps + evening * (evenings held) + unused * (unused places).
pub spec fn Prices.is_total(self, cost: Fraction, resources: Resources, outlook: Outlook) -> Bool {
  ways = outlook.held.denominator.value()
  cost.denominator.value() == 100 * ways
    and cost.numerator.value()
      == @trap.cents * resources.traps * ways
        + @evening.cents * outlook.held.numerator.value()
        + @unused.cents * outlook.unused.numerator.value()
}

fn Price.times(self, amount: Nat) -> Nat { amount.mul(nat(@cents)) }
