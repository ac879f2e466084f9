// The exact odds of each catch on one evening.
//
// Each cat decides for itself whether to come, and traps.stet says what happens to those that do.
// Odds are kept as whole weights over one denominator, so that no fraction has to be reduced.
//
// The traps close once the places are full, and that's worked out in two ways. `orders_table` asks
// traps.stet, for an evening that books all of its places. That table is slow to make and large, so
// there isn't one for each smaller booking. `Evening.with_fewer_places` derives their odds from it.
import big { Nat }
import ./colony { Catch, Colony }
import ./counting { Counting, convolve, weighted_sum }
import ./nats { divide, nat }
import ./percent { Percent, hundredths_in_all }
import ./traps { AtLeastOne, Crowd, Resources }

// The chance that a cat tries to enter a trap on an evening, before and after its first capture.
pub data Readiness { before: Percent, after: Percent }

pub data Habits { bold: Readiness, shy: Readiness }

pub data Outcome { caught: Catch, weight: Nat }

// What every evening at one colony has in common.
pub type Evening {
  pub readonly resources: Resources,
  pub readonly denominator: Nat,  // The weights of an evening's outcomes add up to this.
  pub readonly habits: Habits,
  counting: Counting,
  orders: List<List<List<Nat>>>,  // See `orders_table`.
}

pub fn Evening.new(colony: Colony, habits: Habits, resources: Resources) -> Evening {
  claim result.resources == resources and result.habits == habits

  counting = Counting(colony.total())
  decisions = nat(hundredths_in_all / habits.unit()).pow(colony.total())
  Evening {
    resources,
    denominator: decisions.mul(counting.orders(colony.total())),
    habits,
    orders: orders_table(colony, resources, counting),
    counting,
  }
}

// Returns each catch that can happen if this many places are booked. The colony is the one that was
// given to `new`, as it was then or after any catches.
pub fn Evening.outcomes(self, colony: Colony, places: AtLeastOne) -> List<Outcome> {
  require places <= @resources.places
  claim every outcome in result {
    is_possible(outcome.caught, colony, @resources.traps, places)
  }

  // This holds only because it's checked below, on every call.
  claim result.sum(outcome => outcome.weight.value()) == @denominator.value()

  set_weights = @with_fewer_places(@fully_booked(colony), places)
  bold_turnout = @turnout(colony.bold.unneutered(), @habits.bold.before)
  shy_turnout = @turnout(colony.shy.unneutered(), @habits.shy.before)
  most = min(@resources.traps, places)
  var found = List<Outcome>()
  for bold in 0..=min(colony.bold.unneutered(), most) {
    for shy in 0..=min(colony.shy.unneutered(), most - bold) {
      sets = convolve(@choosing(bold, bold_turnout), @choosing(shy, shy_turnout))
      weight = weighted_sum(sets, set_weights[bold + shy])
      if not weight.is_zero() { found.push(Outcome { caught: Catch { bold, shy }, weight }) }
    }
  }

  if total_weight(found) != @denominator { panic("an evening's odds don't add up to one") }
  found
}

pub spec fn is_possible(caught: Catch, colony: Colony, traps: Int, places: Int) -> Bool {
  caught.bold <= colony.bold.cats - colony.bold.neutered
    and caught.shy <= colony.shy.cats - colony.shy.neutered
    and caught.bold + caught.shy <= traps
    and caught.bold + caught.shy <= places
}

// At `[k][u][n]`, this counts the orders in which one given set of k cats are the new captures,
// when u unneutered cats and n neutered ones come and all the places are booked.
fn orders_table(colony: Colony, resources: Resources, counting: Counting) -> List<List<List<Nat>>> {
  most = min(colony.unneutered(), min(resources.traps, resources.places))
  var table = List.filled(most + 1, List.filled_by(colony.unneutered() + 1, unneutered => {
    List.filled(colony.total() - unneutered + 1, Nat.zero())
  }))

  for unneutered in 0..=colony.unneutered() {
    for neutered in 0..=colony.total() - unneutered {
      crowd = Crowd { unneutered, neutered }
      for trapped in traps.fillings(crowd, resources) {
        edit orders = table[trapped.unneutered][unneutered][neutered]
        orders = orders.add(traps.orders_filling(trapped, crowd, resources, counting))
      }
    }
  }

  table
}

// At `[k][u]`, the weight of one given set of k cats being the new captures, when u unneutered cats
// come. It has a row for each size of catch, from none to the most that can be caught.
type SetWeights = List<List<Nat>>

// Returns the weights for an evening that books all of its places. It adds up the orders over every
// number of neutered cats that may come.
fn Evening.fully_booked(self, colony: Colony) -> SetWeights {
  neutered_turnout = convolve(
    @turnout(colony.bold.neutered, @habits.bold.after),
    @turnout(colony.shy.neutered, @habits.shy.after),
  )

  @orders.map(rows => {
    rows[..colony.unneutered() + 1].map(row => weighted_sum(neutered_turnout, row))
  })
}

// Turns a fully booked evening's weights into those of one that books only these places.
fn Evening.with_fewer_places(self, take weights: SetWeights, places: Int) -> SetWeights {
  // If every catch still has its places, nobody is turned away and nothing changes.
  largest_catch = weights.size - 1
  if places >= largest_catch { return weights }

  // A catch that leaves a place free goes as before. Any other now ends when the places are full.
  full = List.filled_by(weights[places].size, coming => @caught_first(places, coming, weights))
  weights.truncate(places)
  weights.push(full)
  weights
}

// Returns the weight of one given set of `first` cats being the first new captures, whether or not
// more follow, when `coming` unneutered cats come.
fn Evening.caught_first(self, first: Int, coming: Int, weights: SetWeights) -> Nat {
  var total = Nat.zero()
  for caught in first..=min(coming, weights.size - 1) {
    // This many catches of that size include the set. In each, it's as likely to come first as any
    // other set of its size.
    catches = @counting.choices(coming - first, caught - first)
    share = divide(weights[caught][coming], @counting.choices(caught, first))
    total = total.add(share.mul(catches))
  }

  total
}

// The largest step that every chance is a multiple of. Counting in those keeps the weights short.
fn Habits.unit(self) -> Int {
  var unit = hundredths_in_all
  for chance in [@bold.before, @bold.after, @shy.before, @shy.after] {
    unit = unit.gcd(chance.hundredths)
  }

  unit
}

// Returns the weight of each number of these cats coming, from none to all of them.
fn Evening.turnout(self, cats: Size, chance: Percent) -> List<Nat> {
  comes = nat(chance.hundredths / @habits.unit())
  stays_away = nat((hundredths_in_all - chance.hundredths) / @habits.unit())
  List.filled_by(cats + 1, coming => {
    @counting.choices(cats, coming).mul(comes.pow(coming)).mul(stays_away.pow(cats - coming))
  })
}

// Multiplies each weight by the number of ways to choose `caught` of the cats that come.
fn Evening.choosing(self, caught: Int, turnout: [Nat]) -> List<Nat> {
  List.filled_by(turnout.size, coming => turnout[coming].mul(@counting.choices(coming, caught)))
}

fn total_weight(outcomes: [Outcome]) -> Nat {
  claim result.value() == outcomes.sum(outcome => outcome.weight.value())

  var total = Nat.zero()
  for outcome in outcomes { total = total.add(outcome.weight) }
  total
}
