// A second model of one evening, for colonies that have too many orders for model.tests. The cats
// still pass the traps one at a time, but it only keeps a tally of each sort. It shares no logic
// with the program.
import big { Nat }
import ./colony { Catch, Colony }
import ./evening { Habits }

// The sorts are unneutered bold, unneutered shy, neutered bold and neutered shy, in that order.
data Tally { waiting: [Int; 4], trapped: Int = 0, bold_caught: Size = 0, shy_caught: Size = 0 }

// Returns the weight of each catch that can happen, over `model.all_ways`.
pub fn one_evening(colony: Colony, habits: Habits, traps: Int, places: Int) -> Map<Catch, Nat> {
  chances = [habits.bold.before, habits.shy.before, habits.bold.after, habits.shy.after]
  waiting: [Int; 4] = [
    colony.bold.cats - colony.bold.neutered,
    colony.shy.cats - colony.shy.neutered,
    colony.bold.neutered,
    colony.shy.neutered,
  ]

  var tallies = Map.of_pairs([(Tally { waiting }, Nat.from_u64(1))])
  for _ in 0..waiting.sum() {
    var next = Map<Tally, Nat>()
    for tally, weight in tallies {
      is_open = tally.trapped < traps and tally.bold_caught + tally.shy_caught < places
      for sort, cats in tally.waiting {
        if cats == 0 { continue }
        enters = if is_open { chances[sort].hundredths } else { 0 }
        var later = copy tally
        later.waiting[sort] -= 1
        add(edit next, later, weight, cats * (10_000 - enters))

        later.trapped += 1
        if sort == 0 { later.bold_caught += 1 }
        if sort == 1 { later.shy_caught += 1 }
        add(edit next, later, weight, cats * enters)
      }
    }

    tallies = next
  }

  var catches = Map<Catch, Nat>()
  for tally, weight in tallies {
    add(edit catches, Catch { bold: tally.bold_caught, shy: tally.shy_caught }, weight, 1)
  }

  catches
}

fn add<K: Key + Plain>(edit weights: Map<K, Nat>, key: K, weight: Nat, ways: Int) {
  from key

  if ways == 0 { return }
  edit total = weights.get_or_insert(key, Nat.zero())
  total = total.add(weight.mul(Nat.from_u64(u64(ways))))
}
