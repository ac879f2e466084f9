// A slow, plain model for the tests. It follows each cat by itself, through every order that the
// cats can come in and every decision that they can make. It shares no logic with the program.
import big { Nat }

// `before` and `after` are chances, in hundredths of a percent.
pub data Cat { is_bold: Bool, is_neutered: Bool, before: Int, after: Int }

// The denominator of the weights that `one_evening` returns for this many cats.
pub fn all_ways(cats: Size) -> Nat {
  Nat.from_u64(10_000).pow(cats).mul(Nat.from_u64(u64(factorial(cats))))
}

// Returns the weight of each way that the cats can be after an evening.
pub fn one_evening(cats: [Cat], traps: Int, places: Int) -> Map<List<Cat>, Nat> {
  var endings = Map<List<Cat>, Nat>()
  pass_traps(copy cats, List.filled_by(cats.size, at => at), traps, places, 1, edit endings)
  endings
}

// Lets each of the cats that are still `waiting` be the next one to pass the traps.
fn pass_traps(
  cats: List<Cat>,
  waiting: [Int],
  free_traps: Int,
  free_places: Int,
  weight: i128,
  edit endings: Map<List<Cat>, Nat>,
) {
  if waiting.is_empty() or free_traps == 0 or free_places == 0 {
    // Nothing that the rest do can matter.
    ways = big.Integer.from_i128(weight).magnitude.mul(all_ways(waiting.size))
    edit total = endings.get_or_insert(cats, Nat.zero())
    total = total.add(ways)
    return
  }

  for next in waiting {
    rest = waiting.filter(other => other != next)
    cat = cats[next]
    chance = if cat.is_neutered { cat.after } else { cat.before }
    pass_traps(cats, rest, free_traps, free_places, weight * (10_000 - chance), edit endings)

    var changed = copy cats
    changed[next].is_neutered = true
    places_left = if cat.is_neutered { free_places } else { free_places - 1 }
    pass_traps(changed, rest, free_traps - 1, places_left, weight * chance, edit endings)
  }
}

fn factorial(n: Int) -> Int {
  if n == 0 { 1 } else { n * factorial(n - 1) }
}
