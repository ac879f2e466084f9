// A slow, plain model for the tests. It follows each cat by itself, through every order that the
// cats can come in and every decision that they can make. It shares no logic with the program.
import big { Nat }

// `before` and `after` are chances, in hundredths of a percent.
pub data Cat { is_bold: Bool, is_neutered: Bool, before: Int, after: Int }

// The denominator of the weights that `one_evening` returns for this many cats.
pub fn all_ways(cats: Size) -> Nat {
  Nat.from_u64(10_000).pow(cats).mul(Nat.from_u64(u64(factorial(cats))))
}

// Returns the weight of each way that the cats can be after an evening.
pub fn one_evening(cats: [Cat], traps: Int, places: Int) -> Map<List<Cat>, Nat> {
  var endings = Map<List<Cat>, Nat>()
  pass_traps(copy cats, List.filled_by(cats.size, at => at), traps, places, 1, edit endings)
  endings
}

// Lets each of the cats that are still `waiting` be the next one to pass the traps.
fn pass_traps(
  cats: List<Cat>,
  waiting: [Int],
  free_traps: Int,
  free_places: Int,
  weight: i128,
  edit endings: Map<List<Cat>, Nat>,
) {
  if waiting.is_empty() or free_traps == 0 or free_places == 0 {
    // Nothing that the rest do can matter.
    ways = big.Integer.from_i128(weight).magnitude.mul(all_ways(waiting.size))
    edit total = endings.get_or_insert(cats, Nat.zero())
    total = total.add(ways)
    return
  }

  for next in waiting {
    rest = waiting.filter(other => other != next)
    cat = cats[next]
    chance = if cat.is_neutered { cat.after } else { cat.before }
    pass_traps(cats, rest, free_traps, free_places, weight * (10_000 - chance), edit endings)

    var changed = copy cats
    changed[next].is_neutered = true
    places_left = if cat.is_neutered { free_places } else { free_places - 1 }
    pass_traps(changed, rest, free_traps - 1, places_left, weight * chance, edit endings)
  }
}

fn factorial(n: Int) -> Int {
  if n == 0 { 1 } else { n * factorial(n - 1) }
}

// Weights over one denominator: of reaching the goal, and of the average counts.
pub data Totals { denominator: Nat, done: Nat, caught: Nat, booked: Nat, unused: Nat, held: Nat }

// One way that the effort may have gone so far.
data Story { cats: List<Cat>, caught: Int = 0, booked: Int = 0, unused: Int = 0, held: Int = 0 }

// The number that's given as --places, and whether --book-as-needed is given too.
pub data Booking { places: Int, is_as_needed: Bool }

// Returns the totals after no evenings, one evening and so on.
pub fn history(
  cats: [Cat],
  traps: Int,
  booking: Booking,
  goal: Int,
  evenings: Int,
) -> List<Totals> {
  var stories = Map.of_pairs([(Story { cats }, Nat.from_u64(1))])
  var found: List<Totals> = [totals_of(stories, goal)]
  var seen = Map<List<Cat>, Map<List<Cat>, Nat>>()
  for _ in 0..evenings {
    var next = Map<Story, Nat>()
    for story, weight in stories {
      if story.caught >= goal {
        edit total = next.get_or_insert(story, Nat.zero())
        total = total.add(weight.mul(all_ways(cats.size)))
        continue
      }

      var places = booking.places
      if booking.is_as_needed { places = min(places, goal - story.caught) }
      if not seen.has(story.cats) { seen[story.cats] = one_evening(story.cats, traps, places) }
      for later, ways in seen[story.cats] {
        caught = later.count(cat => cat.is_neutered) - story.cats.count(cat => cat.is_neutered)
        longer = Story {
          cats: later,
          caught: story.caught + caught,
          booked: story.booked + places,
          unused: story.unused + places - caught,
          held: story.held + 1,
        }

        edit total = next.get_or_insert(longer, Nat.zero())
        total = total.add(weight.mul(ways))
      }
    }

    stories = next
    found.push(totals_of(stories, goal))
  }

  found
}

fn totals_of(stories: Map<Story, Nat>, goal: Int) -> Totals {
  Totals {
    denominator: add_up(stories, _ => 1),
    done: add_up(stories, story => if story.caught >= goal { 1 } else { 0 }),
    caught: add_up(stories, story => story.caught),
    booked: add_up(stories, story => story.booked),
    unused: add_up(stories, story => story.unused),
    held: add_up(stories, story => story.held),
  }
}

fn add_up(stories: Map<Story, Nat>, amount: fn(Story) -> Int) -> Nat {
  var sum = Nat.zero()
  for story, weight in stories { sum = sum.add(weight.mul(Nat.from_u64(u64(amount(story))))) }
  sum
}
