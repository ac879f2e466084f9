// How the cats that come on one evening fill the traps.
//
// They come in a random order. Each takes a free trap and stays in it until the evening ends. Once
// there's an unneutered cat for every veterinary place, the traps that are still empty are closed.
// Here every place is booked. evening.stet derives the odds for an evening that books fewer.
import big { Nat }
import ./counting { Counting }
import ./nats { nat }

pub type AtLeastOne = Int where it >= 1

// What the neighbors have for each evening. `places` is the most that an evening may book, and with
// --book-as-needed it can book fewer.
pub data Resources { traps: AtLeastOne, places: AtLeastOne }

// Some cats: those that come to the traps, or those that end up in them.
pub data Crowd { unneutered: Size, neutered: Size }

pub fn Crowd.total(self) -> Int { @unneutered + @neutered }

// True if the traps can hold these cats of the crowd when the evening ends.
pub spec fn can_end_with(trapped: Crowd, crowd: Crowd, resources: Resources) -> Bool {
  occupied = trapped.unneutered + trapped.neutered

  // No cat is in two traps, no trap holds two cats, and each new capture has a place.
  fits = trapped.unneutered <= crowd.unneutered
    and trapped.neutered <= crowd.neutered
    and occupied <= resources.traps
    and trapped.unneutered <= resources.places

  // No cat is turned away while there's a free trap and a free place.
  fits
    and (trapped == crowd or occupied == resources.traps or trapped.unneutered == resources.places)
}

// Returns each way that the traps can be filled when the evening ends.
pub fn fillings(crowd: Crowd, resources: Resources) -> List<Crowd> {
  claim every trapped in result { can_end_with(trapped, crowd, resources) }
  claim every trapped: Crowd {
    if can_end_with(trapped, crowd, resources) { result.has(trapped) }
  }

  most_trapped = min(crowd.total(), resources.traps)
  var found = List<Crowd>()
  for unneutered in 0..min(crowd.unneutered, min(most_trapped, resources.places)) + 1 {
    for neutered in 0..min(crowd.neutered, most_trapped - unneutered) + 1 {
      invariant has_all_before(found, unneutered, neutered, crowd, resources)

      if unneutered == resources.places or unneutered + neutered == most_trapped {
        found.push(Crowd { unneutered, neutered })
      }
    }
  }

  found
}

// True if no filling is missing that has fewer unneutered cats, or as many and fewer neutered ones.
spec fn has_all_before(
  found: [Crowd],
  unneutered: Int,
  neutered: Int,
  crowd: Crowd,
  resources: Resources,
) -> Bool {
  every trapped: Crowd {
    if (trapped.unneutered, trapped.neutered) < (unneutered, neutered)
        and can_end_with(trapped, crowd, resources) {
      found.has(trapped)
    }
  }
}

// Of all the orders of the colony's cats, counts those in which the traps end up holding one given
// set of `trapped.unneutered` cats from the crowd, along with any `trapped.neutered` of the others.
pub fn orders_filling(
  trapped: Crowd,
  crowd: Crowd,
  resources: Resources,
  counting: Counting,
) -> Nat {
  proved require can_end_with(trapped, crowd, resources)

  // If the places ran out, the last cat to enter was the one that took the last place.
  orders_inside = if trapped.unneutered == resources.places {
    counting.orders(trapped.total() - 1).mul(nat(trapped.unneutered))
  } else {
    counting.orders(trapped.total())
  }

  counting.choices(crowd.neutered, trapped.neutered)
    .mul(orders_inside)
    .mul(counting.orders(crowd.total() - trapped.total()))
    .mul(counting.orders_around(crowd.total()))
}
