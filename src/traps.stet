// How the cats that come on one evening fill the traps.
//
// They come in a random order. Each takes a free trap and stays in it until the evening ends. Once
// there's an unneutered cat for every veterinary place, the traps that are still empty are closed.
import big { Nat }
import ./counting { Counting }
import ./fraction { nat }

pub type AtLeastOne = Int where it >= 1

// What the neighbors have for each evening.
pub data Resources { traps: AtLeastOne, places: AtLeastOne }

// Some cats: those that come to the traps, or those that end up in them.
pub data Crowd { unneutered: Size, neutered: Size }

pub fn Crowd.total(self) -> Int { @unneutered + @neutered }

// Returns each way that the traps can be filled when the evening ends.
pub fn fillings(crowd: Crowd, resources: Resources) -> List<Crowd> {
  // No cat is in two traps, no trap holds two cats, and each new capture has a place.
  claim every trapped in result {
    trapped.unneutered <= crowd.unneutered and trapped.neutered <= crowd.neutered
  }

  claim every trapped in result {
    trapped.unneutered + trapped.neutered <= resources.traps
      and trapped.unneutered <= resources.places
  }

  // No cat is turned away while there's a free trap and a free place.
  claim every trapped in result {
    trapped == crowd or trapped.total() == resources.traps or trapped.unneutered == resources.places
  }

  most_trapped = min(crowd.total(), resources.traps)
  var found = List<Crowd>()
  for unneutered in 0..=min(crowd.unneutered, min(most_trapped, resources.places)) {
    for neutered in 0..=min(crowd.neutered, most_trapped - unneutered) {
      if unneutered == resources.places or unneutered + neutered == most_trapped {
        found.push(Crowd { unneutered, neutered })
      }
    }
  }

  found
}

// Of all the orders of the colony's cats, counts those in which the traps end up holding one given
// set of `trapped.unneutered` cats from the crowd, along with any `trapped.neutered` of the others.
pub fn orders_filling(
  trapped: Crowd,
  crowd: Crowd,
  resources: Resources,
  counting: Counting,
) -> Nat {
  // If the places ran out, the last cat to enter was the one that took the last place.
  orders_inside = if trapped.unneutered == resources.places {
    counting.orders(trapped.total() - 1).mul(nat(trapped.unneutered))
  } else {
    counting.orders(trapped.total())
  }

  counting.choices(crowd.neutered, trapped.neutered)
    .mul(orders_inside)
    .mul(counting.orders(crowd.total() - trapped.total()))
    .mul(counting.orders_around(crowd.total()))
}
