// Lists each filling as its unneutered cats, its neutered cats and its number of orders.
fn filled(unneutered: Size, neutered: Size, traps: AtLeastOne, places: AtLeastOne) -> Text {
  crowd = Crowd { unneutered, neutered }
  resources = Resources { traps, places }
  counting = Counting(crowd.total())
  fillings(crowd, resources)
    .map(trapped => {
      orders = orders_filling(trapped, crowd, resources, counting)
      "{trapped.unneutered}+{trapped.neutered}:{orders}"
    })
    .join(" ")
}

test filled {
  0, 0, 2, 1 => "0+0:1"
  1, 2, 1, 1 => "0+1:4 1+0:2"
  1, 2, 9, 2 => "1+2:6"
  1, 2, 9, 1 => "1+0:2 1+1:2 1+2:2"
  3, 0, 3, 2 => "2+0:2"
}

test "every order of the colony's cats leads to exactly one filling" {
  crowd = Crowd { unneutered: each(0..5), neutered: each(0..5) }
  resources = Resources { traps: each(1, 2, 4, 9), places: each(1, 2, 5) }
  counting = Counting(10)
  var orders = Nat.zero()
  for trapped in fillings(crowd, resources) {
    sets = counting.choices(crowd.unneutered, trapped.unneutered)
    orders = orders.add(sets.mul(orders_filling(trapped, crowd, resources, counting)))
  }

  expect orders == nat(3_628_800)
}
