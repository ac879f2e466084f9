const courtyard = Colony {
  bold: Group { cats: 5, neutered: 3 },
  shy: Group { cats: 4, neutered: 1 },
}

test "cats that are caught come back neutered" {
  later = courtyard.after(Catch { bold: 2, shy: 1 })
  expect (courtyard.total(), courtyard.neutered(), courtyard.unneutered()) == (9, 4, 5)
  expect (later.total(), later.neutered(), later.unneutered()) == (9, 7, 2)
}

test "only the unneutered cats of each kind can be caught" {
  expect courtyard.can_give(Catch { bold: 2, shy: 3 })
  expect not courtyard.can_give(Catch { bold: 3, shy: 0 })
  expect not courtyard.can_give(Catch { bold: 0, shy: 4 })
}
