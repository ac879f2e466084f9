// A colony's cats, counted by kind, and what an evening's catch does to them.

// The cats of one kind. They all behave alike, so only their numbers matter.
pub data Group { cats: Size, neutered: Size } where neutered <= cats

pub data Colony { bold: Group, shy: Group }

// The unneutered cats that were caught in one evening.
pub data Catch { bold: Size, shy: Size }

pub fn Group.unneutered(self) -> Size { @cats - @neutered }

pub fn Colony.total(self) -> Int { @bold.cats + @shy.cats }

pub fn Colony.neutered(self) -> Int { @bold.neutered + @shy.neutered }

pub fn Colony.unneutered(self) -> Int {
  // Every cat is counted once, as neutered or as still to be caught.
  claim result + @neutered() == @total()

  @bold.unneutered() + @shy.unneutered()
}

pub fn Colony.can_give(self, caught: Catch) -> Bool {
  caught.bold <= @bold.unneutered() and caught.shy <= @shy.unneutered()
}

// Returns the colony once the cats that were caught have been neutered and brought back.
pub fn Colony.after(self, caught: Catch) -> Colony {
  require @can_give(caught)
  claim result.bold.cats == @bold.cats and result.shy.cats == @shy.cats
  claim result.bold.neutered == @bold.neutered + caught.bold
  claim result.shy.neutered == @shy.neutered + caught.shy

  Colony {
    bold: Group { ..@bold, neutered: @bold.neutered + caught.bold },
    shy: Group { ..@shy, neutered: @shy.neutered + caught.shy },
  }
}
