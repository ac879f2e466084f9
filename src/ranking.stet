// Puts a search's candidates in order, by their exact figures, and finds one that's almost as close
// as the first for less.
part proofs/ranking

import ./forecast { Outlook }
import ./fraction { Fraction }
import ./traps { Resources }

// One pair of traps and places, with the figures that a search ranks it by.
pub data Candidate {
  resources: Resources,
  outlook: Outlook,
  qualifies: Bool,  // True if its odds reach the chance that the neighbors want.
  cost: Fraction,
}

// Defines the order, which `goes_before` works out. Those that qualify come first, cheapest first.
// The rest go by highest odds, then most cats caught, then lowest cost. Remaining ties go to fewer
// traps, then fewer places.
pub spec fn Candidate.outranks(self, other: Candidate) -> Bool {
  if @qualifies != other.qualifies { return @qualifies }
  if not @qualifies {
    if @outlook.odds.is_above(other.outlook.odds) { return true }
    if other.outlook.odds.is_above(@outlook.odds) { return false }
    if @outlook.caught.is_above(other.outlook.caught) { return true }
    if other.outlook.caught.is_above(@outlook.caught) { return false }
  }

  if other.cost.is_above(@cost) { return true }
  if @cost.is_above(other.cost) { return false }
  @resources.traps < other.resources.traps
    or (@resources.traps == other.resources.traps and @resources.places < other.resources.places)
}

pub spec fn is_ranked(candidates: [Candidate]) -> Bool {
  candidates.sorted((first, second) => first.outranks(second))
}

// Puts the candidate in its place, and returns that place.
pub fn insert(edit ranked: List<Candidate>, take candidate: Candidate) -> Int {
  proved require is_ranked(ranked)
  claim is_ranked(ranked)
  claim 0 <= result <= (old ranked).size
  claim ranked == (old ranked)[..result] + [candidate] + (old ranked)[result..]

  place = ranked.partition_point(other => other.goes_before(candidate))
  proof fits_at(ranked, candidate, place)
  ranked.insert(place, candidate)
  place
}

// If the first candidate falls short, returns the cheapest one whose odds and cats caught print
// like its own, so long as that one's cost prints lower.
pub fn almost_as_close(ranked: [Candidate]) -> Candidate? {
  require ranked.size > 0
  claim if result is some(found) {
    any at in 0..ranked.size { ranked[at] == found and is_cheapest_alike(ranked, at) }
  }

  // The neighbors are told just when they could see a saving, and would give up nothing that shows.
  claim (result is not none)
    == (not ranked[0].qualifies and any other in ranked { other.saves_on(ranked[0]) })
  claim if result is some(found) { found.saves_on(ranked[0]) }

  chosen = ranked[0]
  if chosen.qualifies { return none }

  var cheapest = 0
  for at in 1..ranked.size {
    invariant is_cheapest_alike(ranked[..at], cheapest)

    other = ranked[at]
    if other.prints_like(chosen) and other.cost.compare(ranked[cheapest].cost) < 0 { cheapest = at }
  }

  // It costs no more than the chosen one, so its cost prints lower unless it prints the same.
  best = ranked[cheapest]
  proof none_prints_lower(ranked, best)
  if best.cost.decimal_text() == chosen.cost.decimal_text() { none } else { best }
}

// True if, of those that print like the first, none costs less than the one at `place`, and no
// earlier one ties with it.
spec fn is_cheapest_alike(ranked: [Candidate], place: Int) -> Bool {
  best = ranked.get(place) else return false
  best.is_alike_by_definition(ranked[0]) and every at, other in ranked {
    if other.is_alike_by_definition(ranked[0]) {
      not best.cost.is_above(other.cost) and (at >= place or other.cost.is_above(best.cost))
    }
  }
}

spec fn Candidate.saves_on(self, chosen: Candidate) -> Bool {
  @is_alike_by_definition(chosen) and @cost.as_rounded_average() < chosen.cost.as_rounded_average()
}

// Defines which candidates are alike, for the claims.
spec fn Candidate.is_alike_by_definition(self, other: Candidate) -> Bool {
  @outlook.odds.as_rounded_odds() == other.outlook.odds.as_rounded_odds()
    and @outlook.caught.as_rounded_average() == other.outlook.caught.as_rounded_average()
}

// Compares the texts that the neighbors see.
fn Candidate.prints_like(self, other: Candidate) -> Bool {
  claim result == @is_alike_by_definition(other)

  @outlook.odds.percent_text() == other.outlook.odds.percent_text()
    and @outlook.caught.decimal_text() == other.outlook.caught.decimal_text()
}

fn Candidate.goes_before(self, other: Candidate) -> Bool {
  claim result == @outranks(other)

  if @qualifies != other.qualifies { return @qualifies }

  // Exact figures can be very long, so each is only compared if those before it tie.
  var lead = 0
  if not @qualifies {
    lead = @outlook.odds.compare(other.outlook.odds)
    if lead == 0 { lead = @outlook.caught.compare(other.outlook.caught) }
  }

  if lead == 0 { lead = other.cost.compare(@cost) }
  if lead != 0 { return lead > 0 }
  (@resources.traps, @resources.places) < (other.resources.traps, other.resources.places)
}
