// An outlook's figures as they're printed. Exact ones get longer with every evening, so these are
// what a plan keeps for its table.
import ./exact { expected, ways }
import ./forecast { Effort, Outlook }
import ./rounding { is_average_text, is_odds_text }

pub data Row { evenings: Int, odds: Text, caught: Text, booked: Text, unused: Text }

// True if the row has the figures that exact.stet defines for this effort, rounded.
pub spec fn Row.is_for(self, effort: Effort) -> Bool {
  denominator = ways(effort).power(@evenings)
  caught = expected(:caught, effort, effort.colony, @evenings)
  booked = expected(:booked, effort, effort.colony, @evenings)
  is_odds_text(@odds, expected(:odds, effort, effort.colony, @evenings), denominator)
    and is_average_text(@caught, caught, denominator)
    and is_average_text(@booked, booked, denominator)
    and is_average_text(@unused, booked - caught, denominator)
}

pub fn Row.new(outlook: Outlook) -> Row {
  claim result.evenings == outlook.evenings
  claim every effort: Effort {
    if outlook.is_exact(effort) { result.is_for(effort) }
  }

  Row {
    evenings: outlook.evenings,
    odds: outlook.odds.percent_text(),
    caught: outlook.caught.decimal_text(),
    booked: outlook.booked.decimal_text(),
    unused: outlook.unused.decimal_text(),
  }
}
