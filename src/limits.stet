// The most that a command may ask for.
import ./options { Options }

const most_cats = 200
const most_evenings = 365
const most_plans = 100

// Returns a complaint for each limit that's broken.
pub fn excesses(given: Options) -> List<Text> {
  claim result.is_empty() == allow(given)

  var found = List<Text>()
  if given.bold.plus(given.shy).up_to(most_cats) is none {
    found.push("--bold and --shy add up to more than the limit of {most_cats} cats")
  }

  if given.max_evenings.up_to(most_evenings) is none {
    found.push("--max-evenings is more than the limit of {most_evenings}")
  }

  if given.evenings is some(evenings) and evenings.up_to(most_evenings) is none {
    found.push("--evenings is more than the limit of {most_evenings}")
  }

  if given.traps.is_too_high() { found.push("--traps is out of range") }
  if given.places.is_too_high() { found.push("--places is out of range") }
  if given.traps.width().times(given.places.width()).up_to(most_plans) is none {
    found.push("--traps and --places make more than the limit of {most_plans} plans")
  }

  found
}

// Defines the limits for the claims.
pub spec fn allow(given: Options) -> Bool {
  given.bold.value() + given.shy.value() <= 200
    and given.max_evenings.value() <= 365
    and (given.evenings?.value() else 0) <= 365
    and max(given.traps.high.value(), given.places.high.value()) <= 9_223_372_036_854_775_807
    and (given.traps.high.value() - given.traps.low.value() + 1)
        * (given.places.high.value() - given.places.low.value() + 1)
      <= 100
}
