// Which runs warn that they may be slow. A run's time can't be told beforehand, so this is only a
// rule of thumb.
import ./options { Options }
import ./plan { Request }

// A run is large if it has more unneutered cats than one of these allows.
const most_unneutered = 50
const most_unneutered_if_long = 20

// A run is long if it's a search, or may go through more evenings than this.
const most_evenings_if_short = 60

pub const warning = "This is a large run. It can take minutes or hours, and gigabytes of memory. "
  + "Press Ctrl-C to stop it."

pub fn needs_warning(request: Request, is_search: Bool) -> Bool {
  evenings = max(request.max_evenings, request.evenings else 0)
  is_long = is_search or evenings > most_evenings_if_short
  most = if is_long { most_unneutered_if_long } else { most_unneutered }
  request.effort.colony.unneutered() > most
}

// Defines a large run for main.stet's claims, from the options as they were typed.
pub spec fn is_large(given: Options) -> Bool {
  bold_left = given.bold.value() - given.bold_neutered.value()
  shy_left = given.shy.value() - given.shy_neutered.value()
  unneutered = bold_left + shy_left
  is_long = given.max_evenings.value() > 60 or (given.evenings?.value() else 0) > 60
  unneutered > 50 or (unneutered > 20 and (given.is_search() or is_long))
}
