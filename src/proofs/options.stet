// Defines what the options mean, for the claims.
part of options

spec fn Options.makes_sense(self) -> Bool {
  bold_left = @bold.value() - @bold_neutered.value()
  shy_left = @shy.value() - @shy_neutered.value()
  bold_left >= 0 and shy_left >= 0 and (@goal?.value() else 0) <= bold_left + shy_left
}

pub spec fn Options.is_search(self) -> Bool {
  @traps.is_range
    or @places.is_range
    or (@trap_cost else @evening_cost else @unused_cost) is not none
}

// True if no number was cut down to fit a limit.
spec fn Options.has_numbers_of(self, request: Request) -> Bool {
  colony = request.effort.colony
  (colony.bold.cats, colony.bold.neutered) == (@bold.value(), @bold_neutered.value())
    and (colony.shy.cats, colony.shy.neutered) == (@shy.value(), @shy_neutered.value())
    and request.effort.goal == (@goal?.value() else colony.unneutered())
    and request.max_evenings == @max_evenings.value()
    and request.evenings == @evenings?.value()
    and request.effort.resources.traps == @traps.low.value()
    and request.effort.resources.places == @places.low.value()
}

spec fn Options.has_choices(self, choices: Choices) -> Bool {
  (choices.traps.low, choices.traps.high) == (@traps.low.value(), @traps.high.value())
    and (choices.places.low, choices.places.high) == (@places.low.value(), @places.high.value())
    and choices.prices.trap.cents == (@trap_cost?.cents else 0)
    and choices.prices.evening.cents == (@evening_cost?.cents else 0)
    and choices.prices.unused.cents == (@unused_cost?.cents else 0)
}
