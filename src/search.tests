import ./percent { Percent }
import ./samples { Evenings, ExtraTrapsOrPlaces, Sample }

test "each pair is listed once with its own figures, and the first is the one that's planned" (
  sample: Sample,
  chance: Percent,
  evenings: Evenings?,
  more_traps: ExtraTrapsOrPlaces,
  more_places: ExtraTrapsOrPlaces,
  prices: Prices,
) {
  request = Request { effort: sample.effort(), chance, max_evenings: 6, evenings }
  choices = Choices {
    traps: Range { low: sample.traps, high: sample.traps + more_traps },
    places: Range { low: sample.places, high: sample.places + more_places },
    prices,
  }

  search = Search(request, choices)
  expect search.ranked.size == (more_traps + 1) * (more_places + 1)
  for traps in sample.traps..=sample.traps + more_traps {
    for places in sample.places..=sample.places + more_places {
      resources = Resources { traps, places }
      alone = Request { ..request, effort: Effort { ..sample.effort(), resources } }
      plan = Plan(Draft(alone))
      listed = search.ranked.filter(candidate => candidate.resources == resources)
      expect listed.map(candidate => candidate.outlook) == [plan.outlook]
      if resources == search.ranked[0].resources {
        expect search.request == alone and search.plan == plan
      }
    }
  }
}

test "a range can end at the largest number" {
  most = Int.max_value()
  top = Range { low: most - 1, high: most }
  prices = Prices { trap: cost.free, evening: cost.free, unused: cost.free }
  expect Choices { traps: top, places: top, prices }.pairs().map(pair => (pair.traps, pair.places))
    == [(most - 1, most - 1), (most - 1, most), (most, most - 1), (most, most)]
}
