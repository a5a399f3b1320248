import ./samples { itinerary }

test "a leg runs to the next resupply, or to the end" {
  expect leg_from(itinerary("ppPp"), 0) == Leg { start: 0, animals_until: 0, end: 2 }
  expect leg_from(itinerary("ppPp"), 2) == Leg { start: 2, animals_until: 2, end: 4 }
  expect leg_from(itinerary("PP"), 0) == Leg { start: 0, animals_until: 0, end: 1 }
}

test "animals go as far as the first day that bans them" {
  expect leg_from(itinerary("aapa"), 0) == Leg { start: 0, animals_until: 2, end: 4 }
  expect leg_from(itinerary("paa"), 0) == Leg { start: 0, animals_until: 0, end: 3 }
  expect leg_from(itinerary("aaAa"), 0) == Leg { start: 0, animals_until: 2, end: 2 }
}
