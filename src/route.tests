import ./samples { itinerary }

test "a leg runs to the next resupply, or to the end" {
  expect leg_from(itinerary("ppPp"), 0) == Leg { start: 0, animals_until: 0, end: 2 }
  expect leg_from(itinerary("ppPp"), 2) == Leg { start: 2, animals_until: 2, end: 4 }
  expect leg_from(itinerary("PP"), 0) == Leg { start: 0, animals_until: 0, end: 1 }
}

test "animals go as far as the first day that bans them" {
  expect leg_from(itinerary("aapa"), 0) == Leg { start: 0, animals_until: 2, end: 4 }
  expect leg_from(itinerary("paa"), 0) == Leg { start: 0, animals_until: 0, end: 3 }
  expect leg_from(itinerary("aaAa"), 0) == Leg { start: 0, animals_until: 2, end: 2 }
}

test "marks cut a leg into stretches, each with its own animals" {
  days = itinerary("p|aap|aPp")
  leg = leg_from(days, 0)
  expect leg == Leg { start: 0, animals_until: 0, end: 5 }
  expect stretch_before(days, leg, 5) == Stretch { start: 4, animals_until: 5, end: 5 }
  expect stretch_before(days, leg, 4) == Stretch { start: 1, animals_until: 3, end: 4 }
  expect stretch_before(days, leg, 1) == Stretch { start: 0, animals_until: 0, end: 1 }
}

test "a leg with no mark after its first day is one stretch" {
  days = itinerary(each("pAp", "p|Ap", "|pAp"))
  expect stretch_before(days, leg_from(days, 1), 3) == leg_from(days, 1)
}
