import ./samples { simple }

fn cargo_of(duffels: Size, tents: Size, food: Weight) -> Cargo {
  Cargo { lots: [Lot { kg_each: 10, count: duffels }, Lot { kg_each: 4, count: tents }], food }
}

test "each porter adds food, and sometimes a tent" {
  trip = simple("ppp")
  leg = Leg { start: 0, animals_until: 0, end: 3 }
  expect cargo_on(trip, Party(trip, 2, 1, 0), leg, 0) == cargo_of(2, tents: 1, food: 18)
  expect cargo_on(trip, Party(trip, 2, 2, 0), leg, 0) == cargo_of(2, tents: 2, food: 21)
  expect cargo_on(trip, Party(trip, 2, 3, 0), leg, 0) == cargo_of(2, tents: 2, food: 24)
  expect cargo_of(2, tents: 2, food: 24).weight() == 52
}

test "food is only carried as far as the next resupply, and shrinks each day" {
  trip = simple("pPppP")
  leg = Leg { start: 1, animals_until: 1, end: 4 }
  expect [1, 2, 3].map(day => cargo_on(trip, Party(trip, 2, 1, 0), leg, day).food) == [18, 12, 6]
}

test "animals and handlers are provided for until they turn back" {
  trip = simple("aap")
  leg = Leg { start: 0, animals_until: 2, end: 3 }
  party = Party(trip, 2, 1, 2)

  // The two animals and their handler eat 7 kg a day, and the others eat 6.
  expect cargo_on(trip, party, leg, 0) == cargo_of(2, tents: 2, food: 32)
  expect cargo_on(trip, party, leg, 1) == cargo_of(2, tents: 2, food: 19)
  expect cargo_on(trip, party, leg, 2) == cargo_of(2, tents: 1, food: 6)
}
