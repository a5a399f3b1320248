import ./samples { simple, stage_of }

fn cargo_of(duffels: Size, tents: Size, food: Weight) -> Cargo {
  Cargo { lots: [Lot { kg_each: 10, count: duffels }, Lot { kg_each: 4, count: tents }], food }
}

test "each porter adds food, and sometimes a tent" {
  trip = simple("ppp")
  stretch = Stretch { start: 0, animals_until: 0, end: 3 }
  expect cargo_on(trip, Party(trip, 2, 1, 0), stretch, [], 0) == cargo_of(2, tents: 1, food: 18)
  expect cargo_on(trip, Party(trip, 2, 2, 0), stretch, [], 0) == cargo_of(2, tents: 2, food: 21)
  expect cargo_on(trip, Party(trip, 2, 3, 0), stretch, [], 0) == cargo_of(2, tents: 2, food: 24)
  expect cargo_of(2, tents: 2, food: 24).weight() == 52
}

test "food is only carried as far as the next resupply, and shrinks each day" {
  trip = simple("pPppP")
  stretch = Stretch { start: 1, animals_until: 1, end: 4 }
  expect [1, 2, 3].map(day => cargo_on(trip, Party(trip, 2, 1, 0), stretch, [], day).food)
    == [18, 12, 6]
}

test "animals and handlers are provided for until they turn back" {
  trip = simple("aap")
  stretch = Stretch { start: 0, animals_until: 2, end: 3 }
  party = Party(trip, 2, 1, 2)

  // The two animals and their handler eat 7 kg a day, and the others eat 6.
  expect cargo_on(trip, party, stretch, [], 0) == cargo_of(2, tents: 2, food: 32)
  expect cargo_on(trip, party, stretch, [], 1) == cargo_of(2, tents: 2, food: 19)
  expect cargo_on(trip, party, stretch, [], 2) == cargo_of(2, tents: 1, food: 6)
}

fn first_food(trip: Trek, stages: [Stage]) -> Kg {
  cargo_on(trip, stages[0].party, stages[0].leg, stages[1..], 0).food
}

test "food is carried for porters until they leave, and not for those who join later" {
  trip = simple("pppp")
  stages = [
    stage_of(trip, 0, 1, porters: 4, animals: 0),
    stage_of(trip, 1, 2, porters: 2, animals: 0),
    stage_of(trip, 2, 4, porters: 6, animals: 0),
  ]

  // The clients and the guide eat 20 kg. Two porters stay for one day, and two for all four.
  expect first_food(trip, stages) == 20 + 2 + 8
}

test "fodder is carried past a crew change, but not past a ban" {
  trip = simple("aapa")
  stages = [
    stage_of(trip, 0, 1, porters: 0, animals: 4),
    stage_of(trip, 1, 3, porters: 5, animals: 2),
    stage_of(trip, 3, 4, porters: 0, animals: 4),
  ]

  // Four animals and two handlers eat 14 kg on the first day, and half of them stay for the second.
  expect first_food(trip, stages) == 20 + 14 + 7
}
