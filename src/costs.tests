import ./samples { salkantay, simple, stage_of }

test "each heading is added up over the stages" {
  trip = salkantay()
  stages = [
    stage_of(trip, 0, 3, porters: 0, animals: 5, clients: 4),
    stage_of(trip, 3, 6, porters: 11, animals: 0, clients: 4),
  ]

  expect costs_of(trip, stages) == Costs {
    wages: 2121,  // 6 days of a guide and a cook, and 3 days of 2 handlers and of 11 porters
    animal_hire: 225,
    food: 715.50,  // 24 client days, 51 crew days and 15 animal days
    permits: 612,
    transport: 620,  // 19 people need a second minibus
  }

  expect total_cents(trip, stages) == 429_350
}

test "animals and handlers are paid and fed until they turn back" {
  trip = simple("aap")
  stage = stage_of(trip, 0, 3, porters: 1, animals: 2)
  expect costs_of(trip, [stage])
    == Costs { wages: 290, animal_hire: 40, food: 108, permits: 0, transport: 0 }
}

test "a cost too large to price is refused" {
  fee = Fee { name: "permit", price: 1_000_000, per: :client }
  trip = Trek { ..simple("p"), permits: List.filled(1_000, fee) }
  stage = stage_of(trip, 0, 1, porters: 1, animals: 0, clients: 1_000)
  expect costs_of(trip, [stage]) fails TooCostly {}
}

test "a walk home is paid and fed at the full rates, except for the guide" {
  var trip = simple("aap")
  trip.days[1].days_home = 2  // for the handler and the two animals
  trip.days[2].days_home = 3  // for the porter
  stage = stage_of(trip, 0, 3, porters: 1, animals: 2)
  expect costs_of(trip, [stage])
    == Costs { wages: 430, animal_hire: 80, food: 141, permits: 0, transport: 0, walks_home: 213 }
}
