import ./route { Leg }
import ./samples { salkantay, simple }

test "each heading is added up over the stages" {
  trip = salkantay()
  stages = [
    Stage { leg: Leg { start: 0, animals_until: 3, end: 3 }, party: Party(trip, 4, 0, 5) },
    Stage { leg: Leg { start: 3, animals_until: 3, end: 6 }, party: Party(trip, 4, 11, 0) },
  ]

  expect costs_of(trip, stages) == Costs {
    wages: 2121,  // 6 days of a guide and a cook, and 3 days of 2 handlers and of 11 porters
    animal_hire: 225,
    food: 715.50,  // 24 client days, 51 crew days and 15 animal days
    permits: 612,
    transport: 620,  // 19 people need a second minibus
  }

  expect total_cents(trip, stages) == 429_350
}

test "animals and handlers are paid and fed until they turn back" {
  trip = simple("aap")
  stage = Stage { leg: Leg { start: 0, animals_until: 2, end: 3 }, party: Party(trip, 2, 1, 2) }
  expect costs_of(trip, [stage])
    == Costs { wages: 290, animal_hire: 40, food: 108, permits: 0, transport: 0 }
}

test "a cost too large to price is refused" {
  fee = Fee { name: "permit", price: 1_000_000, per: :client }
  trip = Trek { ..simple("p"), permits: List.filled(1_000, fee) }
  stage = Stage { leg: Leg { start: 0, animals_until: 0, end: 1 }, party: Party(trip, 1_000, 1, 0) }
  expect costs_of(trip, [stage]) fails TooCostly {}
}

test "a walk home is paid and fed at the full rates, except for the guide" {
  var trip = simple("aap")
  trip.days[1].days_home = 2  // for the handler and the two animals
  trip.days[2].days_home = 3  // for the porter
  stage = Stage { leg: Leg { start: 0, animals_until: 2, end: 3 }, party: Party(trip, 2, 1, 2) }
  expect costs_of(trip, [stage])
    == Costs { wages: 430, animal_hire: 80, food: 141, permits: 0, transport: 0, walks_home: 213 }
}
