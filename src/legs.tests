import ./helpers { crews }
import ./impossible { ImpossibleLoad }
import ./planner { plan }
import ./samples { salkantay, simple }
import ../trek { Equipment, Staff }

test "a resupply lightens the loads, and lets the crew change" {
  expect crews(simple("pppppPpp"), 2) == [(4, 0), (3, 0)]
  expect crews(salkantay(), 4) == [(0, 3), (8, 0)]
}

test "animals can join at a crew change, and the porters before it needn't be fed afterward" {
  expect crews(simple("p|aaaaaa"), 2) == [(4, 0), (0, 2)]
}

test "of two crews that let the stretch before be carried, a tie goes to fewer animals" {
  // Two animals are cheapest for the last day, but their fodder can't be carried there.
  var trip = simple("aaa|a")
  trip.porters.available = 3
  trip.animals.available = 2
  trip.animals.fodder.kg_per_day = 10
  trip.animals.handlers.wage_per_day = 52.99
  expect crews(trip, 3) == [(3, 2), (1, 1)]
  trip.animals.handlers.wage_per_day = 53
  expect crews(trip, 3) == [(2, 2), (3, 0)]
}

test "dear animals are kept after a mark, if it's the porters who can't be fed before it" {
  var trip = simple("a|a")
  trip.equipment.push(Equipment { name: "crew kit", kg: 10.253, per: :crew })
  trip.equipment.push(Equipment { name: "mug", kg: 0.42, per: :person })
  trip.client_food.kg_per_day = 0
  trip.crew_food.kg_per_day = 3
  trip.guides.clients_each = 1
  trip.cooks = Staff { clients_each: 1, wage_per_day: 0 }
  trip.porters.limit_kg = 33
  trip.animals.available = 3
  trip.animals.limit_kg = 47
  trip.animals.hire_per_day = 1_000_000
  trip.animals.fodder.kg_per_day = 0
  trip.animals.handlers.animals_each = 1
  trip.porters.available = 4
  expect crews(trip, 3) == [(4, 3), (2, 3)]
}

test "only the stretch just after the one with no crew is given another" {
  // The first day can't also take the last day's fodder, so porters alone would have to finish.
  var trip = simple("a|aa|a")
  trip.porters.available = 2
  trip.animals.available = 1
  trip.animals.fodder.kg_per_day = 10
  expect plan(trip, 2) fails ImpossibleLoad { day: 0, reason: :too_few }
  trip.animals.hire_per_day = 500
  expect crews(trip, 2) == [(2, 1), (1, 1), (2, 0)]
}

test "a refusal is about the stretch with no crew, in the first leg that has one" {
  // Nobody is found for the days without animals, and a leg's last stretch is tried first.
  var trip = simple("p|a|p|aP|p")
  trip.equipment.push(Equipment { name: "stove", kg: 21, per: :group })
  expect plan(trip, 1) fails ImpossibleLoad { day: 2, reason: :too_heavy("stove") }
}
