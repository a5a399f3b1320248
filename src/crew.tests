import ./helpers { crews }
import ./impossible { ImpossibleLoad }
import ./planner { plan }
import ./samples { simple }
import ../trek { Equipment }

test "porters are added to carry the porters' own supplies" {
  // The clients and the guide need 59 kg over seven days, which three porters could take. But
  // each porter adds 7 kg of food and half a tent, so five would have 102 kg, and it takes six.
  expect crews(simple("ppppppp"), 2) == [(6, 0)]
}

test "a load of exactly the limit needs no more porters" {
  var trip = simple("pp")
  trip.client_food.kg_per_day = 1
  expect plan(trip, 1)[0].days.map(loads => loads.map(load => load.cargo.weight())) == [[20], [17]]
  trip.client_food.kg_per_day = 1.001
  expect crews(trip, 1) == [(2, 0)]
}

test "animals are hired where they're allowed and cheaper" {
  var trip = simple("aaa")
  expect crews(trip, 4) == [(0, 2)]
  trip.animals.hire_per_day = 500
  expect crews(trip, 4) == [(5, 0)]
}

test "a long walk home for the animals can make porters cheaper" {
  var trip = simple("aaaaaap")
  expect crews(trip, 2) == [(2, 2)]
  trip.days[5].days_home = 20
  expect crews(trip, 2) == [(6, 0)]
}

test "animals take the heavy first days, and porters finish the leg" {
  expect crews(simple("aaaaaap"), 2) == [(2, 2)]
  expect crews(simple("paaaaaa"), 2) == [(6, 0)]
}

test "a piece too heavy for a porter needs an animal" {
  var trip = simple("aA")
  trip.animals.hire_per_day = 500
  trip.equipment.push(Equipment { name: "stove", kg: 21, per: :group })
  expect crews(trip, 1) == [(0, 1), (0, 1)]

  trip.days[1].animals_allowed = false
  expect plan(trip, 1) fails ImpossibleLoad { day: 1, reason: :too_heavy("stove") }
}

test "nobody is hired to carry nothing" {
  // Everyone sleeps and eats at lodges, so a porter's only load would be their own kit.
  var trip = simple(each("pp", "aa", "ap"))
  trip.client_food.kg_per_day = 0
  trip.crew_food.kg_per_day = 0
  trip.equipment = [
    Equipment { name: "bed in a lodge", kg: 0, per: :crew },
    Equipment { name: "porter's kit", kg: 4, per: :porter },
  ]

  trip.porters.available = each(100, 0)
  expect crews(trip, 2) == [(0, 0)]
}

test "no more are hired than are available" {
  var trip = simple("ppppppp")
  trip.porters.available = 6
  expect crews(trip, 2) == [(6, 0)]
  trip.porters.available = 5
  expect plan(trip, 2) fails ImpossibleLoad { day: 0, reason: :too_few }
}

test "too few porters are reported where the animals turn back" {
  // The animals could carry the first two days, but the last needs two porters.
  var trip = simple("aap")
  trip.porters.available = 1
  expect plan(trip, 2) fails ImpossibleLoad { day: 2, reason: :too_few }

  // With two porters and no animals, it's the first day that's too heavy.
  trip.porters.available = 2
  trip.animals.available = 0
  expect plan(trip, 2) fails ImpossibleLoad { day: 0, reason: :too_few }
}

test "porters who would eat their whole load are reported, however many there are" {
  var trip = simple("pP" + "p".repeat(17))
  trip.porters.available = 1_000
  expect plan(trip, 1) fails ImpossibleLoad { day: 1, reason: :own_supplies }
}

test "a porter's own food is only counted to the end of their stretch, in a refusal" {
  var trip = simple("p|" + "a".repeat(18))
  trip.animals.limit_kg = 200
  trip.porters.available = 2
  expect plan(trip, 1) fails ImpossibleLoad { day: 0, reason: :too_few }
}
