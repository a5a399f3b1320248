import ./impossible { ImpossibleLoad }
import ./samples { salkantay, simple }
import ../trek { Equipment, Fee, Staff }

// Returns the porters and the animals on each stretch.
fn crews(trip: Trek, clients: Positive) -> List<(Int, Int)> {
  plan(trip, clients).map(each => (each.stage.party.porters, each.stage.party.animals))
}

test "porters are added to carry the porters' own supplies" {
  // The clients and the guide need 59 kg over seven days, which three porters could take. But
  // each porter adds 7 kg of food and half a tent, so five would have 102 kg, and it takes six.
  expect crews(simple("ppppppp"), 2) == [(6, 0)]
}

test "a load of exactly the limit needs no more porters" {
  var trip = simple("pp")
  trip.client_food.kg_per_day = 1
  expect plan(trip, 1)[0].days.map(loads => loads.map(load => load.cargo.weight())) == [[20], [17]]
  trip.client_food.kg_per_day = 1.001
  expect crews(trip, 1) == [(2, 0)]
}

test "a resupply lightens the loads, and lets the crew change" {
  expect crews(simple("pppppPpp"), 2) == [(4, 0), (3, 0)]
  expect crews(salkantay(), 4) == [(0, 3), (8, 0)]
}

test "animals are hired where they're allowed and cheaper" {
  var trip = simple("aaa")
  expect crews(trip, 4) == [(0, 2)]
  trip.animals.hire_per_day = 500
  expect crews(trip, 4) == [(5, 0)]
}

test "a long walk home for the animals can make porters cheaper" {
  var trip = simple("aaaaaap")
  expect crews(trip, 2) == [(2, 2)]
  trip.days[5].days_home = 20
  expect crews(trip, 2) == [(6, 0)]
}

test "animals take the heavy first days, and porters finish the leg" {
  expect crews(simple("aaaaaap"), 2) == [(2, 2)]
  expect crews(simple("paaaaaa"), 2) == [(6, 0)]
}

test "the animals are kept if leaving them out would cost the same" {
  // An animal saves 63 on the second day, but three new porters then need permits for the third.
  var trip = simple("pAP")
  trip.client_food.kg_per_day = 8
  trip.permits = [Fee { name: "porter permit", price: 21, per: :porter }]
  expect crews(trip, 2) == [(3, 0), (0, 1), (3, 0)]
  trip.permits[0].price = 21.01
  expect crews(trip, 2) == [(3, 0), (3, 0), (3, 0)]
}

test "a piece too heavy for a porter needs an animal" {
  var trip = simple("aA")
  trip.animals.hire_per_day = 500
  trip.equipment.push(Equipment { name: "stove", kg: 21, per: :group })
  expect crews(trip, 1) == [(0, 1), (0, 1)]

  trip.days[1].animals_allowed = false
  expect plan(trip, 1) fails ImpossibleLoad { day: 1, reason: :too_heavy("stove") }
}

test "nobody is hired to carry nothing" {
  // Everyone sleeps and eats at lodges, so a porter's only load would be their own kit.
  var trip = simple(each("pp", "aa", "ap"))
  trip.client_food.kg_per_day = 0
  trip.crew_food.kg_per_day = 0
  trip.equipment = [
    Equipment { name: "bed in a lodge", kg: 0, per: :crew },
    Equipment { name: "porter's kit", kg: 4, per: :porter },
  ]

  trip.porters.available = each(100, 0)
  expect crews(trip, 2) == [(0, 0)]
}

test "no more are hired than are available" {
  var trip = simple("ppppppp")
  trip.porters.available = 6
  expect crews(trip, 2) == [(6, 0)]
  trip.porters.available = 5
  expect plan(trip, 2) fails ImpossibleLoad { day: 0, reason: :too_few }
}

test "too few porters are reported where the animals turn back" {
  // The animals could carry the first two days, but the last needs two porters.
  var trip = simple("aap")
  trip.porters.available = 1
  expect plan(trip, 2) fails ImpossibleLoad { day: 2, reason: :too_few }

  // With two porters and no animals, it's the first day that's too heavy.
  trip.porters.available = 2
  trip.animals.available = 0
  expect plan(trip, 2) fails ImpossibleLoad { day: 0, reason: :too_few }
}

test "porters who would eat their whole load are reported, however many there are" {
  var trip = simple("pP" + "p".repeat(17))
  trip.porters.available = 1_000
  expect plan(trip, 1) fails ImpossibleLoad { day: 1, reason: :own_supplies }
}

test "animals can join at a crew change, and the porters before it needn't be fed afterward" {
  expect crews(simple("p|aaaaaa"), 2) == [(4, 0), (0, 2)]
}

test "of two crews that let the stretch before be carried, a tie goes to fewer animals" {
  // Two animals are cheapest for the last day, but their fodder can't be carried there.
  var trip = simple("aaa|a")
  trip.porters.available = 3
  trip.animals.available = 2
  trip.animals.fodder.kg_per_day = 10
  trip.animals.handlers.wage_per_day = 52.99
  expect crews(trip, 3) == [(3, 2), (1, 1)]
  trip.animals.handlers.wage_per_day = 53
  expect crews(trip, 3) == [(2, 2), (3, 0)]
}

test "dear animals are kept after a mark, if it's the porters who can't be fed before it" {
  var trip = simple("a|a")
  trip.equipment.push(Equipment { name: "crew kit", kg: 10.253, per: :crew })
  trip.equipment.push(Equipment { name: "mug", kg: 0.42, per: :person })
  trip.client_food.kg_per_day = 0
  trip.crew_food.kg_per_day = 3
  trip.guides.clients_each = 1
  trip.cooks = Staff { clients_each: 1, wage_per_day: 0 }
  trip.porters.limit_kg = 33
  trip.animals.available = 3
  trip.animals.limit_kg = 47
  trip.animals.hire_per_day = 1_000_000
  trip.animals.fodder.kg_per_day = 0
  trip.animals.handlers.animals_each = 1
  trip.porters.available = 4
  expect crews(trip, 3) == [(4, 3), (2, 3)]
}

test "only the stretch just after the one with no crew is given another" {
  // The first day can't also take the last day's fodder, so porters alone would have to finish.
  var trip = simple("a|aa|a")
  trip.porters.available = 2
  trip.animals.available = 1
  trip.animals.fodder.kg_per_day = 10
  expect plan(trip, 2) fails ImpossibleLoad { day: 0, reason: :too_few }
  trip.animals.hire_per_day = 500
  expect crews(trip, 2) == [(2, 1), (1, 1), (2, 0)]
}

test "a refusal is about the stretch with no crew, in the first leg that has one" {
  // Nobody is found for the days without animals, and a leg's last stretch is tried first.
  var trip = simple("p|a|p|aP|p")
  trip.equipment.push(Equipment { name: "stove", kg: 21, per: :group })
  expect plan(trip, 1) fails ImpossibleLoad { day: 2, reason: :too_heavy("stove") }
}

test "a porter's own food is only counted to the end of their stretch, in a refusal" {
  var trip = simple("p|" + "a".repeat(18))
  trip.animals.limit_kg = 200
  trip.porters.available = 2
  expect plan(trip, 1) fails ImpossibleLoad { day: 0, reason: :too_few }
}

test "marks that save nothing are ignored" {
  // One animal is needed on both days, so the mark would only split the leg.
  expect plan(simple("a|a"), 2) == plan(simple("aa"), 2)
}

test "one costly mark has the others ignored too" {
  // Each mark lets porters go, but the walk home from the first outweighs all that's saved.
  var trip = simple("ppp|pp|pp")
  trip.days[2].days_home = 20
  expect crews(trip, 2) == [(6, 0)]
  trip.days[3].crew_change = false
  expect crews(trip, 2) == [(5, 0), (3, 0)]
}

test "a trek that neither way can carry is refused as it's marked" {
  // With no marks, the first leg would be too long. With them, it's the second that has no crew.
  var trip = simple("p|aaaaaaP" + "p".repeat(9))
  trip.porters.available = 4
  expect plan(trip, 2) fails ImpossibleLoad { day: 7, reason: :too_few }
  trip.days[1].crew_change = false
  expect plan(trip, 2) fails ImpossibleLoad { day: 0, reason: :too_few }
}
