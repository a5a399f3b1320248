// What happens where the packing misses a tight fit.
import trek_price { ImpossibleLoad, quote }
import trek_price/trek { Equipment }
import ../src/samples { simple }

test "a tight load gets extra porters, or is refused if there are too few to hire" {
  // Two porters could each take 8 + 6 + 6 kg, but the first is given both duffels.
  var trip = simple("pp")
  trip.client_food.kg_per_day = 0
  trip.crew_food.kg_per_day = 0
  trip.porters.available = 10
  trip.equipment = [
    Equipment { name: "duffel", kg: 8, per: :client },
    Equipment { name: "tent", kg: 0, per: :crew, shared_by: 2 },
    Equipment { name: "box", kg: 6, per: :client },
    Equipment { name: "box", kg: 6, per: :client },
  ]

  expect quote(trip, 2).days()[0].loads.map(load => load.cargo.weight()) == [16, 18, 6]

  trip.porters.available = 2
  expect quote(trip, 2) fails :impossible(ImpossibleLoad { day: 0, reason: :too_few })

  // Twelve would do for twelve clients.
  trip.porters.available = 40
  expect quote(trip, 12).days()[0].party.porters == 14
  trip.porters.available = 13
  expect quote(trip, 12) fails :impossible(ImpossibleLoad { day: 0, reason: :too_few })
}
