// The owner's worked cases for leaving the animals out, as a caller sees them.
import trek_price { quote }
import trek_price/trek { Count, Trek }
import ../src/samples { itinerary, salkantay, salkantay_over }

test "porters aren't paid home so that mules can walk one day" {
  var trip = salkantay_over("ppAPp", [1, 2, 2, 1, 0])
  found = quote(trip, 6)
  expect found.days().map(day => day.party.porters) == [9, 9, 7, 9, 9]
  expect found.days().all(day => day.party.animals == 0)
  expect (found.price.per_person, found.costs.walks_home) == (1_081.20, 176)

  trip.animals.available = 0
  expect found == quote(trip, 6)
}

test "animals are left out where keeping the porters on is cheaper" {
  found = quote(salkantay_over("aapA", [1, 2, 1, 0]), 2)
  expect found.days().map(day => day.party.porters) == [6, 6, 6, 5]
  expect found.days().all(day => day.party.animals == 0)
  expect (found.price.per_person, found.costs.walks_home) == (1_661.43, 44)
}
