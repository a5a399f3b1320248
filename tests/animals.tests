// The owner's worked cases for leaving the animals out, as a caller sees them.
import trek_price { quote }
import trek_price/trek { Count, Trek }
import ../src/samples { itinerary, salkantay }

fn example_with(letters: Str, days_home: [Count]) -> Trek {
  var trip = Trek { ..salkantay(), days: itinerary(letters) }
  for at, walk in days_home { trip.days[at].days_home = walk }
  trip
}

test "porters aren't paid home so that mules can walk one day" {
  var trip = example_with("ppAPp", [1, 2, 2, 1, 0])
  found = quote(trip, 6)
  expect found.days().map(day => day.party.porters) == [9, 9, 7, 9, 9]
  expect found.days().all(day => day.party.animals == 0)
  expect (found.price.per_person, found.costs.walks_home) == (1_081.20, 176)

  trip.animals.available = 0
  expect found == quote(trip, 6)
}

test "animals are left out where keeping the porters on is cheaper" {
  found = quote(example_with("aapA", [1, 2, 1, 0]), 2)
  expect found.days().map(day => day.party.porters) == [6, 6, 6, 5]
  expect found.days().all(day => day.party.animals == 0)
  expect (found.price.per_person, found.costs.walks_home) == (1_661.43, 44)
}
