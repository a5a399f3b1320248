// How many are hired, and how they're counted against the numbers available.
import trek_price { price_list, quote }
import trek_price/trek { Day }
import ../src/samples { salkantay, salkantay_over }
import ./answers { animals, cargo, head_count, porters }

test "a price list counts everyone, so it can show more porters than are available" {
  // Animals take over on the second day, so the third day's porters are new people.
  var trip = salkantay()
  trip.porters.available = 5
  trip.days = [
    Day { name: "pass" },
    Day { name: "valley", animals_allowed: true, resupply: true },
    Day { name: "ridge", resupply: true },
  ]

  expect porters(quote(trip, 2)) == [5, 0, 5]
  expect price_list(trip)[0].outcome is :priced(everyone, _) and everyone.porters == 10
}

test "new animals are hired after a ban, and the number available is for one stretch" {
  var trip = salkantay_over("aaa|p|aaa")
  trip.animals.available = 5
  found = quote(trip, 6)
  expect animals(found) == [5, 5, 5, 0, 4, 4, 4]
  expect porters(found) == [0, 0, 0, 9, 0, 0, 0]
  expect (cargo(found)[3], found.price.per_person) == (221.2, 972.29)
  expect head_count(trip, 6) == (9, 9, 14)
}
