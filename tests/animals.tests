// When animals are hired, and when they're all left out.
import trek_price { quote }
import ../src/samples { salkantay, salkantay_over }
import ./answers { animals, porters }
import ./model/model { porters_only }
import ./model/sketch { Sketch }

test "porters aren't paid home so that mules can walk one day" {
  var trip = salkantay_over("ppAPp", [1, 2, 2, 1, 0])
  found = quote(trip, 6)
  expect porters(found) == [9, 9, 7, 9, 9]
  expect found.days().all(day => day.party.animals == 0)
  expect (found.price.per_person, found.costs.walks_home) == (1_081.20, 176)

  trip.animals.available = 0
  expect found == quote(trip, 6)
}

test "animals are left out where keeping the porters on is cheaper" {
  found = quote(salkantay_over("aapA", [1, 2, 1, 0]), 2)
  expect porters(found) == [6, 6, 6, 5]
  expect found.days().all(day => day.party.animals == 0)
  expect (found.price.per_person, found.costs.walks_home) == (1_661.43, 44)
}

test "animals that carry less than a porter are still hired where they're cheaper" {
  var trip = salkantay()
  trip.animals.limit_kg = 20
  found = quote(trip, 6)
  expect porters(found) == [1, 1, 1, 10, 10, 10]
  expect animals(found) == [11, 11, 11, 0, 0, 0]
  expect found.price.per_person == 1_186.94
}

test "having animals never raises a group's costs or gets it refused" (sketch: Sketch) {
  trip = sketch.to_trek()
  without = quote(porters_only(trip), sketch.clients) catch _ { return }
  expect quote(trip, sketch.clients).costs.total() <= without.costs.total()
}
