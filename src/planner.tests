import ./helpers { crews }
import ./impossible { ImpossibleLoad }
import ./samples { simple }
import ../trek { Fee }

test "the animals are kept if leaving them out would cost the same" {
  // An animal saves 63 on the second day, but three new porters then need permits for the third.
  var trip = simple("pAP")
  trip.client_food.kg_per_day = 8
  trip.permits = [Fee { name: "porter permit", price: 21, per: :porter }]
  expect crews(trip, 2) == [(3, 0), (0, 1), (3, 0)]
  trip.permits[0].price = 21.01
  expect crews(trip, 2) == [(3, 0), (3, 0), (3, 0)]
}

test "marks that save nothing are ignored" {
  // One animal is needed on both days, so the mark would only split the leg.
  expect plan(simple("a|a"), 2) == plan(simple("aa"), 2)
}

test "one costly mark has the others ignored too" {
  // Each mark lets porters go, but the walk home from the first outweighs all that's saved.
  var trip = simple("ppp|pp|pp")
  trip.days[2].days_home = 20
  expect crews(trip, 2) == [(6, 0)]
  trip.days[3].crew_change = false
  expect crews(trip, 2) == [(5, 0), (3, 0)]
}

test "a trek that neither way can carry is refused as it's marked" {
  // With no marks, the first leg would be too long. With them, it's the second that has no crew.
  var trip = simple("p|aaaaaaP" + "p".repeat(9))
  trip.porters.available = 4
  expect plan(trip, 2) fails ImpossibleLoad { day: 7, reason: :too_few }
  trip.days[1].crew_change = false
  expect plan(trip, 2) fails ImpossibleLoad { day: 0, reason: :too_few }
}
