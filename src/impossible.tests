import ./route { leg_from }
import ./samples { simple }
import ../trek { Equipment }

fn why(trip: Trek) -> (Int, Reason) {
  ImpossibleLoad { day, reason } = explain(trip, leg_from(trip.days, 0), stuck_on: 0)
  (day, reason)
}

test "a piece is too heavy from the first day on which nobody can take it" {
  var trip = simple("aap")
  trip.equipment.push(Equipment { name: "stove", kg: 20, per: :group })
  expect why(trip) == (0, :too_few)
  trip.equipment[2].kg = 20.001
  expect why(trip) == (2, :too_heavy("stove"))
  trip.equipment[2].kg = 50.001
  expect why(trip) == (0, :too_heavy("stove"))
}

test "the animals' own gear isn't blamed where there are no animals" {
  var trip = simple("p")
  trip.equipment.push(Equipment { name: "saddle", kg: 21, per: :animal })
  expect why(trip) == (0, :too_few)
}

test "after 18 days, a porter's food and half a tent are a whole load" {
  expect why(simple("p".repeat(17))) == (0, :too_few)
  expect why(simple("p".repeat(18))) == (0, :own_supplies)
  expect why(simple("aa" + "p".repeat(18))) == (2, :own_supplies)
}

test "an animal's supplies include a share of its handler's" {
  var trip = simple("a".repeat(18))
  trip.animals.limit_kg = 61  // It eats 54 kg, and has a third of a handler's 20 kg.
  expect why(trip) == (0, :too_few)
  trip.animals.limit_kg = 60
  expect why(trip) == (0, :own_supplies)
}
