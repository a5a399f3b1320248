import ./route { leg_from }
import ./samples { simple }
import ../trek { Equipment }

fn why(trip: Trek) -> (Int, Reason) {
  ImpossibleLoad { day, reason } = explain_refusal(trip, leg_from(trip.days, 0), stuck_on: 0)
  (day, reason)
}

test "a piece is too heavy from the first day on which nobody can take it" {
  var trip = simple("aap")
  trip.equipment.push(Equipment { name: "stove", kg: 20, per: :group })
  expect why(trip) == (0, :too_few)
  trip.equipment[2].kg = 20.001
  expect why(trip) == (2, :too_heavy("stove"))
  trip.equipment[2].kg = 50.001
  expect why(trip) == (0, :too_heavy("stove"))
}

test "the animals' own gear isn't blamed where there are no animals" {
  var trip = simple("p")
  trip.equipment.push(Equipment { name: "saddle", kg: 21, per: :animal })
  expect why(trip) == (0, :too_few)
}

test "a piece per porter is named only for the day that the planner was stuck on" {
  var trip = simple("aap")
  trip.equipment.push(Equipment { name: "big tent", kg: 21, per: :porter, shared_by: 10 })
  expect why(trip) == (0, :too_few)
  expect explain_refusal(trip, leg_from(trip.days, 0), stuck_on: 2)
    == ImpossibleLoad { day: 2, reason: :too_heavy("big tent") }

  // With one each, it's their own shelter that fills their load.
  trip.equipment[2].shared_by = 1
  expect why(trip) == (2, :own_supplies)
}

test "the first heavy piece is named, of those for carriers who are available" {
  var trip = simple("a")
  trip.equipment.push(Equipment { name: "big tent", kg: 51, per: :porter, shared_by: 10 })
  trip.equipment.push(Equipment { name: "corral", kg: 60, per: :animal, shared_by: 10 })
  expect why(trip) == (0, :too_heavy("big tent"))
  trip.porters.available = 0
  expect why(trip) == (0, :too_heavy("corral"))
  trip.animals.available = 0
  expect why(trip) == (0, :too_few)
}

test "a piece per animal doesn't take the place of another reason" {
  var trip = simple("a" + "p".repeat(18))
  trip.equipment.push(Equipment { name: "corral", kg: 51, per: :animal, shared_by: 10 })
  expect why(trip) == (1, :own_supplies)
  trip.equipment.push(Equipment { name: "stove", kg: 21, per: :group })
  expect why(trip) == (1, :too_heavy("stove"))
}

test "after 18 days, a porter's food and half a tent are a whole load" {
  expect why(simple("p".repeat(17))) == (0, :too_few)
  expect why(simple("p".repeat(18))) == (0, :own_supplies)
  expect why(simple("aa" + "p".repeat(18))) == (2, :own_supplies)
}

test "an animal's supplies include a share of its handler's" {
  var trip = simple("a".repeat(18))
  trip.animals.limit_kg = 61  // It eats 54 kg, and has a third of a handler's 20 kg.
  expect why(trip) == (0, :too_few)
  trip.animals.limit_kg = 60
  expect why(trip) == (0, :own_supplies)
}
