import ./party { Party }
import ./route { Leg }
import ./samples { simple }

// Each day's walk home is ten times the one before, so each digit says how many left on that day.
fn far_from_home(letters: Str) -> Trek {
  var trip = simple(letters)
  for at in 0..trip.days.size { trip.days[at].days_home = 10.pow(at) }
  trip
}

test "those who stay on are owed nothing until they leave" {
  trip = far_from_home("aAA")
  stages = [
    Stage { leg: Leg { start: 0, animals_until: 1, end: 1 }, party: Party(trip, 2, 5, 2) },
    Stage { leg: Leg { start: 1, animals_until: 2, end: 2 }, party: Party(trip, 2, 2, 7) },
    Stage { leg: Leg { start: 2, animals_until: 3, end: 3 }, party: Party(trip, 2, 4, 3) },
  ]

  expect days_home(trip, stages) == DaysHome { porters: 403, handlers: 120, animals: 340 }
}

test "a ban sends the animals home from the day before, though others are hired later" {
  trip = far_from_home("aapA")
  stages = [
    Stage { leg: Leg { start: 0, animals_until: 2, end: 3 }, party: Party(trip, 2, 3, 4) },
    Stage { leg: Leg { start: 3, animals_until: 4, end: 4 }, party: Party(trip, 2, 0, 2) },
  ]

  expect days_home(trip, stages) == DaysHome { porters: 300, handlers: 1_020, animals: 2_040 }
}
