import ./samples { simple, stage_of }

// Each day's walk home is ten times the one before, so each digit says how many left on that day.
fn far_from_home(letters: Str) -> Trek {
  var trip = simple(letters)
  for at in 0..trip.days.size { trip.days[at].days_home = 10.pow(at) }
  trip
}

test "those who stay on are owed nothing until they leave" {
  trip = far_from_home("aAA")
  stages = [
    stage_of(trip, 0, 1, porters: 5, animals: 2),
    stage_of(trip, 1, 2, porters: 2, animals: 7),
    stage_of(trip, 2, 3, porters: 4, animals: 3),
  ]

  expect days_home(trip, stages) == DaysHome { porters: 403, handlers: 120, animals: 340 }
}

test "a ban sends the animals home from the day before, though others are hired later" {
  trip = far_from_home("aapA")
  stages = [
    stage_of(trip, 0, 3, porters: 3, animals: 4),
    stage_of(trip, 3, 4, porters: 0, animals: 2),
  ]

  expect days_home(trip, stages) == DaysHome { porters: 300, handlers: 1_020, animals: 2_040 }
}
