// The treks and stages that the tests share. A test's trek is either the example,
// examples/salkantay.json, or `simple`, with the changes that the test makes.
import ./party { Party, Stage }
import ./route { Stretch }
import ../trek {
  Animals, Count, Day, Equipment, GroupSizes, Handlers, Per, Porters, Positive, PriceStep, Ration,
  Staff, Terms, Trek, Weight,
}

pub const salkantay_json: Str = embed "../examples/salkantay.json"

pub fn salkantay() -> Trek { trek.read(salkantay_json) }

// The example over other days, in the letters of `itinerary`. `days_home` starts at the first day.
pub fn salkantay_over(letters: Str, days_home: [Count] = []) -> Trek {
  var trip = Trek { ..salkantay(), days: itinerary(letters) }
  for at, walk in days_home { trip.days[at].days_home = walk }
  trip
}

// The example with one more item of equipment, of which there's a piece for every ten.
pub fn salkantay_carrying(name: Str, kg: Weight, per: Per) -> Trek {
  var trip = salkantay()
  trip.equipment.push(Equipment { name, kg, per, shared_by: 10 })
  trip
}

pub fn salkantay_rounded_to(step: PriceStep) -> Trek {
  var trip = salkantay()
  trip.terms.round_to = step
  trip
}

// Has a day for each letter: a where animals are allowed, and p where only porters are. A capital
// is a day that starts with a resupply, and a | before a day marks it as a crew change.
pub fn itinerary(letters: Str) -> List<Day> {
  var days = List<Day>()
  for at, letter in letters.bytes {
    if letter == '|' { continue }
    days.push(Day {
      name: "camp",
      animals_allowed: letter is 'a' | 'A',
      resupply: letter is 'A' | 'P',
      crew_change: at > 0 and letters[at - 1] == '|',
    })
  }

  days
}

// A trek with round numbers, for answers that can be worked out by hand.
pub fn simple(letters: Str) -> Trek {
  Trek {
    name: "Simple",
    currency: "USD",
    group: GroupSizes { smallest: 1, largest: 2 },
    days: itinerary(letters),
    equipment: [
      Equipment { name: "duffel", kg: 10, per: :client },
      Equipment { name: "crew tent", kg: 4, per: :crew, shared_by: 2 },
    ],
    client_food: Ration { kg_per_day: 2, cost_per_day: 10 },
    crew_food: Ration { kg_per_day: 1, cost_per_day: 5 },
    guides: Staff { clients_each: 8, wage_per_day: 50 },
    porters: Porters { available: 100, limit_kg: 20, wage_per_day: 30 },
    animals: Animals {
      available: 20,
      limit_kg: 50,
      hire_per_day: 10,
      fodder: Ration { kg_per_day: 3, cost_per_day: 2 },
      handlers: Handlers { animals_each: 3, wage_per_day: 25 },
    },
    terms: Terms { margin_percent: 20, commission_percent: 10 },
  }
}

// A stage for the days start..end. Animals may walk as far as the trek's days allow them.
pub fn stage_of(
  trip: Trek,
  start: Size,
  end: Size,
  porters: Count,
  animals: Count,
  clients: Positive = 2,
) -> Stage {
  allowed = trip.days[start..end].find_where(day => not day.animals_allowed) else end - start
  Stage {
    leg: Stretch { start, animals_until: start + allowed, end },
    party: Party(trip, clients, porters, animals),
  }
}
