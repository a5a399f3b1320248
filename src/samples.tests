// Treks that the tests share.
import ../trek {
  Animals, Day, Equipment, GroupSizes, Handlers, Porters, Ration, Staff, Terms, Trek,
}

pub const salkantay_json: Str = embed "../examples/salkantay.json"

pub fn salkantay() -> Trek { trek.read(salkantay_json) }

// Has a day for each letter: a where animals are allowed, and p where only porters are. A capital
// is a day that starts with a resupply, and a | before a day marks it as a crew change.
pub fn itinerary(letters: Str) -> List<Day> {
  var days = List<Day>()
  for at, letter in letters.bytes {
    if letter == '|' { continue }
    days.push(Day {
      name: "camp",
      animals_allowed: letter is 'a' | 'A',
      resupply: letter is 'A' | 'P',
      crew_change: at > 0 and letters[at - 1] == '|',
    })
  }

  days
}

// A trek with round numbers, for answers that can be worked out by hand.
pub fn simple(letters: Str) -> Trek {
  Trek {
    name: "Simple",
    currency: "USD",
    group: GroupSizes { smallest: 1, largest: 2 },
    days: itinerary(letters),
    equipment: [
      Equipment { name: "duffel", kg: 10, per: :client },
      Equipment { name: "crew tent", kg: 4, per: :crew, shared_by: 2 },
    ],
    client_food: Ration { kg_per_day: 2, cost_per_day: 10 },
    crew_food: Ration { kg_per_day: 1, cost_per_day: 5 },
    guides: Staff { clients_each: 8, wage_per_day: 50 },
    porters: Porters { available: 100, limit_kg: 20, wage_per_day: 30 },
    animals: Animals {
      available: 20,
      limit_kg: 50,
      hire_per_day: 10,
      fodder: Ration { kg_per_day: 3, cost_per_day: 2 },
      handlers: Handlers { animals_each: 3, wage_per_day: 25 },
    },
    terms: Terms { margin_percent: 20, commission_percent: 10 },
  }
}
