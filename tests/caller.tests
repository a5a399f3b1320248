// The calls that another project makes. Like all the tests in this folder, these import the package
// by name, so they see only what a caller can.
import trek_price { ImpossibleLoad, Leg, LegPlan, Refusal, price_list, quote, refusal_text }
import trek_price/trek {
  Count, Day, Equipment, GroupSizes, Limit, Porters, Ration, Staff, Terms, Trek,
}
import ../src/samples { salkantay, salkantay_json, salkantay_over }
import ./answers { porters }

fn built_in_code() -> Trek {
  Trek {
    name: "Short",
    currency: "USD",
    group: GroupSizes { smallest: 2, largest: 2 },
    days: [Day { name: "up" }, Day { name: "down" }],
    equipment: [
      Equipment { name: "duffel", kg: 8, per: :client },
      Equipment { name: "tent", kg: 4, per: :crew, shared_by: 2 },
    ],
    client_food: Ration { kg_per_day: 1, cost_per_day: 10 },
    crew_food: Ration { kg_per_day: 1, cost_per_day: 5 },
    guides: Staff { clients_each: 8, wage_per_day: 60 },
    porters: Porters { available: 10, limit_kg: 20, wage_per_day: 40 },
    terms: Terms { margin_percent: 20, commission_percent: 10 },
  }
}

test "the example's price list has its prices and head counts" {
  rows = price_list(salkantay())
  expect rows.size == 11
  expect [0, 4, 10].map(at => rows[at].clients) == [2, 6, 12]
  expect rows[0].outcome is :priced(_, price) and price.per_person == 1_889.65
  expect rows[4].outcome is :priced(_, price) and price.per_person == 1_028.49
  expect rows[10].outcome is :priced(_, price) and price.per_person == 870.78
  expect rows[4].outcome is :priced(everyone, _)
    and (everyone.porters, everyone.animals, everyone.crew()) == (10, 4, 13)
}

test "a quote has its costs, its price, and each day's crew and loads" {
  trip = salkantay()
  found = quote(trip, 6)
  expect (found.costs.wages, found.price.list, found.price.discount) == (1_920, 1_082.62, 54.13)

  days = found.days()
  first = days[0]
  expect (first.party.crew(), first.party.porters, first.party.animals) == (3, 0, 4)
  expect first.loads.all(load => load.carrier == :animal)
  expect first.loads.map(load => load.cargo.weight()) == [50, 50, 50, 25.4]

  fourth = days[3]
  expect (fourth.party.crew(), fourth.party.porters, fourth.party.animals) == (12, 10, 0)
  expect fourth.cargo_kg() == 237.1
  expect trip.equipment[0].name == "duffel"
  expect fourth.loads.sum(load => load.cargo.lots[0].count) == 6
}

test "a quote's legs are its stretches, under the names that callers use" {
  plans: List<LegPlan> = quote(salkantay_over("p|aaaaaa"), 6).legs
  expect plans.map(planned => planned.stage.leg)
    == [Leg { start: 0, animals_until: 0, end: 1 }, Leg { start: 1, animals_until: 7, end: 7 }]

  stage = plans[1].stage
  expect stage.party.on_day(leg: stage.leg, day: 6).animals == 6
  expect "{plans[0]}".starts_with(`LegPlan { stage: Stage { leg: Leg { start: 0,`)
}

test "a trek that's built in code is priced" {
  found = quote(built_in_code(), 2)
  days = found.days()
  expect days[0].party.porters == 2
  expect days[0].loads.map(load => load.cargo.weight()) == [20, 14]
  expect (found.costs.wages, found.costs.food, found.price.per_person) == (280, 70, 250)
}

test "a number can be checked before it's put in a trek" {
  expect [-1, 0, 1_000, 1_001].filter_map(number => Count.of(number)) == [0, 1_000]
  expect Limit.of(0) is none and Limit.of(0.001) is not none
}

test "a refusal has its day, its reason and the command's words" {
  var trip = salkantay()
  trip.porters.available = 9
  rows = price_list(trip)
  expect rows.filter(row => row.outcome is :priced(_, _)).map(row => row.clients) == [2, 3, 4, 5]
  expect rows.filter(row => row.outcome is :refused(_)).map(row => row.clients)
    == [6, 7, 8, 9, 10, 11, 12]

  refusal = Refusal.impossible(ImpossibleLoad { day: 3, reason: :too_few })
  expect rows[4].outcome == :refused(refusal)
  expect quote(trip, 6) fails :impossible(ImpossibleLoad { day: 3, reason: :too_few })
  expect refusal_text(trip, refusal)
    == "impossible load on day 4 (Dead Woman's Pass): no way was found to carry it with the porters and animals available"
}

fn name_or_problem(source: Str) -> Text {
  trip = trek.read(source) catch e { return "{e}" }
  trip.name
}

test "a misspelled field is named, and the caller can go on" {
  misspelled = salkantay_json.replace(`"available": 40`, `"available": 40, "limt_kg": 20`)
  expect name_or_problem(misspelled).contains("limt_kg isn't allowed here")
  expect name_or_problem(salkantay_json) == "Salkantay and the Inca Trail"
}

// Returns `source` without the text from `first` up to `next`.
fn without(source: Str, first: Str, next: Str) -> Text {
  (before, _) = source.cut_text(first)
  (_, after) = source.cut_text(next)
  before + next + (after else panic("the example has no {next}"))
}

test "the animals, cooks, permits, transport and discounts can be left out of the file" {
  var source = without(salkantay_json, `"cooks"`, `"porters"`)
  source = without(source, `"animals"`, `"terms"`)  // The permits and transport are between these.
  (undiscounted, _) = source.cut_text(",\n    \"discounts\"")
  found = quote(trek.read(undiscounted + "}}"), 6)
  expect porters(found) == [9, 9, 9, 9, 9, 9]
  expect found.price.per_person == 795.72

  spent = found.costs
  expect (spent.wages, spent.animal_hire, spent.permits, spent.transport) == (2_418, 0, 0, 0)
}
