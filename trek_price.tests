import ./src/samples { salkantay, simple }
import ./trek { Fee, GroupSizes }

test "a quote worked out by hand" {
  // Two clients need 3 porters for 2 days, and each day costs 140 in wages and 40 in food.
  found = quote(simple("pp"), 2)
  expect found.costs == Costs { wages: 280, animal_hire: 0, food: 80, permits: 0, transport: 0 }
  expect (found.price.per_person, found.price.commission) == (257.15, 25.71)
  expect found.price.group_margin == 102.88
}

test "a price list has each size's quote" {
  rows = price_list(salkantay())
  expect rows.map(row => row.clients) == [2, 3, 4, 5, 6, 7, 8, 9, 10, 11, 12]
  for row in rows {
    expect row.outcome is :priced(_, price) and price == quote(salkantay(), row.clients).price
  }
}

test "a size that can't be carried is reported, and the others are priced" {
  var trip = simple("pp")
  trip.porters.available = 2
  rows = price_list(trip)
  expect rows[0].outcome is :priced(everyone, _) and everyone.porters == 2
  expect rows[1].outcome == :refused(:impossible(ImpossibleLoad { day: 0, reason: :too_few }))
}

test "a cost too large to price isn't called an impossible load" {
  var trip = simple("p")
  trip.porters.available = 1_000
  trip.permits = List.filled(2_000, Fee { name: "permit", price: 1_000_000, per: :client })
  expect quote(trip, 500) fails :too_costly
}

// The arithmetic has to hold up for any numbers that the types allow.
test "any trek is priced or refused" (trip: Trek, clients: Positive) {
  one_size = Trek { ..trip, group: GroupSizes { smallest: clients, largest: clients } }
  expect price_list(one_size).size == 1
}

test "each refusal says what's wrong" {
  trip = simple("pp")
  expect refusal_text(trip, :impossible(ImpossibleLoad {
    day: 1,
    reason: :too_heavy("big\nstove"),
  }))
    == "impossible load on day 2 (camp): one big\u{FFFD}stove weighs more than anyone there can carry"
  expect refusal_text(trip, :impossible(ImpossibleLoad { day: 0, reason: :own_supplies }))
    == "impossible load on day 1 (camp): each carrier's own food and shelter would fill their load"
  expect refusal_text(trip, :too_costly)
    == "the costs are over 1,000,000,000,000.00, too large to price"
}
