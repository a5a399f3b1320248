import ./impossible { ImpossibleLoad }
import ./samples { simple }
import ./trek { Discount }

test "a discount that was cut is pointed out" {
  var trip = simple("pp")
  trip.group.smallest = 2
  trip.terms.discounts = [Discount { percent: 30 }]
  expect price_list(trip, quotes.price_list(trip)).lines() == [
    "Simple, 2 days, in USD",
    "",
    "Clients  Porters  Animals  Total crew  List price  Discount  Per person",
    "      2        3        0           4      257.15     51.44      205.71",
    "",
    "2 clients: the discount was cut by 25.70 per person, because the margin ran out",
  ]
  expect breakdown(trip, quotes.quote(trip, 2)).lines().last()
    == "Note: the discount was cut by 25.70 per person, because the margin ran out"
}

test "each refusal says what's wrong" {
  trip = simple("pp")
  expect refusal_text(trip, :impossible(ImpossibleLoad {
    day: 1,
    reason: :too_heavy("big\nstove"),
  }))
    == "impossible load on day 2 (camp): one big\u{FFFD}stove weighs more than anyone there can carry"
  expect refusal_text(trip, :impossible(ImpossibleLoad { day: 0, reason: :own_supplies }))
    == "impossible load on day 1 (camp): each carrier's own food and shelter would fill their load"
  expect refusal_text(trip, :too_costly)
    == "the costs are over 1,000,000,000,000.00, too large to price"
}
