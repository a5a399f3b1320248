import trek_price/trek { Discount }
import ../samples { simple }

test "a discount that was cut is pointed out" {
  var trip = simple("pp")
  trip.group.smallest = 2
  trip.terms.discounts = [Discount { percent: 30 }]
  expect price_list(trip, trek_price.price_list(trip)).lines() == [
    "Simple, 2 days, in USD",
    "",
    "Clients  Porters  Animals  Total crew  List price  Discount  Per person",
    "      2        3        0           4      257.15     51.44      205.71",
    "",
    "2 clients: the discount was cut by 25.70 per person, because the margin ran out",
  ]
  expect breakdown(trip, trek_price.quote(trip, 2)).lines().last()
    == "Note: the discount was cut by 25.70 per person, because the margin ran out"
}
