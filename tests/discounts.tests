// Discounts come out of the margin, and never out of wages.
import trek_price { quote }
import trek_price/trek { Discount, Share }
import ../src/samples { salkantay }

test "a discount of half is cut down to the margin, and leaves the wages alone" {
  var trip = salkantay()
  trip.terms.discounts = [Discount { percent: 50 }]
  found = quote(trip, 6)
  price = found.price
  expect (price.per_person, price.discount, price.discount_withheld) == (866.10, 216.52, 324.79)
  expect (price.group_margin, found.costs.wages) == (0.04, 1_920)
}

type Clients = u8 where 1 <= it <= 20

test "a discount changes neither the crew nor its wages" (clients: Clients, percent: Share) {
  var trip = salkantay()
  trip.terms.discounts = []
  full = quote(trip, clients)
  trip.terms.discounts = [Discount { percent }]
  cut = quote(trip, clients)
  expect cut.legs == full.legs and cut.costs == full.costs
}
