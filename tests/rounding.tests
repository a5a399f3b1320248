// Rounding the price per person, which changes only the margin.
import trek_price { Price, price_list, quote }
import trek_price/trek { Discount, PriceStep, Trek }
import ../src/samples { salkantay, salkantay_rounded_to }

fn prices(trip: Trek) -> List<Price> {
  price_list(trip).filter_map(row => if row.outcome is :priced(_, price) { price } else { none })
}

test "a price list has the rounded prices, and the change to each" {
  found = prices(salkantay_rounded_to(10))
  expect found.map(price => price.per_person)
    == [1_890, 1_460, 1_250, 1_130, 1_030, 960, 940, 970, 910, 900, 870]
  expect found.map(price => price.rounding)
    == [0.35, -1.20, 3.03, -2.58, 1.51, -3.58, 2.72, -0.90, 1.69, 0.60, -0.78]
}

test "a quote has the same price, and its margin gains or pays the change" {
  trip = salkantay_rounded_to(10)
  six = quote(trip, 6).price
  seven = quote(trip, 7).price
  expect [six, seven] == prices(trip)[4..6]
  expect (six.list, six.discount) == (1_082.62, 54.13)
  expect (six.commission * 6, six.group_margin) == (649.56, 983.44)
  expect (seven.commission * 7, seven.group_margin) == (709.94, 1_040.06)
}

test "halfway goes up, and a multiple stays" {
  expect prices(salkantay_rounded_to(0.10))[..2].map(price => (price.per_person, price.rounding))
    == [(1_889.70, 0.05), (1_461.20, 0)]
}

test "rounding changes no crew, load, cost or commission" (round_to: PriceStep) {
  plain = quote(salkantay(), 6)
  rounded = quote(salkantay_rounded_to(round_to), 6)
  expect rounded.legs == plain.legs and rounded.costs == plain.costs
  expect rounded.price.commission == plain.price.commission
  expect plain.price.rounding == 0
}

test "a discount is cut before rounding, so rounding up gives none of it back" {
  var trip = salkantay_rounded_to(50)
  trip.terms.discounts = [Discount { percent: 40 }]
  price = quote(trip, 6).price
  expect (price.discount, price.discount_withheld, price.rounding) == (216.52, 216.52, 33.90)
  expect (price.per_person, price.group_margin) == (900, 203.44)
}
