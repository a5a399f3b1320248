import trek_price/trek { Discount, Equipment }
import ../samples { salkantay_over, salkantay_rounded_to, simple }

test "a discount that was cut is pointed out" {
  var trip = simple("pp")
  trip.group.smallest = 2
  trip.terms.discounts = [Discount { percent: 30 }]
  expect price_list(trip, trek_price.price_list(trip)).lines() == [
    "Simple, 2 days, in USD",
    "",
    "Clients  Porters  Animals  Total crew  List price  Discount  Per person",
    "      2        3        0           4      257.15     51.44      205.71",
    "",
    "2 clients: the discount was cut by 25.70 per person, because the margin ran out",
  ]
  expect breakdown(trip, trek_price.quote(trip, 2)).lines().last()
    == "Note: the discount was cut by 25.70 per person, because the margin ran out"
}

test "walks home are the breakdown's last line, after any note on the discount" {
  var trip = simple("pp")
  trip.days[1].days_home = 10  // Each of 3 porters gets 30 in wages and 5 in food for each day.
  walks = "Note: the costs include 1,050.00 for walks home"
  expect breakdown(trip, trek_price.quote(trip, 2)).ends_with("\n\n{walks}\n")

  trip.terms.discounts = [Discount { percent: 30 }]
  expect breakdown(trip, trek_price.quote(trip, 2)).ends_with("the margin ran out\n{walks}\n")
}

test "the notes on crew changes and animals come first, and aren't in the price list" {
  var trip = simple("a|a")
  trip.days[0].days_home = 20
  trip.days[1].days_home = 10
  trip.equipment.push(Equipment { name: "big\ncorral", kg: 51, per: :animal })
  trip.terms.discounts = [Discount { percent: 30 }]
  expect breakdown(trip, trek_price.quote(trip, 2)).lines().last_items(5) == [
    "",
    "Note: the crew changes were ignored, because following them all gave no cheaper plan",
    "Note: no animals can be used, because one big\u{FFFD}corral weighs more than anyone can carry",
    "Note: the discount was cut by 100.70 per person, because the margin ran out",
    "Note: the costs include 1,050.00 for walks home",
  ]

  listing = price_list(trip, trek_price.price_list(trip))
  expect not listing.contains("crew changes") and not listing.contains("corral")
}

test "there's no note on marks that are followed, or on animals that just cost more" {
  trip = salkantay_over("p|aap|aAap", days_home: [1, 2, 3, 4, 3, 2, 1, 0])
  expect breakdown(trip, trek_price.quote(trip, 11))
    .ends_with(" 1,538.08\n\nNote: the costs include 1,144.00 for walks home\n")
}

test "a cut discount is still pointed out once the price is rounded up" {
  var trip = salkantay_rounded_to(50)
  trip.terms.discounts = [Discount { percent: 40 }]
  note = "Note: the discount was cut by 216.52 per person, because the margin ran out"
  expect breakdown(trip, trek_price.quote(trip, 6)).ends_with(" 900.00\n\n{note}\n")
}

test "there's no note if nobody leaves where there's a walk home" {
  var trip = simple("pp")
  trip.days[0].days_home = 10
  expect not breakdown(trip, trek_price.quote(trip, 2)).contains("Note")
}

test "a change has its sign and its commas, and none has no sign" {
  changes: List<Money> = [0.05, -0.90, 0, 1_234.50, -123_456]
  expect changes.map(change => signed(change))
    == ["+0.05", "-0.90", "0.00", "+1,234.50", "-123,456.00"]
}

test "rounding is shown even where it changes nothing" {
  var trip = simple("pp")
  trip.group.smallest = 2
  trip.terms.round_to = 0.01
  expect price_list(trip, trek_price.price_list(trip)).lines()[2..] == [
    "Clients  Porters  Animals  Total crew  List price  Discount  Rounding  Per person",
    "      2        3        0           4      257.15      0.00      0.00      257.15",
  ]
  expect breakdown(trip, trek_price.quote(trip, 2))
    .lines()
    .has("Rounding                      0.00")
}
