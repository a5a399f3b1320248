// When a piece per porter or per animal is named as too heavy.
import trek_price { quote, refusal_text }
import trek_price/trek { Equipment, Trek }
import ../src/samples { itinerary, salkantay_carrying }

fn refusal_for_six(trip: Trek) -> Text? {
  _ = quote(trip, 6) catch refusal { return refusal_text(trip, refusal) }
  none
}

test "a piece per porter that's too heavy is named, however many porters there are" {
  var trip = salkantay_carrying("big tent", 26, :porter)
  trip.porters.available = 1_000
  expect refusal_for_six(trip)
    == "impossible load on day 4 (Dead Woman's Pass): one big tent weighs more than anyone there can carry"
}

test "a piece of just the limit isn't blamed for too few porters" {
  var trip = salkantay_carrying("big tent", 25, :porter)
  trip.porters.available = 5
  expect refusal_for_six(trip)
    == "impossible load on day 4 (Dead Woman's Pass): no way was found to carry it with the porters and animals available"
}

test "a piece per animal that's too heavy is named, if there are no porters instead" {
  var trip = salkantay_carrying("corral", 51, :animal)
  trip.porters.available = 0
  expect refusal_for_six(trip)
    == "impossible load on day 1 (Soraypampa): one corral weighs more than anyone there can carry"
}

test "a quote names the first piece that rules out the animals" {
  var trip = salkantay_carrying("corral", 51, :animal)
  trip.equipment.push(Equipment { name: "trough", kg: 60, per: :animal })
  found = quote(trip, 6)
  expect found.price.per_person == 1_220.98 and found.animals_ruled_out_by == "corral"

  lighter = quote(salkantay_carrying("corral", 50, :animal), 6)
  expect lighter.price.per_person == 1_064.80 and lighter.animals_ruled_out_by is none
}

test "no piece is named if a porter could take it, or there could be no animals anyway" {
  var trip = salkantay_carrying("corral", 51, :animal)
  match each(0..3) {
    0 => trip.porters.limit_kg = 51
    1 => trip.animals.available = 0
    else => trip.days = itinerary("pppPpp")
  }

  expect quote(trip, 6).animals_ruled_out_by is none
}
