// The owner's worked cases for pieces per porter or per animal that are too heavy.
import trek_price { quote, refusal_text }
import trek_price/trek { Equipment, Per, Trek, Weight }
import ../src/samples { salkantay }

fn example_with(name: Str, kg: Weight, per: Per) -> Trek {
  var trip = salkantay()
  trip.equipment.push(Equipment { name, kg, per, shared_by: 10 })
  trip
}

fn refusal_for_six(trip: Trek) -> Text? {
  _ = quote(trip, 6) catch refusal { return refusal_text(trip, refusal) }
  none
}

test "a piece per porter that's too heavy is named, however many porters there are" {
  var trip = example_with("big tent", 26, :porter)
  trip.porters.available = 1_000
  expect refusal_for_six(trip)
    == "impossible load on day 4 (Dead Woman's Pass): one big tent weighs more than anyone there can carry"
}

test "a piece of just the limit isn't blamed for too few porters" {
  var trip = example_with("big tent", 25, :porter)
  trip.porters.available = 5
  expect refusal_for_six(trip)
    == "impossible load on day 4 (Dead Woman's Pass): no way was found to carry it with the porters and animals available"
}

test "a piece per animal that's too heavy is named, if there are no porters instead" {
  var trip = example_with("corral", 51, :animal)
  trip.porters.available = 0
  expect refusal_for_six(trip)
    == "impossible load on day 1 (Soraypampa): one corral weighs more than anyone there can carry"
}
