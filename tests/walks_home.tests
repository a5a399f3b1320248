// Who is paid a walk home, and how that changes the crew.
import trek_price { quote }
import trek_price/trek { Discount }
import ../src/samples { salkantay, salkantay_over }
import ./answers { cargo, porters }

test "walks home are paid to those who leave at a resupply or at the end" {
  var trip = salkantay()
  trip.days[1].days_home = 5  // Nobody leaves here.
  trip.days[2].days_home = 2
  trip.days[5].days_home = 1
  found = quote(trip, 6)
  expect found.legs == quote(salkantay(), 6).legs

  spent = found.costs
  expect (spent.walks_home, spent.wages, spent.animal_hire, spent.food) == (646, 2_350, 300, 933)
  expect found.price.per_person == 1_174.61
}

test "the porters are paid home from the change, and the mules from the end" {
  var trip = salkantay_over("p|aaaaaa")
  trip.days[0].days_home = 1
  trip.days[6].days_home = 2
  found = quote(trip, 6)
  expect found.legs == quote(salkantay_over("p|aaaaaa"), 6).legs

  spent = found.costs
  expect (spent.wages, spent.animal_hire, spent.food, spent.walks_home) == (2_134, 720, 1_024, 830)
  expect found.price.per_person == 1_244.06

  trip.terms.discounts = [Discount { percent: 100 }]
  expect quote(trip, 6).costs == spent
}

test "porters are let go, unless their walk home costs more than keeping them" {
  var trip = salkantay_over("ppp|p")
  let_go = quote(trip, 8)
  expect porters(let_go) == [13, 13, 13, 9]
  expect (cargo(let_go)[0], let_go.price.per_person) == (315.6, 870.61)

  trip.days[2].days_home = 3
  kept = quote(trip, 8)
  expect porters(kept) == [13, 13, 13, 13]
  expect (cargo(kept)[0], kept.costs.walks_home, kept.price.per_person) == (320, 0, 900.47)
}
