// Who joins and leaves at a mark, and when the marks are ignored.
import trek_price { ImpossibleLoad, quote }
import trek_price/trek { Trek }
import ../src/samples { itinerary, salkantay, salkantay_over }
import ./answers { animals, cargo, head_count, is_priced, porters }
import ./model/model { unmarked }
import ./model/sketch { Few, Sketch, most_porters }

test "mules take over from the porters on the second day" {
  trip = salkantay_over("p|aaaaaa")
  found = quote(trip, 6)
  expect porters(found) == [11, 0, 0, 0, 0, 0, 0]
  expect animals(found) == [0, 6, 6, 6, 6, 6, 6]
  expect found.days().map(day => day.party.handlers) == [0, 2, 2, 2, 2, 2, 2]
  expect [0, 1, 6].map(day => cargo(found)[day]) == [270, 270.9, 143.9]
  expect head_count(trip, 6) == (11, 6, 15)

  spent = found.costs
  expect (spent.wages, spent.animal_hire, spent.food, spent.walks_home) == (1_607, 540, 901, 0)
  expect found.price.per_person == 1_056.32
  expect quote(salkantay_over("paaaaaa"), 6).price.per_person == 1_912.68
}

test "the last porters to join are the first to leave, and bring their own food" {
  var trip = salkantay_over("aa|pp|p")
  trip.animals.available = 2
  found = quote(trip, 6)
  expect porters(found) == [6, 6, 10, 10, 7]
  expect animals(found) == [2, 2, 0, 0, 0]
  expect cargo(found) == [247.7, 224.8, 233.8, 211.6, 167.4]
  expect (head_count(trip, 6).0, found.price.per_person) == (10, 1_030.54)
}

test "a crew change can make a trek possible" {
  var trip = salkantay_over("p|aaaaaa")
  trip.porters.available = 11
  expect quote(trip, 6).price.per_person == 1_056.32
  expect quote(Trek { ..trip, days: itinerary("paaaaaa") }, 6) fails :impossible(_)

  trip.porters.available = 10
  expect quote(trip, 6) fails :impossible(ImpossibleLoad { day: 0, reason: :too_few })
}

test "the crew after a mark is a dearer one, if the cheapest can't be fed before it" {
  var trip = salkantay_over("aaa|aaa")
  trip.porters.available = 4
  trip.animals.available = 6
  found = quote(trip, 10)
  expect porters(found) == [4, 4, 4, 3, 3, 3]
  expect animals(found) == [6, 6, 6, 4, 4, 4]
  expect (found.costs.total(), found.price.per_person) == (6_176, 811.71)

  expect quote(trip, 9).price.per_person == 807.88
  expect quote(trip, each(11, 12)) fails :impossible(ImpossibleLoad { day: 0, reason: :too_few })
}

test "a quote says when it ignores the crew changes" {
  var trip = salkantay_over("aaaP|pp")
  followed = quote(trip, 6)
  expect followed.price.per_person == 1_008.59 and not followed.ignores_crew_changes

  trip.days[3].days_home = 3
  ignored = quote(trip, 6)
  expect porters(ignored) == [0, 0, 0, 10, 10, 10]
  expect ignored.price.per_person == 1_028.49 and ignored.ignores_crew_changes
}

test "a mark on a leg's first day isn't said to be ignored" {
  expect quote(salkantay_over("aaa|Ppp"), 6) == quote(salkantay(), 6)
  expect not quote(salkantay(), 6).ignores_crew_changes
}

test "a quote can follow the marks and leave out the animals, and one mark fewer can be cheaper" {
  var trip = salkantay_over("p|aap|aAap", days_home: [1, 2, 3, 4, 3, 2, 1, 0])
  found = quote(trip, 11)
  expect porters(found) == [20, 18, 18, 18, 12, 16, 16, 16]
  expect animals(found) == [0, 0, 0, 0, 0, 0, 0, 0]
  expect found.price.per_person == 1_538.08 and not found.ignores_crew_changes

  trip.days[4].crew_change = false
  one_mark = quote(trip, 11)
  expect animals(one_mark) == [0, 2, 2, 0, 0, 2, 2, 0]
  expect one_mark.price.per_person == 1_359.34
}

test "marks never raise a group's costs or get it refused" (sketch: Sketch) {
  trip = sketch.to_trek()
  plain = quote(unmarked(trip), sketch.clients) catch _ { return }
  expect quote(trip, sketch.clients).costs.total() <= plain.costs.total()
}

test "with one mark, no rate decides if a load is impossible" (sketch: Sketch, lengths: [Few; 2]) {
  var trip = sketch.with_stretches(lengths)
  for available in 0..=most_porters {
    trip.porters.available = available
    var dear_porters = copy trip, dear_animals = copy trip
    dear_porters.porters.wage_per_day = 1_000_000
    dear_animals.animals.hire_per_day = 1_000_000
    expect is_priced(dear_porters, sketch.clients) == is_priced(trip, sketch.clients)
    expect is_priced(dear_animals, sketch.clients) == is_priced(trip, sketch.clients)
  }
}
