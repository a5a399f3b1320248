// Compares whole quotes and refusals with the slow model's, on drawn treks and on the example.
import trek_price { Party, Quote }
import trek_price/trek { Equipment, Kg, Per, Trek }
import ../../src/samples { salkantay }
import ../answers { is_priced, listed }
import ./model {
  Schedule, Stuck, Walkers, best_schedule, bills, can_carry, cut, daily_bills, every_crew, everyone,
  first_too_heavy, prices, unmarked, walks_home,
}
import ./sketch { Clients, Few, Sketch, most_porters }

fn as_walkers(found: Party) -> Walkers {
  Party { clients, guides, cooks, porters, handlers, animals } = found
  Walkers { clients, guides, cooks, porters, handlers, animals }
}

fn expect_priced(trip: Trek, clients: Clients, modeled: Schedule) {
  Schedule { days, cargo, starts } = modeled
  found = trek_price.quote(trip, clients)
  expect found.legs.map(planned => Int(planned.stage.leg.start)) == starts
  expect found.legs.map(planned => as_walkers(planned.stage.party))
    == starts.map(start => days[start])
  expect found.legs.flat_map(
    planned => planned.days.map(loads => loads.sum(load => load.cargo.weight().units))
  ) == cargo

  marks = cut(trip, 0, trip.days.size, day => day.crew_change).map(each => each.0)
  expect found.ignores_crew_changes == marks.any(day => not starts.has(day))

  expect found.days().map(day => as_walkers(day.party)) == days
  expect found.days().map(day => day.cargo_kg().units) == cargo

  Quote { costs: spent, price, .. } = found
  expect [spent.wages, spent.animal_hire, spent.food, spent.permits, spent.transport].map(
    each => each.units
  ) == bills(trip, trip.days, days)
  expect spent.walks_home.units == daily_bills(trip, walks_home(trip.days, days)).sum()
  expect [price.list, price.commission, price.rounding, price.per_person, price.group_margin].map(
    each => each.units
  ) == prices(trip.terms, bills(trip, trip.days, days).sum(), clients)

  expect listed(trip, clients) is :priced(all, each)
    and as_walkers(all) == everyone(days)
    and each == price
}

fn expect_refused(trip: Trek, clients: Clients, stuck: Stuck) {
  Stuck { start, end, after } = stuck
  :refused(:impossible(load)) = listed(trip, clients) else panic("no crew can carry this")
  expect trek_price.quote(trip, clients) fails :impossible(_)

  // The day that's named is one that no crew can carry. If each day has some crew that can, then
  // the porters for the later days are too many to feed on the first.
  crews = every_crew(trip, trip.days[start..end], clients)
  hopeless = List.filled_by(end - start, at => start + at).filter(day => {
    not crews.any(days => can_carry(trip, days[day - start..] + after))
  })

  expect if hopeless.is_empty() { load.day == start } else { hopeless.has(load.day) }

  // The numbers available aren't blamed while someone who could be there has a piece that nobody
  // there can lift.
  heavy = first_too_heavy(trip, crews.map(days => days[load.day - start]))
  if load.reason == :too_few { expect heavy is none }

  // A piece per porter or per animal rules out only that kind, so more of the other might help.
  if load.reason is :too_heavy(name)
      and trip.equipment.any(item => item.name == name and item.per is :porter | :animal) {
    expect heavy?.name == name
    return
  }

  // Any other reason says that more of the same carriers wouldn't help.
  if load.reason != :too_few {
    var plenty = copy trip
    plenty.days = trip.days[start..end]
    plenty.porters.available = 60
    plenty.animals.available = if trip.animals.available > 0 { 20 } else { 0 }
    expect trek_price.quote(plenty, clients) fails :impossible(_)
  }
}

fn expect_as_modeled(trip: Trek, clients: Clients) {
  match best_schedule(trip, clients) {
    :carried(found) => expect_priced(trip, clients, found)
    :stuck(stuck) => expect_refused(trip, clients, stuck)
  }
}

test "a quote has the model's crews, costs and price, or else no crew works" (sketch: Sketch) {
  expect_as_modeled(sketch.to_trek(), sketch.clients)
  expect_as_modeled(unmarked(sketch.to_trek()), sketch.clients)
}

// The edge is the fewest porters that get a price, and one fewer.
test "at the edge of refusal, stretches get the model's crews" (sketch: Sketch, lengths: [Few; 3]) {
  var trip = sketch.with_stretches(lengths)
  trip.porters.available = 0
  while trip.porters.available < most_porters and not is_priced(trip, sketch.clients) {
    trip.porters.available += 1
  }

  expect_as_modeled(trip, sketch.clients)
  trip.porters.available = trek.Count.of(trip.porters.available - 1) else return
  expect_as_modeled(trip, sketch.clients)
}

// From the lowest limit that a sketch can have to above the highest.
type Heavy = u8 where 9 <= it <= 55

test "a piece that nobody can lift is named, whoever it's for" (
  sketch: Sketch,
  pieces: [(Heavy, Per); 2],
) {
  var trip = sketch.to_trek()
  for at, (kg, per) in pieces {
    trip.equipment.push(Equipment { name: "heavy {at}", kg: Kg(kg), per, shared_by: 10 })
  }

  expect_as_modeled(trip, sketch.clients)
}

test "the example is priced as the model prices it" { expect_as_modeled(salkantay(), each(2, 6)) }
