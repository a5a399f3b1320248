// Compares whole quotes with a slow model that tries every crew, one piece and one day at a time.
// The model reads the trek and calls none of the library, so that they can't share a mistake.
import trek_price { Party, Quote }
import trek_price/trek {
  Animals, Day, Discount, Equipment, Fee, Handlers, Kg, Money, Per, Percent, Porters, Ration, Staff,
  Terms, Trek,
}
import ./samples

type Few = u8 where 1 <= it <= 4
type Clients = u8 where 1 <= it <= 6
type Light = u8 where it <= 12
type Tiny = u8 where it <= 3
type Cut = u8 where it <= 45

// Whole numbers make exact fits and ties, and the odd grams and cents try the rounding.
type Odd = u16 where it <= 999

fn weight(kg: Int, grams: Odd?) -> Kg { Kg.units(1_000 * kg + Int(grams else 0)) }

data Amount { dollars: u8, cents: Odd? }

fn Amount.money(self) -> Money { Money.units(100 * Int(@dollars) + Int(@cents else 0)) }

data Meal { kg: Tiny, grams: Odd?, cost: Amount }

fn Meal.ration(self) -> Ration {
  Ration { kg_per_day: weight(@kg, @grams), cost_per_day: @cost.money() }
}

data Job { each: Few, wage: Amount }

fn Job.staff(self) -> Staff { Staff { clients_each: @each, wage_per_day: @wage.money() } }

data Charge { price: Amount, per: Per, shared_by: Few }

fn Charge.fee(self) -> Fee {
  Fee { name: "fee", price: @price.money(), per: @per, shared_by: @shared_by }
}

data Carriers { spare_kg: Light, grams: Odd?, rate: Amount, missing: Light? }

type Letter = a | p

data Sketch {
  clients: Clients,
  days: [(Letter, Few, Bool, Tiny?)?; 6],
  items: [(Light, Odd?, Per, Few); 3],
  meals: [Meal; 3],
  guides: Job,
  cooks: Job?,
  handlers: Job,
  porters: Carriers,
  animals: Carriers,
  permits: [Charge?; 2],
  transport: [Charge?; 2],
  margin: (Cut, Odd?),
  commission: Cut,
  discounts: [(Clients, Cut)?; 2],
  round_to: Amount?,
}

// Makes a trek with few enough carriers that some loads are impossible.
fn Sketch.to_trek(self) -> Trek {
  var trip = samples.simple("a")
  days = @days.filter_map(day => day.map(((letter, stop, crew_change, walk)) => {
    Day {
      name: "camp",
      animals_allowed: letter == :a,
      resupply: stop == 1,
      crew_change,
      days_home: walk else 0,
    }
  }))

  if not days.is_empty() { trip.days = days }
  for at, (kg, grams, per, shared_by) in @items {
    trip.equipment.push(Equipment { name: "item {at}", kg: weight(kg, grams), per, shared_by })
  }

  trip.client_food = @meals[0].ration()
  trip.crew_food = @meals[1].ration()
  trip.guides = @guides.staff()
  trip.cooks = @cooks.map(job => job.staff())
  trip.porters = Porters {
    available: 12 - Int(@porters.missing else 0),
    limit_kg: weight(33 - 2 * Int(@porters.spare_kg), @porters.grams),
    wage_per_day: @porters.rate.money(),
  }

  trip.animals = Animals {
    available: 4 - Int(@animals.missing else 0) / 3,
    limit_kg: weight(50 - 3 * Int(@animals.spare_kg), @animals.grams),
    hire_per_day: @animals.rate.money(),
    fodder: @meals[2].ration(),
    handlers: Handlers { animals_each: @handlers.each, wage_per_day: @handlers.wage.money() },
  }

  trip.permits = @permits.filter_map(charge => charge.map(each => each.fee()))
  trip.transport = @transport.filter_map(charge => charge.map(each => each.fee()))
  trip.terms = Terms {
    margin_percent: Percent.units(100 * Int(@margin.0) + Int(@margin.1 else 0)),
    commission_percent: Percent(@commission),
    discounts: @discounts.filter_map(offer => offer.map(((from_clients, percent)) => {
      Discount { from_clients, percent: Percent(percent) }
    })),
    round_to: @round_to.map(step => max(step.money(), 0.01)),
  }

  trip
}

// Those who are on the trail on one day.
data Walkers { clients: Int, guides: Int, cooks: Int, porters: Int, handlers: Int, animals: Int }

fn groups_of(heads: Int, size: Int) -> Int {
  var groups = 0
  while groups * size < heads { groups += 1 }
  groups
}

fn Walkers.heads(self, per: Per) -> Int {
  crew = @guides + @cooks + @porters + @handlers
  match per {
    :group => 1
    :client => @clients
    :crew => crew
    :person => crew + @clients
    :porter => @porters
    :animal => @animals
  }
}

fn each_day(
  trip: Trek,
  stretch: [Day],
  clients: Int,
  porters: Int,
  take animals: Int,
) -> List<Walkers> {
  var days = List<Walkers>()
  for day in stretch {
    if not day.animals_allowed { animals = 0 }
    days.push(Walkers {
      clients,
      guides: groups_of(clients, trip.guides.clients_each),
      cooks: trip.cooks.map(cooks => groups_of(clients, cooks.clients_each)) else 0,
      porters,
      handlers: groups_of(animals, trip.animals.handlers.animals_each),
      animals,
    })
  }

  days
}

// Returns the grams of each piece of equipment.
fn pieces_for(trip: Trek, today: Walkers) -> List<Int> {
  trip.equipment.flat_map(
    item => List.filled(groups_of(today.heads(item.per), item.shared_by), item.kg.units)
  )
}

// Counts the days that each of those who are there on the first day stays. The first to join has
// the first place, and so on, and each leaves when their place is given up.
fn days_stayed(days: [Walkers], count: fn(Walkers) -> Int) -> Int {
  var total = 0
  for place in 1..=count(days[0]) {
    total += days.find_where(day => count(day) < place) else days.size
  }

  total
}

// `days` runs from this morning to the next resupply.
fn food_for(trip: Trek, days: [Walkers]) -> Int {
  crew_days = days_stayed(days, day => day.guides + day.cooks)
    + days_stayed(days, day => day.porters)
    + days_stayed(days, day => day.handlers)
  days_stayed(days, day => day.clients) * trip.client_food.kg_per_day.units
    + crew_days * trip.crew_food.kg_per_day.units
    + days_stayed(days, day => day.animals) * trip.animals.fodder.kg_per_day.units
}

// Returns the grams to carry on each day of a leg.
fn cargo_for(trip: Trek, days: [Walkers]) -> List<Int> {
  List.filled_by(days.size, day => pieces_for(trip, days[day]).sum() + food_for(trip, days[day..]))
}

// Says whether those on the first of these days can carry what they need until the resupply.
fn can_carry(trip: Trek, days: [Walkers]) -> Bool {
  today = days[0]
  var rooms = List.filled(today.animals, trip.animals.limit_kg.units)
    + List.filled(today.porters, trip.porters.limit_kg.units)

  for piece in reverse pieces_for(trip, today).sorted() {
    at = rooms.find_where(room => room >= piece) else return false
    rooms[at] -= piece
  }

  food_for(trip, days) <= rooms.sum()
}

// Counts each of them on the day that they turn up.
fn arrivals(days: [Walkers], count: fn(Walkers) -> Int) -> Int {
  var total = 0, yesterday = 0
  for day in days {
    total += max(count(day) - yesterday, 0)
    yesterday = count(day)
  }

  total
}

fn everyone(days: [Walkers]) -> Walkers {
  Walkers {
    clients: days[0].clients,
    guides: days[0].guides,
    cooks: days[0].cooks,
    porters: arrivals(days, day => day.porters),
    handlers: arrivals(days, day => day.handlers),
    animals: arrivals(days, day => day.animals),
  }
}

// Returns a day's walkers for each day of each walk home. `route` is the days that `days` are for.
fn walks_home(route: [Day], days: [Walkers]) -> List<Walkers> {
  nobody = Walkers { clients: 0, guides: 0, cooks: 0, porters: 0, handlers: 0, animals: 0 }
  var walks = List<Walkers>()
  for at, today in days {
    tomorrow = days.get(at + 1) else nobody
    for _ in 0..route[at].days_home {
      for _ in tomorrow.porters..today.porters { walks.push(Walkers { ..nobody, porters: 1 }) }
      for _ in tomorrow.handlers..today.handlers { walks.push(Walkers { ..nobody, handlers: 1 }) }
      for _ in tomorrow.animals..today.animals { walks.push(Walkers { ..nobody, animals: 1 }) }
    }
  }

  walks
}

// Returns the cents for wages, hire and food.
fn daily_bills(trip: Trek, days: [Walkers]) -> List<Int> {
  wages = days.sum(day => {
    day.guides * trip.guides.wage_per_day.units
      + day.cooks * (trip.cooks?.wage_per_day.units else 0)
      + day.porters * trip.porters.wage_per_day.units
      + day.handlers * trip.animals.handlers.wage_per_day.units
  })

  hire = days.sum(day => day.animals * trip.animals.hire_per_day.units)
  food = days.sum(day => {
    day.clients * trip.client_food.cost_per_day.units
      + day.heads(:crew) * trip.crew_food.cost_per_day.units
      + day.animals * trip.animals.fodder.cost_per_day.units
  })

  [wages, hire, food]
}

// Returns the cents for wages, hire, food, permits and transport.
fn bills(trip: Trek, route: [Day], days: [Walkers]) -> List<Int> {
  daily_bills(trip, days + walks_home(route, days))
    + [fees(trip.permits, everyone(days)), fees(trip.transport, everyone(days))]
}

fn fees(charged: [Fee], all: Walkers) -> Int {
  charged.sum(fee => fee.price.units * groups_of(all.heads(fee.per), fee.shared_by))
}

// Cuts the days start..end before each one that's picked, and returns each part's start and end.
fn cut(trip: Trek, start: Int, end: Int, is_picked: fn(Day) -> Bool) -> List<(Int, Int)> {
  var parts = List<(Int, Int)>()
  for at in start..end {
    if at == start or is_picked(trip.days[at]) { parts.push((at, at)) }
    parts[parts.size - 1].1 += 1
  }

  parts
}

fn every_crew(trip: Trek, stretch: [Day], clients: Int) -> List<List<Walkers>> {
  var crews = List<List<Walkers>>()
  for animals in 0..=trip.animals.available {
    for porters in 0..=trip.porters.available {
      crews.push(each_day(trip, stretch, clients, porters, animals))
    }
  }

  crews
}

// Returns the crews that can carry the stretch, cheapest first. `after` is those who walk each of
// the leg's days after it.
fn able_crews(trip: Trek, stretch: [Day], after: [Walkers], clients: Int) -> List<List<Walkers>> {
  able = every_crew(trip, stretch, clients).filter(days => {
    List.filled_by(days.size, day => can_carry(trip, days[day..] + after)).all(can => can)
  })

  able.sorted_by(days => bills(trip, stretch, days).sum())
}

// Returns who walks from the stretch's first day to the end of its leg. Only the crew for `next`,
// which is the first days of `after`, may change, and only if it has to.
fn extended(
  trip: Trek,
  stretch: [Day],
  next: [Day],
  after: [Walkers],
  clients: Int,
) -> List<Walkers>? {
  if able_crews(trip, stretch, after, clients).first() is some(days) { return days + after }
  if next.is_empty() { return none }

  further = after[next.size..]
  for crew in able_crews(trip, next, further, clients) {
    if able_crews(trip, stretch, crew + further, clients).first() is some(days) {
      return days + crew + further
    }
  }

  none
}

// Who walks on each day, the grams that they carry, and the first day of each stretch.
data Schedule { days: List<Walkers> = [], cargo: List<Int> = [], starts: List<Int> = [] }

// The stretch that got no crew is start..end.
data Stuck { start: Int, end: Int, after: List<Walkers> }

type Modeled = carried(Schedule) | stuck(Stuck)

fn schedule(trip: Trek, clients: Int) -> Modeled {
  var found = Schedule {}
  for (leg_start, leg_end) in cut(trip, 0, trip.days.size, day => day.resupply) {
    stretches = cut(trip, leg_start, leg_end, day => day.crew_change)
    var after = List<Walkers>()
    for at, (start, end) in reverse stretches {
      next = trip.days[end..(stretches.get(at + 1).map(each => each.1) else end)]
      after = extended(trip, trip.days[start..end], next, after, clients)
        else return :stuck(Stuck { start, end, after })
    }

    found.days += after
    found.cargo += cargo_for(trip, after)
    found.starts += stretches.map(stretch => stretch.0)
  }

  :carried(found)
}

// Returns the nearest multiple that isn't below `least`, and the higher of two that are as near.
fn nearest_multiple(cents: Int, step: Int, least: Int) -> Int {
  near = List.filled_by(3, at => (cents / step - 1 + at) * step).filter(each => each >= least)
  near.min_by(each => ((each - cents).abs(), -each)) else panic("the last is above the price")
}

// Returns the cents of the list price, the commission, the rounding, the price paid and the group's
// margin.
fn prices(terms: Terms, cost: Int, clients: Int) -> List<Int> {
  kept = 10_000 - terms.margin_percent.units - terms.commission_percent.units
  var list = cost * 10_000 / kept / clients
  while list * clients * kept < cost * 10_000 { list += 1 }

  commission = list * terms.commission_percent.units / 10_000
  offers = terms.discounts.filter(offer => offer.from_clients <= clients)
  offered = offers.map(offer => list * offer.percent.units / 10_000).max() else 0
  least = commission + cost.ceil_div(clients)
  unrounded = max(list - offered, least)
  paid = terms.round_to.map(step => nearest_multiple(unrounded, step.units, least)) else unrounded
  [list, commission, paid - unrounded, paid, (paid - commission) * clients - cost]
}

fn as_walkers(found: Party) -> Walkers {
  Party { clients, guides, cooks, porters, handlers, animals } = found
  Walkers { clients, guides, cooks, porters, handlers, animals }
}

fn listed(trip: Trek, clients: Clients) -> trek_price.Outcome {
  one_size = Trek { ..trip, group: trek.GroupSizes { smallest: clients, largest: clients } }
  trek_price.price_list(one_size)[0].outcome
}

fn expect_priced(trip: Trek, clients: Clients, modeled: Schedule) {
  Schedule { days, cargo, starts } = modeled
  found = trek_price.quote(trip, clients)
  expect found.legs.map(leg => Int(leg.stage.leg.start)) == starts
  expect found.legs.map(leg => as_walkers(leg.stage.party)) == starts.map(start => days[start])
  expect found.legs.flat_map(
    leg => leg.days.map(loads => loads.sum(load => load.cargo.weight().units))
  ) == cargo

  marks = cut(trip, 0, trip.days.size, day => day.crew_change).map(each => each.0)
  expect found.ignores_crew_changes == marks.any(day => not starts.has(day))

  expect found.days().map(day => as_walkers(day.party)) == days
  expect found.days().map(day => day.cargo_kg().units) == cargo

  Quote { costs: spent, price, .. } = found
  expect [spent.wages, spent.animal_hire, spent.food, spent.permits, spent.transport].map(
    each => each.units
  ) == bills(trip, trip.days, days)
  expect spent.walks_home.units == daily_bills(trip, walks_home(trip.days, days)).sum()
  expect [price.list, price.commission, price.rounding, price.per_person, price.group_margin].map(
    each => each.units
  ) == prices(trip.terms, bills(trip, trip.days, days).sum(), clients)

  expect listed(trip, clients) is :priced(all, each)
    and as_walkers(all) == everyone(days)
    and each == price
}

// `crews` is all those who could be there on one day.
fn first_too_heavy(trip: Trek, crews: [Walkers]) -> Equipment? {
  var limits: List<Kg> = [trip.porters.limit_kg]
  if crews.any(crew => crew.animals > 0) { limits.push(trip.animals.limit_kg) }
  trip.equipment.first_where(item => {
    crews.any(crew => crew.heads(item.per) > 0) and limits.all(limit => item.kg > limit)
  })
}

fn expect_refused(trip: Trek, clients: Clients, stuck: Stuck) {
  Stuck { start, end, after } = stuck
  :refused(:impossible(load)) = listed(trip, clients) else panic("no crew can carry this")
  expect trek_price.quote(trip, clients) fails :impossible(_)

  // The day that's named is one that no crew can carry. If each day has some crew that can, then
  // the porters for the later days are too many to feed on the first.
  crews = every_crew(trip, trip.days[start..end], clients)
  hopeless = List.filled_by(end - start, at => start + at).filter(day => {
    not crews.any(days => can_carry(trip, days[day - start..] + after))
  })

  expect if hopeless.is_empty() { load.day == start } else { hopeless.has(load.day) }

  // The numbers available aren't blamed while someone who could be there has a piece that nobody
  // there can lift.
  heavy = first_too_heavy(trip, crews.map(days => days[load.day - start]))
  if load.reason == :too_few { expect heavy is none }

  // A piece per porter or per animal rules out only that kind, so more of the other might help.
  if load.reason is :too_heavy(name)
      and trip.equipment.any(item => item.name == name and item.per is :porter | :animal) {
    expect heavy?.name == name
    return
  }

  // Any other reason says that more of the same carriers wouldn't help.
  if load.reason != :too_few {
    var plenty = copy trip
    plenty.days = trip.days[start..end]
    plenty.porters.available = 60
    plenty.animals.available = if trip.animals.available > 0 { 20 } else { 0 }
    expect trek_price.quote(plenty, clients) fails :impossible(_)
  }
}

fn unmarked(trip: Trek) -> Trek {
  Trek { ..trip, days: trip.days.map(day => Day { ..day, crew_change: false }) }
}

fn porters_only(trip: Trek) -> Trek {
  Trek { ..trip, animals: Animals { ..trip.animals, available: 0 } }
}

// The ways are listed in the order that settles a tie.
fn best_schedule(trip: Trek, clients: Int) -> Modeled {
  ways = [unmarked(trip), trip, unmarked(porters_only(trip)), porters_only(trip)]
  carried =
    ways.filter_map(way => if schedule(way, clients) is :carried(found) { found } else { none })
  best = carried.min_by(found => bills(trip, trip.days, found.days).sum())
    else return schedule(trip, clients)
  :carried(best)
}

fn expect_as_modeled(trip: Trek, clients: Clients) {
  match best_schedule(trip, clients) {
    :carried(found) => expect_priced(trip, clients, found)
    :stuck(stuck) => expect_refused(trip, clients, stuck)
  }
}

test "a quote has the model's crews, costs and price, or else no crew works" (sketch: Sketch) {
  expect_as_modeled(sketch.to_trek(), sketch.clients)
  expect_as_modeled(unmarked(sketch.to_trek()), sketch.clients)
}

test "marks never raise a group's costs or get it refused" (sketch: Sketch) {
  trip = sketch.to_trek()
  plain = trek_price.quote(unmarked(trip), sketch.clients) catch _ { return }
  expect trek_price.quote(trip, sketch.clients).costs.total() <= plain.costs.total()
}

test "having animals never raises a group's costs or gets it refused" (sketch: Sketch) {
  trip = sketch.to_trek()
  without = trek_price.quote(porters_only(trip), sketch.clients) catch _ { return }
  expect trek_price.quote(trip, sketch.clients).costs.total() <= without.costs.total()
}

fn is_priced(trip: Trek, clients: Clients) -> Bool { listed(trip, clients) is :priced(_, _) }

// Makes one leg of stretches that allow animals, where much of the load is food for those who stay
// on.
fn Sketch.with_stretches(self, lengths: [Few]) -> Trek {
  letters = lengths.map(days => "a".repeat(days)).join("|")
  Trek { ..@to_trek(), days: samples.itinerary(letters) }
}

test "with one mark, no rate decides if a load is impossible" (sketch: Sketch, lengths: [Few; 2]) {
  var trip = sketch.with_stretches(lengths)
  for available in 0..=12 {
    trip.porters.available = available
    var dear_porters = copy trip, dear_animals = copy trip
    dear_porters.porters.wage_per_day = 1_000_000
    dear_animals.animals.hire_per_day = 1_000_000
    expect is_priced(dear_porters, sketch.clients) == is_priced(trip, sketch.clients)
    expect is_priced(dear_animals, sketch.clients) == is_priced(trip, sketch.clients)
  }
}

test "at the edge of refusal, stretches get the model's crews" (sketch: Sketch, lengths: [Few; 3]) {
  var trip = sketch.with_stretches(lengths)
  trip.porters.available = 0
  while trip.porters.available < 12 and not is_priced(trip, sketch.clients) {
    trip.porters.available += 1
  }

  expect_as_modeled(trip, sketch.clients)
  trip.porters.available = trek.Count.of(trip.porters.available - 1) else return
  expect_as_modeled(trip, sketch.clients)
}

type Heavy = u8 where 9 <= it <= 55

test "a piece that nobody can lift is named, whoever it's for" (
  sketch: Sketch,
  pieces: [(Heavy, Per); 2],
) {
  var trip = sketch.to_trek()
  for at, (kg, per) in pieces {
    trip.equipment.push(Equipment { name: "heavy {at}", kg: weight(kg, none), per, shared_by: 10 })
  }

  expect_as_modeled(trip, sketch.clients)
}

test "the example is priced as the model prices it" {
  expect_as_modeled(samples.salkantay(), each(2, 6))
}
