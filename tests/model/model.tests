// A slow model that tries every crew, one piece and one day at a time. It reads the trek and calls
// none of the library, so that they can't share a mistake. compare.tests checks one against the
// other.
import trek_price/trek { Animals, Day, Equipment, Fee, Kg, Per, Terms, Trek }

// Those who are on the trail on one day.
pub data Walkers {
  clients: Int,
  guides: Int,
  cooks: Int,
  porters: Int,
  handlers: Int,
  animals: Int,
}

fn groups_of(heads: Int, size: Int) -> Int {
  var groups = 0
  while groups * size < heads { groups += 1 }
  groups
}

fn Walkers.heads(self, per: Per) -> Int {
  crew = @guides + @cooks + @porters + @handlers
  match per {
    :group => 1
    :client => @clients
    :crew => crew
    :person => crew + @clients
    :porter => @porters
    :animal => @animals
  }
}

fn each_day(
  trip: Trek,
  stretch: [Day],
  clients: Int,
  porters: Int,
  take animals: Int,
) -> List<Walkers> {
  var days = List<Walkers>()
  for day in stretch {
    if not day.animals_allowed { animals = 0 }
    days.push(Walkers {
      clients,
      guides: groups_of(clients, trip.guides.clients_each),
      cooks: trip.cooks.map(cooks => groups_of(clients, cooks.clients_each)) else 0,
      porters,
      handlers: groups_of(animals, trip.animals.handlers.animals_each),
      animals,
    })
  }

  days
}

// Returns the grams of each piece of equipment.
fn pieces_for(trip: Trek, today: Walkers) -> List<Int> {
  trip.equipment.flat_map(
    item => List.filled(groups_of(today.heads(item.per), item.shared_by), item.kg.units)
  )
}

// Counts the days that each of those who are there on the first day stays. The first to join has
// the first place, and so on, and each leaves when their place is given up.
fn days_stayed(days: [Walkers], count: fn(Walkers) -> Int) -> Int {
  var total = 0
  for place in 1..=count(days[0]) {
    total += days.find_where(day => count(day) < place) else days.size
  }

  total
}

// `days` runs from this morning to the next resupply.
fn food_for(trip: Trek, days: [Walkers]) -> Int {
  crew_days = days_stayed(days, day => day.guides + day.cooks)
    + days_stayed(days, day => day.porters)
    + days_stayed(days, day => day.handlers)
  days_stayed(days, day => day.clients) * trip.client_food.kg_per_day.units
    + crew_days * trip.crew_food.kg_per_day.units
    + days_stayed(days, day => day.animals) * trip.animals.fodder.kg_per_day.units
}

// Returns the grams to carry on each day of a leg.
fn cargo_for(trip: Trek, days: [Walkers]) -> List<Int> {
  List.filled_by(days.size, day => pieces_for(trip, days[day]).sum() + food_for(trip, days[day..]))
}

// Says whether those on the first of these days can carry what they need until the resupply.
pub fn can_carry(trip: Trek, days: [Walkers]) -> Bool {
  today = days[0]
  var rooms = List.filled(today.animals, trip.animals.limit_kg.units)
    + List.filled(today.porters, trip.porters.limit_kg.units)

  for piece in reverse pieces_for(trip, today).sorted() {
    at = rooms.find_where(room => room >= piece) else return false
    rooms[at] -= piece
  }

  food_for(trip, days) <= rooms.sum()
}

// Counts each of them on the day that they turn up.
fn arrivals(days: [Walkers], count: fn(Walkers) -> Int) -> Int {
  var total = 0, yesterday = 0
  for day in days {
    total += max(count(day) - yesterday, 0)
    yesterday = count(day)
  }

  total
}

pub fn everyone(days: [Walkers]) -> Walkers {
  Walkers {
    clients: days[0].clients,
    guides: days[0].guides,
    cooks: days[0].cooks,
    porters: arrivals(days, day => day.porters),
    handlers: arrivals(days, day => day.handlers),
    animals: arrivals(days, day => day.animals),
  }
}

// Returns a day's walkers for each day of each walk home. `route` is the days that `days` are for.
pub fn walks_home(route: [Day], days: [Walkers]) -> List<Walkers> {
  nobody = Walkers { clients: 0, guides: 0, cooks: 0, porters: 0, handlers: 0, animals: 0 }
  var walks = List<Walkers>()
  for at, today in days {
    tomorrow = days.get(at + 1) else nobody
    for _ in 0..route[at].days_home {
      for _ in tomorrow.porters..today.porters { walks.push(Walkers { ..nobody, porters: 1 }) }
      for _ in tomorrow.handlers..today.handlers { walks.push(Walkers { ..nobody, handlers: 1 }) }
      for _ in tomorrow.animals..today.animals { walks.push(Walkers { ..nobody, animals: 1 }) }
    }
  }

  walks
}

// Returns the cents for wages, hire and food.
pub fn daily_bills(trip: Trek, days: [Walkers]) -> List<Int> {
  wages = days.sum(day => {
    day.guides * trip.guides.wage_per_day.units
      + day.cooks * (trip.cooks?.wage_per_day.units else 0)
      + day.porters * trip.porters.wage_per_day.units
      + day.handlers * trip.animals.handlers.wage_per_day.units
  })

  hire = days.sum(day => day.animals * trip.animals.hire_per_day.units)
  food = days.sum(day => {
    day.clients * trip.client_food.cost_per_day.units
      + day.heads(:crew) * trip.crew_food.cost_per_day.units
      + day.animals * trip.animals.fodder.cost_per_day.units
  })

  [wages, hire, food]
}

// Returns the cents for wages, hire, food, permits and transport.
pub fn bills(trip: Trek, route: [Day], days: [Walkers]) -> List<Int> {
  daily_bills(trip, days + walks_home(route, days))
    + [fees(trip.permits, everyone(days)), fees(trip.transport, everyone(days))]
}

fn fees(charged: [Fee], all: Walkers) -> Int {
  charged.sum(fee => fee.price.units * groups_of(all.heads(fee.per), fee.shared_by))
}

// Cuts the days start..end before each one that's picked, and returns each part's start and end.
pub fn cut(trip: Trek, start: Int, end: Int, is_picked: fn(Day) -> Bool) -> List<(Int, Int)> {
  var parts = List<(Int, Int)>()
  for at in start..end {
    if at == start or is_picked(trip.days[at]) { parts.push((at, at)) }
    parts[parts.size - 1].1 += 1
  }

  parts
}

pub fn every_crew(trip: Trek, stretch: [Day], clients: Int) -> List<List<Walkers>> {
  var crews = List<List<Walkers>>()
  for animals in 0..=trip.animals.available {
    for porters in 0..=trip.porters.available {
      crews.push(each_day(trip, stretch, clients, porters, animals))
    }
  }

  crews
}

// Returns the crews that can carry the stretch, cheapest first. `after` is those who walk each of
// the leg's days after it.
fn able_crews(trip: Trek, stretch: [Day], after: [Walkers], clients: Int) -> List<List<Walkers>> {
  able = every_crew(trip, stretch, clients).filter(days => {
    List.filled_by(days.size, day => can_carry(trip, days[day..] + after)).all(can => can)
  })

  able.sorted_by(days => bills(trip, stretch, days).sum())
}

// Returns who walks from the stretch's first day to the end of its leg. Only the crew for `next`,
// which is the first days of `after`, may change, and only if it has to.
fn extended(
  trip: Trek,
  stretch: [Day],
  next: [Day],
  after: [Walkers],
  clients: Int,
) -> List<Walkers>? {
  if able_crews(trip, stretch, after, clients).first() is some(days) { return days + after }
  if next.is_empty() { return none }

  further = after[next.size..]
  for crew in able_crews(trip, next, further, clients) {
    if able_crews(trip, stretch, crew + further, clients).first() is some(days) {
      return days + crew + further
    }
  }

  none
}

// Who walks on each day, the grams that they carry, and the first day of each stretch.
pub data Schedule { days: List<Walkers> = [], cargo: List<Int> = [], starts: List<Int> = [] }

// The stretch that got no crew is start..end.
pub data Stuck { start: Int, end: Int, after: List<Walkers> }

pub type Modeled = carried(Schedule) | stuck(Stuck)

fn schedule(trip: Trek, clients: Int) -> Modeled {
  var found = Schedule {}
  for (leg_start, leg_end) in cut(trip, 0, trip.days.size, day => day.resupply) {
    stretches = cut(trip, leg_start, leg_end, day => day.crew_change)
    var after = List<Walkers>()
    for at, (start, end) in reverse stretches {
      next = trip.days[end..(stretches.get(at + 1).map(each => each.1) else end)]
      after = extended(trip, trip.days[start..end], next, after, clients)
        else return :stuck(Stuck { start, end, after })
    }

    found.days += after
    found.cargo += cargo_for(trip, after)
    found.starts += stretches.map(stretch => stretch.0)
  }

  :carried(found)
}

// Returns the nearest multiple that isn't below `least`, and the higher of two that are as near.
fn nearest_multiple(cents: Int, step: Int, least: Int) -> Int {
  near = List.filled_by(3, at => (cents / step - 1 + at) * step).filter(each => each >= least)
  near.min_by(each => ((each - cents).abs(), -each)) else panic("the last is above the price")
}

// Returns the cents of the list price, the commission, the rounding, the price paid and the group's
// margin.
pub fn prices(terms: Terms, cost: Int, clients: Int) -> List<Int> {
  kept = 10_000 - terms.margin_percent.units - terms.commission_percent.units
  var list = cost * 10_000 / kept / clients
  while list * clients * kept < cost * 10_000 { list += 1 }

  commission = list * terms.commission_percent.units / 10_000
  offers = terms.discounts.filter(offer => offer.from_clients <= clients)
  offered = offers.map(offer => list * offer.percent.units / 10_000).max() else 0
  least = commission + cost.ceil_div(clients)
  unrounded = max(list - offered, least)
  paid = terms.round_to.map(step => nearest_multiple(unrounded, step.units, least)) else unrounded
  [list, commission, paid - unrounded, paid, (paid - commission) * clients - cost]
}

// `crews` is all those who could be there on one day.
pub fn first_too_heavy(trip: Trek, crews: [Walkers]) -> Equipment? {
  var limits: List<Kg> = [trip.porters.limit_kg]
  if crews.any(crew => crew.animals > 0) { limits.push(trip.animals.limit_kg) }
  trip.equipment.first_where(item => {
    crews.any(crew => crew.heads(item.per) > 0) and limits.all(limit => item.kg > limit)
  })
}

pub fn unmarked(trip: Trek) -> Trek {
  Trek { ..trip, days: trip.days.map(day => Day { ..day, crew_change: false }) }
}

pub fn porters_only(trip: Trek) -> Trek {
  Trek { ..trip, animals: Animals { ..trip.animals, available: 0 } }
}

// The ways are listed in the order that settles a tie.
pub fn best_schedule(trip: Trek, clients: Int) -> Modeled {
  ways = [unmarked(trip), trip, unmarked(porters_only(trip)), porters_only(trip)]
  carried =
    ways.filter_map(way => if schedule(way, clients) is :carried(found) { found } else { none })
  best = carried.min_by(found => bills(trip, trip.days, found.days).sum())
    else return schedule(trip, clients)
  :carried(best)
}
