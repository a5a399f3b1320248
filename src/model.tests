// Compares the planner with a slow model that tries every crew, one piece and one day at a time.
import ./planner
import ./samples
import ./trek { Equipment, Fee, Kg, Per, Trek }

type Few = u8 where 1 <= it <= 4
type Light = u8 where it <= 12
type Letter = animals | porters

data Sketch {
  clients: Few,
  days: [Letter?; 5],
  items: [(Light, Per, Few); 3],
  porter_limit: Light,
  animal_hire: u8,
  permit: (u8, Per, Few),
}

// Makes a trek with a single leg, and few enough carriers that some loads are impossible.
fn Sketch.to_trek(self) -> Trek {
  letters = @days.filter_map(day => day.map(letter => if letter == :animals { "a" } else { "p" }))
  var trip = samples.simple(if letters.is_empty() { "a" } else { letters.join("") })
  for (kg, per, shared_by) in @items {
    trip.equipment.push(Equipment { name: "item", kg: Kg(kg), per, shared_by })
  }

  (price, per, shared_by) = @permit
  trip.permits.push(Fee { name: "permit", price: trek.Money(price), per, shared_by })
  trip.porters.limit_kg = Kg(9 + 2 * Int(@porter_limit))
  trip.porters.available = 12
  trip.animals.hire_per_day = trek.Money(@animal_hire)
  trip.animals.available = 4
  trip
}

data Walkers { clients: Int, porters: Int, animals: Int }

fn groups_of(heads: Int, size: Int) -> Int {
  var groups = 0
  while groups * size < heads { groups += 1 }
  groups
}

fn Walkers.handlers(self) -> Int { groups_of(@animals, 3) }

// A group this small has one guide.
fn Walkers.crew(self) -> Int { 1 + @porters + @handlers() }

fn Walkers.heads(self, per: Per) -> Int {
  match per {
    :group => 1
    :client => @clients
    :crew => @crew()
    :person => @crew() + @clients
    :porter => @porters
    :animal => @animals
  }
}

fn each_day(trip: Trek, take walkers: Walkers) -> List<Walkers> {
  var days = List<Walkers>()
  for day in trip.days {
    if not day.animals_allowed { walkers.animals = 0 }
    days.push(walkers)
  }

  days
}

// Says whether those on the first of these days can carry what's needed for them all.
fn can_carry(trip: Trek, days: [Walkers]) -> Bool {
  today = days[0]
  var rooms =
    List.filled(today.animals, 50_000) + List.filled(today.porters, trip.porters.limit_kg.units)

  var pieces = List<Int>()
  for item in trip.equipment {
    pieces.grow_by(groups_of(today.heads(item.per), item.shared_by), item.kg.units)
  }

  for piece in reverse pieces.sorted() {
    at = rooms.find_where(room => room >= piece) else return false
    rooms[at] -= piece
  }

  1_000 * days.sum(day => 2 * day.clients + day.crew() + 3 * day.animals) <= rooms.sum()
}

fn dollars(trip: Trek, days: [Walkers]) -> Int {
  permit = trip.permits[0]
  wages = days.sum(day => 50 + 30 * day.porters + 25 * day.handlers())
  hire = days.sum(day => trip.animals.hire_per_day.units / 100 * day.animals)
  food = days.sum(day => 10 * day.clients + 5 * day.crew() + 2 * day.animals)
  wages
    + hire
    + food
    + permit.price.units / 100 * groups_of(days[0].heads(permit.per), permit.shared_by)
}

fn cheapest(trip: Trek, clients: Int) -> Walkers? {
  var able = List<List<Walkers>>()
  for animals in 0..=trip.animals.available {
    for porters in 0..=trip.porters.available {
      days = each_day(trip, Walkers { clients, porters, animals })
      if List.filled_by(days.size, day => can_carry(trip, days[day..])).all(can => can) {
        able.push(days)
      }
    }
  }

  able.min_by(days => dollars(trip, days)).map(days => days[0])
}

test "the planner finds the cheapest crew that works, or else none does" (sketch: Sketch) {
  trip = sketch.to_trek()
  expected = cheapest(trip, sketch.clients)
  legs = planner.plan(trip, sketch.clients) catch impossible {
    expect expected is none

    // Any other reason says that more carriers wouldn't help.
    if impossible.reason != :too_few {
      var plenty = copy trip
      plenty.porters.available = 60
      plenty.animals.available = 20
      expect planner.plan(plenty, sketch.clients) fails _
    }

    return
  }

  party = legs[0].stage.party
  expect expected
    == Walkers { clients: party.clients, porters: party.porters, animals: party.animals }
}
