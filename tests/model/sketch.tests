// Draws small treks at random. A test takes a `Sketch`, whose narrow types keep the trek small
// enough for the model, and make it likely that loads are tight and costs tie.
import trek_price/trek {
  Animals, Day, Discount, Equipment, Fee, Handlers, Kg, Money, Per, Percent, Porters, Ration, Staff,
  Terms, Trek,
}
import ../../src/samples { itinerary, simple }

pub type Few = u8 where 1 <= it <= 4
pub type Clients = u8 where 1 <= it <= 6
type Light = u8 where it <= 12
type Tiny = u8 where it <= 3

// Low enough that the margin, with its hundredths, and the commission stay under 100 percent.
type WholePercent = u8 where it <= 45

// Whole numbers make exact fits and ties, and the odd grams and cents try the rounding.
type Odd = u16 where it <= 999

fn weight(kg: Int, grams: Odd?) -> Kg { Kg.units(1_000 * kg + Int(grams else 0)) }

data Amount { dollars: u8, cents: Odd? }

fn Amount.money(self) -> Money { Money.units(100 * Int(@dollars) + Int(@cents else 0)) }

data Meal { kg: Tiny, grams: Odd?, cost: Amount }

fn Meal.ration(self) -> Ration {
  Ration { kg_per_day: weight(@kg, @grams), cost_per_day: @cost.money() }
}

data Job { each: Few, wage: Amount }

fn Job.staff(self) -> Staff { Staff { clients_each: @each, wage_per_day: @wage.money() } }

data Charge { price: Amount, per: Per, shared_by: Few }

fn Charge.fee(self) -> Fee {
  Fee { name: "fee", price: @price.money(), per: @per, shared_by: @shared_by }
}

// Drawn numbers lean toward 0, and a failure is shrunk that way. So these count down from the best
// carriers, which makes the simplest trek an easy one and not a hopeless one.
data Carriers { weakness: Light, grams: Odd?, rate: Amount, shortage: Light? }

// So few that some loads are impossible.
pub const most_porters = 12
const most_animals = 4

// None to 12 porters, who each take 9 to 33 kg and any odd grams.
fn Carriers.porters(self) -> Porters {
  Porters {
    available: most_porters - Int(@shortage else 0),
    limit_kg: weight(33 - 2 * Int(@weakness), @grams),
    wage_per_day: @rate.money(),
  }
}

// None to 4 animals, which each take 14 to 50 kg and any odd grams. That can be less than a porter.
fn Carriers.animals(self, fodder: Meal, handlers: Job) -> Animals {
  Animals {
    available: most_animals - Int(@shortage else 0) / 3,
    limit_kg: weight(50 - 3 * Int(@weakness), @grams),
    hire_per_day: @rate.money(),
    fodder: fodder.ration(),
    handlers: Handlers { animals_each: handlers.each, wage_per_day: handlers.wage.money() },
  }
}

type Access = animals_allowed | porters_only

data Walk { access: Access, resupply_roll: Few, crew_change: Bool, days_home: Tiny? }

fn Walk.day(self) -> Day {
  Day {
    name: "camp",
    animals_allowed: @access == :animals_allowed,
    // Only one roll of the four is a resupply, so that most legs last several days.
    resupply: @resupply_roll == 1,
    crew_change: @crew_change,
    days_home: @days_home else 0,
  }
}

data Item { kg: Light, grams: Odd?, per: Per, shared_by: Few }

data Offer { from_clients: Clients, percent: WholePercent }

fn Offer.discount(self) -> Discount {
  Discount { from_clients: @from_clients, percent: Percent(@percent) }
}

// An array of optionals stands for a list of at most that many.
pub data Sketch {
  clients: Clients,
  days: [Walk?; 6],
  items: [Item; 3],
  client_food: Meal,
  crew_food: Meal,
  fodder: Meal,
  guides: Job,
  cooks: Job?,
  handlers: Job,
  porters: Carriers,
  animals: Carriers,
  permits: [Charge?; 2],
  transport: [Charge?; 2],
  margin: WholePercent,
  margin_hundredths: Odd?,
  commission: WholePercent,
  discounts: [Offer?; 2],
  round_to: Amount?,
}

// Starts from `simple`, whose duffels and crew tents stay, and whose one day does if none was
// drawn.
pub fn Sketch.to_trek(self) -> Trek {
  var trip = simple("a")
  days = @days.filter_map(walk => walk.map(each => each.day()))
  if not days.is_empty() { trip.days = days }
  for at, Item { kg, grams, per, shared_by } in @items {
    trip.equipment.push(Equipment { name: "item {at}", kg: weight(kg, grams), per, shared_by })
  }

  trip.client_food = @client_food.ration()
  trip.crew_food = @crew_food.ration()
  trip.guides = @guides.staff()
  trip.cooks = @cooks.map(job => job.staff())
  trip.porters = @porters.porters()
  trip.animals = @animals.animals(@fodder, @handlers)
  trip.permits = @permits.filter_map(charge => charge.map(each => each.fee()))
  trip.transport = @transport.filter_map(charge => charge.map(each => each.fee()))
  trip.terms = Terms {
    margin_percent: Percent.units(100 * Int(@margin) + Int(@margin_hundredths else 0)),
    commission_percent: Percent(@commission),
    discounts: @discounts.filter_map(offer => offer.map(each => each.discount())),
    round_to: @round_to.map(step => max(step.money(), 0.01)),
  }

  trip
}

// Makes one leg of stretches that allow animals, where much of the load is food for those who stay
// on.
pub fn Sketch.with_stretches(self, lengths: [Few]) -> Trek {
  letters = lengths.map(days => "a".repeat(days)).join("|")
  Trek { ..@to_trek(), days: itinerary(letters) }
}
