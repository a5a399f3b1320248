// What the outfitter enters: the itinerary, the group sizes, the weights, the limits and the rates.
pub module

import json { Json }

pub type Kg = Decimal(3)
pub type Money = Decimal(2)
pub type Percent = Decimal(2)

// The upper ends of these ranges are far beyond any real trek. They keep sums from overflowing.
pub type Weight = Kg where 0 <= it <= 1_000
pub type Limit = Kg where 0.001 <= it <= 1_000
pub type Rate = Money where 0 <= it <= 1_000_000
pub type PriceStep = Money where 0.01 <= it <= 1_000_000
pub type Share = Percent where 0 <= it <= 100
pub type Count = Int where 0 <= it <= 1_000
pub type Positive = Int where 1 <= it <= 1_000

pub data Trek {
  name: Text,
  currency: Text,
  group: GroupSizes,
  days: Itinerary,
  equipment: EquipmentList,
  client_food: Ration,
  crew_food: Ration,
  guides: Staff,
  cooks: Staff? = none,
  porters: Porters,
  animals: Animals = no_animals,
  permits: List<Fee> = [],
  transport: List<Fee> = [],
  terms: Terms,
}

pub data GroupSizes { smallest: Positive, largest: Positive }
  where smallest <= largest, "smallest is above largest"

pub type Itinerary = List<Day> where it.size > 0, "must have at least one day"

pub data Day {
  name: Text,
  animals_allowed: Bool = false,
  // Food can be collected, and crew can join or leave, before this day's walk.
  resupply: Bool = false,
  // Crew can join or leave before this day's walk, but no food is collected for those who go on.
  crew_change: Bool = false,
  // The days' walk home from where this day ends, for porters, handlers and animals who leave
  // there.
  days_home: Count = 0,
}

// A list that forgot the crew would plan too few porters, and nothing else would show it.
pub type EquipmentList = List<Equipment>
  where it.any(item => item.per == :crew),
    "must have the crew's shelter, as an item per crew (of 0 kg if they sleep indoors)"

// One piece, which can't be split, is taken for every `shared_by` of those it's `per`.
pub data Equipment { name: Text, kg: Weight, per: Per, shared_by: Positive = 1 }

// A permit or a vehicle. One is paid for every `shared_by` of those it's `per`.
pub data Fee { name: Text, price: Rate, per: Per, shared_by: Positive = 1 }

// The crew is the guides, cooks, porters and animal handlers. A person is a client or crew.
pub type Per = group | client | crew | person | porter | animal

// What one person or animal eats.
pub data Ration { kg_per_day: Weight, cost_per_day: Rate }

// Guides or cooks. They stay for the whole trek and carry nothing.
pub data Staff { clients_each: Positive, wage_per_day: Rate }

// The limit covers all that a porter carries, including their own things.
pub data Porters { available: Count, limit_kg: Limit, wage_per_day: Rate }

pub data Animals {
  available: Count,
  limit_kg: Limit,
  hire_per_day: Rate,
  fodder: Ration,
  handlers: Handlers,
}

// Handlers lead the animals and carry nothing.
pub data Handlers { animals_each: Positive, wage_per_day: Rate }

// With none available, the other numbers are never used.
pub const no_animals: Animals = Animals {
  available: 0,
  limit_kg: 1,
  hire_per_day: 0,
  fodder: Ration { kg_per_day: 0, cost_per_day: 0 },
  handlers: Handlers { animals_each: 1, wage_per_day: 0 },
}

// Each percentage is a share of the list price.
pub data Terms {
  margin_percent: Share,
  commission_percent: Share,
  discounts: List<Discount> = [],
  // The price per person, after any discount, is rounded to a multiple of this.
  round_to: PriceStep? = none,
}
  where margin_percent + commission_percent < 100,
    "the margin and the commission must add up to less than 100 percent"

pub data Discount { from_clients: Positive = 1, percent: Share }

pub Trek is Json
pub Terms is Json { null_is_none = false }

// Reads a trek from JSON. An unknown name is refused, since a misspelled one would change the
// price.
pub fn read(source: [u8]) -> Trek fails json.Error { json.decode_strict<Trek>(source) }
