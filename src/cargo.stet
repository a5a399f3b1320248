// Works out what has to be carried on each day, including what the crew and the animals use.
import ./party { Party, adds_porters, fewest_for, users }
import ./route { Leg }
import ../trek { Kg, Trek, Weight }

// Some pieces of one item of equipment.
pub data Lot { kg_each: Weight, count: Size }

// There's a lot for each item in the trek's equipment, in the same order. The food includes
// fodder, and can be split anywhere.
pub data Cargo { lots: List<Lot>, food: Kg } where food >= 0

pub fn Cargo.weight(self) -> Kg { @lots.sum(lot => lot.kg_each * lot.count) + @food }

// Returns the cargo on the morning of `day`, which is when it's heaviest. `party` is those who
// started the leg.
pub fn cargo_on(trek: Trek, party: Party, leg: Leg, day: Size) -> Cargo {
  require leg.start <= day < leg.end
  claim provides_for(result, trek, party, leg, day)

  present = party.on_day(leg, day)
  lots = trek.equipment.map(item => {
    Lot { kg_each: item.kg, count: present.needs(item.per, item.shared_by) }
  })

  Cargo { lots, food: food_from(trek, party, leg, day) }
}

// Returns the food for `day` and the rest of the leg.
fn food_from(trek: Trek, party: Party, leg: Leg, day: Size) -> Kg {
  require day < leg.end
  claim result >= 0
  claim result.units == grams_eaten(trek, party, leg, day)

  proof eaten_in_closed_form(trek, party, leg, day)
  staying = trek.client_food.kg_per_day * party.clients
    + trek.crew_food.kg_per_day * (party.guides + party.cooks + party.porters)
  leaving =
    trek.crew_food.kg_per_day * party.handlers + trek.animals.fodder.kg_per_day * party.animals
  staying * (leg.end - day) + leaving * max(leg.animals_until - day, 0)
}

// The cargo has food for everyone until the leg ends, and just enough of each item.
pub spec fn provides_for(cargo: Cargo, trek: Trek, party: Party, leg: Leg, day: Int) -> Bool {
  cargo.food.units == grams_eaten(trek, party, leg, day)
    and cargo.lots.size == trek.equipment.size
    and every at, item in trek.equipment {
      cargo.lots[at].kg_each == item.kg
        and cargo.lots[at].count
          == fewest_for(users(party.on_day(leg, day), item.per), item.shared_by)
    }
}

// Adds up what's eaten one day at a time, from `day` to the end of the leg.
pub spec fn grams_eaten(trek: Trek, party: Party, leg: Leg, day: Int) -> Int {
  decreases leg.end - day

  if day >= leg.end { return 0 }
  daily_grams(trek, party.on_day(leg, day)) + grams_eaten(trek, party, leg, day + 1)
}

spec fn daily_grams(trek: Trek, party: Party) -> Int {
  users(party, :client) * trek.client_food.kg_per_day.units
    + users(party, :crew) * trek.crew_food.kg_per_day.units
    + users(party, :animal) * trek.animals.fodder.kg_per_day.units
}

proof fn eaten_in_closed_form(trek: Trek, party: Party, leg: Leg, day: Int) {
  require 0 <= day <= leg.end
  decreases leg.end - day

  spec animal_days = max(leg.animals_until - day, 0)
  claim grams_eaten(trek, party, leg, day)
    == daily_grams(trek, party) * animal_days
      + daily_grams(trek, party.on_day(leg, leg.end)) * (leg.end - day - animal_days)

  if day < leg.end { eaten_in_closed_form(trek, party, leg, day + 1) }
}

pub proof fn more_porters_eat_more(more: Party, party: Party, trek: Trek, leg: Leg, day: Int) {
  require adds_porters(more, party)
  decreases leg.end - day
  claim grams_eaten(trek, party, leg, day) <= grams_eaten(trek, more, leg, day)

  if day < leg.end { more_porters_eat_more(more, party, trek, leg, day + 1) }
}

pub proof fn nothing_weighs_anything(cargo: Cargo) {
  require cargo.weight() <= 0
  claim cargo.food == 0 and every lot in cargo.lots { lot.count == 0 or lot.kg_each == 0 }
}
