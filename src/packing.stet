// Shares a day's cargo among the porters and animals, one load each.
import ./cargo { Cargo, Lot }
import ./party { Party }
import ./trek { Kg, Limit, Trek }

pub type Carrier = porter | animal

pub data Load { carrier: Carrier, cargo: Cargo }

pub data Packing { loads: List<Load>, left_behind: Cargo }

pub fn Carrier.limit(self, trek: Trek) -> Limit {
  match self {
    :porter => trek.porters.limit_kg
    :animal => trek.animals.limit_kg
  }
}

// Loads the animals and then the porters. Each takes the heaviest pieces that fit, and then food.
// Comparing total weights wouldn't do, since three 12 kg bags need three porters with 20 kg each.
pub fn pack(trek: Trek, cargo: Cargo, party: Party) -> Packing {
  claim has_a_load_each(result.loads, party)
  claim every load in result.loads { is_within_limit(load, trek) }
  claim adds_up_to(result.loads, result.left_behind, cargo)

  var heaviest_first = List.filled_by(cargo.lots.size, at => at)
  heaviest_first.sort_by(at => -cargo.lots[at].kg_each.units)

  var loads = List<Load>(), left = copy cargo
  for number in 0..party.animals + party.porters {
    invariant loads.count(load => load.carrier == :animal) == min(number, party.animals)
    invariant adds_up_to(loads, left, cargo)  // Loading only moves things out of `left`.

    carrier: Carrier = if number < party.animals { :animal } else { :porter }
    loads.push(Load { carrier, cargo: take_load(edit left, carrier.limit(trek), heaviest_first) })
  }

  Packing { loads, left_behind: left }
}

// Moves as much as it can from `left` into one load, trying the lots in the given order.
fn take_load(edit left: Cargo, limit: Limit, order: [Int]) -> Cargo {
  claim grams(result) <= limit.units
  claim result.food + left.food == (old left).food
  claim has_same_items(result, old left) and has_same_items(left, old left)
  claim every at, lot in (old left).lots {
    result.lots[at].count + left.lots[at].count == lot.count
  }

  var lots = left.lots.map(lot => Lot { ..lot, count: 0 }), room: Kg = limit
  for at in order {
    invariant room >= 0
      and lots.sum(lot => lot.kg_each.units * lot.count) + room.units == limit.units

    Lot { kg_each, count } = left.lots[at]
    taken = if kg_each * count <= room { count } else { room.units / kg_each.units }
    left.lots[at].count -= taken
    lots[at].count += taken
    room -= kg_each * taken
  }

  food = min(left.food, room)
  left.food -= food
  Cargo { lots, food }
}

pub spec fn has_a_load_each(loads: [Load], party: Party) -> Bool {
  loads.count(load => load.carrier == :porter) == party.porters
    and loads.count(load => load.carrier == :animal) == party.animals
}

pub spec fn is_within_limit(load: Load, trek: Trek) -> Bool {
  match load.carrier {
    :porter => grams(load.cargo) <= trek.porters.limit_kg.units
    :animal => grams(load.cargo) <= trek.animals.limit_kg.units
  }
}

// Each piece and each gram of food in `whole` is in exactly one load, or else in `left`.
spec fn adds_up_to(loads: [Load], left: Cargo, whole: Cargo) -> Bool {
  has_same_items(left, whole)
    and (every load in loads { has_same_items(load.cargo, whole) })
    and food_grams(loads) + left.food.units == whole.food.units
    and every at, lot in whole.lots { pieces(loads, at) + left.lots[at].count == lot.count }
}

spec fn has_same_items(part: Cargo, whole: Cargo) -> Bool {
  part.lots.size == whole.lots.size
    and every at, lot in whole.lots { part.lots[at].kg_each == lot.kg_each }
}

spec fn grams(cargo: Cargo) -> Int {
  cargo.lots.sum(lot => lot.kg_each.units * lot.count) + cargo.food.units
}

pub spec fn food_grams(loads: [Load]) -> Int { loads.sum(load => load.cargo.food.units) }

// How many pieces of the trek's equipment at position `at` are in these loads.
pub spec fn pieces(loads: [Load], at: Int) -> Int {
  loads.sum(load => load.cargo.lots.get(at)?.count else 0)
}
