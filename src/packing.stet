// Shares a day's cargo among the porters and animals, one load each.
import ./cargo { Cargo, Lot }
import ./party { Party }
import ../trek { Kg, Limit, Trek }

pub type Carrier = porter | animal

pub data Load { carrier: Carrier, cargo: Cargo }

pub data Packing { loads: List<Load>, left_behind: Cargo }

pub fn Carrier.limit(self, trek: Trek) -> Limit {
  match self {
    :porter => trek.porters.limit_kg
    :animal => trek.animals.limit_kg
  }
}

// Loads the animals and then the porters. Each takes the heaviest pieces that fit, and then food.
// Comparing total weights wouldn't do, since three 12 kg bags need three porters with 20 kg each.
pub fn pack(trek: Trek, cargo: Cargo, party: Party) -> Packing {
  claim has_a_load_each(result.loads, party)
  claim every load in result.loads { is_within_limit(load, trek) }
  claim adds_up_to(result.loads, result.left_behind, cargo)
  claim did_their_share(result.left_behind, cargo, trek, party.porters, party.animals)

  var heaviest_first = List.filled_by(cargo.lots.size, at => at)
  heaviest_first.sort_by(at => -cargo.lots[at].kg_each.units)

  var loads = List<Load>(), left = copy cargo
  for number in 0..party.animals + party.porters {
    invariant loads.count(load => load.carrier == :animal) == min(number, party.animals)
    invariant adds_up_to(loads, left, cargo)  // Loading only moves things out of `left`.

    carrier: Carrier = if number < party.animals { :animal } else { :porter }
    spec before = left
    loads.push(Load { carrier, cargo: take_load(edit left, carrier.limit(trek), heaviest_first) })
    proof one_more_share(
      left,
      before,
      cargo,
      trek,
      carrier,
      max(number - party.animals, 0),
      min(number, party.animals),
    )
  }

  Packing { loads, left_behind: left }
}

// Moves as much as it can from `left` into one load, trying the lots in the given order.
fn take_load(edit left: Cargo, limit: Limit, order: [Int]) -> Cargo {
  proved require is_heaviest_first(order, left)
  claim grams(result) <= limit.units
  claim took_a_share(left, old left, limit.units)
  claim result.food + left.food == (old left).food
  claim has_same_items(result, old left) and has_same_items(left, old left)
  claim every at, lot in (old left).lots {
    result.lots[at].count + left.lots[at].count == lot.count
  }

  var lots = left.lots.map(lot => Lot { ..lot, count: 0 }), room: Kg = limit
  for turn, at in order {
    invariant room >= 0
      and lots.sum(lot => lot.kg_each.units * lot.count) + room.units == limit.units

    // Nothing lighter has been loaded yet, so a piece that doesn't fit is kept out by heavier ones.
    invariant turn == order.size
      or every lot in lots { lot.count == 0 or lot.kg_each >= lots[order[turn]].kg_each }
    invariant every done in order[..turn] {
      piece = left.lots[done].kg_each.units
      left.lots[done].count == 0
        or (piece > 0 and grams_from(lots, piece) >= sure_grams(limit.units, piece))
    }

    Lot { kg_each, count } = left.lots[at]
    taken = if kg_each * count <= room { count } else { room.units / kg_each.units }
    left.lots[at].count -= taken
    lots[at].count += taken
    room -= kg_each * taken
    proof all_are_heavy(lots, kg_each.units)
  }

  food = min(left.food, room)
  left.food -= food
  prove every piece: Int {
    grams_from(lots, piece) + grams_from(left.lots, piece) == grams_from((old left).lots, piece)
  }

  proof grams_add_up(lots, left.lots, (old left).lots, 0)
  proof all_are_heavy(lots, 0)
  proof all_are_heavy(left.lots, 0)
  proof all_are_heavy((old left).lots, 0)
  Cargo { lots, food }
}

pub spec fn has_a_load_each(loads: [Load], party: Party) -> Bool {
  loads.count(load => load.carrier == :porter) == party.porters
    and loads.count(load => load.carrier == :animal) == party.animals
}

pub spec fn is_within_limit(load: Load, trek: Trek) -> Bool {
  match load.carrier {
    :porter => grams(load.cargo) <= trek.porters.limit_kg.units
    :animal => grams(load.cargo) <= trek.animals.limit_kg.units
  }
}

// Each piece and each gram of food in `whole` is in exactly one load, or else in `left`.
spec fn adds_up_to(loads: [Load], left: Cargo, whole: Cargo) -> Bool {
  has_same_items(left, whole)
    and (every load in loads { has_same_items(load.cargo, whole) })
    and food_grams(loads) + left.food.units == whole.food.units
    and every at, lot in whole.lots { pieces(loads, at) + left.lots[at].count == lot.count }
}

// Food is left only if every carrier is full, and a piece only if each has their share of pieces
// that are at least as heavy. So a packing that gave up early wouldn't do.
pub spec fn did_their_share(
  left: Cargo,
  whole: Cargo,
  trek: Trek,
  porters: Int,
  animals: Int,
) -> Bool {
  (left.food == 0 or grams(whole) - grams(left) == capacity(trek, porters, animals))
    and every lot in left.lots {
      piece = lot.kg_each.units
      lot.count == 0
        or ((piece > 0 or porters + animals == 0)
          and grams_from(whole.lots, piece) - grams_from(left.lots, piece)
            >= sure_capacity(trek, porters, animals, piece))
    }
}

spec fn took_a_share(left: Cargo, before: Cargo, limit: Int) -> Bool {
  (left.food == 0 or grams(before) - grams(left) == limit) and every lot in left.lots {
    piece = lot.kg_each.units
    lot.count == 0
      or (piece > 0
        and grams_from(before.lots, piece) - grams_from(left.lots, piece)
          >= sure_grams(limit, piece))
  }
}

pub spec fn capacity(trek: Trek, porters: Int, animals: Int) -> Int {
  porters * trek.porters.limit_kg.units + animals * trek.animals.limit_kg.units
}

// The grams that these carriers are sure to take, of pieces that weigh `piece` grams or more.
pub spec fn sure_capacity(trek: Trek, porters: Int, animals: Int, piece: Int) -> Int {
  porters * sure_grams(trek.porters.limit_kg.units, piece)
    + animals * sure_grams(trek.animals.limit_kg.units, piece)
}

// A carrier who can lift such a piece takes at least one, and stops less than a piece short.
pub spec fn sure_grams(limit: Int, piece: Int) -> Int {
  if piece > limit { 0 } else { max(piece, limit - piece) }
}

// The weight of the pieces that weigh `piece` grams or more.
pub spec fn grams_from(lots: [Lot], piece: Int) -> Int {
  lots.sum(lot => if lot.kg_each.units >= piece { lot.kg_each.units * lot.count } else { 0 })
}

spec fn is_heaviest_first(order: [Int], cargo: Cargo) -> Bool {
  (every at in order { 0 <= at < cargo.lots.size })
    and (every at in 0..cargo.lots.size { order.has(at) })
    and every i in 0..order.size {
      every j in i..order.size { cargo.lots[order[i]].kg_each >= cargo.lots[order[j]].kg_each }
    }
}

pub proof fn all_are_heavy(lots: [Lot], piece: Int) {
  require every lot in lots { lot.count == 0 or lot.kg_each.units >= piece }
  claim grams_from(lots, piece) == lots.sum(lot => lot.kg_each.units * lot.count)
  claim grams_from(lots, piece) == 0 or grams_from(lots, piece) >= piece
}

proof fn grams_add_up(taken: [Lot], left: [Lot], whole: [Lot], piece: Int) {
  require taken.size == whole.size and left.size == whole.size
  require every at, lot in whole {
    taken[at].kg_each == lot.kg_each
      and left[at].kg_each == lot.kg_each
      and taken[at].count + left[at].count == lot.count
  }

  claim grams_from(taken, piece) + grams_from(left, piece) == grams_from(whole, piece)

  if whole.size > 0 {
    last = whole.size - 1
    grams_add_up(taken[..last], left[..last], whole[..last], piece)
  }
}

proof fn one_more_share(
  left: Cargo,
  before: Cargo,
  whole: Cargo,
  trek: Trek,
  carrier: Carrier,
  porters: Int,
  animals: Int,
) {
  require porters >= 0 and animals >= 0
  require did_their_share(before, whole, trek, porters, animals)
  require took_a_share(left, before, carrier.limit(trek).units)
  require has_same_items(left, before) and left.food <= before.food
  require every at, lot in before.lots { left.lots[at].count <= lot.count }
  claim if carrier == :porter {
    did_their_share(left, whole, trek, porters + 1, animals)
  } else {
    did_their_share(left, whole, trek, porters, animals + 1)
  }
}

pub spec fn has_same_items(part: Cargo, whole: Cargo) -> Bool {
  part.lots.size == whole.lots.size
    and every at, lot in whole.lots { part.lots[at].kg_each == lot.kg_each }
}

pub spec fn grams(cargo: Cargo) -> Int {
  cargo.lots.sum(lot => lot.kg_each.units * lot.count) + cargo.food.units
}

pub spec fn food_grams(loads: [Load]) -> Int { loads.sum(load => load.cargo.food.units) }

// How many pieces of the trek's equipment at position `at` are in these loads.
pub spec fn pieces(loads: [Load], at: Int) -> Int {
  loads.sum(load => load.cargo.lots.get(at)?.count else 0)
}
