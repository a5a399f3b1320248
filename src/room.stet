// Says when a crew plainly has room for its load, however the pieces fall. The planner claims never
// to overlook such a crew, so that it can't keep its other claims by refusing every trek.
import ./cargo {
  Cargo, Lot, grams_needed, larger_next_crew_needs_more_food, more_mouths_need_more_food,
  provides_for,
}
import ./packing {
  all_are_heavy, capacity, did_their_share, grams, grams_from, has_same_items, sure_capacity,
  sure_grams,
}
import ./party { Party, Stage, adds_porters, fewest_for, includes, more_porters_need_more, users }
import ./route { Stretch }
import ../trek { Equipment, Trek, Weight }

pub spec fn has_room(party: Party, trek: Trek, stretch: Stretch, later: [Stage]) -> Bool {
  opaque

  every day in stretch.start..stretch.end { has_room_on(party, trek, stretch, later, day) }
}

// The limits add up to the whole load. And the pieces of each weight, with all that are heavier,
// would still fit if every carrier stopped a whole such piece short.
spec fn has_room_on(party: Party, trek: Trek, stretch: Stretch, later: [Stage], day: Int) -> Bool {
  present = party.on_day(stretch, day)
  equipment_grams(trek.equipment, present, 0) + grams_needed(trek, party, stretch, later, day)
      <= capacity(trek, present.porters, present.animals)
    and every item in trek.equipment {
      users(present, item.per) == 0
        or equipment_grams(trek.equipment, present, item.kg.units)
          <= sure_capacity(trek, present.porters, present.animals, item.kg.units)
    }
}

// The weight of the party's pieces that weigh `piece` grams or more.
spec fn equipment_grams(equipment: [Equipment], party: Party, piece: Int) -> Int {
  equipment.sum(item => {
    if item.kg.units >= piece {
      item.kg.units * fewest_for(users(party, item.per), item.shared_by)
    } else {
      0
    }
  })
}

// This guards `has_room`, since the claims about refusals would be empty if it asked too much. It's
// enough that each carrier has the heaviest piece to spare.
pub proof fn a_piece_to_spare_is_room(
  party: Party,
  trek: Trek,
  stretch: Stretch,
  later: [Stage],
  heaviest: Weight,
) {
  require every item in trek.equipment { item.kg <= heaviest }
  require every day in stretch.start..stretch.end {
    has_to_spare(party, trek, stretch, later, day, heaviest.units)
  }

  claim has_room(party, trek, stretch, later)

  prove every day in stretch.start..stretch.end {
    has_room_on(party, trek, stretch, later, day)
  } by {
    present = party.on_day(stretch, day)
    prove every item in trek.equipment {
      equipment_grams(trek.equipment, present, item.kg.units)
        <= equipment_grams(trek.equipment, present, 0)
    }
  }
}

spec fn has_to_spare(
  party: Party,
  trek: Trek,
  stretch: Stretch,
  later: [Stage],
  day: Int,
  spare: Int,
) -> Bool {
  present = party.on_day(stretch, day)
  load =
    equipment_grams(trek.equipment, present, 0) + grams_needed(trek, party, stretch, later, day)
  load
    <= present.porters * (trek.porters.limit_kg.units - spare)
      + present.animals * (trek.animals.limit_kg.units - spare)
}

pub proof fn those_who_stay_have_room(
  party: Party,
  trek: Trek,
  stretch: Stretch,
  later: [Stage],
  rest: Stretch,
) {
  spec staying = party.on_day(stretch, rest.start)

  require stretch.after_animals() == rest and has_room(party, trek, stretch, later)

  claim has_room(staying, trek, rest, later)
}

pub proof fn smaller_next_crew_leaves_room(
  party: Party,
  trek: Trek,
  stretch: Stretch,
  next: Stage,
  larger: Party,
  later: [Stage],
) {
  require includes(larger, next.party)
  claim if has_room(party, trek, stretch, [Stage { leg: next.leg, party: larger }] + later) {
    has_room(party, trek, stretch, [next] + later)
  }

  larger_next_crew_needs_more_food(party, trek, stretch, next, larger, later)
}

// A crew that has room could lift the cargo of one with fewer porters.
pub proof fn more_porters_could_lift_it(
  roomy: Party,
  party: Party,
  trek: Trek,
  stretch: Stretch,
  later: [Stage],
  day: Int,
  whole: Cargo,
) {
  spec present = party.on_day(stretch, day)

  require stretch.start <= day < stretch.end
  require adds_porters(roomy, party) and has_room(roomy, trek, stretch, later)
  require provides_for(whole, trek, party, stretch, later, day)

  claim grams(whole) <= capacity(trek, roomy.porters, present.animals)

  more_porters_bring_more(trek.equipment, whole.lots, present, roomy.on_day(stretch, day), 0)
  more_mouths_need_more_food(roomy, party, trek, stretch, later, day)
}

// `roomy` has more porters than `party`, and the extra ones could lift and carry all of `left`.
pub spec fn would_take(roomy: Party, party: Party, left: Cargo, trek: Trek) -> Bool {
  limit = trek.porters.limit_kg.units
  roomy.porters > party.porters
    and grams(left) <= (roomy.porters - party.porters) * limit
    and every lot in left.lots { lot.count == 0 or lot.kg_each.units <= limit }
}

// So hiring porters for what's left behind never goes past a crew that has room.
pub proof fn extra_porters_would_take_what_is_left(
  roomy: Party,
  party: Party,
  trek: Trek,
  stretch: Stretch,
  later: [Stage],
  day: Int,
  whole: Cargo,
  left: Cargo,
) {
  spec present = party.on_day(stretch, day)

  require stretch.start <= day < stretch.end
  require adds_porters(roomy, party) and has_room(roomy, trek, stretch, later)
  require provides_for(whole, trek, party, stretch, later, day)
  require has_same_items(left, whole) and grams(left) > 0
  require every at, lot in whole.lots { left.lots[at].count <= lot.count }
  require did_their_share(left, whole, trek, present.porters, present.animals)

  claim would_take(roomy, party, left, trek)

  spec more = roomy.on_day(stretch, day)
  spec extra = roomy.porters - party.porters
  spec limit = trek.porters.limit_kg.units
  prove every piece: Int {
    grams_from(whole.lots, piece) <= equipment_grams(trek.equipment, more, piece)
  }

  prove every at, lot in left.lots {
    if lot.count > 0 {
      lot.kg_each.units
        <= grams_from(left.lots, lot.kg_each.units)
        <= extra * sure_grams(limit, lot.kg_each.units)
    }
  } by {
    holds_its_own(left.lots, at)
  }

  // If food is left then every carrier is full. If not, the lightest piece's bound covers them all.
  more_mouths_need_more_food(roomy, party, trek, stretch, later, day)
  if left.food == 0 {
    if left.lots.filter(lot => lot.count > 0).min_by(lot => lot.kg_each.units) is some(lightest) {
      all_are_heavy(left.lots, lightest.kg_each.units)
    }
  }
}

proof fn holds_its_own(lots: [Lot], at: Int) {
  require 0 <= at < lots.size
  claim lots[at].count == 0 or grams_from(lots, lots[at].kg_each.units) >= lots[at].kg_each.units
}

proof fn more_porters_bring_more(
  equipment: [Equipment],
  lots: [Lot],
  party: Party,
  more: Party,
  piece: Int,
) {
  require adds_porters(more, party) and lots.size == equipment.size
  require every at, item in equipment {
    lots[at].kg_each == item.kg
      and lots[at].count == fewest_for(users(party, item.per), item.shared_by)
  }

  claim grams_from(lots, piece) <= equipment_grams(equipment, more, piece)

  if lots.size > 0 {
    last = lots.size - 1
    more_porters_bring_more(equipment[..last], lots[..last], party, more, piece)
    more_porters_need_more(more, party, equipment[last].per, equipment[last].shared_by)
  }
}
