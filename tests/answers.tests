// Picks out the parts of an answer that the tests compare. The lists have an item for each day.
import trek_price { Outcome, Quote, price_list }
import trek_price/trek { GroupSizes, Kg, Positive, Trek }

pub fn porters(found: Quote) -> List<Int> { found.days().map(day => day.party.porters) }

pub fn animals(found: Quote) -> List<Int> { found.days().map(day => day.party.animals) }

pub fn cargo(found: Quote) -> List<Kg> { found.days().map(day => day.cargo_kg()) }

// Returns the porters, the animals and the crew in the price list's row.
pub fn head_count(trip: Trek, clients: Positive) -> (Int, Int, Int) {
  row = price_list(trip)[clients - trip.group.smallest]
  :priced(everyone, _) = row.outcome else panic("the group has no price")
  (everyone.porters, everyone.animals, everyone.crew())
}

// What a price list says of a group, which needn't be one of the trek's sizes.
pub fn listed(trip: Trek, clients: Positive) -> Outcome {
  price_list(Trek { ..trip, group: GroupSizes { smallest: clients, largest: clients } })[0].outcome
}

pub fn is_priced(trip: Trek, clients: Positive) -> Bool { listed(trip, clients) is :priced(_, _) }
