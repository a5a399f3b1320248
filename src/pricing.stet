// Turns a group's costs into a price per person, with the margin, the commission, a discount and
// rounding.
import ./costs { Cost }
import ../trek { Money, Positive, PriceStep, Share, Terms }

// A Percent counts in hundredths, so this many make the whole.
const whole = 10_000

// All but the margin are for one client.
pub data Price {
  list: Money,
  discount: Money,
  // The part of the offered discount that the margin couldn't pay for, and that isn't given.
  discount_withheld: Money,
  // What `round_to` adds to the price after the discount. It's negative if the price went down.
  rounding: Money = 0,
  per_person: Money,
  commission: Money,
  group_margin: Money,
}

pub fn price(cost: Cost, clients: Positive, terms: Terms) -> Price {
  claim pays_for(result, cost.units, clients)
  claim follows_terms(result, cost.units, clients, terms)

  list = list_price(cost, clients, terms)
  commission = share_of(list, terms.commission_percent)
  full_margin = (list - commission) * clients - cost
  offered = share_of(list, discount_for(terms, clients))
  discount = min(offered, full_margin.div(clients, :down))
  margin = full_margin - discount * clients
  rounding = if terms.round_to is some(step) {
    rounding_for(list - discount, step, margin, clients)
  } else {
    0
  }

  Price {
    list,
    discount,
    discount_withheld: offered - discount,
    rounding,
    per_person: list - discount + rounding,
    commission,
    group_margin: margin + rounding * clients,
  }
}

// Returns the lowest price that still covers the cost once the margin and commission are taken.
fn list_price(cost: Cost, clients: Positive, terms: Terms) -> Money {
  left_for_costs = whole - terms.margin_percent.units - terms.commission_percent.units
  Money.units((cost.units * whole).ceil_div(left_for_costs * clients))
}

// Returns the change that takes `amount` to the nearest multiple of `step`. It goes up from
// halfway, and also where the group's `margin` can't pay for going down, so that the costs stay
// covered.
fn rounding_for(amount: Money, step: PriceStep, margin: Money, clients: Positive) -> Money {
  require amount >= 0 and margin >= 0
  claim (amount.units + result.units) % step.units == 0
  claim margin.units + result.units * clients >= 0
  claim -step.units < 2 * result.units and result < step
  claim 2 * result.units <= step.units
    or margin.units + result.units * clients < step.units * clients

  excess = Money.units(amount.units % step.units)
  if excess * 2 < step and excess * clients <= margin { -excess } else { step - excess }
}

// Rounds down to a cent.
fn share_of(amount: Money, share: Share) -> Money {
  require amount >= 0
  claim result.units == amount.units * share.units / whole

  Money.units(Int(i128(amount.units) * share.units / whole))
}

// Discounts don't add up. A group gets the best one that it's large enough for.
pub fn discount_for(terms: Terms, clients: Positive) -> Share {
  claim every offer in terms.discounts {
    if offer.from_clients <= clients { offer.percent <= result }
  }

  claim result == 0
    or any offer in terms.discounts { offer.from_clients <= clients and offer.percent == result }

  var best: Share = 0
  for offer in terms.discounts {
    if offer.from_clients <= clients { best = max(best, offer.percent) }
  }

  best
}

// What the clients pay is exactly the costs, the commission and a margin that's never negative.
pub spec fn pays_for(price: Price, cents: Int, clients: Int) -> Bool {
  price.per_person.units * clients
      == cents + price.commission.units * clients + price.group_margin.units
    and price.commission >= 0
    and price.group_margin >= 0
}

pub spec fn follows_terms(price: Price, cents: Int, clients: Positive, terms: Terms) -> Bool {
  list = price.list.units
  left_for_costs = 10_000 - terms.margin_percent.units - terms.commission_percent.units
  offered = list * discount_for(terms, clients).units / 10_000
  unrounded_margin = price.group_margin.units - price.rounding.units * clients
  (list - 1) * clients * left_for_costs < cents * 10_000 <= list * clients * left_for_costs
    and price.commission.units == list * terms.commission_percent.units / 10_000
    and price.per_person.units == list - price.discount.units + price.rounding.units
    and price.discount.units + price.discount_withheld.units == offered
    and price.discount >= 0
    and unrounded_margin >= 0
    and (price.discount_withheld == 0
      or (price.discount_withheld > 0 and unrounded_margin < clients))
    and if terms.round_to is some(step) {
      is_rounded_to(price, step.units, clients)
    } else {
      price.rounding == 0
    }
}

// The price is the nearest multiple, or the higher of two that are as near. It goes further up only
// if the multiple below it would leave a negative margin.
spec fn is_rounded_to(price: Price, step: Int, clients: Int) -> Bool {
  change = price.rounding.units
  step > 0
    and price.per_person.units % step == 0
    and -step < 2 * change
    and change < step
    and (2 * change <= step or price.group_margin.units < step * clients)
}

pub proof fn a_discount_only_lowers_the_margin(cost: Cost, clients: Positive, terms: Terms) {
  spec full = price(cost, clients, Terms { ..terms, discounts: [] })
  spec cut = price(cost, clients, terms)
  claim cut.list == full.list and cut.commission == full.commission
  claim full.discount == 0
  claim cut.per_person <= full.per_person
  claim full.group_margin.units - cut.group_margin.units
    == (full.per_person.units - cut.per_person.units) * clients
}

pub proof fn rounding_comes_last(cost: Cost, clients: Positive, terms: Terms) {
  spec plain = price(cost, clients, Terms { ..terms, round_to: none })
  spec rounded = price(cost, clients, terms)
  claim rounded.list == plain.list and rounded.commission == plain.commission
  claim rounded.discount == plain.discount and rounded.discount_withheld == plain.discount_withheld
  claim rounded.per_person.units == plain.per_person.units + rounded.rounding.units
  claim rounded.group_margin.units == plain.group_margin.units + rounded.rounding.units * clients
}
