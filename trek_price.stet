// The library's main calls: a full quote for one group, and a price list for every group size.
// The trek that they take is in trek_price/trek. Days are counted from 0, as in the trek's `days`.
pub module

import printf
import ./src/cargo
import ./src/choice {
  are_cheapest_or_give_way, lacks_room_following_marks, lacks_room_ignoring_marks,
}
import ./src/costs { cents_spent, costs_of, is_costed, marks_cost_nothing, max_cost }
import ./src/impossible
import ./src/loading
import ./src/packing
import ./src/party { everyone_in, is_everyone }
import ./src/planner { marks_only_help, plan, terms_change_no_plan, without_animals }
import ./src/pricing { follows_terms, pays_for }
import ./src/route { is_unmarked, passes_a_mark }
import ./src/safety { is_safe_plan, uses_every_mark, uses_no_mark }
import ./trek { Animals, Kg, Positive, PriceStep, Terms, Trek }

// The parts of an answer. These types and their `pub` methods are all that a caller sees of src/.
pub type Party = party.Party
pub type Stretch = route.Stretch
pub type Stage = party.Stage
pub type StretchPlan = loading.StretchPlan
pub type Load = packing.Load
pub type Carrier = packing.Carrier
pub type Cargo = cargo.Cargo
pub type Lot = cargo.Lot
pub type Costs = costs.Costs
pub type Cost = costs.Cost
pub type Price = pricing.Price
pub type ImpossibleLoad = impossible.ImpossibleLoad
pub type Reason = impossible.Reason

// A leg runs from one resupply to the next, and the crew changes that are used cut it into
// stretches. In an answer, a `Leg` is always a stretch, and a `LegPlan` is the plan for one.
pub type Leg = route.Leg
pub type LegPlan = loading.LegPlan

pub data Quote {
  clients: Positive,
  // A plan for each stretch, in order.
  legs: List<StretchPlan>,
  costs: Costs,
  price: Price,
  // The trek has a crew change after a leg's first day, and the plan uses none of them.
  ignores_crew_changes: Bool = false,
  // The name of the first piece per animal that's too heavy for anyone, so that no animal is used.
  animals_ruled_out_by: Text? = none,
}

// Those who are on the trail on one day, and what each carrier takes that morning. The loads are
// borrowed from the quote, since a large group's would be a lot to copy.
pub data DayPlan { party: Party, loads: [Load] }

pub type Refusal = impossible(ImpossibleLoad) | too_costly

// A quote without its daily loads, which would be a lot to keep for every size.
pub type Outcome = priced(everyone: Party, price: Price) | refused(Refusal)

pub data Row { clients: Positive, outcome: Outcome }

// Plans and prices the trek for one group, which needn't be one of the trek's listed sizes.
pub fn quote(trek: Trek, clients: Positive) -> Quote fails Refusal {
  claim if succeeds {
    result.clients == clients and is_safe_plan(result.legs, trek, clients)
  }

  claim if succeeds {
    stages = result.legs.map(each => each.stage)
    is_costed(result.costs, trek, stages, everyone_in(stages))
  }

  // The outfitter is never out of pocket, whatever the headings say.
  claim if succeeds {
    stages = result.legs.map(each => each.stage)
    (result.price.per_person.units - result.price.commission.units) * clients
      >= cents_spent(trek, stages, everyone_in(stages))
  }

  claim if succeeds { pays_for(result.price, all_cents(result.costs), clients) }
  claim if succeeds {
    follows_terms(result.price, all_cents(result.costs), clients, trek.terms)
  }

  // So what `plan` claims of when the marks are used holds for a quote too.
  claim if succeeds { plan(trek, clients) returns plans and result.legs == plans }
  claim if succeeds {
    uses_every_mark(result.legs, trek) or uses_no_mark(result.legs, trek)
  }

  claim if succeeds {
    result.ignores_crew_changes != uses_every_mark(result.legs, trek)
  }

  // A trek isn't refused, or given a dearer crew, when there's one that plainly has room.
  claim if succeeds {
    are_cheapest_or_give_way(result.legs, trek, clients)
      or are_cheapest_or_give_way(result.legs, without_animals(trek), clients)
  }

  claim if fails Refusal.impossible(_) { lacks_room_ignoring_marks(trek, clients) }
  claim if fails Refusal.impossible(_) { lacks_room_following_marks(trek, clients) }
  claim if fails Refusal.too_costly { is_too_costly(trek, clients) }
  claim if is_too_costly(trek, clients) { fails Refusal.too_costly }
  claim if fails Refusal.impossible(load) { plan(trek, clients) fails cause and cause == load }

  plans = plan(trek, clients) catch load { fail Refusal.impossible(load) }
  group_costs = costs_of(trek, plans.map(each => each.stage)) catch _ { fail Refusal.too_costly }
  price = pricing.price(group_costs.total(), clients, trek.terms)
  ignores_crew_changes = plans.any(planned => passes_a_mark(planned.stage.leg, trek.days))
  animals_ruled_out_by = impossible.piece_ruling_out_animals(trek)
  Quote {
    clients,
    legs: plans,
    costs: group_costs,
    price,
    ignores_crew_changes,
    animals_ruled_out_by,
  }
}

// Returns a row for each group size, from the smallest. One that's refused doesn't stop the rest.
pub fn price_list(trek: Trek) -> List<Row> {
  claim result.size == trek.group.largest - trek.group.smallest + 1
  claim every at, row in result { row.clients == trek.group.smallest + at }
  claim every row in result {
    if quote(trek, row.clients) returns found { summarizes(row.outcome, found) }
  }

  claim every row in result {
    if quote(trek, row.clients) fails refusal { row.outcome == :refused(refusal) }
  }

  var rows = List<Row>()
  for clients in trek.group.smallest..=trek.group.largest {
    rows.push(Row { clients, outcome: outcome_for(trek, clients) })
  }

  rows
}

fn outcome_for(trek: Trek, clients: Positive) -> Outcome {
  found = quote(trek, clients) catch refusal { return :refused(refusal) }
  :priced(everyone_in(found.legs.map(each => each.stage)), found.price)
}

// Returns a plan for each of the trek's days, in order.
pub fn Quote.days(self) -> List<DayPlan> {
  claim if are_consecutive(@legs) {
    result.size == end_of(@legs) and every planned in @legs { has_days_of(result, planned) }
  }

  var days = List<DayPlan>()
  for planned in @legs {
    Stage { leg: stretch, party: starters } = planned.stage
    spec before = days
    for at, loads in planned.days {
      invariant days.size == before.size + at
      invariant every day in 0..at {
        days[before.size + day].party == starters.on_day(stretch, stretch.start + day)
          and days[before.size + day].loads == planned.days[day]
      }

      days.push(DayPlan { party: starters.on_day(stretch, stretch.start + at), loads })
    }
  }

  days
}

pub fn DayPlan.cargo_kg(self) -> Kg { @loads.sum(load => load.cargo.weight()) }

// Says why `trek` was refused, in words for the outfitter, which count the days from 1.
pub fn refusal_text(trek: Trek, refusal: Refusal) -> Text {
  :impossible(load) =
    refusal else return "the costs are over {max_cost.text().with_commas()}, too large to price"

  reason = match load.reason {
    :too_heavy(item) => "one {item} weighs more than anyone there can carry"
    :own_supplies => "each carrier's own food and shelter would fill their load"
    :too_few => "no way was found to carry it with the porters and animals available"
  }

  // Names come from the trek's file, so they mustn't be able to control a terminal.
  place = trek.days[load.day].name
  printf.replace_control_chars("impossible load on day {load.day + 1} ({place}): {reason}")
}

spec fn is_too_costly(trek: Trek, clients: Positive) -> Bool {
  if plan(trek, clients) returns plans {
    stages = plans.map(each => each.stage)
    cents_spent(trek, stages, everyone_in(stages)) > 100_000_000_000_000
  } else {
    false
  }
}

spec fn summarizes(outcome: Outcome, found: Quote) -> Bool {
  outcome is :priced(everyone, price)
    and price == found.price
    and is_everyone(everyone, found.legs.map(each => each.stage))
}

// Each stretch starts where the one before it ends, and has loads for each of its days.
spec fn are_consecutive(plans: [StretchPlan]) -> Bool {
  every at, planned in plans {
    stretch = planned.stage.leg
    stretch.start == end_of(plans[..at]) and planned.days.size == stretch.end - stretch.start
  }
}

spec fn end_of(plans: [StretchPlan]) -> Int { plans.last()?.stage.leg.end else 0 }

// Each day of the stretch is in its place, with those who are there and the loads that were
// planned.
spec fn has_days_of(days: [DayPlan], planned: LegPlan) -> Bool {
  stretch = planned.stage.leg
  stretch.end <= days.size and every day in stretch.start..stretch.end {
    days[day].party == planned.stage.party.on_day(stretch, day)
      and planned.days.get(day - stretch.start) is some(loads)
      and days[day].loads == loads
  }
}

spec fn all_cents(group: Costs) -> Int {
  group.wages.units
    + group.animal_hire.units
    + group.food.units
    + group.permits.units
    + group.transport.units
}

// `days` leaves out no day and changes none, so all that `quote` claims of its stretches holds
// there too.
pub proof fn days_are_as_planned(trek: Trek, clients: Positive) {
  claim if quote(trek, clients) returns found {
    found.days().size == trek.days.size
      and every planned in found.legs { has_days_of(found.days(), planned) }
  }

  if quote(trek, clients) returns found {
    prove are_consecutive(found.legs) and end_of(found.legs) == trek.days.size
  }
}

// No margin, commission, discount or rounding can change who is hired, what they carry or what
// they're paid.
pub proof fn terms_change_only_the_price(trek: Trek, clients: Positive, terms: Terms) {
  spec other = Trek { ..trek, terms }
  claim if quote(trek, clients) returns first {
    quote(other, clients) returns second
      and second.legs == first.legs
      and second.costs == first.costs
  }

  claim if quote(trek, clients) fails refusal { quote(other, clients) fails refusal }

  // Both get the same plan, and it costs the same.
  terms_change_no_plan(trek, clients, terms)
  if plan(trek, clients) returns plans {
    stages = plans.map(each => each.stage)
    prove cents_spent(other, stages, everyone_in(stages))
      == cents_spent(trek, stages, everyone_in(stages))
    prove if costs_of(trek, stages) returns spent {
      costs_of(other, stages) returns same and same == spent
    }
  }

  prove if quote(trek, clients) returns first and quote(other, clients) returns second {
    second.legs == first.legs
  }

  prove if quote(trek, clients) returns first and quote(other, clients) returns second {
    second.costs == first.costs
  }

  // So if either is refused, the other is too, and for the same reason.
  prove is_too_costly(other, clients) == is_too_costly(trek, clients)
  prove if quote(trek, clients) returns _ { not (quote(other, clients) fails _) }
  prove if quote(other, clients) returns _ { not (quote(trek, clients) fails _) }
  prove if quote(trek, clients) fails first and quote(other, clients) fails second {
    first == second
  }
}

// Marking crew changes never raises a group's costs, and never gets it refused.
pub proof fn marks_do_no_harm(trek: Trek, plain: Trek, clients: Positive) {
  require is_unmarked(plain, trek)
  claim if quote(plain, clients) returns unmarked and quote(trek, clients) returns marked {
    all_cents(marked.costs) <= all_cents(unmarked.costs)
  }

  claim if quote(trek, clients) fails _ { not (quote(plain, clients) returns _) }

  marks_only_help(plain, trek, clients)
  if plan(plain, clients) returns plans {
    stages = plans.map(each => each.stage)
    marks_cost_nothing(plain, trek, stages, everyone_in(stages))
  }
}

// Having animals available never raises a group's costs, and never gets it refused.
pub proof fn animals_do_no_harm(trek: Trek, clients: Positive) {
  spec porters_only = Trek { ..trek, animals: Animals { ..trek.animals, available: 0 } }
  claim if quote(porters_only, clients) returns without and quote(trek, clients) returns found {
    all_cents(found.costs) <= all_cents(without.costs)
  }

  claim if quote(trek, clients) fails _ { not (quote(porters_only, clients) returns _) }
}

// Each cent that a discount saves the clients is a cent off the margin. Before rounding, that's the
// whole discount, and nothing else moves.
pub proof fn discounts_come_out_of_the_margin(trek: Trek, clients: Positive) {
  spec undiscounted = Trek { ..trek, terms: Terms { ..trek.terms, discounts: [] } }
  claim if quote(trek, clients) returns cut and quote(undiscounted, clients) returns full {
    cut.costs == full.costs
      and cut.price.list == full.price.list
      and cut.price.commission == full.price.commission
      and (full.price.per_person.units - full.price.rounding.units)
          - (cut.price.per_person.units - cut.price.rounding.units)
        == cut.price.discount.units
      and full.price.group_margin.units - cut.price.group_margin.units
        == (full.price.per_person.units - cut.price.per_person.units) * clients
  }

  // However the two are rounded, a discount never makes the clients pay more.
  claim if quote(trek, clients) returns cut and quote(undiscounted, clients) returns full {
    cut.price.per_person <= full.price.per_person
  }

  terms_change_only_the_price(trek, clients, undiscounted.terms)
  if quote(trek, clients) returns cut and quote(undiscounted, clients) returns full {
    prove cut.price == pricing.price(cut.costs.total(), clients, trek.terms)
    prove full.price == pricing.price(cut.costs.total(), clients, undiscounted.terms)
    pricing.a_discount_only_lowers_the_margin(cut.costs.total(), clients, trek.terms)
  }
}

// Rounding takes the price to a multiple that's less than a step away, and only the margin follows.
pub proof fn rounding_moves_only_the_margin(trek: Trek, clients: Positive, step: PriceStep) {
  spec with_step = Trek { ..trek, terms: Terms { ..trek.terms, round_to: step } }
  spec without = Trek { ..trek, terms: Terms { ..trek.terms, round_to: none } }
  claim if quote(with_step, clients) returns rounded and quote(without, clients) returns plain {
    change = rounded.price.per_person.units - plain.price.per_person.units
    rounded.price.per_person.units % step.units == 0
      and -step.units < change < step.units
      and rounded.price.rounding.units == change
      and rounded.price.group_margin.units == plain.price.group_margin.units + change * clients
  }

  claim if quote(with_step, clients) returns rounded and quote(without, clients) returns plain {
    rounded.legs == plain.legs
      and rounded.costs == plain.costs
      and rounded.price.list == plain.price.list
      and rounded.price.discount == plain.price.discount
      and rounded.price.discount_withheld == plain.price.discount_withheld
      and rounded.price.commission == plain.price.commission
  }

  terms_change_only_the_price(without, clients, with_step.terms)
  if quote(with_step, clients) returns rounded and quote(without, clients) returns plain {
    // Both are priced from the same costs.
    prove rounded.price == pricing.price(plain.costs.total(), clients, with_step.terms)
      and plain.price == pricing.price(plain.costs.total(), clients, without.terms)
    pricing.rounding_comes_last(plain.costs.total(), clients, with_step.terms)
  }
}
