// The library's main calls: a full quote for one group, and a price list for every group size.
// The trek that they take is in trek_price/trek. Days are counted from 0, as in the trek's `days`.
pub module

// The spec functions that the claims here use, and the promises that compare two calls.
part src/promises

import printf
import ./src/cargo
import ./src/choice {
  are_cheapest_or_give_way, lacks_room_following_marks, lacks_room_ignoring_marks,
}
import ./src/costs { cents_spent, costs_of, is_costed, marks_cost_nothing, max_cost }
import ./src/impossible
import ./src/loading { stages_of }
import ./src/packing
import ./src/party { everyone_in, is_everyone }
import ./src/planner { marks_only_help, plan, terms_change_no_plan, without_animals }
import ./src/pricing { follows_terms, pays_for }
import ./src/route { is_unmarked, passes_a_mark }
import ./src/safety { is_safe_plan, uses_every_mark, uses_no_mark }
import ./trek { Animals, Kg, Positive, PriceStep, Terms, Trek }

// The parts of an answer. These types and their `pub` methods are all that a caller sees of src/.
pub type Party = party.Party
pub type Stretch = route.Stretch
pub type Stage = party.Stage
pub type StretchPlan = loading.StretchPlan
pub type Load = packing.Load
pub type Carrier = packing.Carrier
pub type Cargo = cargo.Cargo
pub type Lot = cargo.Lot
pub type Costs = costs.Costs
pub type Cost = costs.Cost
pub type Price = pricing.Price
pub type ImpossibleLoad = impossible.ImpossibleLoad
pub type Reason = impossible.Reason

// A leg runs from one resupply to the next, and the crew changes that are used cut it into
// stretches. In an answer, a `Leg` is always a stretch, and a `LegPlan` is the plan for one.
pub type Leg = route.Leg
pub type LegPlan = loading.LegPlan

pub data Quote {
  clients: Positive,
  // A plan for each stretch, in order.
  legs: List<StretchPlan>,
  costs: Costs,
  price: Price,
  // The trek has a crew change after a leg's first day, and the plan uses none of them.
  ignores_crew_changes: Bool = false,
  // The name of the first piece per animal that's too heavy for anyone, so that no animal is used.
  animals_ruled_out_by: Text? = none,
}

// Those who are on the trail on one day, and what each carrier takes that morning. The loads are
// borrowed from the quote, since a large group's would be a lot to copy.
pub data DayPlan { party: Party, loads: [Load] }

pub type Refusal = impossible(ImpossibleLoad) | too_costly

// A quote without its daily loads, which would be a lot to keep for every size.
pub type Outcome = priced(everyone: Party, price: Price) | refused(Refusal)

pub data Row { clients: Positive, outcome: Outcome }

// Plans and prices the trek for one group, which needn't be one of the trek's listed sizes.
pub fn quote(trek: Trek, clients: Positive) -> Quote fails Refusal {
  claim if succeeds {
    result.clients == clients and is_safe_plan(result.legs, trek, clients)
  }

  claim if succeeds {
    stages = stages_of(result.legs)
    is_costed(result.costs, trek, stages, everyone_in(stages))
  }

  // The outfitter is never out of pocket, whatever the headings say.
  claim if succeeds {
    (result.price.per_person.units - result.price.commission.units) * clients
      >= cents_for_plan(trek, result.legs)
  }

  claim if succeeds { pays_for(result.price, all_cents(result.costs), clients) }
  claim if succeeds {
    follows_terms(result.price, all_cents(result.costs), clients, trek.terms)
  }

  // So what `plan` claims of when the marks are used holds for a quote too.
  claim if succeeds { plan(trek, clients) returns plans and result.legs == plans }
  claim if succeeds {
    uses_every_mark(result.legs, trek) or uses_no_mark(result.legs, trek)
  }

  claim if succeeds {
    result.ignores_crew_changes != uses_every_mark(result.legs, trek)
  }

  // A trek isn't refused, or given a dearer crew, when there's one that plainly has room.
  claim if succeeds {
    are_cheapest_or_give_way(result.legs, trek, clients)
      or are_cheapest_or_give_way(result.legs, without_animals(trek), clients)
  }

  claim if fails Refusal.impossible(_) { lacks_room_ignoring_marks(trek, clients) }
  claim if fails Refusal.impossible(_) { lacks_room_following_marks(trek, clients) }
  claim if fails Refusal.too_costly { is_too_costly(trek, clients) }
  claim if is_too_costly(trek, clients) { fails Refusal.too_costly }
  claim if fails Refusal.impossible(load) { plan(trek, clients) fails cause and cause == load }

  plans = plan(trek, clients) catch load { fail Refusal.impossible(load) }
  group_costs = costs_of(trek, stages_of(plans)) catch _ { fail Refusal.too_costly }
  price = pricing.price(group_costs.total(), clients, trek.terms)
  ignores_crew_changes = plans.any(planned => passes_a_mark(planned.stage.leg, trek.days))
  animals_ruled_out_by = impossible.piece_ruling_out_animals(trek)
  Quote {
    clients,
    legs: plans,
    costs: group_costs,
    price,
    ignores_crew_changes,
    animals_ruled_out_by,
  }
}

// Returns a row for each group size, from the smallest. One that's refused doesn't stop the rest.
pub fn price_list(trek: Trek) -> List<Row> {
  claim result.size == trek.group.largest - trek.group.smallest + 1
  claim every at, row in result { row.clients == trek.group.smallest + at }
  claim every row in result {
    if quote(trek, row.clients) returns found { summarizes(row.outcome, found) }
  }

  claim every row in result {
    if quote(trek, row.clients) fails refusal { row.outcome == :refused(refusal) }
  }

  var rows = List<Row>()
  for clients in trek.group.smallest..=trek.group.largest {
    rows.push(Row { clients, outcome: outcome_for(trek, clients) })
  }

  rows
}

fn outcome_for(trek: Trek, clients: Positive) -> Outcome {
  found = quote(trek, clients) catch refusal { return :refused(refusal) }
  :priced(everyone_in(stages_of(found.legs)), found.price)
}

// Returns a plan for each of the trek's days, in order.
pub fn Quote.days(self) -> List<DayPlan> {
  claim if are_consecutive(@legs) {
    result.size == end_of(@legs) and every planned in @legs { has_days_of(result, planned) }
  }

  var days = List<DayPlan>()
  for planned in @legs {
    Stage { leg: stretch, party: starters } = planned.stage
    spec before = days
    for at, loads in planned.days {
      invariant days.size == before.size + at
      invariant every day in 0..at {
        days[before.size + day].party == starters.on_day(stretch, stretch.start + day)
          and days[before.size + day].loads == planned.days[day]
      }

      days.push(DayPlan { party: starters.on_day(stretch, stretch.start + at), loads })
    }
  }

  days
}

pub fn DayPlan.cargo_kg(self) -> Kg { @loads.sum(load => load.cargo.weight()) }

// Says why `trek` was refused, in words for the outfitter, which count the days from 1.
pub fn refusal_text(trek: Trek, refusal: Refusal) -> Text {
  :impossible(load) =
    refusal else return "the costs are over {max_cost.text().with_commas()}, too large to price"

  reason = match load.reason {
    :too_heavy(item) => "one {item} weighs more than anyone there can carry"
    :own_supplies => "each carrier's own food and shelter would fill their load"
    :too_few => "no way was found to carry it with the porters and animals available"
  }

  // Names come from the trek's file, so they mustn't be able to control a terminal.
  place = trek.days[load.day].name
  printf.replace_control_chars("impossible load on day {load.day + 1} ({place}): {reason}")
}
