// The promises that compare two of the library's calls, and the terms that its claims use. None of
// this runs. Nothing has to call a `pub` lemma: each one is proved, and README.md gives it in
// words.
part of trek_price

// `days` leaves out no day and changes none, so all that `quote` claims of its stretches holds
// there too.
pub proof fn days_are_as_planned(trek: Trek, clients: Positive) {
  claim if quote(trek, clients) returns found {
    found.days().size == trek.days.size
      and every planned in found.legs { has_days_of(found.days(), planned) }
  }

  if quote(trek, clients) returns found {
    prove are_consecutive(found.legs) and end_of(found.legs) == trek.days.size
  }
}

// No margin, commission, discount or rounding can change who is hired, what they carry or what
// they're paid.
pub proof fn terms_change_only_the_price(trek: Trek, clients: Positive, terms: Terms) {
  spec other = Trek { ..trek, terms }
  claim if quote(trek, clients) returns first {
    quote(other, clients) returns second
      and second.legs == first.legs
      and second.costs == first.costs
  }

  claim if quote(trek, clients) fails refusal { quote(other, clients) fails refusal }

  // Both get the same plan, and it costs the same.
  terms_change_no_plan(trek, clients, terms)
  if plan(trek, clients) returns plans {
    stages = stages_of(plans)
    prove cents_for_plan(other, plans) == cents_for_plan(trek, plans)
    prove if costs_of(trek, stages) returns spent {
      costs_of(other, stages) returns same and same == spent
    }
  }

  prove if quote(trek, clients) returns first and quote(other, clients) returns second {
    second.legs == first.legs
  }

  prove if quote(trek, clients) returns first and quote(other, clients) returns second {
    second.costs == first.costs
  }

  // So if either is refused, the other is too, and for the same reason.
  prove is_too_costly(other, clients) == is_too_costly(trek, clients)
  prove if quote(trek, clients) returns _ { not (quote(other, clients) fails _) }
  prove if quote(other, clients) returns _ { not (quote(trek, clients) fails _) }
  prove if quote(trek, clients) fails first and quote(other, clients) fails second {
    first == second
  }
}

// Marking crew changes never raises a group's costs, and never gets it refused.
pub proof fn marks_do_no_harm(trek: Trek, plain: Trek, clients: Positive) {
  require is_unmarked(plain, trek)
  claim if quote(plain, clients) returns unmarked and quote(trek, clients) returns marked {
    all_cents(marked.costs) <= all_cents(unmarked.costs)
  }

  claim if quote(trek, clients) fails _ { not (quote(plain, clients) returns _) }

  marks_only_help(plain, trek, clients)
  if plan(plain, clients) returns plans {
    stages = stages_of(plans)
    marks_cost_nothing(plain, trek, stages, everyone_in(stages))
  }
}

// Having animals available never raises a group's costs, and never gets it refused.
pub proof fn animals_do_no_harm(trek: Trek, clients: Positive) {
  spec porters_only = Trek { ..trek, animals: Animals { ..trek.animals, available: 0 } }
  claim if quote(porters_only, clients) returns without and quote(trek, clients) returns found {
    all_cents(found.costs) <= all_cents(without.costs)
  }

  claim if quote(trek, clients) fails _ { not (quote(porters_only, clients) returns _) }
}

// Each cent that a discount saves the clients is a cent off the margin. Before rounding, that's the
// whole discount, and nothing else moves.
pub proof fn discounts_come_out_of_the_margin(trek: Trek, clients: Positive) {
  spec undiscounted = Trek { ..trek, terms: Terms { ..trek.terms, discounts: [] } }
  claim if quote(trek, clients) returns cut and quote(undiscounted, clients) returns full {
    cut.costs == full.costs
      and cut.price.list == full.price.list
      and cut.price.commission == full.price.commission
      and (full.price.per_person.units - full.price.rounding.units)
          - (cut.price.per_person.units - cut.price.rounding.units)
        == cut.price.discount.units
      and full.price.group_margin.units - cut.price.group_margin.units
        == (full.price.per_person.units - cut.price.per_person.units) * clients
  }

  // However the two are rounded, a discount never makes the clients pay more.
  claim if quote(trek, clients) returns cut and quote(undiscounted, clients) returns full {
    cut.price.per_person <= full.price.per_person
  }

  terms_change_only_the_price(trek, clients, undiscounted.terms)
  if quote(trek, clients) returns cut and quote(undiscounted, clients) returns full {
    prove cut.price == pricing.price(cut.costs.total(), clients, trek.terms)
    prove full.price == pricing.price(cut.costs.total(), clients, undiscounted.terms)
    pricing.a_discount_only_lowers_the_margin(cut.costs.total(), clients, trek.terms)
  }
}

// Rounding takes the price to a multiple that's less than a step away, and only the margin follows.
pub proof fn rounding_moves_only_the_margin(trek: Trek, clients: Positive, step: PriceStep) {
  spec with_step = Trek { ..trek, terms: Terms { ..trek.terms, round_to: step } }
  spec without = Trek { ..trek, terms: Terms { ..trek.terms, round_to: none } }
  claim if quote(with_step, clients) returns rounded and quote(without, clients) returns plain {
    change = rounded.price.per_person.units - plain.price.per_person.units
    rounded.price.per_person.units % step.units == 0
      and -step.units < change < step.units
      and rounded.price.rounding.units == change
      and rounded.price.group_margin.units == plain.price.group_margin.units + change * clients
  }

  claim if quote(with_step, clients) returns rounded and quote(without, clients) returns plain {
    rounded.legs == plain.legs
      and rounded.costs == plain.costs
      and rounded.price.list == plain.price.list
      and rounded.price.discount == plain.price.discount
      and rounded.price.discount_withheld == plain.price.discount_withheld
      and rounded.price.commission == plain.price.commission
  }

  terms_change_only_the_price(without, clients, with_step.terms)
  if quote(with_step, clients) returns rounded and quote(without, clients) returns plain {
    // Both are priced from the same costs.
    prove rounded.price == pricing.price(plain.costs.total(), clients, with_step.terms)
      and plain.price == pricing.price(plain.costs.total(), clients, without.terms)
    pricing.rounding_comes_last(plain.costs.total(), clients, with_step.terms)
  }
}

// The most that a group's costs can be, which is a trillion. It's written apart from
// `costs.max_cost`, so that a slip in either one fails the proof.
const trillion_in_cents = 1_000_000_000_000 * 100

spec fn is_too_costly(trek: Trek, clients: Positive) -> Bool {
  plan(trek, clients) returns plans and cents_for_plan(trek, plans) > trillion_in_cents
}

// All that the outfitter has to pay out for this plan.
spec fn cents_for_plan(trek: Trek, plans: [StretchPlan]) -> Int {
  stages = stages_of(plans)
  cents_spent(trek, stages, everyone_in(stages))
}

spec fn summarizes(outcome: Outcome, found: Quote) -> Bool {
  outcome is :priced(everyone, price)
    and price == found.price
    and is_everyone(everyone, stages_of(found.legs))
}

// Each stretch starts where the one before it ends, and has loads for each of its days.
spec fn are_consecutive(plans: [StretchPlan]) -> Bool {
  every at, planned in plans {
    stretch = planned.stage.leg
    stretch.start == end_of(plans[..at]) and planned.days.size == stretch.end - stretch.start
  }
}

spec fn end_of(plans: [StretchPlan]) -> Int { plans.last()?.stage.leg.end else 0 }

// Each day of the stretch is in its place, with those who are there and the loads that were
// planned.
spec fn has_days_of(days: [DayPlan], planned: LegPlan) -> Bool {
  stretch = planned.stage.leg
  stretch.end <= days.size and every day in stretch.start..stretch.end {
    days[day].party == planned.stage.party.on_day(stretch, day)
      and planned.days.get(day - stretch.start) is some(loads)
      and days[day].loads == loads
  }
}

spec fn all_cents(group: Costs) -> Int {
  group.wages.units
    + group.animal_hire.units
    + group.food.units
    + group.permits.units
    + group.transport.units
}
