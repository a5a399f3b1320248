// Lemmas on how a trek's marks and terms bear on its plan.
part of planner

// Whether the trek with no marks gets a plan or not, what's known of that holds for the trek
// itself.
proof fn an_unmarked_answer_holds(plain: Trek, trek: Trek, clients: Positive) {
  require is_unmarked(plain, trek)
  claim if plan_as_marked(plain, clients) returns plans {
    is_safe_plan(plans, trek, clients)
      and are_cheapest_or_give_way(plans, trek, clients)
      and uses_no_mark(plans, trek)
  }

  claim if plan_as_marked(plain, clients) fails _ { lacks_room_ignoring_marks(trek, clients) }

  if plan_as_marked(plain, clients) returns plans {
    marks_can_be_ignored(plain, trek, clients, plans)
  }

  if plan_as_marked(plain, clients) fails _ { marks_leave_the_legs_alone(plain, trek, clients) }
}

// A plan for the trek with no marks is just as good for the trek itself.
proof fn marks_can_be_ignored(plain: Trek, trek: Trek, clients: Int, plans: [StretchPlan]) {
  require is_unmarked(plain, trek)
  require is_safe_plan(plans, plain, clients) and are_cheapest_or_give_way(plans, plain, clients)
  claim is_safe_plan(plans, trek, clients) and are_cheapest_or_give_way(plans, trek, clients)
  claim uses_no_mark(plans, trek)

  prove every at, each in plans {
    later = rest_of_leg(plans[at + 1..], trek)
    is_safe(each, trek, clients, later)
      and has_cheapest_crew(each.stage, trek, clients, later)
      and ends_its_leg(each.stage.leg, trek.days)
  } by {
    marks_keep_it_safe(plain, trek, clients, each, rest_of_leg(plans[at + 1..], trek))
    prove every before: Stretch { not is_just_before(before, each.stage.leg, plain.days) }
    marks_keep_it_cheapest(plain, trek, clients, each.stage, rest_of_leg(plans[at + 1..], trek))
  }
}

proof fn marks_keep_it_safe(
  plain: Trek,
  trek: Trek,
  clients: Int,
  planned: StretchPlan,
  later: [Stage],
) {
  require is_unmarked(plain, trek) and is_safe(planned, plain, clients, later)
  claim is_safe(planned, trek, clients, later) and ends_its_leg(planned.stage.leg, trek.days)
}

proof fn marks_keep_it_cheapest(
  plain: Trek,
  trek: Trek,
  clients: Int,
  stage: Stage,
  later: [Stage],
) {
  require is_unmarked(plain, trek) and has_cheapest_crew(stage, plain, clients, later)
  claim has_cheapest_crew(stage, trek, clients, later)

  marks_cost_nothing(plain, trek, [stage], stage.party)
  prove every party: Party {
    if is_roomy_crew(party, trek, clients, stage.leg, later) {
      cents_alone(trek, stage) <= cents_alone(trek, Stage { leg: stage.leg, party })
    }
  } by {
    prove is_roomy_crew(party, plain, clients, stage.leg, later)
    marks_cost_nothing(plain, trek, [Stage { leg: stage.leg, party }], party)
  }
}

proof fn marks_leave_the_legs_alone(plain: Trek, trek: Trek, clients: Int) {
  require is_unmarked(plain, trek) and lacks_room_ignoring_marks(plain, clients)
  claim lacks_room_ignoring_marks(trek, clients)

  prove every leg: Leg {
    if is_whole_leg(leg, plain.days) { is_whole_leg(leg, trek.days) }
  }

  prove every leg: Leg {
    if has_no_roomy_crew(plain, clients, leg, []) { has_no_roomy_crew(trek, clients, leg, []) }
  }
}

proof fn unmarked_is_without_marks(plain: Trek, trek: Trek) {
  require is_unmarked(plain, trek)
  claim not has_marks(plain.days)
  claim if has_marks(trek.days) { without_marks(trek) == plain } else { trek == plain }
}

proof fn optional_marks_only_help(plain: Trek, trek: Trek, clients: Positive) {
  require is_unmarked(plain, trek)
  claim if plan_with_optional_marks(plain, clients) returns unmarked
      and plan_with_optional_marks(trek, clients) returns marked {
    plan_cents(trek, marked) <= plan_cents(trek, unmarked)
  }

  claim if plan_with_optional_marks(trek, clients) fails _ {
    not (plan_with_optional_marks(plain, clients) returns _)
  }

  unmarked_is_without_marks(plain, trek)
}

pub proof fn marks_only_help(plain: Trek, trek: Trek, clients: Positive) {
  require is_unmarked(plain, trek)
  claim if plan(plain, clients) returns unmarked and plan(trek, clients) returns marked {
    plan_cents(trek, marked) <= plan_cents(trek, unmarked)
  }

  claim if plan(trek, clients) fails _ { not (plan(plain, clients) returns _) }

  optional_marks_only_help(plain, trek, clients)
  optional_marks_only_help(without_animals(plain), without_animals(trek), clients)
}

proof fn terms_change_no_plan_with_optional_marks(trek: Trek, clients: Positive, terms: Terms) {
  spec other = Trek { ..trek, terms }
  claim if plan_with_optional_marks(trek, clients) returns plans {
    plan_with_optional_marks(other, clients) returns same and same == plans
  }

  claim if plan_with_optional_marks(trek, clients) fails load {
    plan_with_optional_marks(other, clients) fails load
  }
}

pub proof fn terms_change_no_plan(trek: Trek, clients: Positive, terms: Terms) {
  spec other = Trek { ..trek, terms }
  claim if plan(trek, clients) returns plans { plan(other, clients) returns same and same == plans }
  claim if plan(trek, clients) fails load { plan(other, clients) fails load }

  terms_change_no_plan_with_optional_marks(trek, clients, terms)
  terms_change_no_plan_with_optional_marks(without_animals(trek), clients, terms)
}
