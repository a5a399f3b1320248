// Lemmas for putting the stretches' plans together, and for ignoring a trek's marks.
part of planner

proof fn one_more_stretch(first: LegPlan, rest: [LegPlan], trek: Trek, clients: Int, end: Int) {
  spec leg = first.stage.leg

  require is_stretch_of(leg, trek.days) and has_no_mark_inside(leg, trek.days)
  require is_loaded(first, trek, clients, rest_of_leg(rest, trek))
  require is_thrifty(first.stage, trek, clients, rest_of_leg(rest, trek))
  require is_planned(rest, trek, clients, leg.end, end)

  claim is_planned([first] + rest, trek, clients, leg.start, end)

  prove keeps_to_bans(first, trek)
}

proof fn one_more_leg(
  legs: [LegPlan],
  next: [LegPlan],
  trek: Trek,
  clients: Int,
  start: Int,
  end: Int,
) {
  require is_planned(legs, trek, clients, 0, start) and is_planned(next, trek, clients, start, end)
  require start < end and (legs.is_empty() or trek.days.get(start)?.resupply == true)
  claim is_planned(legs + next, trek, clients, 0, end)

  spec all = legs + next
  prove every at, each in all {
    is_chosen(each, trek, clients, rest_of_leg(all[at + 1..], trek))
  } by {
    if at < legs.size { a_resupply_ends_the_leg(legs[at + 1..], next, trek) }
  }
}

proof fn a_resupply_ends_the_leg(legs: [LegPlan], next: [LegPlan], trek: Trek) {
  require next.size > 0 and trek.days.get(next[0].stage.leg.start)?.resupply == true
  decreases legs.size
  claim rest_of_leg(legs + next, trek) == rest_of_leg(legs, trek)

  if legs.size > 0 { a_resupply_ends_the_leg(legs[1..], next, trek) }
}

// A plan for the trek with no marks is just as good for the trek itself.
proof fn marks_can_be_ignored(plain: Trek, trek: Trek, clients: Int, legs: [LegPlan]) {
  require is_unmarked(plain, trek)
  require is_safe_plan(legs, plain, clients) and is_thrifty_plan(legs, plain, clients)
  claim is_safe_plan(legs, trek, clients) and is_thrifty_plan(legs, trek, clients)
  claim uses_no_mark(legs, trek)

  prove every at, each in legs {
    later = rest_of_leg(legs[at + 1..], trek)
    is_safe(each, trek, clients, later)
      and is_thrifty(each.stage, trek, clients, later)
      and is_leg_of(each.stage.leg, trek.days)
  } by {
    marks_keep_it_safe(plain, trek, clients, each, rest_of_leg(legs[at + 1..], trek))
    marks_keep_it_thrifty(plain, trek, clients, each.stage, rest_of_leg(legs[at + 1..], trek))
  }
}

proof fn marks_keep_it_safe(
  plain: Trek,
  trek: Trek,
  clients: Int,
  planned: LegPlan,
  later: [Stage],
) {
  require is_unmarked(plain, trek) and is_safe(planned, plain, clients, later)
  claim is_safe(planned, trek, clients, later) and is_leg_of(planned.stage.leg, trek.days)
}

proof fn marks_keep_it_thrifty(
  plain: Trek,
  trek: Trek,
  clients: Int,
  stage: Stage,
  later: [Stage],
) {
  require is_unmarked(plain, trek) and is_thrifty(stage, plain, clients, later)
  claim is_thrifty(stage, trek, clients, later)

  marks_cost_nothing(plain, trek, [stage], stage.party)
  prove every party: Party {
    if would_do(party, trek, clients, stage.leg, later) {
      cents_alone(trek, stage) <= cents_alone(trek, Stage { leg: stage.leg, party })
    }
  } by {
    prove would_do(party, plain, clients, stage.leg, later)
    marks_cost_nothing(plain, trek, [Stage { leg: stage.leg, party }], party)
  }
}

proof fn marks_leave_the_legs_alone(plain: Trek, trek: Trek, clients: Int) {
  require is_unmarked(plain, trek) and lacks_a_crew(plain, clients)
  claim lacks_a_crew(trek, clients)

  prove every leg: Leg {
    if is_a_leg(leg, plain) { is_a_leg(leg, trek) }
  }

  prove every leg: Leg {
    if none_would_do(plain, clients, leg, []) { none_would_do(trek, clients, leg, []) }
  }
}

pub proof fn unmarked_is_without_marks(plain: Trek, trek: Trek) {
  require is_unmarked(plain, trek)
  claim not has_marks(plain.days)
  claim if has_marks(trek.days) { without_marks(trek) == plain } else { trek == plain }
}
