// Lemmas for putting the stretches' plans together.
part of legs

proof fn one_more_stretch(
  first: StretchPlan,
  rest: [StretchPlan],
  trek: Trek,
  clients: Int,
  end: Int,
) {
  spec stretch = first.stage.leg

  require is_stretch_of(stretch, trek.days) and has_no_mark_inside(stretch, trek.days)
  require is_loaded(first, trek, clients, rest_of_leg(rest, trek))
  require has_cheapest_crew(first.stage, trek, clients, rest_of_leg(rest, trek))
  require is_planned(rest, trek, clients, stretch.end, end)

  claim is_planned([first] + rest, trek, clients, stretch.start, end)

  prove keeps_to_bans(first, trek)
}

// No stretch's loads depend on an earlier crew, so the first can be given another.
proof fn another_first_crew(
  first: StretchPlan,
  plans: [StretchPlan],
  before: Stretch,
  trek: Trek,
  clients: Int,
  end: Int,
) {
  spec later = rest_of_leg(plans[1..], trek)

  require plans.size > 0 and first.stage.leg == plans[0].stage.leg
  require is_planned(plans, trek, clients, before.end, end)
  require starts_with_cheapest_crew(plans, trek, clients)
  require is_just_before(before, first.stage.leg, trek.days)
  require has_no_roomy_crew(trek, clients, before, [plans[0].stage] + later)
  require is_loaded(first, trek, clients, later)
  require is_cheapest_of_pairs(before, first.stage, trek, clients, later)

  claim is_planned([first] + plans[1..], trek, clients, before.end, end)

  prove is_chosen(plans[0], trek, clients, later)

  // The crew that's replaced was the cheapest, and is what allows a dearer one.
  prove gives_way(first.stage, plans[0], before, trek, clients, later)
  prove keeps_to_bans(first, trek)
}

proof fn two_stretches_with_room_are_not_stuck(leg: Leg, trek: Trek, clients: Int) {
  require is_whole_leg(leg, trek.days) and is_stuck_in(leg, trek, clients)
  claim not is_two_stretches_with_room(leg, trek, clients)
}

proof fn one_more_leg(
  plans: [StretchPlan],
  next: [StretchPlan],
  trek: Trek,
  clients: Int,
  start: Int,
  end: Int,
) {
  require is_planned(plans, trek, clients, 0, start) and is_planned(next, trek, clients, start, end)
  require start < end and (plans.is_empty() or trek.days.get(start)?.resupply == true)
  claim is_planned(plans + next, trek, clients, 0, end)

  spec all = plans + next
  prove every at, each in all {
    is_chosen(each, trek, clients, rest_of_leg(all[at + 1..], trek))
  } by {
    if at < plans.size { a_resupply_ends_the_leg(plans[at + 1..], next, trek) }
  }
}

proof fn a_resupply_ends_the_leg(plans: [StretchPlan], next: [StretchPlan], trek: Trek) {
  require next.size > 0 and trek.days.get(next[0].stage.leg.start)?.resupply == true
  decreases plans.size
  claim rest_of_leg(plans + next, trek) == rest_of_leg(plans, trek)

  if plans.size > 0 { a_resupply_ends_the_leg(plans[1..], next, trek) }
}
