// Plans a trek with a crew for each stretch that its marks make, one leg at a time.
part proofs/legs

import ./choice {
  are_cheapest_or_give_way, gives_way, has_cheapest_crew, has_no_roomy_crew, has_no_roomy_pair,
  is_cheapest_of_pairs, is_cheapest_or_gives_way, is_two_stretches_with_room,
  lacks_room_following_marks, lacks_room_ignoring_marks,
}
import ./crew { cheapest_pair, plan_stretch }
import ./loading { StretchPlan, stages_of }
import ./party { Stage }
import ./route {
  Leg, Stretch, has_marks, has_no_mark_inside, is_just_before, is_stretch_of, is_whole_leg,
  leg_from, stretch_before,
}
import ./safety {
  covers, is_loaded, is_safe, is_safe_plan, keeps_to_bans, rest_of_leg, uses_every_mark,
}
import ../trek { Positive, Trek }

// Follows every mark. It fails with the ImpossibleLoad of the first leg that gets no plan.
pub fn plan_as_marked(trek: Trek, clients: Positive) -> List<StretchPlan> {
  claim if succeeds { is_safe_plan(result, trek, clients) }
  claim if succeeds {
    are_cheapest_or_give_way(result, trek, clients) and uses_every_mark(result, trek)
  }

  claim if fails {
    any leg: Leg {
      is_whole_leg(leg, trek.days) and is_stuck_in(leg, trek, clients)
    }
  }

  claim if fails { lacks_room_following_marks(trek, clients) }
  claim if fails and not has_marks(trek.days) { lacks_room_ignoring_marks(trek, clients) }

  var plans = List<StretchPlan>(), start: Size = 0
  while start < trek.days.size {
    invariant start <= trek.days.size

    leg = leg_from(trek.days, start)
    stretches = plan_leg(trek, clients, leg)
    proof one_more_leg(plans, stretches, trek, clients, start, leg.end)
    plans.append(stretches)
    start = leg.end
  }

  plans
}

// Goes from the last stretch to the first, since who stays on decides what food is carried.
fn plan_leg(trek: Trek, clients: Positive, leg: Leg) -> List<StretchPlan> {
  proved require is_whole_leg(leg, trek.days)
  claim if succeeds { is_planned(result, trek, clients, leg.start, leg.end) }
  claim if fails { is_stuck_in(leg, trek, clients) }
  claim if fails { not is_two_stretches_with_room(leg, trek, clients) } by {
    two_stretches_with_room_are_not_stuck(leg, trek, clients)
  }

  claim if fails and has_no_mark_inside(leg, trek.days) {
    has_no_roomy_crew(trek, clients, leg, [])
  }

  var stretches = List<StretchPlan>(), end = leg.end
  while end > leg.start {
    // What's chosen stays right, since no stretch's loads depend on an earlier crew.
    invariant is_planned(stretches, trek, clients, end, leg.end)
    invariant end == leg.start or end == leg.end or trek.days[end].crew_change
    invariant end == leg.start or rest_of_leg(stretches, trek) == stretches.map(each => each.stage)

    // Only stepping back gives a stretch a dearer crew, and it puts another stretch in front.
    invariant starts_with_cheapest_crew(stretches, trek, clients)

    stretch = stretch_before(trek.days, leg, end)
    planned = plan_stretch(trek, clients, stretch, stages_of(stretches)) catch load {
      step_back(edit stretches, trek, clients, stretch) else fail load
    }

    proof one_more_stretch(planned, stretches, trek, clients, leg.end)
    stretches.insert(0, planned)
    end = stretch.start
  }

  stretches
}

// When `stretch` has no crew, another for the one just after it may leave less food to carry. If
// so, this gives that crew to the first of `chosen`, and returns the plan for `stretch`. The rest
// of `chosen` keep their crews.
fn step_back(
  edit chosen: List<StretchPlan>,
  trek: Trek,
  clients: Positive,
  stretch: Stretch,
) -> StretchPlan? {
  spec end = (old chosen).last()?.stage.leg.end else stretch.end

  proved require is_planned(chosen, trek, clients, stretch.end, end)
  proved require starts_with_cheapest_crew(chosen, trek, clients)
  proved require rest_of_leg(chosen, trek) == chosen.map(each => each.stage)
  proved require has_no_roomy_crew(trek, clients, stretch, rest_of_leg(chosen, trek))
  proved require if chosen.first() is some(next) {
    is_just_before(stretch, next.stage.leg, trek.days)
  }

  claim if result is some(planned) {
    planned.stage.leg == stretch
      and is_loaded(planned, trek, clients, rest_of_leg(chosen, trek))
      and has_cheapest_crew(planned.stage, trek, clients, rest_of_leg(chosen, trek))
      and is_planned(chosen, trek, clients, stretch.end, end)
      and rest_of_leg(chosen, trek) == chosen.map(each => each.stage)
  }

  claim if result is none {
    chosen == old chosen
      and if chosen.first() is some(next) {
        has_no_roomy_pair(trek, clients, stretch, next.stage.leg, rest_of_leg(chosen[1..], trek))
      }
  }

  next = try chosen.first()
  pair = try cheapest_pair(trek, clients, stretch, next.stage.leg, stages_of(chosen[1..]))
  proof another_first_crew(pair.second.plan, chosen, stretch, trek, clients, end)
  chosen[0] = pair.second.plan
  pair.first
}

spec fn starts_with_cheapest_crew(plans: [StretchPlan], trek: Trek, clients: Int) -> Bool {
  if plans.first() is some(first) {
    has_cheapest_crew(first.stage, trek, clients, rest_of_leg(plans[1..], trek))
  }
}

// The days start..end are planned as they're marked.
spec fn is_planned(plans: [StretchPlan], trek: Trek, clients: Int, start: Int, end: Int) -> Bool {
  covers(plans, start, end) and every at, each in plans {
    is_chosen(each, trek, clients, rest_of_leg(plans[at + 1..], trek))
  }
}

spec fn is_chosen(planned: StretchPlan, trek: Trek, clients: Int, later: [Stage]) -> Bool {
  opaque

  is_safe(planned, trek, clients, later)
    and is_cheapest_or_gives_way(planned.stage, trek, clients, later)
    and has_no_mark_inside(planned.stage.leg, trek.days)
}

// Some stretch of the leg has no roomy crew, given those that were chosen after it, or with any
// other for the next stretch.
spec fn is_stuck_in(leg: Leg, trek: Trek, clients: Int) -> Bool {
  any stretch: Stretch {
    any chosen: List<StretchPlan> {
      is_next_to_plan(stretch, chosen, leg, trek, clients)
        and has_no_roomy_crew(trek, clients, stretch, rest_of_leg(chosen, trek))
        and if chosen.first() is some(next) {
          has_no_roomy_pair(trek, clients, stretch, next.stage.leg, rest_of_leg(chosen[1..], trek))
        }
    }
  }
}

spec fn is_next_to_plan(
  stretch: Stretch,
  chosen: [StretchPlan],
  leg: Leg,
  trek: Trek,
  clients: Int,
) -> Bool {
  opaque

  is_stretch_of(stretch, trek.days)
    and has_no_mark_inside(stretch, trek.days)
    and (stretch.start == leg.start
      or (stretch.start > leg.start and trek.days[stretch.start].crew_change))
    and is_planned(chosen, trek, clients, stretch.end, leg.end)
}
