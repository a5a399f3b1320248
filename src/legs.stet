// Plans a trek with a crew for each stretch that its marks make, one leg at a time.
part proofs/legs

import ./choice {
  are_cheapest_or_give_way, gives_way, has_cheapest_crew, has_no_roomy_crew, has_no_roomy_pair,
  is_cheapest_or_gives_way, is_two_stretches_with_room, lacks_room_following_marks,
  lacks_room_ignoring_marks,
}
import ./crew { cheapest_pair, plan_stretch }
import ./loading { StretchPlan }
import ./party { Stage }
import ./route {
  Leg, Stretch, has_marks, has_no_mark_inside, is_stretch_of, is_whole_leg, leg_from,
  stretch_before,
}
import ./safety {
  covers, is_loaded, is_safe, is_safe_plan, keeps_to_bans, rest_of_leg, uses_every_mark,
}
import ../trek { Positive, Trek }

// Follows every mark. It fails with the ImpossibleLoad of the first leg that gets no plan.
pub fn plan_as_marked(trek: Trek, clients: Positive) -> List<StretchPlan> {
  claim if succeeds { is_safe_plan(result, trek, clients) }
  claim if succeeds {
    are_cheapest_or_give_way(result, trek, clients) and uses_every_mark(result, trek)
  }

  claim if fails {
    any leg: Leg {
      is_whole_leg(leg, trek.days) and is_stuck_in(leg, trek, clients)
    }
  }

  claim if fails { lacks_room_following_marks(trek, clients) }
  claim if fails and not has_marks(trek.days) { lacks_room_ignoring_marks(trek, clients) }

  var plans = List<StretchPlan>(), start: Size = 0
  while start < trek.days.size {
    invariant start <= trek.days.size

    leg = leg_from(trek.days, start)
    stretches = plan_leg(trek, clients, leg)
    proof one_more_leg(plans, stretches, trek, clients, start, leg.end)
    plans.append(stretches)
    start = leg.end
  }

  plans
}

// Goes from the last stretch to the first, since who stays on decides what food is carried.
fn plan_leg(trek: Trek, clients: Positive, leg: Leg) -> List<StretchPlan> {
  proved require is_whole_leg(leg, trek.days)
  claim if succeeds { is_planned(result, trek, clients, leg.start, leg.end) }
  claim if fails { is_stuck_in(leg, trek, clients) }
  claim if fails { not is_two_stretches_with_room(leg, trek, clients) } by {
    two_stretches_with_room_are_not_stuck(leg, trek, clients)
  }

  claim if fails and has_no_mark_inside(leg, trek.days) {
    has_no_roomy_crew(trek, clients, leg, [])
  }

  var stretches = List<StretchPlan>(), end = leg.end
  while end > leg.start {
    // What's chosen stays right, since no stretch's loads depend on an earlier crew.
    invariant is_planned(stretches, trek, clients, end, leg.end)
    invariant end == leg.start or end == leg.end or trek.days[end].crew_change
    invariant end == leg.start or rest_of_leg(stretches, trek) == stretches.map(each => each.stage)
    invariant if stretches.first() is some(newest) {
      has_cheapest_crew(newest.stage, trek, clients, rest_of_leg(stretches[1..], trek))
    }

    stretch = stretch_before(trek.days, leg, end)
    later = stretches.map(each => each.stage)
    planned = plan_stretch(trek, clients, stretch, later) catch load {
      // Another crew for the next stretch may leave less food to carry in this one.
      next = later.first() else fail load
      pair = cheapest_pair(trek, clients, stretch, next.leg, later[1..]) else fail load
      prove later[1..] == rest_of_leg(stretches[1..], trek)

      // The crew that's replaced was the cheapest, and is what allows a dearer one.
      prove gives_way(pair.second.plan.stage, stretches[0], stretch, trek, clients, later[1..])
      proof another_first_crew(pair.second.plan, stretches, trek, clients, end, leg.end)
      stretches[0] = pair.second.plan
      pair.first
    }

    proof one_more_stretch(planned, stretches, trek, clients, leg.end)
    stretches.insert(0, planned)
    end = stretch.start
  }

  stretches
}

// The days start..end are planned as they're marked.
spec fn is_planned(plans: [StretchPlan], trek: Trek, clients: Int, start: Int, end: Int) -> Bool {
  covers(plans, start, end) and every at, each in plans {
    is_chosen(each, trek, clients, rest_of_leg(plans[at + 1..], trek))
  }
}

spec fn is_chosen(planned: StretchPlan, trek: Trek, clients: Int, later: [Stage]) -> Bool {
  opaque

  is_safe(planned, trek, clients, later)
    and is_cheapest_or_gives_way(planned.stage, trek, clients, later)
    and has_no_mark_inside(planned.stage.leg, trek.days)
}

// Some stretch of the leg has no roomy crew, given those that were chosen after it, or with any
// other for the next stretch.
spec fn is_stuck_in(leg: Leg, trek: Trek, clients: Int) -> Bool {
  any stretch: Stretch {
    any chosen: List<StretchPlan> {
      is_next_to_plan(stretch, chosen, leg, trek, clients)
        and has_no_roomy_crew(trek, clients, stretch, rest_of_leg(chosen, trek))
        and if chosen.first() is some(next) {
          has_no_roomy_pair(trek, clients, stretch, next.stage.leg, rest_of_leg(chosen[1..], trek))
        }
    }
  }
}

spec fn is_next_to_plan(
  stretch: Stretch,
  chosen: [StretchPlan],
  leg: Leg,
  trek: Trek,
  clients: Int,
) -> Bool {
  opaque

  is_stretch_of(stretch, trek.days)
    and has_no_mark_inside(stretch, trek.days)
    and (stretch.start == leg.start
      or (stretch.start > leg.start and trek.days[stretch.start].crew_change))
    and is_planned(chosen, trek, clients, stretch.end, leg.end)
}
