// Says which crew a stretch should get, and when a trek may be refused. Only claims use this.
// Throughout, `later` is the stages that follow the stretch before the next resupply.
import ./costs { cents_alone }
import ./loading { StretchPlan }
import ./party { Party, Stage }
import ./room { has_room }
import ./route { Leg, Stretch, has_no_mark_inside, is_cut_in_two, is_just_before, is_whole_leg }
import ./safety { can_be_hired, is_loaded, rest_of_leg }
import ../trek { Trek }

// A crew is roomy if it can be hired and plainly has room for the stretch's loads. The search never
// overlooks such a crew. It may also find one that's a tight fit, but nothing is promised of those.
pub spec fn is_roomy_crew(
  party: Party,
  trek: Trek,
  clients: Int,
  stretch: Stretch,
  later: [Stage],
) -> Bool {
  can_be_hired(party, trek, clients, stretch) and has_room(party, trek, stretch, later)
}

pub spec fn has_no_roomy_crew(trek: Trek, clients: Int, stretch: Stretch, later: [Stage]) -> Bool {
  opaque

  every party: Party { not is_roomy_crew(party, trek, clients, stretch, later) }
}

// No roomy crew would be cheaper for this stretch.
pub spec fn has_cheapest_crew(stage: Stage, trek: Trek, clients: Int, later: [Stage]) -> Bool {
  opaque

  every party: Party {
    if is_roomy_crew(party, trek, clients, stage.leg, later) {
      cents_alone(trek, stage) <= cents_alone(trek, Stage { leg: stage.leg, party })
    }
  }
}

// `party` is roomy for `stretch`, and leaves the stretch `before` it with a roomy crew too.
pub spec fn is_in_roomy_pair(
  before: Stretch,
  party: Party,
  trek: Trek,
  clients: Int,
  stretch: Stretch,
  later: [Stage],
) -> Bool {
  is_roomy_crew(party, trek, clients, stretch, later)
    and not has_no_roomy_crew(trek, clients, before, [Stage { leg: stretch, party }] + later)
}

// Whichever roomy crew `next` gets, `stretch`, which is just before it, has none.
pub spec fn has_no_roomy_pair(
  trek: Trek,
  clients: Int,
  stretch: Stretch,
  next: Stretch,
  later: [Stage],
) -> Bool {
  opaque

  every party: Party {
    not is_in_roomy_pair(stretch, party, trek, clients, next, later)
  }
}

// As `has_cheapest_crew`, but among the crews that leave `before` with a roomy one.
pub spec fn is_cheapest_of_pairs(
  before: Stretch,
  stage: Stage,
  trek: Trek,
  clients: Int,
  later: [Stage],
) -> Bool {
  opaque

  every party: Party {
    if is_in_roomy_pair(before, party, trek, clients, stage.leg, later) {
      cents_alone(trek, stage) <= cents_alone(trek, Stage { leg: stage.leg, party })
    }
  }
}

// The stretch's `cheapest` crew leaves the one `before` it with no roomy crew, so `stage` has the
// cheapest that doesn't.
pub spec fn gives_way(
  stage: Stage,
  cheapest: StretchPlan,
  before: Stretch,
  trek: Trek,
  clients: Int,
  later: [Stage],
) -> Bool {
  is_just_before(before, stage.leg, trek.days)
    and cheapest.stage.leg == stage.leg
    and is_loaded(cheapest, trek, clients, later)
    and has_cheapest_crew(cheapest.stage, trek, clients, later)
    and has_no_roomy_crew(trek, clients, before, [cheapest.stage] + later)
    and is_cheapest_of_pairs(before, stage, trek, clients, later)
}

// A stage has a dearer crew only if its cheapest leaves the stretch before it with none.
pub spec fn is_cheapest_or_gives_way(
  stage: Stage,
  trek: Trek,
  clients: Int,
  later: [Stage],
) -> Bool {
  opaque

  has_cheapest_crew(stage, trek, clients, later) or any before: Stretch {
    any cheapest: StretchPlan { gives_way(stage, cheapest, before, trek, clients, later) }
  }
}

pub spec fn are_cheapest_or_give_way(plans: [StretchPlan], trek: Trek, clients: Int) -> Bool {
  every at, each in plans {
    is_cheapest_or_gives_way(each.stage, trek, clients, rest_of_leg(plans[at + 1..], trek))
  }
}

// Some leg has no roomy crew that could walk all of it.
pub spec fn lacks_room_ignoring_marks(trek: Trek, clients: Int) -> Bool {
  any leg: Leg {
    is_whole_leg(leg, trek.days) and has_no_roomy_crew(trek, clients, leg, [])
  }
}

// Some leg has no roomy crews for its stretches. Any leg with three or more counts as such a leg,
// so this promises nothing about a trek that has one.
pub spec fn lacks_room_following_marks(trek: Trek, clients: Int) -> Bool {
  any leg: Leg {
    is_whole_leg(leg, trek.days)
      and if has_no_mark_inside(leg, trek.days) {
        has_no_roomy_crew(trek, clients, leg, [])
      } else {
        not is_two_stretches_with_room(leg, trek, clients)
      }
  }
}

// The leg has just two stretches, and there's a roomy pair of crews for them.
pub spec fn is_two_stretches_with_room(leg: Leg, trek: Trek, clients: Int) -> Bool {
  opaque

  any first: Stretch {
    any second: Stretch {
      is_cut_in_two(leg, first, second, trek.days)
        and not has_no_roomy_pair(trek, clients, first, second, [])
    }
  }
}
