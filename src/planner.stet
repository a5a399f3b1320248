// Chooses among a trek's plans: with and without its animals, and with and without its marks.
part proofs/planner

import ./choice {
  are_cheapest_or_give_way, has_cheapest_crew, has_no_roomy_crew, is_roomy_crew,
  lacks_room_following_marks, lacks_room_ignoring_marks,
}
import ./costs { cents_alone, marks_cost_nothing }
import ./impossible { ImpossibleLoad }
import ./legs { plan_as_marked }
import ./loading { StretchPlan, stages_of }
import ./party { Party, Stage }
import ./route { Leg, Stretch, ends_its_leg, has_marks, is_just_before, is_unmarked, is_whole_leg }
import ./safety { is_safe, is_safe_plan, rest_of_leg, uses_every_mark, uses_no_mark }
import ../trek { Animals, Day, Positive, Terms, Trek }

// Returns a plan for each stretch, in order, or fails with ImpossibleLoad. The animals are all left
// out if that's cheaper, or is the only way found to carry the trek.
pub fn plan(trek: Trek, clients: Positive) -> List<StretchPlan> {
  claim if succeeds { is_safe_plan(result, trek, clients) }
  claim if succeeds {
    are_cheapest_or_give_way(result, trek, clients)
      or are_cheapest_or_give_way(result, without_animals(trek), clients)
  }

  claim if succeeds { uses_every_mark(result, trek) or uses_no_mark(result, trek) }
  claim if fails {
    lacks_room_ignoring_marks(trek, clients) and lacks_room_following_marks(trek, clients)
  }

  claim if plan_as_marked(trek, clients) returns marked {
    succeeds and plan_cents(trek, result) <= plan_cents(trek, marked)
  }

  claim if succeeds {
    (plan_with_optional_marks(trek, clients) returns mixed and result == mixed)
      or (plan_with_optional_marks(without_animals(trek), clients) returns porters_only
        and result == porters_only)
  }

  // Animals that would save money aren't left out, and those that would cost money aren't used.
  claim if plan_with_optional_marks(trek, clients) returns mixed {
    succeeds and (result == mixed or plan_cents(trek, result) < plan_cents(trek, mixed))
  }

  claim if plan_with_optional_marks(without_animals(trek), clients) returns porters_only {
    succeeds and plan_cents(trek, result) <= plan_cents(trek, porters_only)
  }

  if trek.animals.available == 0 { return plan_with_optional_marks(trek, clients) }

  cheaper_way(trek, without_animals(trek), tie_goes_to: :as_entered, way => {
    plan_with_optional_marks(way, clients)
  })
}

// The crew changes are used only if that's cheaper than ignoring them all, or is the only way found
// to carry the trek.
fn plan_with_optional_marks(trek: Trek, clients: Positive) -> List<StretchPlan> {
  claim if succeeds { is_safe_plan(result, trek, clients) }
  claim if succeeds { are_cheapest_or_give_way(result, trek, clients) }
  claim if succeeds { uses_every_mark(result, trek) or uses_no_mark(result, trek) }
  claim if fails {
    lacks_room_ignoring_marks(trek, clients) and lacks_room_following_marks(trek, clients)
  }

  // Marks that would save money aren't ignored, and those that would cost money aren't used.
  claim if plan_as_marked(trek, clients) returns marked {
    succeeds and plan_cents(trek, result) <= plan_cents(trek, marked)
  }

  claim if has_marks(trek.days) and plan_as_marked(without_marks(trek), clients) returns unmarked {
    succeeds and plan_cents(trek, result) <= plan_cents(trek, unmarked)
  }

  if not has_marks(trek.days) { return plan_as_marked(trek, clients) }

  plain = without_marks(trek)
  proof an_unmarked_answer_holds(plain, trek, clients)
  cheaper_way(trek, plain, tie_goes_to: :simplified, way => plan_as_marked(way, clients))
}

type Way = as_entered | simplified

// Plans the trek both as it was entered and `simplified`, and returns the cheaper plan, or the only
// one. If there's neither, it fails as the trek that was entered does.
fn cheaper_way(
  trek: Trek,
  simplified: Trek,
  tie_goes_to: Way,
  plan_for: fn(Trek) -> List<StretchPlan> fails ImpossibleLoad,
) -> List<StretchPlan> {
  simpler = plan_for(simplified) catch _ { return plan_for(trek) }
  entered = plan_for(trek) catch _ { return simpler }
  saving = plan_cents(trek, entered) - plan_cents(trek, simpler)
  is_simpler_best = if saving == 0 { tie_goes_to == :simplified } else { saving > 0 }
  if is_simpler_best { simpler } else { entered }
}

fn plan_cents(trek: Trek, plans: [StretchPlan]) -> i128 {
  costs.total_cents(trek, stages_of(plans))
}

pub fn without_animals(trek: Trek) -> Trek {
  Trek { ..trek, animals: Animals { ..trek.animals, available: 0 } }
}

fn without_marks(trek: Trek) -> Trek {
  claim is_unmarked(result, trek)

  Trek { ..trek, days: trek.days.map(day => Day { ..day, crew_change: false }) }
}
