// Chooses among a trek's plans: with and without its animals, and with and without its marks.
part proofs/planner

import ./choice {
  are_cheapest_or_give_way, has_cheapest_crew, has_no_roomy_crew, is_roomy_crew,
  lacks_room_following_marks, lacks_room_ignoring_marks,
}
import ./costs { cents_alone, marks_cost_nothing }
import ./legs { plan_as_marked }
import ./loading { StretchPlan, stages_of }
import ./party { Party, Stage }
import ./route {
  Leg, Stretch, ends_its_leg, has_marks, is_just_before, is_unmarked, is_whole_leg, without_marks,
}
import ./safety { is_safe, is_safe_plan, rest_of_leg, uses_every_mark, uses_no_mark }
import ../trek { Animals, Positive, Terms, Trek }

// Returns a plan for each stretch, in order, or fails with ImpossibleLoad. The animals are all left
// out if that's cheaper, or is the only way found to carry the trek.
pub fn plan(trek: Trek, clients: Positive) -> List<StretchPlan> {
  claim if succeeds { is_safe_plan(result, trek, clients) }
  claim if succeeds {
    are_cheapest_or_give_way(result, trek, clients)
      or are_cheapest_or_give_way(result, without_animals(trek), clients)
  }

  claim if succeeds { uses_every_mark(result, trek) or uses_no_mark(result, trek) }
  claim if fails {
    lacks_room_ignoring_marks(trek, clients) and lacks_room_following_marks(trek, clients)
  }

  claim if plan_as_marked(trek, clients) returns marked {
    succeeds and plan_cents(trek, result) <= plan_cents(trek, marked)
  }

  claim if succeeds {
    (plan_with_optional_marks(trek, clients) returns mixed and result == mixed)
      or (plan_with_optional_marks(without_animals(trek), clients) returns porters_only
        and result == porters_only)
  }

  // Animals that would save money aren't left out, and those that would cost money aren't used.
  claim if plan_with_optional_marks(trek, clients) returns mixed {
    succeeds and (result == mixed or plan_cents(trek, result) < plan_cents(trek, mixed))
  }

  claim if plan_with_optional_marks(without_animals(trek), clients) returns porters_only {
    succeeds and plan_cents(trek, result) <= plan_cents(trek, porters_only)
  }

  if trek.animals.available == 0 { return plan_with_optional_marks(trek, clients) }

  porters_only = plan_with_optional_marks(without_animals(trek), clients) catch _ {
    return plan_with_optional_marks(trek, clients)
  }

  mixed = plan_with_optional_marks(trek, clients) catch _ { return porters_only }
  if plan_cents(trek, porters_only) < plan_cents(trek, mixed) { porters_only } else { mixed }
}

pub fn without_animals(trek: Trek) -> Trek {
  Trek { ..trek, animals: Animals { ..trek.animals, available: 0 } }
}

// The crew changes are used only if that's cheaper than ignoring them all, or is the only way found
// to carry the trek.
fn plan_with_optional_marks(trek: Trek, clients: Positive) -> List<StretchPlan> {
  claim if succeeds { is_safe_plan(result, trek, clients) }
  claim if succeeds { are_cheapest_or_give_way(result, trek, clients) }
  claim if succeeds { uses_every_mark(result, trek) or uses_no_mark(result, trek) }
  claim if fails {
    lacks_room_ignoring_marks(trek, clients) and lacks_room_following_marks(trek, clients)
  }

  // Marks that would save money aren't ignored, and those that would cost money aren't used.
  claim if plan_as_marked(trek, clients) returns marked {
    succeeds and plan_cents(trek, result) <= plan_cents(trek, marked)
  }

  claim if has_marks(trek.days) and plan_as_marked(without_marks(trek), clients) returns unmarked {
    succeeds and plan_cents(trek, result) <= plan_cents(trek, unmarked)
  }

  if not has_marks(trek.days) { return plan_as_marked(trek, clients) }

  plain = without_marks(trek)
  unmarked = plan_as_marked(plain, clients) catch _ {
    proof marks_leave_the_legs_alone(plain, trek, clients)
    return plan_as_marked(trek, clients)
  }

  proof marks_can_be_ignored(plain, trek, clients, unmarked)
  marked = plan_as_marked(trek, clients) catch _ { return unmarked }
  if plan_cents(trek, marked) < plan_cents(trek, unmarked) { marked } else { unmarked }
}

fn plan_cents(trek: Trek, plans: [StretchPlan]) -> i128 {
  costs.total_cents(trek, stages_of(plans))
}
