// Finds a crew for each stretch that can carry everything, including its own supplies. Throughout,
// `later` is the stages that follow the stretch before the next resupply.
part proofs/planner

import ./cargo { Cargo, cargo_on, nothing_weighs_anything }
import ./choice {
  are_cheapest_or_give_way, gives_way, has_cheapest_crew, has_no_roomy_crew, has_no_roomy_pair,
  is_cheapest_of_pairs, is_cheapest_or_gives_way, is_in_roomy_pair, is_roomy_crew,
  is_two_stretches_with_room, lacks_room_following_marks, lacks_room_ignoring_marks,
}
import ./costs { cents_alone, marks_cost_nothing, more_porters_cost_more }
import ./impossible
import ./packing { Load, capacity, grams, pack }
import ./party { Party, Stage, adds_porters }
import ./room {
  extra_porters_would_take_what_is_left, has_room, more_porters_could_lift_it,
  smaller_next_crew_leaves_room, those_who_stay_have_room, would_take,
}
import ./route {
  Leg, Stretch, ends_its_leg, has_marks, has_no_mark_inside, is_just_before, is_stretch_of,
  is_unmarked, is_whole_leg, leg_from, stretch_before, without_marks,
}
import ./safety {
  can_be_hired, carries_every_day, carries_everything, covers, is_loaded, is_safe, is_safe_plan,
  keeps_to_bans, rest_of_leg,
}
import ../trek { Animals, Count, Kg, Positive, Terms, Trek }

// The plan for one stretch, which isn't always a whole leg. `days` has the loads for each of its
// days, as they are in the morning.
pub data LegPlan { stage: Stage, days: List<List<Load>> }

// Callers know the record as `LegPlan`, which is also how it prints. Code here uses this name.
pub type StretchPlan = LegPlan

type Attempt = loaded(StretchPlan) | left_behind(Cargo)

type Candidate { plan: StretchPlan, cents: i128 }

// The plans for a stretch and the one just after it.
type Pair { first: StretchPlan, second: Candidate }

// Returns a plan for each stretch, in order, or fails with ImpossibleLoad. The animals are all left
// out if that's cheaper, or is the only way found to carry the trek.
pub fn plan(trek: Trek, clients: Positive) -> List<StretchPlan> {
  claim if succeeds { is_safe_plan(result, trek, clients) }
  claim if succeeds {
    are_cheapest_or_give_way(result, trek, clients)
      or are_cheapest_or_give_way(result, without_animals(trek), clients)
  }

  claim if succeeds { uses_every_mark(result, trek) or uses_no_mark(result, trek) }
  claim if fails {
    lacks_room_ignoring_marks(trek, clients) and lacks_room_following_marks(trek, clients)
  }

  claim if plan_as_marked(trek, clients) returns marked {
    succeeds and plan_cents(trek, result) <= plan_cents(trek, marked)
  }

  claim if succeeds {
    (plan_with_optional_marks(trek, clients) returns mixed and result == mixed)
      or (plan_with_optional_marks(without_animals(trek), clients) returns porters_only
        and result == porters_only)
  }

  // Animals that would save money aren't left out, and those that would cost money aren't used.
  claim if plan_with_optional_marks(trek, clients) returns mixed {
    succeeds and (result == mixed or plan_cents(trek, result) < plan_cents(trek, mixed))
  }

  claim if plan_with_optional_marks(without_animals(trek), clients) returns porters_only {
    succeeds and plan_cents(trek, result) <= plan_cents(trek, porters_only)
  }

  if trek.animals.available == 0 { return plan_with_optional_marks(trek, clients) }

  porters_only = plan_with_optional_marks(without_animals(trek), clients) catch _ {
    return plan_with_optional_marks(trek, clients)
  }

  mixed = plan_with_optional_marks(trek, clients) catch _ { return porters_only }
  if plan_cents(trek, porters_only) < plan_cents(trek, mixed) { porters_only } else { mixed }
}

pub fn without_animals(trek: Trek) -> Trek {
  Trek { ..trek, animals: Animals { ..trek.animals, available: 0 } }
}

// The crew changes are used only if that's cheaper than ignoring them all, or is the only way found
// to carry the trek.
fn plan_with_optional_marks(trek: Trek, clients: Positive) -> List<StretchPlan> {
  claim if succeeds { is_safe_plan(result, trek, clients) }
  claim if succeeds { are_cheapest_or_give_way(result, trek, clients) }
  claim if succeeds { uses_every_mark(result, trek) or uses_no_mark(result, trek) }
  claim if fails {
    lacks_room_ignoring_marks(trek, clients) and lacks_room_following_marks(trek, clients)
  }

  // Marks that would save money aren't ignored, and those that would cost money aren't used.
  claim if plan_as_marked(trek, clients) returns marked {
    succeeds and plan_cents(trek, result) <= plan_cents(trek, marked)
  }

  claim if has_marks(trek.days) and plan_as_marked(without_marks(trek), clients) returns unmarked {
    succeeds and plan_cents(trek, result) <= plan_cents(trek, unmarked)
  }

  if not has_marks(trek.days) { return plan_as_marked(trek, clients) }

  plain = without_marks(trek)
  unmarked = plan_as_marked(plain, clients) catch _ {
    proof marks_leave_the_legs_alone(plain, trek, clients)
    return plan_as_marked(trek, clients)
  }

  proof marks_can_be_ignored(plain, trek, clients, unmarked)
  marked = plan_as_marked(trek, clients) catch _ { return unmarked }
  if plan_cents(trek, marked) < plan_cents(trek, unmarked) { marked } else { unmarked }
}

fn plan_cents(trek: Trek, plans: [StretchPlan]) -> i128 {
  costs.total_cents(trek, plans.map(each => each.stage))
}

fn plan_as_marked(trek: Trek, clients: Positive) -> List<StretchPlan> {
  claim if succeeds { is_safe_plan(result, trek, clients) }
  claim if succeeds {
    are_cheapest_or_give_way(result, trek, clients) and uses_every_mark(result, trek)
  }

  claim if fails {
    any leg: Leg {
      is_whole_leg(leg, trek.days) and is_stuck_in(leg, trek, clients)
    }
  }

  claim if fails { lacks_room_following_marks(trek, clients) }
  claim if fails and not has_marks(trek.days) { lacks_room_ignoring_marks(trek, clients) }

  var plans = List<StretchPlan>(), start: Size = 0
  while start < trek.days.size {
    invariant start <= trek.days.size

    leg = leg_from(trek.days, start)
    stretches = plan_leg(trek, clients, leg)
    proof one_more_leg(plans, stretches, trek, clients, start, leg.end)
    plans.append(stretches)
    start = leg.end
  }

  plans
}

// Goes from the last stretch to the first, since who stays on decides what food is carried.
fn plan_leg(trek: Trek, clients: Positive, leg: Leg) -> List<StretchPlan> {
  proved require is_whole_leg(leg, trek.days)
  claim if succeeds { is_planned(result, trek, clients, leg.start, leg.end) }
  claim if fails { is_stuck_in(leg, trek, clients) }
  claim if fails { not is_two_stretches_with_room(leg, trek, clients) } by {
    two_stretches_with_room_are_not_stuck(leg, trek, clients)
  }

  claim if fails and has_no_mark_inside(leg, trek.days) {
    has_no_roomy_crew(trek, clients, leg, [])
  }

  var stretches = List<StretchPlan>(), end = leg.end
  while end > leg.start {
    // What's chosen stays right, since no stretch's loads depend on an earlier crew.
    invariant is_planned(stretches, trek, clients, end, leg.end)
    invariant end == leg.start or end == leg.end or trek.days[end].crew_change
    invariant end == leg.start or rest_of_leg(stretches, trek) == stretches.map(each => each.stage)
    invariant if stretches.first() is some(newest) {
      has_cheapest_crew(newest.stage, trek, clients, rest_of_leg(stretches[1..], trek))
    }

    stretch = stretch_before(trek.days, leg, end)
    later = stretches.map(each => each.stage)
    planned = plan_stretch(trek, clients, stretch, later) catch load {
      // Another crew for the next stretch may leave less food to carry in this one.
      next = later.first() else fail load
      pair = cheapest_pair(trek, clients, stretch, next.leg, later[1..]) else fail load
      prove later[1..] == rest_of_leg(stretches[1..], trek)

      // The crew that's replaced was the cheapest, and is what allows a dearer one.
      prove gives_way(pair.second.plan.stage, stretches[0], stretch, trek, clients, later[1..])
      proof another_first_crew(pair.second.plan, stretches, trek, clients, end, leg.end)
      stretches[0] = pair.second.plan
      pair.first
    }

    proof one_more_stretch(planned, stretches, trek, clients, leg.end)
    stretches.insert(0, planned)
    end = stretch.start
  }

  stretches
}

fn plan_stretch(trek: Trek, clients: Positive, stretch: Stretch, later: [Stage]) -> StretchPlan {
  claim if succeeds {
    result.stage.leg == stretch and is_loaded(result, trek, clients, later)
  }

  claim if succeeds { has_cheapest_crew(result.stage, trek, clients, later) }
  claim if fails { has_no_roomy_crew(trek, clients, stretch, later) }

  // No number of animals can help once they've turned back, so those days are tried first.
  if stretch.after_animals() is some(rest) and cheapest_crew(trek, clients, rest, later) is none {
    proof no_crew_for_the_rest_means_none_at_all(trek, clients, stretch, later, rest)
    fail impossible.explain(trek, stretch, stuck_on: rest.start)
  }

  cheapest_crew(trek, clients, stretch, later)
    else fail impossible.explain(trek, stretch, stuck_on: stretch.start)
}

// Tries each number of animals. Crews are compared as if this stretch were the whole trek, and a
// tie goes to the one with fewer animals.
fn cheapest_crew(trek: Trek, clients: Positive, stretch: Stretch, later: [Stage]) -> StretchPlan? {
  claim if result is some(found) {
    found.stage.leg == stretch and is_loaded(found, trek, clients, later)
  }

  claim if result is some(found) {
    has_cheapest_crew(found.stage, trek, clients, later)
  } else {
    has_no_roomy_crew(trek, clients, stretch, later)
  }

  most_porters = trek.porters.available
  var best: Candidate? = none
  for animals in 0..most_animals(trek, stretch) + 1 {
    invariant if best is some(found) { found.cents == cents_alone(trek, found.plan.stage) }
    invariant every other: Party {
      if other.animals < animals and is_roomy_crew(other, trek, clients, stretch, later) {
        best is some(found)
          and found.cents <= cents_alone(trek, Stage { leg: stretch, party: other })
      }
    }

    if add_porters(trek, clients, stretch, later, animals, most_porters, best?.cents)
        is some(cheaper) {
      best = cheaper
    }
  }

  best?.plan
}

// Gives `next` its cheapest crew that lets `stretch`, the stretch just before it, be carried too. A
// tie goes to the one with fewer animals. Here `later` is the stages that follow `next`.
fn cheapest_pair(
  trek: Trek,
  clients: Positive,
  stretch: Stretch,
  next: Stretch,
  later: [Stage],
) -> Pair? {
  claim if result is some(pair) {
    second = pair.second.plan
    pair.first.stage.leg == stretch
      and is_loaded(pair.first, trek, clients, [second.stage] + later)
      and has_cheapest_crew(pair.first.stage, trek, clients, [second.stage] + later)
      and second.stage.leg == next
      and is_loaded(second, trek, clients, later)
  }

  claim if result is some(pair) {
    is_cheapest_of_pairs(stretch, pair.second.plan.stage, trek, clients, later)
  } else {
    has_no_roomy_pair(trek, clients, stretch, next, later)
  }

  var best: Pair? = none, most_porters: Int = trek.porters.available
  for animals in 0..most_animals(trek, next) + 1 {
    invariant if best is some(pair) {
      pair.second.cents == cents_alone(trek, pair.second.plan.stage)
    }

    invariant every other: Party {
      if is_in_roomy_pair(stretch, other, trek, clients, next, later) {
        if other.animals < animals {
          best is some(pair)
            and pair.second.cents <= cents_alone(trek, Stage { leg: next, party: other })
        } else {
          other.porters <= most_porters
        }
      }
    }

    second = add_porters(trek, clients, next, later, animals, most_porters, best?.second.cents)
      else continue
    first = plan_stretch(trek, clients, stretch, [second.plan.stage] + later) catch _ {
      // With more animals and as many porters, there would be at least as much food to carry.
      proof no_larger_crew_is_in_a_pair(stretch, second.plan.stage, trek, clients, later)
      most_porters = second.plan.stage.party.porters - 1
      continue
    }

    best = Pair { first, second }
  }

  best
}

fn most_animals(trek: Trek, stretch: Stretch) -> Count {
  if stretch.animal_days() > 0 { trek.animals.available } else { 0 }
}

// Hires porters for what's left behind, and then more for what those porters need, until
// everything is loaded. Gives up past `most_porters`, or if the crew costs as much as `to_beat`.
fn add_porters(
  trek: Trek,
  clients: Positive,
  stretch: Stretch,
  later: [Stage],
  animals: Count,
  most_porters: Int,
  to_beat: i128?,
) -> Candidate? {
  require animals <= trek.animals.available and (animals == 0 or stretch.animal_days() > 0)
  require most_porters <= trek.porters.available
  claim if result is some(found) {
    found.plan.stage.leg == stretch and is_loaded(found.plan, trek, clients, later)
  }

  claim if result is some(found) {
    found.cents == cents_alone(trek, found.plan.stage)
      and if to_beat is some(lowest) { found.cents < lowest }
  }

  claim every other: Party {
    if other.animals == animals
        and other.porters <= most_porters
        and is_roomy_crew(other, trek, clients, stretch, later) {
      (result?.cents else to_beat) is some(lowest)
        and lowest <= cents_alone(trek, Stage { leg: stretch, party: other })
    }
  }

  claim if result is some(found) {
    party = found.plan.stage.party
    party.animals == animals and party.porters <= most_porters and every other: Party {
      if other.animals == animals and is_roomy_crew(other, trek, clients, stretch, later) {
        party.porters <= other.porters
      }
    }
  }

  limit = trek.porters.limit_kg
  var porters: Size = 0
  while porters <= most_porters {
    invariant every other: Party {
      if other.animals == animals and is_roomy_crew(other, trek, clients, stretch, later) {
        porters <= other.porters
      }
    }

    stage = Stage { leg: stretch, party: Party(trek, clients, porters, animals) }
    cents = costs.total_cents(trek, [stage])
    prove every other: Party {
      if other.animals == animals and is_roomy_crew(other, trek, clients, stretch, later) {
        adds_porters(other, stage.party)
          and cents <= cents_alone(trek, Stage { leg: stretch, party: other })
      }
    } by {
      if adds_porters(other, stage.party) {
        more_porters_cost_more(other, stage.party, trek, stretch)
      }
    }

    if to_beat is some(lowest) and cents >= lowest { return none }

    // Packing is slow, so it waits until the limits add up to the load.
    excess = excess_weight(trek, stage, later)
    if excess > 0 {
      porters += excess.units.ceil_div(limit.units)
      continue
    }

    match try_loading(trek, stage, later) {
      :loaded(loaded) => return Candidate { plan: loaded, cents }
      :left_behind(left) => {
        if left.lots.any(lot => lot.count > 0 and lot.kg_each > limit) { return none }
        porters += left.weight().units.ceil_div(limit.units)
      }
    }
  }

  none
}

// Loads get lighter as food is eaten, so the worst day is the first, or the first without animals.
fn excess_weight(trek: Trek, stage: Stage, later: [Stage]) -> Kg {
  at_start = excess_on(trek, stage, later, stage.leg.start)
  rest = stage.leg.after_animals() else return at_start
  max(at_start, excess_on(trek, stage, later, rest.start))
}

// Returns how far the day's cargo is above its carriers' limits, which is negative if it's below.
fn excess_on(trek: Trek, stage: Stage, later: [Stage], day: Size) -> Kg {
  require stage.leg.start <= day < stage.leg.end
  claim every roomy: Party {
    if adds_porters(roomy, stage.party) and has_room(roomy, trek, stage.leg, later) {
      result.units <= (roomy.porters - stage.party.porters) * trek.porters.limit_kg.units
    }
  }

  Stage { leg: stretch, party } = stage
  present = party.on_day(stretch, day)
  cargo = cargo_on(trek, party, stretch, later, day)
  prove every roomy: Party {
    if adds_porters(roomy, party) and has_room(roomy, trek, stretch, later) {
      grams(cargo) <= capacity(trek, roomy.porters, present.animals)
    }
  } by {
    if adds_porters(roomy, party) and has_room(roomy, trek, stretch, later) {
      more_porters_could_lift_it(roomy, party, trek, stretch, later, day, cargo)
    }
  }

  cargo.weight() - trek.porters.limit_kg * present.porters - trek.animals.limit_kg * present.animals
}

// Packs each day of the stretch, and stops at the first on which any weight is left behind.
fn try_loading(trek: Trek, stage: Stage, later: [Stage]) -> Attempt {
  claim if result is :loaded(loaded) {
    loaded.stage == stage and carries_every_day(loaded, trek, later)
  }

  claim if result is :left_behind(left) {
    every roomy: Party {
      if adds_porters(roomy, stage.party) and has_room(roomy, trek, stage.leg, later) {
        would_take(roomy, stage.party, left, trek)
      }
    }
  }

  Stage { leg: stretch, party } = stage
  var days = List<List<Load>>()
  for day in stretch.start..stretch.end {
    invariant days.size == day - stretch.start
    invariant every at, loads in days {
      carries_everything(loads, trek, stage, later, stretch.start + at)
    }

    packed = pack(trek, cargo_on(trek, party, stretch, later, day), party.on_day(stretch, day))
    if packed.left_behind.weight() > 0 {
      prove every roomy: Party {
        if adds_porters(roomy, party) and has_room(roomy, trek, stretch, later) {
          would_take(roomy, party, packed.left_behind, trek)
        }
      } by {
        if adds_porters(roomy, party) and has_room(roomy, trek, stretch, later) {
          extra_porters_would_take_what_is_left(
            roomy,
            party,
            trek,
            stretch,
            later,
            day,
            cargo_on(trek, party, stretch, later, day),
            packed.left_behind,
          )
        }
      }

      return :left_behind(packed.left_behind)
    }

    proof nothing_weighs_anything(packed.left_behind)
    days.push(packed.loads)
  }

  :loaded(StretchPlan { stage, days })
}

pub spec fn uses_every_mark(plans: [StretchPlan], trek: Trek) -> Bool {
  every each in plans { has_no_mark_inside(each.stage.leg, trek.days) }
}

pub spec fn uses_no_mark(plans: [StretchPlan], trek: Trek) -> Bool {
  every each in plans { ends_its_leg(each.stage.leg, trek.days) }
}

// Some stretch of the leg has no roomy crew, given those that were chosen after it, or with any
// other for the next stretch.
spec fn is_stuck_in(leg: Leg, trek: Trek, clients: Int) -> Bool {
  any stretch: Stretch {
    any chosen: List<StretchPlan> {
      is_next_to_plan(stretch, chosen, leg, trek, clients)
        and has_no_roomy_crew(trek, clients, stretch, rest_of_leg(chosen, trek))
        and if chosen.first() is some(next) {
          has_no_roomy_pair(trek, clients, stretch, next.stage.leg, rest_of_leg(chosen[1..], trek))
        }
    }
  }
}

spec fn is_next_to_plan(
  stretch: Stretch,
  chosen: [StretchPlan],
  leg: Leg,
  trek: Trek,
  clients: Int,
) -> Bool {
  opaque

  is_stretch_of(stretch, trek.days)
    and has_no_mark_inside(stretch, trek.days)
    and (stretch.start == leg.start
      or (stretch.start > leg.start and trek.days[stretch.start].crew_change))
    and is_planned(chosen, trek, clients, stretch.end, leg.end)
}

// The days start..end are planned as they're marked.
spec fn is_planned(plans: [StretchPlan], trek: Trek, clients: Int, start: Int, end: Int) -> Bool {
  covers(plans, start, end) and every at, each in plans {
    is_chosen(each, trek, clients, rest_of_leg(plans[at + 1..], trek))
  }
}

spec fn is_chosen(planned: StretchPlan, trek: Trek, clients: Int, later: [Stage]) -> Bool {
  opaque

  is_safe(planned, trek, clients, later)
    and is_cheapest_or_gives_way(planned.stage, trek, clients, later)
    and has_no_mark_inside(planned.stage.leg, trek.days)
}
