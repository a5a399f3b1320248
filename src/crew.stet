// Searches for a stretch's cheapest crew that can carry everything, including its own supplies.
// Throughout, `later` is the stages that follow the stretch before the next resupply.
part proofs/crew

import ./choice {
  has_cheapest_crew, has_no_roomy_crew, has_no_roomy_pair, is_cheapest_of_pairs, is_in_roomy_pair,
  is_roomy_crew,
}
import ./costs { cents_alone, more_porters_cost_more }
import ./impossible
import ./loading { StretchPlan, excess_weight, try_loading }
import ./party { Party, Stage, adds_porters }
import ./room { smaller_next_crew_leaves_room, those_who_stay_have_room }
import ./route { Stretch }
import ./safety { can_be_hired, is_loaded }
import ../trek { Count, Positive, Trek }

// A plan, and what it would cost if its stretch were the whole trek.
pub data Candidate { plan: StretchPlan, cents: i128 }

// The plans for a stretch and the one just after it.
pub data Pair { first: StretchPlan, second: Candidate }

pub fn plan_stretch(
  trek: Trek,
  clients: Positive,
  stretch: Stretch,
  later: [Stage],
) -> StretchPlan {
  claim if succeeds {
    result.stage.leg == stretch and is_loaded(result, trek, clients, later)
  }

  claim if succeeds { has_cheapest_crew(result.stage, trek, clients, later) }
  claim if fails { has_no_roomy_crew(trek, clients, stretch, later) }

  // No number of animals can help once they've turned back, so those days are tried first.
  if stretch.after_animals() is some(rest) and cheapest_crew(trek, clients, rest, later) is none {
    proof no_crew_for_the_rest_means_none_at_all(trek, clients, stretch, later, rest)
    fail impossible.explain_refusal(trek, stretch, stuck_on: rest.start)
  }

  cheapest_crew(trek, clients, stretch, later)
    else fail impossible.explain_refusal(trek, stretch, stuck_on: stretch.start)
}

// Tries each number of animals. Crews are compared as if this stretch were the whole trek, and a
// tie goes to the one with fewer animals.
fn cheapest_crew(trek: Trek, clients: Positive, stretch: Stretch, later: [Stage]) -> StretchPlan? {
  claim if result is some(found) {
    found.stage.leg == stretch and is_loaded(found, trek, clients, later)
  }

  claim if result is some(found) {
    has_cheapest_crew(found.stage, trek, clients, later)
  } else {
    has_no_roomy_crew(trek, clients, stretch, later)
  }

  most_porters = trek.porters.available
  var best: Candidate? = none
  for animals in 0..most_animals(trek, stretch) + 1 {
    invariant if best is some(found) { found.cents == cents_alone(trek, found.plan.stage) }
    invariant every other: Party {
      if other.animals < animals and is_roomy_crew(other, trek, clients, stretch, later) {
        best is some(found)
          and found.cents <= cents_alone(trek, Stage { leg: stretch, party: other })
      }
    }

    if add_porters(trek, clients, stretch, later, animals, most_porters, best?.cents)
        is some(cheaper) {
      best = cheaper
    }
  }

  best?.plan
}

// Gives `next` its cheapest crew that lets `stretch`, the stretch just before it, be carried too. A
// tie goes to the one with fewer animals. Here `later` is the stages that follow `next`.
pub fn cheapest_pair(
  trek: Trek,
  clients: Positive,
  stretch: Stretch,
  next: Stretch,
  later: [Stage],
) -> Pair? {
  claim if result is some(pair) {
    second = pair.second.plan
    pair.first.stage.leg == stretch
      and is_loaded(pair.first, trek, clients, [second.stage] + later)
      and has_cheapest_crew(pair.first.stage, trek, clients, [second.stage] + later)
      and second.stage.leg == next
      and is_loaded(second, trek, clients, later)
  }

  claim if result is some(pair) {
    is_cheapest_of_pairs(stretch, pair.second.plan.stage, trek, clients, later)
  } else {
    has_no_roomy_pair(trek, clients, stretch, next, later)
  }

  var best: Pair? = none, most_porters: Int = trek.porters.available
  for animals in 0..most_animals(trek, next) + 1 {
    invariant if best is some(pair) {
      pair.second.cents == cents_alone(trek, pair.second.plan.stage)
    }

    invariant every other: Party {
      if is_in_roomy_pair(stretch, other, trek, clients, next, later) {
        if other.animals < animals {
          best is some(pair)
            and pair.second.cents <= cents_alone(trek, Stage { leg: next, party: other })
        } else {
          other.porters <= most_porters
        }
      }
    }

    second = add_porters(trek, clients, next, later, animals, most_porters, best?.second.cents)
      else continue
    first = plan_stretch(trek, clients, stretch, [second.plan.stage] + later) catch _ {
      // With more animals and as many porters, there would be at least as much food to carry.
      proof no_larger_crew_is_in_a_pair(stretch, second.plan.stage, trek, clients, later)
      most_porters = second.plan.stage.party.porters - 1
      continue
    }

    best = Pair { first, second }
  }

  best
}

fn most_animals(trek: Trek, stretch: Stretch) -> Count {
  if stretch.animal_days() > 0 { trek.animals.available } else { 0 }
}

// Hires porters for what's left behind, and then more for what those porters need, until
// everything is loaded. Gives up past `most_porters`, or if the crew costs as much as `to_beat`.
fn add_porters(
  trek: Trek,
  clients: Positive,
  stretch: Stretch,
  later: [Stage],
  animals: Count,
  most_porters: Int,
  to_beat: i128?,
) -> Candidate? {
  require animals <= trek.animals.available and (animals == 0 or stretch.animal_days() > 0)
  require most_porters <= trek.porters.available
  claim if result is some(found) {
    found.plan.stage.leg == stretch and is_loaded(found.plan, trek, clients, later)
  }

  claim if result is some(found) {
    found.cents == cents_alone(trek, found.plan.stage)
      and if to_beat is some(lowest) { found.cents < lowest }
  }

  claim every other: Party {
    if other.animals == animals
        and other.porters <= most_porters
        and is_roomy_crew(other, trek, clients, stretch, later) {
      (result?.cents else to_beat) is some(lowest)
        and lowest <= cents_alone(trek, Stage { leg: stretch, party: other })
    }
  }

  claim if result is some(found) {
    party = found.plan.stage.party
    party.animals == animals and party.porters <= most_porters and every other: Party {
      if other.animals == animals and is_roomy_crew(other, trek, clients, stretch, later) {
        party.porters <= other.porters
      }
    }
  }

  limit = trek.porters.limit_kg
  var porters: Size = 0
  while porters <= most_porters {
    invariant every other: Party {
      if other.animals == animals and is_roomy_crew(other, trek, clients, stretch, later) {
        porters <= other.porters
      }
    }

    stage = Stage { leg: stretch, party: Party(trek, clients, porters, animals) }
    cents = costs.total_cents(trek, [stage])
    prove every other: Party {
      if other.animals == animals and is_roomy_crew(other, trek, clients, stretch, later) {
        adds_porters(other, stage.party)
          and cents <= cents_alone(trek, Stage { leg: stretch, party: other })
      }
    } by {
      if adds_porters(other, stage.party) {
        more_porters_cost_more(other, stage.party, trek, stretch)
      }
    }

    if to_beat is some(lowest) and cents >= lowest { return none }

    // Packing is slow, so it waits until the limits add up to the load.
    excess = excess_weight(trek, stage, later)
    if excess > 0 {
      porters += excess.units.ceil_div(limit.units)
      continue
    }

    match try_loading(trek, stage, later) {
      :loaded(loaded) => return Candidate { plan: loaded, cents }
      :left_behind(left) => {
        if left.lots.any(lot => lot.count > 0 and lot.kg_each > limit) { return none }
        porters += left.weight().units.ceil_div(limit.units)
      }
    }
  }

  none
}
