// Says what makes a plan safe: it covers the trek, carries everything, overloads nobody and keeps
// to the bans. Only claims use this. Throughout, `later` is the stages that follow the stretch
// before the next resupply.
import ./cargo { grams_needed }
import ./loading { StretchPlan }
import ./packing { Load, food_grams, has_a_load_each, is_within_limit, pieces }
import ./party { Party, Stage, fewest_for, is_staffed, users }
import ./route { Stretch, ends_its_leg, has_no_mark_inside, is_stretch_of }
import ../trek { Trek }

pub spec fn is_safe_plan(plans: [StretchPlan], trek: Trek, clients: Int) -> Bool {
  covers(plans, 0, trek.days.size) and every at, each in plans {
    is_safe(each, trek, clients, rest_of_leg(plans[at + 1..], trek))
  }
}

// The stages of `following` that come before the first resupply.
pub spec fn rest_of_leg(following: [StretchPlan], trek: Trek) -> [Stage] {
  next = following.first() else return []
  if trek.days.get(next.stage.leg.start)?.resupply == true { return [] }
  [next.stage] + rest_of_leg(following[1..], trek)
}

// The stretches follow one another from `start` up to `end`, with no gap or overlap.
pub spec fn covers(plans: [StretchPlan], start: Int, end: Int) -> Bool {
  if plans.is_empty() { return end == start }
  plans[0].stage.leg.start == start
    and plans[plans.size - 1].stage.leg.end == end
    and every at in 1..plans.size { plans[at].stage.leg.start == plans[at - 1].stage.leg.end }
}

pub spec fn is_safe(planned: StretchPlan, trek: Trek, clients: Int, later: [Stage]) -> Bool {
  is_stretch_of(planned.stage.leg, trek.days)
    and is_loaded(planned, trek, clients, later)
    and keeps_to_bans(planned, trek)
}

// This goes straight from the loads to the itinerary, whatever the stretch says about its animals.
pub spec fn keeps_to_bans(planned: StretchPlan, trek: Trek) -> Bool {
  every at, loads in planned.days {
    trek.days.get(planned.stage.leg.start + at)?.animals_allowed == true
      or loads.count(load => load.carrier == :animal) == 0
  }
}

// The crew can be hired, and has its loads for every day.
pub spec fn is_loaded(planned: StretchPlan, trek: Trek, clients: Int, later: [Stage]) -> Bool {
  can_be_hired(planned.stage.party, trek, clients, planned.stage.leg)
    and carries_every_day(planned, trek, later)
}

pub spec fn can_be_hired(party: Party, trek: Trek, clients: Int, stretch: Stretch) -> Bool {
  party.clients == clients
    and is_staffed(party, trek)
    and party.porters <= trek.porters.available
    and party.animals <= trek.animals.available
    and (party.animals == 0 or stretch.animals_until > stretch.start)
}

pub spec fn carries_every_day(planned: StretchPlan, trek: Trek, later: [Stage]) -> Bool {
  stretch = planned.stage.leg
  planned.days.size == stretch.end - stretch.start and every at, loads in planned.days {
    carries_everything(loads, trek, planned.stage, later, stretch.start + at)
  }
}

// Nobody is overloaded, and the loads have just the food and equipment for those who are there.
// What weighs nothing needs no carrier, though it's in the loads if there are any.
pub spec fn carries_everything(
  loads: [Load],
  trek: Trek,
  stage: Stage,
  later: [Stage],
  day: Int,
) -> Bool {
  present = stage.party.on_day(stage.leg, day)
  has_a_load_each(loads, present)
    and (every load in loads { is_within_limit(load, trek) })
    and (every load in loads { load.cargo.lots.size == trek.equipment.size })
    and food_grams(loads) == grams_needed(trek, stage.party, stage.leg, later, day)
    and every at, item in trek.equipment {
      (pieces(loads, at) == fewest_for(users(present, item.per), item.shared_by)
          or (item.kg == 0 and loads.is_empty()))
        and every load in loads { load.cargo.lots.get(at)?.kg_each == item.kg }
    }
}

pub spec fn uses_every_mark(plans: [StretchPlan], trek: Trek) -> Bool {
  every each in plans { has_no_mark_inside(each.stage.leg, trek.days) }
}

pub spec fn uses_no_mark(plans: [StretchPlan], trek: Trek) -> Bool {
  every each in plans { ends_its_leg(each.stage.leg, trek.days) }
}
