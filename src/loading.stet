// Loads one crew for each day of a stretch, or says what they can't take. Throughout, `later` is
// the stages that follow the stretch before the next resupply.
import ./cargo { Cargo, cargo_on, nothing_weighs_anything }
import ./packing { Load, capacity, grams, pack }
import ./party { Party, Stage, adds_porters }
import ./room {
  extra_porters_would_take_what_is_left, has_room, more_porters_could_lift_it, would_take,
}
import ./safety { carries_every_day, carries_everything }
import ../trek { Kg, Trek }

// The plan for one stretch, which isn't always a whole leg. `days` has the loads for each of its
// days, as they are in the morning.
pub data LegPlan { stage: Stage, days: List<List<Load>> }

// Callers know the record as `LegPlan`, which is also how it prints. Code here uses this name.
pub type StretchPlan = LegPlan

pub type Attempt = loaded(StretchPlan) | left_behind(Cargo)

pub fn stages_of(plans: [StretchPlan]) -> List<Stage> {
  claim result.size == plans.size and every at, each in plans { result[at] == each.stage }

  plans.map(each => each.stage)
}

// Packs each day of the stretch, and stops at the first on which any weight is left behind.
pub fn try_loading(trek: Trek, stage: Stage, later: [Stage]) -> Attempt {
  claim if result is :loaded(loaded) {
    loaded.stage == stage and carries_every_day(loaded, trek, later)
  }

  claim if result is :left_behind(left) {
    every roomy: Party {
      if adds_porters(roomy, stage.party) and has_room(roomy, trek, stage.leg, later) {
        would_take(roomy, stage.party, left, trek)
      }
    }
  }

  Stage { leg: stretch, party } = stage
  var days = List<List<Load>>()
  for day in stretch.start..stretch.end {
    invariant days.size == day - stretch.start
    invariant every at, loads in days {
      carries_everything(loads, trek, stage, later, stretch.start + at)
    }

    packed = pack(trek, cargo_on(trek, party, stretch, later, day), party.on_day(stretch, day))
    if packed.left_behind.weight() > 0 {
      prove every roomy: Party {
        if adds_porters(roomy, party) and has_room(roomy, trek, stretch, later) {
          would_take(roomy, party, packed.left_behind, trek)
        }
      } by {
        if adds_porters(roomy, party) and has_room(roomy, trek, stretch, later) {
          extra_porters_would_take_what_is_left(
            roomy,
            party,
            trek,
            stretch,
            later,
            day,
            cargo_on(trek, party, stretch, later, day),
            packed.left_behind,
          )
        }
      }

      return :left_behind(packed.left_behind)
    }

    proof nothing_weighs_anything(packed.left_behind)
    days.push(packed.loads)
  }

  :loaded(StretchPlan { stage, days })
}

// Loads get lighter as food is eaten, so the worst day is the first, or the first without animals.
pub fn excess_weight(trek: Trek, stage: Stage, later: [Stage]) -> Kg {
  at_start = excess_on(trek, stage, later, stage.leg.start)
  rest = stage.leg.after_animals() else return at_start
  max(at_start, excess_on(trek, stage, later, rest.start))
}

// Returns how far the day's cargo is above its carriers' limits, which is negative if it's below.
fn excess_on(trek: Trek, stage: Stage, later: [Stage], day: Size) -> Kg {
  require stage.leg.start <= day < stage.leg.end
  claim every roomy: Party {
    if adds_porters(roomy, stage.party) and has_room(roomy, trek, stage.leg, later) {
      result.units <= (roomy.porters - stage.party.porters) * trek.porters.limit_kg.units
    }
  }

  Stage { leg: stretch, party } = stage
  present = party.on_day(stretch, day)
  cargo = cargo_on(trek, party, stretch, later, day)
  prove every roomy: Party {
    if adds_porters(roomy, party) and has_room(roomy, trek, stretch, later) {
      grams(cargo) <= capacity(trek, roomy.porters, present.animals)
    }
  } by {
    if adds_porters(roomy, party) and has_room(roomy, trek, stretch, later) {
      more_porters_could_lift_it(roomy, party, trek, stretch, later, day, cargo)
    }
  }

  cargo.weight() - trek.porters.limit_kg * present.porters - trek.animals.limit_kg * present.animals
}
