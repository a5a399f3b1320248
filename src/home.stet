// Counts the days that porters, handlers and animals spend walking home once they leave the group.
import ./party { Role, Stage, filling, finishing, taking_part, turns_back }
import ./route { is_unmarked }
import ../trek { Trek }

// Each is the total for all of them. Guides and cooks travel back with the clients.
pub data DaysHome { porters: Size, handlers: Size, animals: Size }

// Everyone walks home from where their last day ends. Whoever is left goes after the last stage.
pub fn days_home(trek: Trek, stages: [Stage]) -> DaysHome {
  claim is_days_home(result, trek, stages, stages.size)

  var days = DaysHome { porters: 0, handlers: 0, animals: 0 }
  for at, Stage { leg: stretch, party } in stages {
    next = stages.get(at + 1)?.party
    days.porters += leaving(party.porters, next?.porters) * trek.days[stretch.end - 1].days_home
    if stretch.animal_days() > 0 {
      // A ban sends them all home, even if the next stage hires others.
      next_with_animals = if stretch.animals_until == stretch.end { next } else { none }
      walk = trek.days[stretch.animals_until - 1].days_home
      days.handlers += leaving(party.handlers, next_with_animals?.handlers) * walk
      days.animals += leaving(party.animals, next_with_animals?.animals) * walk
    }
  }

  days
}

fn leaving(heads: Size, places_next: Size?) -> Size { max(heads - (places_next else 0), 0) }

spec fn is_days_home(days: DaysHome, trek: Trek, stages: [Stage], count: Int) -> Bool {
  days.porters == days_owed(trek, stages, :porter, count)
    and days.handlers == days_owed(trek, stages, :handler, count)
    and days.animals == days_owed(trek, stages, :animal, count)
}

// The days' walk home of those in one role who leave in the first `count` stages, or just after.
pub spec fn days_owed(trek: Trek, stages: [Stage], role: Role, count: Int) -> Int {
  decreases count
  claim result >= 0

  if count <= 0 or count > stages.size { return 0 }
  stage = stages[count - 1]
  kept = if count == stages.size or turns_back(stage, role) {
    0
  } else {
    filling(stages[count].party, role)
  }

  days_owed(trek, stages, role, count - 1)
    + max(filling(stage.party, role) - kept, 0) * walk_from(trek, stage, role)
}

// The days' walk home from the last day that this role walks in the stage, if it walks any.
pub spec fn walk_from(trek: Trek, stage: Stage, role: Role) -> Int {
  claim result >= 0

  until = if turns_back(stage, role) { stage.leg.animals_until } else { stage.leg.end }
  if stage.leg.start < until <= trek.days.size { trek.days[until - 1].days_home } else { 0 }
}

// This guards `days_owed`, on which the claims about walks home rest. Nobody is missed or paid
// twice: where every walk home is as long, there's one for each of those who take part, however
// they come and go.
pub proof fn everyone_walks_home_once(trek: Trek, stages: [Stage], role: Role, walk: Int) {
  require is_always_as_far(trek, stages, role, walk)
  claim days_owed(trek, stages, role, stages.size) == walk * taking_part(stages, role)

  those_who_left_walked_home(trek, stages, role, walk, stages.size)
}

// Each stage is in the itinerary, and those who are hired for it walk at least a day.
spec fn is_always_as_far(trek: Trek, stages: [Stage], role: Role, walk: Int) -> Bool {
  (every day in trek.days { day.days_home == walk }) and every stage in stages {
    stage.leg.end <= trek.days.size
      and (stage.leg.animal_days() > 0
        or not turns_back(stage, role)
        or filling(stage.party, role) == 0)
  }
}

proof fn those_who_left_walked_home(
  trek: Trek,
  stages: [Stage],
  role: Role,
  walk: Int,
  count: Int,
) {
  require is_always_as_far(trek, stages, role, walk) and 0 <= count <= stages.size
  decreases count
  claim days_owed(trek, stages, role, count) == walk * have_left(stages, role, count)

  if count > 0 {
    stage = stages[count - 1]
    those_who_left_walked_home(trek, stages, role, walk, count - 1)
    prove filling(stage.party, role) == 0 or walk_from(trek, stage, role) == walk
  }
}

spec fn have_left(stages: [Stage], role: Role, count: Int) -> Int {
  require 0 <= count <= stages.size

  taking_part(stages[..count], role) - going_on(stages, role, count)
}

spec fn going_on(stages: [Stage], role: Role, count: Int) -> Int {
  if count <= 0 or count >= stages.size { return 0 }
  min(finishing(stages[count - 1], role), filling(stages[count].party, role))
}

pub proof fn marks_change_no_walk(
  plain: Trek,
  trek: Trek,
  stages: [Stage],
  role: Role,
  count: Int,
) {
  require is_unmarked(plain, trek)
  decreases count
  claim days_owed(plain, stages, role, count) == days_owed(trek, stages, role, count)

  if 0 < count <= stages.size { marks_change_no_walk(plain, trek, stages, role, count - 1) }
}
