// Splits an itinerary into legs, each of which runs from one resupply point to the next, and
// a leg into stretches, each of which has its own crew.
import ../trek { Day, Trek }

// A whole leg, or one stretch of it. Days are counted from 0. It's start..end, and animals may walk
// start..animals_until.
pub data Leg { start: Size, animals_until: Size, end: Size }
  where start <= animals_until <= end and start < end

pub fn Leg.days(self) -> Int { @end - @start }

pub fn Leg.animal_days(self) -> Int { @animals_until - @start }

// Returns the days that are left once the animals have turned back, if they do so partway.
internal fn Leg.after_animals(self) -> Leg? {
  if @start < @animals_until < @end { Leg { ..self, start: @animals_until } } else { none }
}

pub fn leg_from(days: [Day], start: Size) -> Leg {
  require start < days.size
  claim result.start == start and is_leg_of(result, days)

  var end = start + 1
  while end < days.size and not days[end].resupply { end += 1 }

  between(days, start, end)
}

// Returns the stretch of `leg` that comes just before the day `end`.
pub fn stretch_before(days: [Day], leg: Leg, end: Size) -> Leg {
  require leg.start < end <= leg.end <= days.size
  claim leg.start <= result.start and result.end == end and is_within(result, days)
  claim result.start == leg.start or days[result.start].crew_change
  claim has_no_mark_inside(result, days)

  var start = end - 1
  while start > leg.start and not days[start].crew_change { start -= 1 }

  between(days, start, end)
}

pub fn has_marks(days: [Day]) -> Bool { days.any(day => day.crew_change) }

// Says whether any of the leg's days but its first is a crew change.
pub fn passes_a_mark(leg: Leg, days: [Day]) -> Bool {
  require leg.end <= days.size
  claim result != has_no_mark_inside(leg, days)

  has_marks(days[leg.start + 1..leg.end])
}

pub fn without_marks(trek: Trek) -> Trek {
  claim is_unmarked(result, trek)

  Trek { ..trek, days: trek.days.map(day => Day { ..day, crew_change: false }) }
}

// Animals turn back at the first day that bans them. They'd be no use later in the stretch, because
// the porters who got through that day can manage the lighter days after it.
fn between(days: [Day], start: Size, end: Size) -> Leg {
  require start < end <= days.size
  claim result.start == start and result.end == end and is_within(result, days)

  var animals_until = start
  while animals_until < end and days[animals_until].animals_allowed { animals_until += 1 }

  Leg { start, animals_until, end }
}

// The leg ends as soon as there's food again.
pub spec fn is_leg_of(leg: Leg, days: [Day]) -> Bool {
  is_stretch_of(leg, days) and (leg.end == days.size or days[leg.end].resupply)
}

// It ends where the crew may change, and no later than its leg does.
pub spec fn is_stretch_of(leg: Leg, days: [Day]) -> Bool {
  is_within(leg, days)
    and (leg.end == days.size or days[leg.end].resupply or days[leg.end].crew_change)
    and every day in leg.start + 1..leg.end { not days[day].resupply }
}

// `before` is the whole stretch that ends where `leg` starts, with no resupply between them.
pub spec fn is_just_before(before: Leg, leg: Leg, days: [Day]) -> Bool {
  before.end == leg.start < days.size
    and not days[leg.start].resupply
    and is_stretch_of(before, days)
    and has_no_mark_inside(before, days)
    and (before.start == 0 or days[before.start].resupply or days[before.start].crew_change)
}

// The leg has just one mark after its first day, and these are its stretches.
pub spec fn is_cut_in_two(leg: Leg, first: Leg, second: Leg, days: [Day]) -> Bool {
  first.start == leg.start
    and is_just_before(first, second, days)
    and is_stretch_of(second, days)
    and has_no_mark_inside(second, days)
    and second.end == leg.end
}

// `plain` is the same as `trek`, but that no day is a crew change.
pub spec fn is_unmarked(plain: Trek, trek: Trek) -> Bool {
  plain == Trek { ..trek, days: plain.days }
    and plain.days.size == trek.days.size
    and every at, day in trek.days { plain.days[at] == Day { ..day, crew_change: false } }
}

pub spec fn has_no_mark_inside(leg: Leg, days: [Day]) -> Bool {
  leg.end <= days.size and every day in leg.start + 1..leg.end { not days[day].crew_change }
}

// Its days are in the itinerary, and its animals walk just until one bans them.
spec fn is_within(leg: Leg, days: [Day]) -> Bool {
  leg.end <= days.size
    and (leg.animals_until == leg.end or not days[leg.animals_until].animals_allowed)
    and every day in leg.start..leg.animals_until { days[day].animals_allowed }
}
