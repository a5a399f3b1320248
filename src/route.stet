// Splits an itinerary into legs, each of which runs from one resupply point to the next, and
// a leg into stretches, each of which has its own crew.
import ../trek { Day, Trek }

// The days start..end, counted from 0, of which animals may walk start..animals_until. Code says
// `Leg` where those are a whole leg, and `Stretch` where they're one crew's part of it. The two are
// one type, since a leg with no crew change is its own only stretch.
pub data Leg { start: Size, animals_until: Size, end: Size }
  where start <= animals_until <= end and start < end

pub type Stretch = Leg

pub fn Leg.days(self) -> Int { @end - @start }

pub fn Leg.animal_days(self) -> Int { @animals_until - @start }

// Returns the days that are left once the animals have turned back, if they do so partway.
internal fn Leg.after_animals(self) -> Stretch? {
  if @start < @animals_until < @end { Stretch { ..self, start: @animals_until } } else { none }
}

pub fn leg_from(days: [Day], start: Size) -> Leg {
  require start < days.size
  claim result.start == start and ends_its_leg(result, days)

  var end = start + 1
  while end < days.size and not days[end].resupply { end += 1 }

  between(days, start, end)
}

// Returns the stretch of `leg` that comes just before the day `end`.
pub fn stretch_before(days: [Day], leg: Leg, end: Size) -> Stretch {
  require leg.start < end <= leg.end <= days.size
  claim leg.start <= result.start and result.end == end and is_within(result, days)
  claim result.start == leg.start or days[result.start].crew_change
  claim has_no_mark_inside(result, days)

  var start = end - 1
  while start > leg.start and not days[start].crew_change { start -= 1 }

  between(days, start, end)
}

pub fn has_marks(days: [Day]) -> Bool { days.any(day => day.crew_change) }

// Says whether any of the stretch's days but its first is a crew change.
pub fn passes_a_mark(stretch: Stretch, days: [Day]) -> Bool {
  require stretch.end <= days.size
  claim result != has_no_mark_inside(stretch, days)

  has_marks(days[stretch.start + 1..stretch.end])
}

// Animals turn back at the first day that bans them. They'd be no use later in the stretch, because
// the porters who got through that day can manage the lighter days after it.
fn between(days: [Day], start: Size, end: Size) -> Stretch {
  require start < end <= days.size
  claim result.start == start and result.end == end and is_within(result, days)

  var animals_until = start
  while animals_until < end and days[animals_until].animals_allowed { animals_until += 1 }

  Stretch { start, animals_until, end }
}

// It runs from the first day or a resupply, up to the next resupply or the trek's end.
pub spec fn is_whole_leg(leg: Leg, days: [Day]) -> Bool {
  ends_its_leg(leg, days) and (leg.start == 0 or days[leg.start].resupply)
}

// It runs up to the next resupply or the trek's end, wherever it starts.
pub spec fn ends_its_leg(stretch: Stretch, days: [Day]) -> Bool {
  is_stretch_of(stretch, days) and (stretch.end == days.size or days[stretch.end].resupply)
}

// It ends where the crew may change, and no later than its leg does.
pub spec fn is_stretch_of(stretch: Stretch, days: [Day]) -> Bool {
  is_within(stretch, days)
    and (stretch.end == days.size or days[stretch.end].resupply or days[stretch.end].crew_change)
    and every day in stretch.start + 1..stretch.end { not days[day].resupply }
}

// `before` is the whole stretch that ends where `stretch` starts, with no resupply between them.
pub spec fn is_just_before(before: Stretch, stretch: Stretch, days: [Day]) -> Bool {
  before.end == stretch.start < days.size
    and not days[stretch.start].resupply
    and is_stretch_of(before, days)
    and has_no_mark_inside(before, days)
    and (before.start == 0 or days[before.start].resupply or days[before.start].crew_change)
}

// The leg has just one mark after its first day, and these are its stretches.
pub spec fn is_cut_in_two(leg: Leg, first: Stretch, second: Stretch, days: [Day]) -> Bool {
  first.start == leg.start
    and is_just_before(first, second, days)
    and is_stretch_of(second, days)
    and has_no_mark_inside(second, days)
    and second.end == leg.end
}

// `plain` is the same as `trek`, but that no day is a crew change.
pub spec fn is_unmarked(plain: Trek, trek: Trek) -> Bool {
  plain == Trek { ..trek, days: plain.days }
    and plain.days.size == trek.days.size
    and every at, day in trek.days { plain.days[at] == Day { ..day, crew_change: false } }
}

pub spec fn has_no_mark_inside(stretch: Stretch, days: [Day]) -> Bool {
  stretch.end <= days.size
    and every day in stretch.start + 1..stretch.end { not days[day].crew_change }
}

// Its days are in the itinerary, and its animals walk just until one bans them.
spec fn is_within(stretch: Stretch, days: [Day]) -> Bool {
  stretch.end <= days.size
    and (stretch.animals_until == stretch.end or not days[stretch.animals_until].animals_allowed)
    and every day in stretch.start..stretch.animals_until { days[day].animals_allowed }
}
