// Splits an itinerary into legs, each of which runs from one resupply point to the next.
import ../trek { Day }

// Days are counted from 0. The leg is start..end, and animals may walk start..animals_until.
pub data Leg { start: Size, animals_until: Size, end: Size }
  where start <= animals_until <= end and start < end

pub fn Leg.days(self) -> Int { @end - @start }

pub fn Leg.animal_days(self) -> Int { @animals_until - @start }

// Returns the days that are left once the animals have turned back, if they do so partway.
internal fn Leg.after_animals(self) -> Leg? {
  if @start < @animals_until < @end { Leg { ..self, start: @animals_until } } else { none }
}

// Animals turn back at the first day that bans them. They'd be no use later in the leg, because
// the porters who got through that day can manage the lighter days after it.
pub fn leg_from(days: [Day], start: Size) -> Leg {
  require start < days.size
  claim result.start == start and is_leg_of(result, days)

  var end = start + 1
  while end < days.size and not days[end].resupply { end += 1 }

  var animals_until = start
  while animals_until < end and days[animals_until].animals_allowed { animals_until += 1 }

  Leg { start, animals_until, end }
}

// The leg ends as soon as there's food again, and its animals walk just until a day bans them.
pub spec fn is_leg_of(leg: Leg, days: [Day]) -> Bool {
  leg.end <= days.size
    and (leg.end == days.size or days[leg.end].resupply)
    and (every day in leg.start + 1..leg.end { not days[day].resupply })
    and (leg.animals_until == leg.end or not days[leg.animals_until].animals_allowed)
    and every day in leg.start..leg.animals_until { days[day].animals_allowed }
}
