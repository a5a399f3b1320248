// Explains why no crew was found for a stretch, or why no animal can be used, so that the outfitter
// knows what to change.
import ./route { Stretch }
import ../trek { Equipment, Per, Trek }

// `day` is counted from 0.
pub data ImpossibleLoad { day: Size, reason: Reason }

pub type Reason =
  | too_heavy(Text)  // one piece of this equipment is more than any carrier can take
  | own_supplies     // each carrier's own food and shelter fills their whole load
  | too_few          // the packing left something behind, with any crew that's available

// `stuck_on` is the day that the planner couldn't get past, which is blamed if there's no plainer
// cause.
pub fn explain(trek: Trek, stretch: Stretch, stuck_on: Size) -> ImpossibleLoad {
  for day in stretch.start..stretch.end {
    if obstacle(trek, stretch, day) is some(reason) { return ImpossibleLoad { day, reason } }
  }

  // A piece per porter or per animal only rules out that kind of carrier, so it doesn't pick the
  // day.
  has_animals = can_have_animals(trek, stretch, stuck_on)
  piece = trek.equipment.first_where(item => {
    is_too_heavy(item, trek, has_animals)
      and ((item.per == :porter and trek.porters.available > 0)
        or (item.per == :animal and has_animals))
  })

  ImpossibleLoad {
    day: stuck_on,
    reason: if piece is some(item) { :too_heavy(item.name) } else { :too_few },
  }
}

// Returns the name of the first piece per animal that nobody can carry, if the trek could otherwise
// have animals.
pub fn piece_ruling_out_animals(trek: Trek) -> Text? {
  if trek.animals.available == 0 or not trek.days.any(day => day.animals_allowed) { return none }

  piece = try trek.equipment.first_where(item => {
    item.per == :animal and is_too_heavy(item, trek, has_animals: true)
  })

  piece.name
}

// Returns a reason that hiring more wouldn't remove, if there's one on this day.
fn obstacle(trek: Trek, stretch: Stretch, day: Size) -> Reason? {
  has_animals = can_have_animals(trek, stretch, day)
  piece = trek.equipment.first_where(item => {
    is_too_heavy(item, trek, has_animals) and is_always_taken(item.per)
  })

  if piece is some(item) { return :too_heavy(item.name) }

  // An extra carrier could leave at the stretch's end, so their food is only counted that far.
  porters_help = grams_per_porter(trek, stretch.end - day) < trek.porters.limit_kg.units
  animals_help = has_animals
    and grams_per_animal(trek, stretch.animals_until - day) < trek.animals.limit_kg.units
  if porters_help or animals_help { none } else { :own_supplies }
}

fn can_have_animals(trek: Trek, stretch: Stretch, day: Size) -> Bool {
  day < stretch.animals_until and trek.animals.available > 0
}

fn is_too_heavy(item: Equipment, trek: Trek, has_animals: Bool) -> Bool {
  item.kg > max(trek.porters.limit_kg, if has_animals { trek.animals.limit_kg } else { 0 })
}

table is_always_taken(per: Per) -> Bool {
  :group or :client or :crew or :person => true
  :porter or :animal                    => false
}

// These round shares down, so that a carrier who could help is never said to be useless.
fn grams_per_porter(trek: Trek, days: Int) -> Int {
  grams_per_crew(trek, days) + share_in_grams(trek, :porter)
}

fn grams_per_animal(trek: Trek, days: Int) -> Int {
  trek.animals.fodder.kg_per_day.units * days
    + share_in_grams(trek, :animal)
    + grams_per_crew(trek, days) / trek.animals.handlers.animals_each
}

fn grams_per_crew(trek: Trek, days: Int) -> Int {
  trek.crew_food.kg_per_day.units * days
    + share_in_grams(trek, :crew)
    + share_in_grams(trek, :person)
}

fn share_in_grams(trek: Trek, per: Per) -> Int {
  trek.equipment.sum(item => if item.per == per { item.kg.units / item.shared_by } else { 0 })
}
