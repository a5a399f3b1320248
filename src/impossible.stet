// Explains why no crew was found for a stretch, so that the outfitter knows what to change.
import ./route { Leg }
import ../trek { Per, Trek }

// `day` is counted from 0.
pub data ImpossibleLoad { day: Size, reason: Reason }

pub type Reason =
  | too_heavy(Text)  // one piece of this equipment is more than any carrier can take
  | own_supplies     // each carrier's own food and shelter fills their whole load
  | too_few          // the packing left something behind, with any crew that's available

// `stuck_on` is the day that the planner couldn't get past, which is blamed if there's no plainer
// cause.
pub fn explain(trek: Trek, leg: Leg, stuck_on: Size) -> ImpossibleLoad {
  for day in leg.start..leg.end {
    if obstacle(trek, leg, day) is some(reason) { return ImpossibleLoad { day, reason } }
  }

  ImpossibleLoad { day: stuck_on, reason: :too_few }
}

// Returns a reason that hiring more wouldn't remove, if there's one on this day.
fn obstacle(trek: Trek, leg: Leg, day: Size) -> Reason? {
  has_animals = day < leg.animals_until and trek.animals.available > 0
  limit = max(trek.porters.limit_kg, if has_animals { trek.animals.limit_kg } else { 0 })
  if trek.equipment.first_where(item => item.kg > limit and is_always_taken(item.per))
      is some(item) {
    return :too_heavy(item.name)
  }

  // An extra carrier could leave at the stretch's end, so their food is only counted that far.
  porters_help = grams_per_porter(trek, leg.end - day) < trek.porters.limit_kg.units
  animals_help =
    has_animals and grams_per_animal(trek, leg.animals_until - day) < trek.animals.limit_kg.units
  if porters_help or animals_help { none } else { :own_supplies }
}

table is_always_taken(per: Per) -> Bool {
  :group or :client or :crew or :person => true
  :porter or :animal                    => false
}

// These round shares down, so that a carrier who could help is never said to be useless.
fn grams_per_porter(trek: Trek, days: Int) -> Int {
  grams_per_crew(trek, days) + share_in_grams(trek, :porter)
}

fn grams_per_animal(trek: Trek, days: Int) -> Int {
  trek.animals.fodder.kg_per_day.units * days
    + share_in_grams(trek, :animal)
    + grams_per_crew(trek, days) / trek.animals.handlers.animals_each
}

fn grams_per_crew(trek: Trek, days: Int) -> Int {
  trek.crew_food.kg_per_day.units * days
    + share_in_grams(trek, :crew)
    + share_in_grams(trek, :person)
}

fn share_in_grams(trek: Trek, per: Per) -> Int {
  trek.equipment.sum(item => if item.per == per { item.kg.units / item.shared_by } else { 0 })
}
