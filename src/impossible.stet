// Explains why no crew was found for a stretch, or why no animal can be used, so that the outfitter
// knows what to change.
import ./route { Stretch }
import ../trek { Per, Trek }

// `day` is counted from 0.
pub data ImpossibleLoad { day: Size, reason: Reason }

pub type Reason =
  | too_heavy(Text)  // one piece of this equipment is more than any carrier can take
  | own_supplies     // each carrier's own food and shelter fills their whole load
  | too_few          // the packing left something behind, with any crew that's available

// The pieces that can be blamed for being too heavy.
type Suspects = always_taken | carriers_gear | animals_gear

// A carrier's gear is only taken if there could be such a carrier.
table is_suspect(suspects: Suspects, per: Per, has_porters: Bool, has_animals: Bool) -> Bool {
  :always_taken                   | :group or :client or :crew or :person | _    | _    => true
  :carriers_gear                  | :porter                               | true | _    => true
  :carriers_gear or :animals_gear | :animal                               | _    | true => true
  _                               | _                                     | _    | _    => false
}

// Returns the day and the reason to give for a stretch that got no crew. `stuck_on` is the day that
// the planner couldn't get past. The reasons are tried in order, and the first that applies wins.
pub fn explain_refusal(trek: Trek, stretch: Stretch, stuck_on: Size) -> ImpossibleLoad {
  // First comes the earliest day that no number of carriers could get through.
  for day in stretch.start..stretch.end {
    if first_too_heavy(trek, :always_taken, can_have_animals(trek, stretch, day)) is some(name) {
      return ImpossibleLoad { day, reason: :too_heavy(name) }
    }

    if own_supplies_fill_every_load(trek, stretch, day) {
      return ImpossibleLoad { day, reason: :own_supplies }
    }
  }

  // A piece per porter or per animal only rules out that kind of carrier, so it doesn't pick the
  // day.
  if first_too_heavy(trek, :carriers_gear, can_have_animals(trek, stretch, stuck_on))
      is some(name) {
    return ImpossibleLoad { day: stuck_on, reason: :too_heavy(name) }
  }

  ImpossibleLoad { day: stuck_on, reason: :too_few }
}

// Returns the name of the first piece per animal that nobody can carry, if the trek could otherwise
// have animals.
pub fn piece_ruling_out_animals(trek: Trek) -> Text? {
  has_animals = trek.animals.available > 0 and trek.days.any(day => day.animals_allowed)
  first_too_heavy(trek, :animals_gear, has_animals)
}

// Returns the name of the first suspect that nobody can lift. The porters' limit counts even if
// none are available.
fn first_too_heavy(trek: Trek, suspects: Suspects, has_animals: Bool) -> Text? {
  limit = max(trek.porters.limit_kg, if has_animals { trek.animals.limit_kg } else { 0 })
  has_porters = trek.porters.available > 0
  piece = try trek.equipment.first_where(item => {
    item.kg > limit and is_suspect(suspects, item.per, has_porters, has_animals)
  })

  piece.name
}

// An extra carrier could leave at the stretch's end, so their food is only counted that far.
fn own_supplies_fill_every_load(trek: Trek, stretch: Stretch, day: Size) -> Bool {
  porters_help = grams_per_porter(trek, stretch.end - day) < trek.porters.limit_kg.units
  animals_help = can_have_animals(trek, stretch, day)
    and grams_per_animal(trek, stretch.animals_until - day) < trek.animals.limit_kg.units
  not porters_help and not animals_help
}

fn can_have_animals(trek: Trek, stretch: Stretch, day: Size) -> Bool {
  day < stretch.animals_until and trek.animals.available > 0
}

// These round shares down, so that a carrier who could help is never said to be useless.
fn grams_per_porter(trek: Trek, days: Int) -> Int {
  grams_per_crew(trek, days) + share_in_grams(trek, :porter)
}

fn grams_per_animal(trek: Trek, days: Int) -> Int {
  trek.animals.fodder.kg_per_day.units * days
    + share_in_grams(trek, :animal)
    + grams_per_crew(trek, days) / trek.animals.handlers.animals_each
}

fn grams_per_crew(trek: Trek, days: Int) -> Int {
  trek.crew_food.kg_per_day.units * days
    + share_in_grams(trek, :crew)
    + share_in_grams(trek, :person)
}

fn share_in_grams(trek: Trek, per: Per) -> Int {
  trek.equipment.sum(item => if item.per == per { item.kg.units / item.shared_by } else { 0 })
}
