// Works out what has to be carried on each day, including what the crew and the animals use.
import ./party { Party, Stage, fewest_for, includes, users }
import ./route { Stretch }
import ../trek { Kg, Trek, Weight }

// Some pieces of one item of equipment.
pub data Lot { kg_each: Weight, count: Size }

// There's a lot for each item in the trek's equipment, in the same order. The food includes
// fodder, and can be split anywhere.
pub data Cargo { lots: List<Lot>, food: Kg } where food >= 0

pub fn Cargo.weight(self) -> Kg { @lots.sum(lot => lot.kg_each * lot.count) + @food }

// Returns the cargo on the morning of `day`, which is when it's heaviest. `party` is those who
// started `stretch`, and `later` is the stages that follow it before the next resupply.
pub fn cargo_on(trek: Trek, party: Party, stretch: Stretch, later: [Stage], day: Size) -> Cargo {
  require stretch.start <= day < stretch.end
  claim provides_for(result, trek, party, stretch, later, day)

  present = party.on_day(stretch, day)
  lots = trek.equipment.map(item => {
    Lot { kg_each: item.kg, count: present.needs(item.per, item.shared_by) }
  })

  finishers = party.on_day(stretch, stretch.end - 1)
  Cargo { lots, food: food_from(trek, party, stretch, day) + food_onward(trek, finishers, later) }
}

// Returns what `party` will eat in the later stages, until each of them leaves. Those who join
// bring their own.
fn food_onward(trek: Trek, party: Party, later: [Stage]) -> Kg {
  claim result >= 0
  claim result.units == grams_onward(trek, party, later)

  var food: Kg = 0, staying = party
  for next in later {
    starters = staying.staying_for(next.party)
    food += food_from(trek, starters, next.leg, next.leg.start)
    staying = starters.on_day(next.leg, next.leg.end - 1)
  }

  food
}

// Returns the food for `day` and the rest of `stretch`.
fn food_from(trek: Trek, party: Party, stretch: Stretch, day: Size) -> Kg {
  require day < stretch.end
  claim result >= 0
  claim result.units == grams_eaten(trek, party, stretch, day)

  proof eaten_in_closed_form(trek, party, stretch, day)
  staying = trek.client_food.kg_per_day * party.clients
    + trek.crew_food.kg_per_day * (party.guides + party.cooks + party.porters)
  leaving =
    trek.crew_food.kg_per_day * party.handlers + trek.animals.fodder.kg_per_day * party.animals
  staying * (stretch.end - day) + leaving * max(stretch.animals_until - day, 0)
}

// The cargo has food for everyone until they leave or the next resupply, and just enough of each
// item.
pub spec fn provides_for(
  cargo: Cargo,
  trek: Trek,
  party: Party,
  stretch: Stretch,
  later: [Stage],
  day: Int,
) -> Bool {
  cargo.food.units == grams_needed(trek, party, stretch, later, day)
    and cargo.lots.size == trek.equipment.size
    and every at, item in trek.equipment {
      cargo.lots[at].kg_each == item.kg
        and cargo.lots[at].count
          == fewest_for(users(party.on_day(stretch, day), item.per), item.shared_by)
    }
}

// All that those who are there on `day` will eat, before they leave or food is next collected.
pub spec fn grams_needed(
  trek: Trek,
  party: Party,
  stretch: Stretch,
  later: [Stage],
  day: Int,
) -> Int {
  grams_eaten(trek, party, stretch, day)
    + grams_onward(trek, party.on_day(stretch, stretch.end - 1), later)
}

// A place that has been given up stays empty here, since whoever fills it again brings their food.
spec fn grams_onward(trek: Trek, party: Party, later: [Stage]) -> Int {
  decreases later.size
  claim result >= 0

  next = later.first() else return 0
  starters = party.staying_for(next.party)
  grams_eaten(trek, starters, next.leg, next.leg.start)
    + grams_onward(trek, starters.on_day(next.leg, next.leg.end - 1), later[1..])
}

// Adds up what's eaten one day at a time, from `day` to the end of the stretch.
spec fn grams_eaten(trek: Trek, party: Party, stretch: Stretch, day: Int) -> Int {
  decreases stretch.end - day
  claim result >= 0

  if day >= stretch.end { return 0 }
  daily_grams(trek, party.on_day(stretch, day)) + grams_eaten(trek, party, stretch, day + 1)
}

spec fn daily_grams(trek: Trek, party: Party) -> Int {
  users(party, :client) * trek.client_food.kg_per_day.units
    + users(party, :crew) * trek.crew_food.kg_per_day.units
    + users(party, :animal) * trek.animals.fodder.kg_per_day.units
}

proof fn eaten_in_closed_form(trek: Trek, party: Party, stretch: Stretch, day: Int) {
  require 0 <= day <= stretch.end
  decreases stretch.end - day

  spec animal_days = max(stretch.animals_until - day, 0)
  claim grams_eaten(trek, party, stretch, day)
    == daily_grams(trek, party) * animal_days
      + daily_grams(trek, party.on_day(stretch, stretch.end)) * (stretch.end - day - animal_days)

  if day < stretch.end { eaten_in_closed_form(trek, party, stretch, day + 1) }
}

// This guards `grams_needed`, on which the claims about food rest. Whoever else joins or leaves,
// any of those who are there on `day` and go on through the next `count` stages have all their
// meals for those days in that morning's cargo.
pub proof fn nobody_goes_hungry(
  stayers: Party,
  count: Int,
  trek: Trek,
  stage: Stage,
  later: [Stage],
  day: Int,
) {
  require stage.leg.start <= day < stage.leg.end and 0 <= count <= later.size
  require walks_all_of(stayers, stage)
    and every next in later[..count] { walks_all_of(stayers, next) }
  claim grams_needed(trek, stage.party, stage.leg, later, day)
    >= daily_grams(trek, stayers)
      * (stage.leg.end - day + later[..count].sum(next => next.leg.days()))

  stayers_are_fed(stayers, stage.party, trek, stage.leg, day)
  stayers_are_fed_onward(
    stayers,
    count,
    stage.party.on_day(stage.leg, stage.leg.end - 1),
    trek,
    later,
  )
}

spec fn walks_all_of(stayers: Party, stage: Stage) -> Bool {
  includes(stage.party.on_day(stage.leg, stage.leg.end - 1), stayers)
}

proof fn stayers_are_fed(stayers: Party, party: Party, trek: Trek, stretch: Stretch, day: Int) {
  require walks_all_of(stayers, Stage { leg: stretch, party }) and day <= stretch.end
  decreases stretch.end - day
  claim grams_eaten(trek, party, stretch, day) >= daily_grams(trek, stayers) * (stretch.end - day)

  if day < stretch.end {
    stayers_are_fed(stayers, party, trek, stretch, day + 1)
    more_mouths_eat_more(party.on_day(stretch, day), stayers, trek)
  }
}

proof fn more_mouths_eat_more(more: Party, party: Party, trek: Trek) {
  require includes(more, party)
  claim daily_grams(trek, more) >= daily_grams(trek, party)
}

proof fn stayers_are_fed_onward(
  stayers: Party,
  count: Int,
  party: Party,
  trek: Trek,
  later: [Stage],
) {
  require includes(party, stayers) and 0 <= count <= later.size
  require every next in later[..count] { walks_all_of(stayers, next) }
  decreases count
  claim grams_onward(trek, party, later)
    >= daily_grams(trek, stayers) * later[..count].sum(next => next.leg.days())

  if count > 0 {
    stretch = later[0].leg
    starters = party.staying_for(later[0].party)
    stayers_are_fed(stayers, starters, trek, stretch, stretch.start)
    stayers_are_fed_onward(
      stayers,
      count - 1,
      starters.on_day(stretch, stretch.end - 1),
      trek,
      later[1..],
    )
  }
}

pub proof fn more_mouths_need_more_food(
  more: Party,
  party: Party,
  trek: Trek,
  stretch: Stretch,
  later: [Stage],
  day: Int,
) {
  require includes(more, party)
  claim grams_needed(trek, party, stretch, later, day)
    <= grams_needed(trek, more, stretch, later, day)

  more_mouths_eat_more_in_a_stretch(more, party, trek, stretch, day)
  more_mouths_take_more_on(
    more.on_day(stretch, stretch.end - 1),
    party.on_day(stretch, stretch.end - 1),
    trek,
    later,
  )
}

proof fn more_mouths_take_more_on(more: Party, party: Party, trek: Trek, later: [Stage]) {
  require includes(more, party)
  decreases later.size
  claim grams_onward(trek, party, later) <= grams_onward(trek, more, later)

  if later.first() is some(next) {
    larger = more.staying_for(next.party)
    smaller = party.staying_for(next.party)
    last = next.leg.end - 1
    more_mouths_eat_more_in_a_stretch(larger, smaller, trek, next.leg, next.leg.start)
    more_mouths_take_more_on(
      larger.on_day(next.leg, last),
      smaller.on_day(next.leg, last),
      trek,
      later[1..],
    )
  }
}

proof fn more_mouths_eat_more_in_a_stretch(
  more: Party,
  party: Party,
  trek: Trek,
  stretch: Stretch,
  day: Int,
) {
  require includes(more, party)
  decreases stretch.end - day
  claim grams_eaten(trek, party, stretch, day) <= grams_eaten(trek, more, stretch, day)

  if day < stretch.end {
    more_mouths_eat_more_in_a_stretch(more, party, trek, stretch, day + 1)
  }
}

pub proof fn larger_next_crew_needs_more_food(
  party: Party,
  trek: Trek,
  stretch: Stretch,
  next: Stage,
  larger: Party,
  later: [Stage],
) {
  require includes(larger, next.party)
  claim every day: Int {
    grams_needed(trek, party, stretch, [next] + later, day)
      <= grams_needed(trek, party, stretch, [Stage { leg: next.leg, party: larger }] + later, day)
  }

  spec finishers = party.on_day(stretch, stretch.end - 1)
  spec more = finishers.staying_for(larger)
  spec fewer = finishers.staying_for(next.party)
  more_mouths_need_more_food(more, fewer, trek, next.leg, later, next.leg.start)
}

pub proof fn nothing_weighs_anything(cargo: Cargo) {
  require cargo.weight() <= 0
  claim cargo.food == 0 and every lot in cargo.lots { lot.count == 0 or lot.kg_each == 0 }
}
