// Adds up what a trek costs the outfitter, before any margin or commission.
import ./home { days_home, days_owed, marks_change_no_walk }
import ./party { Party, Stage, adds_porters, everyone_in, fewest_for, users }
import ./route { Stretch, is_unmarked }
import ../trek { Fee, Money, Per, Rate, Trek }

// A price may be 10,000 times its cost, and that still has to fit in a Money.
pub const max_cost: Money = 1_000_000_000_000

pub type Cost = Money where 0 <= it <= max_cost

// The costs add up to more than `max_cost`.
pub data TooCostly {}

// Each is for the whole group. The food includes fodder.
pub data Costs {
  wages: Cost,
  animal_hire: Cost,
  food: Cost,
  permits: Cost,
  transport: Cost,
  // The part of the wages, animal hire and food that's for walks home. It isn't a further heading.
  walks_home: Cost = 0,
} where wages + animal_hire + food + permits + transport <= max_cost

// What walks home add to each heading, in cents.
data HomeCents { wages: i128, hire: i128, food: i128 }

fn HomeCents.total(self) -> i128 { @wages + @hire + @food }

pub fn Costs.total(self) -> Cost { @wages + @animal_hire + @food + @permits + @transport }

pub fn costs_of(trek: Trek, stages: [Stage]) -> Costs {
  require stages.size > 0
  claim if succeeds { is_costed(result, trek, stages, everyone_in(stages)) }
  claim fails == (cents_spent(trek, stages, everyone_in(stages)) > max_cost.units)

  if total_cents(trek, stages) > max_cost.units { fail TooCostly {} }

  everyone = everyone_in(stages)
  walks = home_cents(trek, stages)
  Costs {
    wages: to_cost(stages.sum(stage => wage_cents(trek, stage)) + walks.wages),
    animal_hire: to_cost(stages.sum(stage => hire_cents(trek, stage)) + walks.hire),
    food: to_cost(stages.sum(stage => food_cents(trek, stage)) + walks.food),
    permits: to_cost(fee_cents(trek.permits, everyone)),
    transport: to_cost(fee_cents(trek.transport, everyone)),
    walks_home: to_cost(walks.total()),
  }
}

// Unlike `costs_of`, this has an answer for any crew, so it suits comparing them.
pub fn total_cents(trek: Trek, stages: [Stage]) -> i128 {
  require stages.size > 0
  claim result == cents_spent(trek, stages, everyone_in(stages))
  claim if stages.size == 1 { result == cents_alone(trek, stages[0]) }

  everyone = everyone_in(stages)
  prove if stages.size == 1 { everyone == stages[0].party and stages == [stages[0]] }
  wages = stages.sum(stage => wage_cents(trek, stage))
  hire = stages.sum(stage => hire_cents(trek, stage))
  food = stages.sum(stage => food_cents(trek, stage))
  prove wages == cents_earned(trek, stages)
  prove hire == stages.sum(stage => cents_for_hire(trek, stage))
  prove food == stages.sum(stage => cents_for_food(trek, stage))
  fees = fee_cents(trek.permits, everyone) + fee_cents(trek.transport, everyone)
  wages + hire + food + home_cents(trek, stages).total() + fees
}

fn wage_cents(trek: Trek, stage: Stage) -> i128 {
  claim result == cents_earned_in(trek, stage)

  Stage { leg: stretch, party } = stage
  cents(trek.guides.wage_per_day, party.guides * stretch.days())
    + (if trek.cooks is some(cooks) {
      cents(cooks.wage_per_day, party.cooks * stretch.days())
    } else {
      0
    })
    + cents(trek.porters.wage_per_day, party.porters * stretch.days())
    + cents(trek.animals.handlers.wage_per_day, party.handlers * stretch.animal_days())
}

fn hire_cents(trek: Trek, stage: Stage) -> i128 {
  claim result == cents_for_hire(trek, stage)

  proof days_in_closed_form(stage, :animal, stage.leg.start)
  cents(trek.animals.hire_per_day, stage.party.animals * stage.leg.animal_days())
}

fn food_cents(trek: Trek, stage: Stage) -> i128 {
  claim result == cents_for_food(trek, stage)

  proof days_in_closed_form(stage, :client, stage.leg.start)
  proof days_in_closed_form(stage, :crew, stage.leg.start)
  proof days_in_closed_form(stage, :animal, stage.leg.start)
  Stage { leg: stretch, party } = stage
  crew_days = (party.guides + party.cooks + party.porters) * stretch.days()
    + party.handlers * stretch.animal_days()
  cents(trek.client_food.cost_per_day, party.clients * stretch.days())
    + cents(trek.crew_food.cost_per_day, crew_days)
    + cents(trek.animals.fodder.cost_per_day, party.animals * stretch.animal_days())
}

fn home_cents(trek: Trek, stages: [Stage]) -> HomeCents {
  claim result.wages == wages_home(trek, stages)
  claim result.hire == hire_home(trek, stages)
  claim result.food == food_home(trek, stages)

  days = days_home(trek, stages)
  HomeCents {
    wages: cents(trek.porters.wage_per_day, days.porters)
      + cents(trek.animals.handlers.wage_per_day, days.handlers),
    hire: cents(trek.animals.hire_per_day, days.animals),
    food: cents(trek.crew_food.cost_per_day, days.porters + days.handlers)
      + cents(trek.animals.fodder.cost_per_day, days.animals),
  }
}

fn fee_cents(fees: [Fee], everyone: Party) -> i128 {
  claim result == cents_for_fees(fees, everyone)

  fees.sum(fee => cents(fee.price, everyone.needs(fee.per, fee.shared_by)))
}

// Sums are kept in an i128 until they've been compared with `max_cost`.
fn cents(rate: Rate, times: Int) -> i128 { i128(rate.units) * times }

fn to_cost(amount: i128) -> Cost { Money.units(Int(amount)) }

// No heading is short or padded. `everyone` is those who take part in any of the stages.
pub spec fn is_costed(costs: Costs, trek: Trek, stages: [Stage], everyone: Party) -> Bool {
  costs.wages.units == cents_earned(trek, stages) + wages_home(trek, stages)
    and costs.animal_hire.units
      == stages.sum(stage => cents_for_hire(trek, stage)) + hire_home(trek, stages)
    and costs.food.units
      == stages.sum(stage => cents_for_food(trek, stage)) + food_home(trek, stages)
    and costs.walks_home.units == cents_for_walks_home(trek, stages)
    and costs.permits.units == cents_for_fees(trek.permits, everyone)
    and costs.transport.units == cents_for_fees(trek.transport, everyone)
}

// All that the outfitter has to pay out, worked out from the rates and not from a `Costs`.
pub spec fn cents_spent(trek: Trek, stages: [Stage], everyone: Party) -> Int {
  cents_earned(trek, stages)
    + stages.sum(stage => cents_for_hire(trek, stage))
    + stages.sum(stage => cents_for_food(trek, stage))
    + cents_for_walks_home(trek, stages)
    + cents_for_fees(trek.permits, everyone)
    + cents_for_fees(trek.transport, everyone)
}

// The full daily wage of each guide, cook, porter and handler, for each day that they walk.
spec fn cents_earned(trek: Trek, stages: [Stage]) -> Int {
  stages.sum(stage => cents_earned_in(trek, stage))
}

spec fn cents_earned_in(trek: Trek, stage: Stage) -> Int {
  opaque

  Stage { leg: stretch, party } = stage
  each_day = party.guides * trek.guides.wage_per_day.units
    + party.cooks * (trek.cooks?.wage_per_day.units else 0)
    + party.porters * trek.porters.wage_per_day.units
  each_animal_day = party.handlers * trek.animals.handlers.wage_per_day.units
  each_day * (stretch.end - stretch.start)
    + each_animal_day * (stretch.animals_until - stretch.start)
}

spec fn cents_for_hire(trek: Trek, stage: Stage) -> Int {
  opaque

  days_on_trail(stage, :animal, stage.leg.start) * trek.animals.hire_per_day.units
}

spec fn cents_for_food(trek: Trek, stage: Stage) -> Int {
  opaque

  days_on_trail(stage, :client, stage.leg.start) * trek.client_food.cost_per_day.units
    + days_on_trail(stage, :crew, stage.leg.start) * trek.crew_food.cost_per_day.units
    + days_on_trail(stage, :animal, stage.leg.start) * trek.animals.fodder.cost_per_day.units
}

spec fn cents_for_walks_home(trek: Trek, stages: [Stage]) -> Int {
  wages_home(trek, stages) + hire_home(trek, stages) + food_home(trek, stages)
}

spec fn wages_home(trek: Trek, stages: [Stage]) -> Int {
  opaque

  days_owed(trek, stages, :porter, stages.size) * trek.porters.wage_per_day.units
    + days_owed(trek, stages, :handler, stages.size) * trek.animals.handlers.wage_per_day.units
}

spec fn hire_home(trek: Trek, stages: [Stage]) -> Int {
  opaque

  days_owed(trek, stages, :animal, stages.size) * trek.animals.hire_per_day.units
}

spec fn food_home(trek: Trek, stages: [Stage]) -> Int {
  opaque

  days_owed(trek, stages, :porter, stages.size) * trek.crew_food.cost_per_day.units
    + days_owed(trek, stages, :handler, stages.size) * trek.crew_food.cost_per_day.units
    + days_owed(trek, stages, :animal, stages.size) * trek.animals.fodder.cost_per_day.units
}

spec fn cents_for_fees(fees: [Fee], everyone: Party) -> Int {
  fees.sum(fee => fee.price.units * fewest_for(users(everyone, fee.per), fee.shared_by))
}

// Counts the heads of one kind on each day, from `day` to the end of the stage.
spec fn days_on_trail(stage: Stage, per: Per, day: Int) -> Int {
  decreases stage.leg.end - day

  if day >= stage.leg.end { return 0 }
  users(stage.party.on_day(stage.leg, day), per) + days_on_trail(stage, per, day + 1)
}

proof fn days_in_closed_form(stage: Stage, per: Per, day: Int) {
  require 0 <= day <= stage.leg.end
  decreases stage.leg.end - day

  spec stretch = stage.leg
  spec animal_days = max(stretch.animals_until - day, 0)
  claim days_on_trail(stage, per, day)
    == users(stage.party, per) * animal_days
      + users(stage.party.on_day(stretch, stretch.end), per) * (stretch.end - day - animal_days)

  if day < stretch.end { days_in_closed_form(stage, per, day + 1) }
}

// What a stage would cost if it were the whole trek, which is how crews are compared.
pub spec fn cents_alone(trek: Trek, stage: Stage) -> Int {
  opaque

  cents_spent(trek, [stage], stage.party)
}

pub proof fn more_porters_cost_more(more: Party, party: Party, trek: Trek, stretch: Stretch) {
  require adds_porters(more, party)

  spec smaller = Stage { leg: stretch, party }
  spec larger = Stage { leg: stretch, party: more }
  claim cents_alone(trek, smaller) <= cents_alone(trek, larger)

  spec extra_days = (more.porters - party.porters) * (stretch.end - stretch.start)
  prove extra_days >= 0
  prove every per: Per {
    days_on_trail(larger, per, stretch.start) - days_on_trail(smaller, per, stretch.start)
      == if per is :crew | :person | :porter { extra_days } else { 0 }
  } by {
    days_in_closed_form(smaller, per, stretch.start)
    days_in_closed_form(larger, per, stretch.start)
  }

  // Each extra porter is paid for every day of the stretch.
  prove cents_earned_in(trek, larger)
    == cents_earned_in(trek, smaller) + extra_days * trek.porters.wage_per_day.units

  // Each is fed for those days too.
  prove cents_for_food(trek, larger)
    == cents_for_food(trek, smaller) + extra_days * trek.crew_food.cost_per_day.units

  // Each has a walk home, and nobody else's changes.
  more_porters_cost_more_to_send_home(more, party, trek, stretch)

  // Fees go by heads, so they can't fall either.
  more_porters_pay_more_fees(more, party, trek.permits)
  more_porters_pay_more_fees(more, party, trek.transport)
}

proof fn more_porters_cost_more_to_send_home(
  more: Party,
  party: Party,
  trek: Trek,
  stretch: Stretch,
) {
  require adds_porters(more, party)

  spec smaller = [Stage { leg: stretch, party }]
  spec larger = [Stage { leg: stretch, party: more }]
  claim cents_for_walks_home(trek, smaller) <= cents_for_walks_home(trek, larger)

  prove days_owed(trek, smaller, :porter, 1) <= days_owed(trek, larger, :porter, 1)
  prove days_owed(trek, smaller, :handler, 1) == days_owed(trek, larger, :handler, 1)
  prove days_owed(trek, smaller, :animal, 1) == days_owed(trek, larger, :animal, 1)
}

proof fn more_porters_pay_more_fees(more: Party, party: Party, fees: [Fee]) {
  require adds_porters(more, party)
  claim cents_for_fees(fees, party) <= cents_for_fees(fees, more)

  if fees.last() is some(fee) {
    more_porters_pay_more_fees(more, party, fees[..fees.size - 1])
  }
}

// The same stages cost the same, whichever days are marked.
pub proof fn marks_cost_nothing(plain: Trek, trek: Trek, stages: [Stage], everyone: Party) {
  require is_unmarked(plain, trek)
  claim cents_spent(plain, stages, everyone) == cents_spent(trek, stages, everyone)

  // Only the walks home are read from the itinerary.
  marks_change_no_walk(plain, trek, stages, :porter, stages.size)
  marks_change_no_walk(plain, trek, stages, :handler, stages.size)

  // The animals' are no different.
  marks_change_no_walk(plain, trek, stages, :animal, stages.size)
}
