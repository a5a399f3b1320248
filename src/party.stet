// Counts who is on the trail, and how many tents, permits or vehicles they need.
import ./route { Stretch }
import ../trek { Count, Per, Positive, Trek }

pub data Party {
  clients: Size,
  guides: Size,
  cooks: Size,
  porters: Size,
  handlers: Size,
  animals: Size,
}

// A stretch, and the party that starts it. Callers know the stretch as `leg`, so the field keeps
// that name, though it's a whole leg only if no crew change is used there.
pub data Stage { leg: Stretch, party: Party }

// Returns the fewest tents, guides or the like that leave none of `heads` without one.
fn enough_for(heads: Size, shared_by: Positive) -> Size {
  claim result == fewest_for(heads, shared_by)

  heads.ceil_div(shared_by)
}

// Nobody goes without, and one fewer wouldn't do.
pub spec fn fewest_for(heads: Int, shared_by: Positive) -> Int {
  claim result * shared_by >= heads
  claim (result - 1) * shared_by < heads

  (heads + shared_by - 1).floor_div(shared_by)
}

// Adds the guides, cooks and handlers that these clients and animals call for.
internal fn Party.new(trek: Trek, clients: Positive, porters: Count, animals: Count) -> Party {
  claim result.clients == clients and result.porters == porters and result.animals == animals
  claim is_staffed(result, trek)

  Party {
    clients,
    guides: enough_for(clients, trek.guides.clients_each),
    cooks: if trek.cooks is some(cooks) { enough_for(clients, cooks.clients_each) } else { 0 },
    porters,
    handlers: enough_for(animals, trek.animals.handlers.animals_each),
    animals,
  }
}

// There are enough guides, cooks and handlers, and no spare one for the clients to pay for.
pub spec fn is_staffed(party: Party, trek: Trek) -> Bool {
  cooks = if trek.cooks is some(staff) { fewest_for(party.clients, staff.clients_each) } else { 0 }
  party.guides == fewest_for(party.clients, trek.guides.clients_each)
    and party.cooks == cooks
    and party.handlers == fewest_for(party.animals, trek.animals.handlers.animals_each)
}

// Returns those who are still there on `day`, of the party that started a stretch. That's a stage's
// `leg`, and callers may pass it by that name.
pub fn Party.on_day(self, leg: Stretch, day: Int) -> Party {
  claim result == Party { ..self, handlers: result.handlers, animals: result.animals }
  claim if day < leg.animals_until { result == self } else { result.handlers + result.animals == 0 }

  if day < leg.animals_until { self } else { Party { ..self, handlers: 0, animals: 0 } }
}

// Returns those who keep their places when the crew changes to `next`. The last to join are the
// first to leave, so this can be repeated to find who is left after several changes.
internal fn Party.staying_for(self, next: Party) -> Party {
  claim every role: Role {
    if role is :porter | :handler | :animal {
      filling(result, role) == min(filling(self, role), filling(next, role))
    } else {
      filling(result, role) == filling(self, role)
    }
  }

  Party {
    ..self,
    porters: min(@porters, next.porters),
    handlers: min(@handlers, next.handlers),
    animals: min(@animals, next.animals),
  }
}

// Returns everyone who takes part in any stage. Someone who goes straight on to the next stage
// counts once, but a place that's given up and later filled again counts twice.
pub fn everyone_in(stages: [Stage]) -> Party {
  require stages.size > 0
  claim is_everyone(result, stages)
  claim every stage in stages { includes(result, stage.party) }

  var everyone = stages[0].party
  for at in 1..stages.size {
    before = stages[at - 1]
    staying = before.party.on_day(before.leg, before.leg.end - 1)
    next = stages[at].party
    everyone.clients += max(next.clients - staying.clients, 0)
    everyone.guides += max(next.guides - staying.guides, 0)
    everyone.cooks += max(next.cooks - staying.cooks, 0)
    everyone.porters += max(next.porters - staying.porters, 0)
    everyone.handlers += max(next.handlers - staying.handlers, 0)
    everyone.animals += max(next.animals - staying.animals, 0)
  }

  everyone
}

pub type Role = client | guide | cook | porter | handler | animal

pub spec fn is_everyone(everyone: Party, stages: [Stage]) -> Bool {
  every role: Role { filling(everyone, role) == taking_part(stages, role) }
}

// Those who start the first stage, and those who have to be added at each later one.
pub spec fn taking_part(stages: [Stage], role: Role) -> Int {
  claim result >= 0

  last = stages.last() else return 0
  earlier = stages[..stages.size - 1]
  staying = if earlier.last() is some(before) { finishing(before, role) } else { 0 }
  taking_part(earlier, role) + max(filling(last.party, role) - staying, 0)
}

pub spec fn finishing(stage: Stage, role: Role) -> Int {
  if turns_back(stage, role) { 0 } else { filling(stage.party, role) }
}

pub spec fn turns_back(stage: Stage, role: Role) -> Bool {
  role is :handler | :animal and stage.leg.animals_until < stage.leg.end
}

pub spec fn filling(party: Party, role: Role) -> Int {
  match role {
    :client => party.clients
    :guide => party.guides
    :cook => party.cooks
    :porter => party.porters
    :handler => party.handlers
    :animal => party.animals
  }
}

// This and the next lemma guard `taking_part`, on which the claims about permits and transport
// rest. However the rest of the crew changes, those who go all the way are counted, and only once.
pub proof fn those_who_stay_count_once(stages: [Stage], role: Role, heads: Int) {
  require stages.size > 0 and role is :client | :guide | :cook | :porter
  require every stage in stages { filling(stage.party, role) == heads }
  claim taking_part(stages, role) == heads
}

// Where the numbers do change, the clients never pay for more heads than if every stage had new
// people.
pub proof fn nobody_counts_more_than_once_a_stage(stages: [Stage], role: Role) {
  claim taking_part(stages, role) <= stages.sum(stage => filling(stage.party, role))
}

pub spec fn includes(whole: Party, part: Party) -> Bool {
  whole.clients >= part.clients
    and whole.guides >= part.guides
    and whole.cooks >= part.cooks
    and whole.porters >= part.porters
    and whole.handlers >= part.handlers
    and whole.animals >= part.animals
}

pub fn Party.crew(self) -> Int { @guides + @cooks + @porters + @handlers }

fn Party.heads(self, per: Per) -> Size {
  match per {
    :group => 1
    :client => @clients
    :crew => @crew()
    :person => @clients + @crew()
    :porter => @porters
    :animal => @animals
  }
}

// Returns how many the party needs of something that's shared.
internal fn Party.needs(self, per: Per, shared_by: Positive) -> Size {
  claim result == fewest_for(users(self, per), shared_by)

  enough_for(@heads(per), shared_by)
}

// How many have to be provided for. Claims use this, so that they don't rely on `heads` or `crew`.
pub spec fn users(party: Party, per: Per) -> Int {
  match per {
    :group => 1
    :client => party.clients
    :crew => party.guides + party.cooks + party.porters + party.handlers
    :person => party.clients + party.guides + party.cooks + party.porters + party.handlers
    :porter => party.porters
    :animal => party.animals
  }
}

// The parties are the same, but that `more` may have more porters.
pub spec fn adds_porters(more: Party, party: Party) -> Bool {
  more.porters >= party.porters and more == Party { ..party, porters: more.porters }
}

pub proof fn more_porters_need_more(more: Party, party: Party, per: Per, shared_by: Positive) {
  require adds_porters(more, party)
  claim 0 <= fewest_for(users(party, per), shared_by) <= fewest_for(users(more, per), shared_by)
}
