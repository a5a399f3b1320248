import ./samples

test "guides, cooks and handlers are rounded up" {
  expect Party(samples.salkantay(), 8, 3, 4)
    == Party { clients: 8, guides: 1, cooks: 1, porters: 3, handlers: 1, animals: 4 }
  expect Party(samples.salkantay(), 13, 0, 5)
    == Party { clients: 13, guides: 2, cooks: 2, porters: 0, handlers: 2, animals: 5 }
  expect Party(samples.simple("p"), 1, 2, 0)
    == Party { clients: 1, guides: 1, cooks: 0, porters: 2, handlers: 0, animals: 0 }
}

test "shared things are counted for the right heads, and rounded up" {
  party = Party { clients: 9, guides: 2, cooks: 1, porters: 6, handlers: 2, animals: 5 }
  expect Per.all.map(per => party.needs(per, 1)) == [1, 9, 11, 20, 6, 5]
  expect Per.all.map(per => party.needs(per, 4)) == [1, 3, 3, 5, 2, 2]
}

test "handlers leave with their animals" {
  party = Party(samples.simple("aap"), 2, 3, 4)
  leg = Leg { start: 0, animals_until: 2, end: 3 }
  expect party.on_day(leg, 1) == party
  expect party.on_day(leg, 2) == Party(samples.simple("aap"), 2, 3, 0)
}

test "those who join along the way are counted, and those who stay aren't counted again" {
  trip = samples.simple("aApAa")
  stages = [
    Stage { leg: Leg { start: 0, animals_until: 1, end: 1 }, party: Party(trip, 2, 3, 2) },
    Stage { leg: Leg { start: 1, animals_until: 2, end: 3 }, party: Party(trip, 2, 1, 4) },
    Stage { leg: Leg { start: 3, animals_until: 5, end: 5 }, party: Party(trip, 2, 2, 1) },
  ]

  // The second stage's animals turn back, so the third hires its own.
  expect everyone_in(stages)
    == Party { clients: 2, guides: 1, cooks: 0, porters: 4, handlers: 3, animals: 5 }
}
