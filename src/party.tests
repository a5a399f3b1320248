import ./samples { salkantay, simple, stage_of }

test "guides, cooks and handlers are rounded up" {
  expect Party(salkantay(), 8, 3, 4)
    == Party { clients: 8, guides: 1, cooks: 1, porters: 3, handlers: 1, animals: 4 }
  expect Party(salkantay(), 13, 0, 5)
    == Party { clients: 13, guides: 2, cooks: 2, porters: 0, handlers: 2, animals: 5 }
  expect Party(simple("p"), 1, 2, 0)
    == Party { clients: 1, guides: 1, cooks: 0, porters: 2, handlers: 0, animals: 0 }
}

test "shared things are counted for the right heads, and rounded up" {
  party = Party { clients: 9, guides: 2, cooks: 1, porters: 6, handlers: 2, animals: 5 }
  expect Per.all.map(per => party.needs(per, 1)) == [1, 9, 11, 20, 6, 5]
  expect Per.all.map(per => party.needs(per, 4)) == [1, 3, 3, 5, 2, 2]
}

test "handlers leave with their animals" {
  party = Party(simple("aap"), 2, 3, 4)
  stretch = Stretch { start: 0, animals_until: 2, end: 3 }
  expect party.on_day(stretch, 1) == party
  expect party.on_day(stretch, 2) == Party(simple("aap"), 2, 3, 0)
}

test "those who join along the way are counted, and those who stay aren't counted again" {
  trip = simple("aApAa")
  stages = [
    stage_of(trip, 0, 1, porters: 3, animals: 2),
    stage_of(trip, 1, 3, porters: 1, animals: 4),
    stage_of(trip, 3, 5, porters: 2, animals: 1),
  ]

  // The second stage's animals turn back, so the third hires its own.
  expect everyone_in(stages)
    == Party { clients: 2, guides: 1, cooks: 0, porters: 4, handlers: 3, animals: 5 }
}
