import ./samples { simple }
import ../trek { Weight }

// Packs onto porters who take 20 kg and animals that take 50.
fn packed(lots: List<Lot>, food: Weight, porters: u8, animals: u8) -> Packing {
  trip = simple("a")
  pack(trip, Cargo { lots, food }, Party(trip, 1, porters, animals))
}

fn Packing.took_all(self) -> Bool {
  @left_behind.food == 0 and @left_behind.lots.all(lot => lot.count == 0)
}

fn Packing.weights(self) -> List<Kg> { @loads.map(load => load.cargo.weight()) }

test "a piece is never split" {
  packing = packed([Lot { kg_each: 12, count: 3 }], food: 0, porters: 2, animals: 0)
  expect packing.weights() == [12, 12]
  expect packing.left_behind.weight() == 12
}

test "food fills the gaps, right up to the limit" {
  bags: List<Lot> = [Lot { kg_each: 12, count: 2 }]
  expect packed(bags, food: 16, porters: 2, animals: 0).took_all()
  expect packed(bags, food: 16.001, porters: 2, animals: 0).left_behind.weight() == 0.001
}

test "heavy pieces go first, and animals are loaded before porters" {
  lots: List<Lot> = [Lot { kg_each: 10, count: 4 }, Lot { kg_each: 30, count: 1 }]
  packing = packed(lots, food: 0, porters: 1, animals: 1)
  expect packing.loads.map(load => load.carrier) == [:animal, :porter]
  expect packing.weights() == [50, 20]
  expect packing.took_all()
}

test "pieces that weigh nothing fit on a full load" {
  lots: List<Lot> = [Lot { kg_each: 0, count: 9 }, Lot { kg_each: 20, count: 1 }]
  expect packed(lots, food: 0, porters: 1, animals: 0).took_all()
}

type Small = u8 where it <= 30

test "nothing is left behind that someone has room for" (
  sizes: List<(Small, Small)>,
  food: u8,
  porters: Small,
  animals: Small,
) {
  lots = sizes.map(((kg, count)) => Lot { kg_each: Kg(kg), count })
  Packing { loads, left_behind } = packed(lots, Kg(food), porters, animals)
  for load in loads {
    room = load.carrier.limit(simple("a")) - load.cargo.weight()
    expect room == 0 or left_behind.food == 0
    expect left_behind.lots.all(lot => lot.count == 0 or lot.kg_each > room)
  }
}
