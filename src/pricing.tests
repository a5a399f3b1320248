import ./costs { max_cost }
import ../trek { Discount }

fn terms_with(discounts: List<Discount>) -> Terms {
  Terms { margin_percent: 20, commission_percent: 10, discounts }
}

test "the margin and the commission are shares of the list price" {
  expect price(1_400, 2, terms_with([])) == Price {
    list: 1_000,
    discount: 0,
    discount_withheld: 0,
    per_person: 1_000,
    commission: 100,
    group_margin: 400,
  }
}

test "a price is rounded up, and the odd cents go to the margin" {
  found = price(100, 3, Terms { margin_percent: 0, commission_percent: 0 })
  expect (found.per_person, found.group_margin) == (33.34, 0.02)
}

test "a discount comes out of the margin" {
  found = price(1_400, 2, terms_with([Discount { percent: 15 }]))
  expect (found.per_person, found.commission, found.group_margin) == (850, 100, 100)
}

test "a discount stops where the margin runs out" {
  expect price(1_400, 2, terms_with([Discount { percent: 100 }])) == Price {
    list: 1_000,
    discount: 200,
    discount_withheld: 800,
    per_person: 800,
    commission: 100,
    group_margin: 0,
  }
}

test "a group gets its best discount, in whatever order they're listed" {
  terms = terms_with([
    Discount { from_clients: 8, percent: 9 },
    Discount { from_clients: 4, percent: 5 },
    Discount { from_clients: 10, percent: 2 },
  ])

  expect [3, 4, 7, 8, 10].map(clients => discount_for(terms, clients)) == [0, 5, 5, 9, 9]
}

test "the largest cost can be priced on the steepest terms" (clients: Positive, percent: Share) {
  terms = Terms { margin_percent: 0, commission_percent: 99.99, discounts: [Discount { percent }] }
  expect price(max_cost, clients, terms).per_person * clients >= max_cost
}

// Returns the rounding, the price and the margin for two clients, whose list price is 1,000.
fn rounded(round_to: PriceStep, percent: Share = 0) -> (Money, Money, Money) {
  found = price(1_400, 2, Terms { ..terms_with([Discount { percent }]), round_to })
  (found.rounding, found.per_person, found.group_margin)
}

test "the discounted price goes to the nearest multiple, and the margin has the difference" {
  expect rounded(30) == (-10, 990, 380)
  expect rounded(30, percent: 5) == (10, 960, 320)
  expect rounded(each(0.01, 25, 1_000)) == (0, 1_000, 400)
}

test "halfway goes up, and anything less goes down" {
  expect rounded(80) == (40, 1_040, 480)
  expect rounded(0.03) == (-0.01, 999.99, 399.98)
}

test "a price goes up if the margin can't pay for it to go down" {
  expect rounded(800) == (-200, 800, 0)
  expect rounded(799.99) == (599.98, 1_599.98, 1_599.96)
  expect rounded(30, percent: 19.5) == (5, 810, 20)
  expect rounded(79, percent: 100) == (69, 869, 138)
  expect rounded(1_000_000) == (999_000, 1_000_000, 1_998_400)
}

test "a margin's odd cents can't pay for everyone's rounding" {
  found = price(100, 3, Terms { margin_percent: 0, commission_percent: 0, round_to: 0.03 })
  expect (found.per_person, found.group_margin) == (33.36, 0.08)
}

test "a trek that costs nothing stays free" {
  expect price(0, 2, Terms { ..terms_with([]), round_to: 10 }).per_person == 0
}

test "the largest cost can be rounded on the steepest terms" (clients: Positive, step: PriceStep) {
  terms = Terms { margin_percent: 0, commission_percent: 99.99, round_to: step }
  expect price(max_cost, clients, terms).per_person * clients >= max_cost
}
