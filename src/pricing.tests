import ./costs { max_cost }
import ../trek { Discount }

fn terms_with(discounts: List<Discount>) -> Terms {
  Terms { margin_percent: 20, commission_percent: 10, discounts }
}

test "the margin and the commission are shares of the list price" {
  expect price(1_400, 2, terms_with([])) == Price {
    list: 1_000,
    discount: 0,
    discount_withheld: 0,
    per_person: 1_000,
    commission: 100,
    group_margin: 400,
  }
}

test "a price is rounded up, and the odd cents go to the margin" {
  found = price(100, 3, Terms { margin_percent: 0, commission_percent: 0 })
  expect (found.per_person, found.group_margin) == (33.34, 0.02)
}

test "a discount comes out of the margin" {
  found = price(1_400, 2, terms_with([Discount { percent: 15 }]))
  expect (found.per_person, found.commission, found.group_margin) == (850, 100, 100)
}

test "a discount stops where the margin runs out" {
  expect price(1_400, 2, terms_with([Discount { percent: 100 }])) == Price {
    list: 1_000,
    discount: 200,
    discount_withheld: 800,
    per_person: 800,
    commission: 100,
    group_margin: 0,
  }
}

test "a group gets its best discount, in whatever order they're listed" {
  terms = terms_with([
    Discount { from_clients: 8, percent: 9 },
    Discount { from_clients: 4, percent: 5 },
    Discount { from_clients: 10, percent: 2 },
  ])

  expect [3, 4, 7, 8, 10].map(clients => discount_for(terms, clients)) == [0, 5, 5, 9, 9]
}

test "the largest cost can be priced on the steepest terms" (clients: Positive, percent: Share) {
  terms = Terms { margin_percent: 0, commission_percent: 99.99, discounts: [Discount { percent }] }
  expect price(max_cost, clients, terms).per_person * clients >= max_cost
}
