# Notes

## Open questions about the spec
- **Does the agent share in a discount?** The spec says that discounts come out of the margin, so
  the commission is worked out on the list price and a discount doesn't reduce it.
- **What if a discount is larger than the margin?** It's cut down to the margin, and the quote says
  so. The trek is never sold at a loss.
- **Is the margin a markup on cost?** It's taken as a share of the list price, like the commission.
- **Where can the crew change?** Porters join and leave only at resupply points. Animals and their
  handlers join there too, and leave before the first day on which they're banned. Nobody's walk
  home is paid or fed, so an outfitter who owes that has to enter it under transport.
- **How large can a crew grow?** The spec gives no end to it, so the outfitter enters how many
  porters and animals can be hired.
- **Is packing the heaviest pieces first good enough?** It misses some tight fits, and the trek then
  gets a dearer crew or is refused. Two porters who take 20 kg could each carry 8 + 6 + 6 kg, but
  it puts both 8s on one and asks for a third. Searching for the best packing could be very slow.
- **Should the legs' crews be chosen together?** Each is chosen by itself, though keeping porters on
  can save permits and transport. With the example's rates, 4 clients on four days with animals
  allowed only on the second, and resupplies on the second and third, cost 2,982.50 and could cost
  2,917.50.
- **Are the porters on a later leg new people?** If places were given up in between, they're taken
  to be, and get their own permits and transport. So a price list can show 18 porters where 10 are
  available, since that limit is for one leg.
- **Will other projects call the library?** It can be called only from this project's src/. For
  `stet add` to take it, it would have to be laid out as a package.

## Rules that must always hold
1. No porter or animal carries more than the limit, on any day.
2. Everything is carried, including the food and shelter of the crew and the animals' fodder.
3. No animal is planned on a day when animals aren't allowed.
4. People, animals, tents and vehicles come in whole numbers, and there are always enough of them,
   with no spare guide, cook, handler, tent or vehicle.
5. A load that can't be carried is reported, and never priced.
6. Everyone in the crew is paid in full for each day, and the price always covers that.
7. A discount comes out of the margin and nothing else. No terms change the plan or its costs.
8. A load isn't called impossible if each leg has an available crew with room to spare for it.

## Other rules
- A leg runs from the first day, or a resupply, up to the next resupply. Its porters walk all of it.
- Each morning's load includes that day's food. Equipment is carried every day.
- Food can be split between loads, but a piece of equipment can't. The heaviest pieces are packed
  first, each on the first carrier with room. A cleverer packing might sometimes save a carrier, and
  loads aren't evened out.
- A trek with nothing to carry gets no porters or animals.
- Clients, guides, cooks and handlers carry nothing that's listed.
- Each leg gets the mix of porters and animals that would be cheapest if it were the whole trek,
  counting permits and transport. A tie goes to fewer animals.
- Porters are hired only for what's left behind. Very rarely, a porter's own gear changes how the
  pieces fall so that a tight load fits. Such a crew can be passed over, and the trek then gets a
  dearer crew or is refused.
- Permits, transport and the price list's crew numbers count everyone who takes part. A porter's or
  an animal's place that's given up and later filled again counts twice.
- A group gets the best discount that it's large enough for. Discounts don't add up.
- The list price is rounded up to a cent. The commission and the discount are rounded down, for each
  client, and the odd cents go to the margin.
- Where there are too few carriers, the refusal names the first day without animals if the porters
  can't carry that one, and otherwise the leg's first day.
- A group size that has no price doesn't stop the others from being priced.
- `--clients` may be outside the trek's range of group sizes.
- An unknown field is refused, and so is a weight finer than a gram or an amount finer than a cent.
- So that sums can't overflow, a count that's entered is at most 1,000, a weight 1,000 kg and a rate
  1,000,000. A group whose costs are over a trillion is refused as too large to price.
