# Notes

## Open questions about the spec
None.

## Rules that must always hold
1. No porter or animal carries more than the limit, on any day.
2. Everything is carried, including the food and shelter of the crew and the animals' fodder, for as
   long as they're with the group, whoever joins or leaves.
3. No animal is planned on a day when animals aren't allowed.
4. People, animals, tents and vehicles come in whole numbers, and there are always enough of them,
   with no spare guide, cook, handler, tent or vehicle.
5. A load that can't be carried is reported, and never priced.
6. A load isn't called impossible if each leg has an available crew with room to spare for it. If no
   leg has more than one mark, no wage, hire or price decides whether it is.
7. Everyone in the crew is paid in full for each day, and once for any walk home that they're owed.
   The price always covers that, and the margin is never negative, whatever the discount or
   rounding.
8. No terms change the plan or its costs. A discount or rounding moves only the price and the
   margin, and never the commission.
9. With `round_to`, every price per person is a whole multiple of it, and differs from the unrounded
   price by less than it.
10. Marking crew changes, or having animals available, never gives a group higher costs than the
    same trek without them, and never gets it refused.
11. Another project gets the same crews, loads, prices and refusals as the command, which uses only
    what any caller can. The package needs no access, and a caller can't reach the search for a crew
    or the packing.

## Other rules
### Crews and loads
- A place that's filled on both sides of a crew change or a resupply keeps the same porter, handler
  or animal. The last to join are the first to leave.
- Clients, guides, cooks and handlers carry nothing that's listed.
- Food can be split between loads, but a piece of equipment can't. Each piece goes on the first
  carrier with room, and loads aren't evened out.
- A piece that weighs nothing needs no carrier, and a trek with nothing to carry gets none.
- Very rarely, a porter's own gear changes how the pieces fall so that a tight load fits. Such a
  crew can be passed over, and the trek then gets a dearer crew or is refused.
- A tie keeps the animals even if their plan uses the marks and the other plan doesn't.

### Prices
- A group gets the best discount that it's large enough for. Discounts don't add up. One that's
  larger than the margin is cut down to it, and the quote says so.
- The list price is rounded up to a cent. The commission and the discount are rounded down, for each
  client, and the odd cents go to the margin.
- A discount is cut before `round_to` is applied, so rounding up gives none of it back. Rounding can
  cancel a small discount, or take a price above the list price.

### Refusals
- A trek that gets no plan is refused as it was entered, with its marks and animals. The refusal is
  about the stretch that got no crew, in the first leg that has one, and is the one from before any
  other crew was tried for the next stretch.
- It names the stretch's first day on which a piece that's always taken is too heavy, or else each
  carrier's own food and shelter fill their load. Their food is only counted to the end of that
  stretch, since an extra carrier could leave there.
- With no such day, it names the stretch's first day without animals if the porters can't carry that
  one, and otherwise its first day. It blames the first piece per porter or per animal that's too
  heavy there, or else the numbers available. A piece per porter counts only if porters are
  available, and one per animal only if animals are available and could be there that day.
- A piece is too heavy for a day if it's above the porters' limit, even with none available, and
  also above the animals' limit if they could be there.

### Input and output
- A breakdown's notes come in this order: crew changes, animals, a cut discount, walks home. The
  price list has only the one on a cut discount. A price that's rounded up past the nearest multiple
  has none.
- An unknown field is refused, and so is a weight finer than a gram or an amount finer than a cent.
- So that sums can't overflow, a count that's entered is at most 1,000, a weight 1,000 kg and a rate
  1,000,000. A group is refused as too large to price just when its costs are over a trillion.
