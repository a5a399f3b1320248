# Notes

## Open questions about the spec
None.

## Rules that must always hold
1. No porter or animal carries more than the limit, on any day.
2. Everything is carried, including the food and shelter of the crew and the animals' fodder, for as
   long as they're with the group, whoever joins or leaves.
3. No animal is planned on a day when animals aren't allowed.
4. People, animals, tents and vehicles come in whole numbers, and there are always enough of them,
   with no spare guide, cook, handler, tent or vehicle.
5. A load that can't be carried is reported, and never priced.
6. Everyone in the crew is paid in full for each day, and the price always covers that. The
   margin is never negative, whatever the discount or the rounding.
7. A discount comes out of the margin and nothing else. No terms change the plan or its costs.
8. A load isn't called impossible if each leg has an available crew with room to spare for it.
9. Another project gets the same crews, loads, prices and refusals as the command, which uses only
   what any caller can.
10. The package needs no access, and a caller can't reach the search for a crew or the packing.
11. Marking crew changes never gives a group higher costs than the same trek with no marks, and
    never gets it refused.
12. Everyone who's owed a walk home is paid for it in full, once, whatever the discount.
13. With `round_to`, every price per person is a whole multiple of it, and differs from the
    unrounded price by less than it.
14. Rounding changes no crew, load or commission.
15. Having animals available never gives a group higher costs than the same trek with none, and
    never gets it refused.
16. If no leg has more than one mark, no wage, hire or price decides whether a load is called
    impossible.

## Other rules
- A leg runs from the first day, or a resupply, up to the next resupply. Days that are marked
  `crew_change` cut it into stretches, and a leg with no mark after its first day is one stretch.
- Each stretch has its own crew. Its porters walk all of it. Its animals and their handlers join at
  its start, and leave before the first day on which they're banned.
- A place that's filled on both sides of a crew change or a resupply keeps the same porter, handler
  or animal. The last to join are the first to leave.
- Each porter, handler and animal gets the `days_home` of their last day, at full wage or hire and
  with food or fodder, which is never carried. Guides, cooks and those who stay on get nothing.
- Walks home go under wages, animal hire and food, and count wherever crews or plans are compared.
- The outfitter enters how many porters and animals are available. That limit is for one stretch.
- Each morning's loads have the food of everyone who's there, from that day until they leave or the
  next resupply. Those who join bring theirs. Equipment is for those who are there that day.
- Food can be split between loads, but a piece of equipment can't. The heaviest pieces are packed
  first, each on the first carrier with room. Loads aren't evened out.
- That packing misses some tight fits, and the trek then gets more carriers than it needs, or is
  refused if they aren't available. A larger group can get several more.
- A trek with nothing to carry gets no porters or animals.
- Clients, guides, cooks and handlers carry nothing that's listed.
- A leg's stretches are chosen from last to first. Each gets the mix of porters and animals that can
  carry its loads and would be cheapest if it were the whole trek, counting permits, transport and
  everyone's walk home. A tie goes to fewer animals. That's so even where keeping porters on would
  save permits, transport or a walk home.
- When a stretch gets no crew, the one just after it in that leg instead has its cheapest crew that
  lets both be carried, and a tie goes to fewer animals. Stretches further on keep their crews. With
  no such crew, following the marks fails, and the refusal is the one from before any was tried.
- A group's quote ignores all the marks if that costs the same or less, or is the only way found to
  carry the trek. It never uses just some of them.
- A quote leaves out all the animals if that costs less, or is the only way found to carry the trek.
  It's then that trek's plan with none available. A tie keeps the animals, even if their plan uses
  the marks and the other doesn't.
- Porters are hired only for what's left behind. Very rarely, a porter's own gear changes how the
  pieces fall so that a tight load fits. Such a crew can be passed over, and the trek then gets a
  dearer crew or is refused.
- Permits, transport and the price list's crew numbers count everyone who takes part. A porter's or
  an animal's place that's given up and later filled again goes to a new one, and so counts twice.
- The margin and the commission are shares of the list price. A discount leaves the commission alone.
- A discount that's larger than the margin is cut down to the margin, and the quote says so.
- A group gets the best discount that it's large enough for. Discounts don't add up.
- The list price is rounded up to a cent. The commission and the discount are rounded down, for each
  client, and the odd cents go to the margin.
- `round_to` takes the price after any discount to the nearest multiple, and halfway goes up. The
  margin gains or pays the difference. If it can't pay, the price goes up to the next multiple, with
  no note.
- A discount is cut before the price is rounded, so rounding up gives none of it back. Rounding can
  cancel a small discount, or take a price above the list price.
- A trek that can't be carried in any of those ways is refused as it was entered, with its marks and
  animals, for the stretch that got no crew, in the first leg that has one.
- Where there are too few carriers, the refusal names the stretch's first day without animals if the
  porters can't carry that one, and otherwise the stretch's first day.
- Such a refusal keeps its day, but names the first piece per porter or per animal that's too heavy
  there, if there's one. A piece per porter counts only if porters are available, and one per animal
  only if animals are available and could be there that day.
- A piece is too heavy for a day if it's above the porters' limit, even with none available, and also
  above the animals' limit if they could be there.
- A carrier's own food is blamed only if what they eat in that one stretch, with their shelter,
  fills their load, since an extra carrier could leave at its end.
- A breakdown notes that the crew changes were ignored, if any of them is after a leg's first day.
- It names the first piece per animal that's above both the porters' and the animals' limits, if
  animals are available and some day allows them.
- Its notes come in this order: crew changes, animals, a cut discount, walks home. The price list has
  only the one on a cut discount.
- The library counts days from 0. The command's output and a refusal's words count them from 1.
- A group size that has no price doesn't stop the others from being priced.
- `--clients` may be outside the trek's range of group sizes.
- An unknown field is refused, and so is a weight finer than a gram or an amount finer than a cent.
- So that sums can't overflow, a count that's entered is at most 1,000, a weight 1,000 kg and a rate
  1,000,000. A group whose costs are over a trillion is refused as too large to price.
