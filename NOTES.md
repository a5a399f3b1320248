# Notes

## Open questions about the spec
- **Does the agent share in a discount?** The spec says that discounts come out of the margin, so
  the commission is worked out on the list price and a discount doesn't reduce it.
- **What if a discount is larger than the margin?** It's cut down to the margin, and the quote says
  so. The trek is never sold at a loss.
- **Is the margin a markup on cost?** It's taken as a share of the list price, like the commission.
- **Where can the crew change?** Porters join and leave only at resupply points. Animals and their
  handlers join there too, and leave before the first day on which they're banned. Nobody's walk
  home is paid or fed, so an outfitter who owes that has to enter it under transport.
- **How large can a crew grow?** The spec gives no end to it, so the outfitter enters how many
  porters and animals can be hired.

## Rules that must always hold
1. No porter or animal carries more than the limit, on any day.
2. Everything is carried, including the food and shelter of the crew and the animals' fodder.
3. No animal is planned on a day when animals aren't allowed.
4. People, animals, tents and vehicles come in whole numbers, and there are always enough of them.
5. A load that can't be carried is reported, and never priced.
6. Everyone in the crew is paid in full for each day, and the price always covers that.
7. A discount comes out of the margin and nothing else.
