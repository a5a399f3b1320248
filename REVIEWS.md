# Reviews

The owner has since answered questions 1 to 7 below. NOTES.md has the rules as they are today.

## 2027-01-08, at 791fd00

**No bug was found.**

### What was tried
- 20,000 random treks of up to 10 days, with bans, resupplies, crew changes, walks home, discounts and
  rounding, through the built command. A separate model, written for this review, counts day by day
  and tries every crew. It agreed on which were refused, and on the other 13,298's daily crews and
  cargo, total costs, margins and prices.
- About 80 odd files and arguments: numbers at and past their limits, exponents, nulls, repeated and
  misspelled fields, control characters in names, other encodings, a file that's cut short, doubled
  or linked, and a full disk. Each was read rightly, or refused with a message.
- A caller in another project. Its loads, costs and prices matched the command's, and a trek that it
  saved as JSON read back the same, with and without `round_to`.
- Speed, with 1,000 porters and 1,000 animals available. Each of 600 price lists for a leg of up to
  20 days took under a second. With 14 days that each allow animals and a crew change, sizes 2 to 40
  took 0.1 s. All sizes from 1 to 1,000 took 140 s on a busy machine, but no outfitter has those.

### For the owner to decide
Each of these follows a rule in NOTES.md, but could hurt an outfitter. The worst is first. Each trek
is examples/salkantay.json with the changes given, and new days have no resupply unless it's named.

1. **Should a trek that can be carried be refused because of a rate?** Take six days that all allow
   animals, with a crew change on day 4, and 4 porters and 6 animals available. 10 clients get
   "impossible load on day 1". Raise only `hire_per_day`, from 15 to 100, and they're priced at
   1,146.86, with 4 porters and 6 animals on days 1 to 3, and 3 and 4 after that. Those crews could
   carry it at either rate. A later stretch gets its cheapest crew, even if the stretch before can't
   carry that crew's food. It's rare: a higher rate got a price for 11 of the 6,702 random refusals.
2. **Should having animals available raise the price?** Take five days with resupplies on days 3 and
   4, animals allowed only on day 3, and `days_home` of 1, 2, 2, 1 and 0. 6 clients pay 1,228.56, as
   9 porters are paid home and 9 more are hired a day later. With no animals available they pay
   1,081.20, which is 12% less. Nothing in the output hints at the cheaper plan.
3. **Should a price that's rounded up past the nearest multiple have a note?** With a margin of 5% and
   a `round_to` of 100, the 740.49 for 12 clients becomes 800.00. This is the open question in
   NOTES.md. The only note is that their discount was cut "because the margin ran out", though the
   group then leaves a margin of over 700, and pays more than the list price of 779.47.
4. **Is more than one extra carrier acceptable for a tight load?** README.md says "an extra carrier".
   Take one day without animals, weightless food and shelter, a porter's limit of 20 kg, and as the
   only other equipment, pieces of 8, 6 and 6 kg per client. 12 porters could carry for 12 clients.
   They get 14, and are refused if 13 are available.

### What README.md calls proved
Each rule was read against its claims, and none was false. Two parts could mislead, and are reworded.
- The rules on refusals didn't make plain that the first case above can happen.
- "Plainly has room" asked for the heaviest piece to spare on every carrier. No crew of porters in
  either example can have that, so as worded it promised them nothing. The claims cover much more.

## 2027-01-08, a second review, at 09d91cb

**No bug was found.** This one looked where the review above didn't.

### What was tried
- Changing one thing in each of 5,000 random treks, of up to 24 days and 16 clients, some with llamas
  that carry less than a porter. No row changed on reordering the lists, repeating the discounts,
  scaling all the weights and limits, adding a weightless item, marking a leg's first day or
  resupplying on day 1. Marks never raised a list price or got a group refused.
- Making those treks easier, with more carriers, higher limits, lighter food or another resupply.
  That sometimes raised a list price, by up to 35%. Seven times it got a group refused, always on a
  trek with marks. These look like questions 1 and 2 above, reached by other fields.
- The edge of refusal, on 20,000 short legs. A separate packing, heaviest first, gave the fewest
  porters. Each leg was priced with just that many available, and refused with one fewer. So the
  passed-over crew that NOTES.md allows never came up.
- 30,000 short legs with random marks, each followed by a leg that can't be carried. No refusal
  blamed the first leg if that leg had a price by itself.
- Printing: rounding in the negative hundreds and thousands, and costs just under and over a trillion
  with a 99.99% commission. Names were empty, 3,000 letters long, or had Chinese, emoji, combining
  accents, quotes or backslashes. A refusal had the same words in the list and with `--clients`.
- A caller in another project that edits a trek after reading it. Undoing an edit gave the first quote
  back. Edits that broke the rules on terms, group sizes, days or shelter panicked, as README.md says.
  32 tasks that priced one trek all agreed.
- Input that comes slowly down a pipe was read rightly. The command's own output, two files and a
  trek inside a list were each refused with a message.
- Speed by length. With a crew change every day and weightless food, 365 days took 0.1 s, and 3,000
  took 4 s. With 300 more items of equipment, a price list took 0.03 s, or 6 s if one piece was too
  heavy and 1,000 animals were available.

### For the owner to decide
None of these breaks a rule in README.md or NOTES.md, but each could hurt an outfitter. The worst is
first. Each trek is examples/salkantay.json with the changes given.

5. **Should a quote say when it ignores the crew changes?** Take eight days, with animals banned on
   days 1, 4 and 8, a resupply only on day 6, crew changes on days 2 and 5, and `days_home` of 1, 2,
   3, 4, 3, 2, 1 and 0. 11 clients pay 1,581.82, with neither mark used. Remove day 5's, and they pay
   1,359.34, which is 14% less. README.md warns of this, but the quote has no note.
6. **Should a piece that's too heavy be named when it's per `porter` or per `animal`?** Add a 26 kg
   tent for every 10 porters. 6 clients get "no way was found to carry it with the porters and animals
   available", even with 1,000 porters. Per `crew`, the tent is named. Or add a 51 kg corral for every
   10 animals. No animal is then hired, with no note, and 6 clients pay 1,220.98 and not 1,028.49.
7. **Should a resupply be optional, as a crew change is?** Take four days, with animals banned only on
   day 3, no resupply, and `days_home` of 1, 2, 1 and 0. 2 clients pay 1,661.43. Add a resupply on
   day 4, and they pay 1,711.43.
