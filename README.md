# Trek price per person

A Stet package, `trek_price`, that prices a guided trek, and a small command that drives it. Every
porter also needs food and shelter, so it keeps adding crew until everything can be carried, with
pack animals where they're allowed and don't raise the costs. It then adds wages, food, permits,
transport, margin and agent commission, and gives a price per person for each group size.

## Running the command

    stet build src/trek-price/main.stet -o tmp/trek-price
    tmp/trek-price examples/salkantay.json              # a price for each group size
    tmp/trek-price examples/salkantay.json --clients 6  # one group's daily loads and costs

The first prints [a price list](examples/salkantay.prices.txt), and the second
[a breakdown](examples/salkantay.6-clients.txt). With no file, it reads standard input. It exits
with 1 if any group size has no price, 2 for bad input, and 3 if its output was lost.

[examples/choquequirao.json](examples/choquequirao.json) has mules waiting on its second day, and
pays walks home. [Its breakdown](examples/choquequirao.6-clients.txt) ends with what those cost.

## Describing a trek

Start from [examples/salkantay.json](examples/salkantay.json). Fields marked ? can be left out.

| Field | What it holds |
|-|-|
| `name`, `currency` | Labels. All amounts are in that one currency. |
| `group` | The `smallest` and `largest` number of clients to price. |
| `days` | Each has a `name`, `animals_allowed`? and `resupply`?, which means that food is collected before that day's walk. Both are false unless given. It can also have `crew_change`? and `days_home`?, as below. |
| `equipment` | Each has a `name`, the `kg` of one piece, `per` and `shared_by`?. At least one must be per `crew`, for their shelter. |
| `client_food`, `crew_food` | `kg_per_day` and `cost_per_day` for one person. |
| `guides`, `cooks`? | One is hired for every `clients_each`, at `wage_per_day`. |
| `porters` | How many are `available`, `wage_per_day`, and `limit_kg`, which includes their own things. |
| `animals`? | `available`, `limit_kg`, `hire_per_day`, `fodder` (like food) and `handlers` (`animals_each`, `wage_per_day`). |
| `permits`?, `transport`? | Each has a `name`, a `price`, `per` and `shared_by`?. |
| `terms` | `margin_percent`, `commission_percent` and `discounts`? (`percent`, `from_clients`?), all as shares of the list price. It can also have `round_to`?, as below. |

`per` is `group`, `client`, `crew` (guides, cooks, porters and handlers), `person` (clients and
crew), `porter` or `animal`. So `"per": "crew", "shared_by": 4` is one for every four crew, rounded up.

### Crew changes and walks home

A *leg* runs from one resupply to the next. Mark a day with `"crew_change": true` if porters, animals
and handlers can join or leave before its walk. The marks cut a leg into *stretches*, each with its
own crew. No food is collected there, so those who go on have had theirs carried, and those who join
bring their own. A mark on a leg's first day changes nothing.

**The marks are used all or none.** A group's quote ignores every one of them if that costs the same
or less, or is the only way found to carry the trek. One costly mark can outweigh what the others
save, so removing one mark can lower a price. The breakdown has a note when they're ignored, unless
each is on a leg's first day.

`days_home` is the days' walk home from where that day ends, from 0 to 1,000, and 0 unless given.
Each porter, handler and animal whose last day that is gets that many more days of wage or hire, and
of food or fodder, which is bought on the way. That holds at a crew change, a resupply, a ban and the
trek's end. Guides and cooks travel back with the clients, and get none.

### Leaving the animals out

**Animals are left out all or none.** Mules can be cheapest for one stretch and still raise the trek's
costs, as when porters are paid home and others hired a day later. A group's quote leaves out every
animal if that makes the whole trek's costs lower, or is the only way found to carry it. It then has
the plan and price of that trek with none available. A tie keeps the animals. They're never dropped
from just the stretches where they add to the trek's costs.

A piece per `animal` that's above both the porters' and the animals' limits rules out every animal.
If animals are available and some day allows them, the breakdown has a note that names the first.

### Rounding for a brochure

Put `"round_to": 10` in the `terms`, and a price of 1,028.49 becomes 1,030.00. It can be any amount
from 0.01 to 1,000,000. The price per person, after any discount, goes to the nearest multiple, and
exactly halfway goes up. The margin gains or pays the difference, and the list price, the discount
and the commission stay as they are. The price list and the breakdown then show the change for one
client as `Rounding`, such as `+1.51` or `-3.58`.

**A price goes up if the margin can't pay for it to go down,** even where the multiple below is
nearer, so that it always covers the costs and the commission. That can happen with a thin margin, a
deep discount or a large `round_to`.

## Using the library

In your own project, add the package from this folder. It needs no grants.

    stet add PATH/TO/THIS/FOLDER local/trek_price

This src/main.stet prices the trek on its standard input:

```stet
import io
import local/trek_price
import local/trek_price/trek

fn main() {
  trip = trek.read(io.read_stdin())
  for row in trek_price.price_list(trip) {
    match row.outcome {
      :priced(_, price) => Console.print("{row.clients} clients pay {price.per_person} each")
      :refused(why) => Console.print("{row.clients} clients: {trek_price.refusal_text(trip, why)}")
    }
  }
}
```

    stet run < PATH/TO/THIS/FOLDER/examples/salkantay.json

| Call | What it gives |
|-|-|
| `trek.read(json)` | A `Trek`, or a failure whose message says what's wrong and where. |
| `trek_price.price_list(trip)` | A row for each group size, with its head count and price, or its `Refusal`. |
| `trek_price.quote(trip, clients)` | One group's `costs`, `price` and `legs`, which has a plan for each stretch. It fails with a `Refusal`. |
| `quote.costs.walks_home` | How much of the wages, animal hire and food is for walks home. It's already in those, and in `costs.total()`. |
| `quote.price.rounding` | What rounding added for one client, which is negative if the price went down, and 0 without `round_to`. It's already in `per_person` and `group_margin`. A row's price has it too. |
| `quote.ignores_crew_changes` | True if the quote ignores the marks, and any of them is after a leg's first day. |
| `quote.animals_ruled_out_by` | The name of the piece in the breakdown's note on animals, or none if it has no such note. |
| `quote.days()` | Each day's `party` (with `crew()`, `porters` and `animals`), `cargo_kg()` and `loads`. |
| `trek_price.refusal_text(trip, refusal)` | That trek's refusal in the command's words. |

A load has its `carrier`, a porter or an animal, and its `cargo`, with a `weight()`, the kg of
`food`, and `lots`. `lots[i].count` is how many pieces it has of `trip.equipment[i]`. A `Refusal` is
`:too_costly`, or `:impossible(load)` with a `day` and a `reason`.

**The library counts days from 0,** so `quote.days()[3]` and a refusal's `day: 3` are both the
fourth day, `trip.days[3]`. The command and `refusal_text` call that day 4.

You can also build a `trek.Trek` in code, with the fields above, as
[tests/caller.tests](tests/caller.tests) does. Its numbers get the same checks, but there a bad one
is a compile error or a panic. So test a number that a user typed first, as in `trek.Count.of(n)`,
which gives none if it's out of range. `stet doc local/trek_price` lists every type and its rules.

The search for a crew and the packing are private.

## What to expect of a plan

- The number of porters or animals `available` is a limit for one stretch. Places that are given up
  and later filled go to new people. The price list counts everyone who takes part, so it can show
  more porters than are available.
- A tight load can get several more carriers than it needs, or be refused if they aren't available.
  The heaviest pieces are packed first, and porters are hired only for what's left behind. With
  pieces of 8, 6 and 6 kg per client and a 20 kg limit, 12 porters could carry for 12 clients. But
  the 8s are packed in pairs, so they get 14, and are refused if only 13 are available.
- Each stretch gets the crew that would be cheapest if it were the whole trek, with everyone sent
  home by its end. A leg's stretches are chosen from last to first. Nobody is kept on just to save a
  permit or a walk home, unless ignoring all the marks or leaving out all the animals does that.
- Besides leaving out the animals, there's one exception. When a stretch gets no crew, the stretch
  just after it in that leg instead has its cheapest crew that lets both be carried, and a tie goes
  to fewer animals. **Stretches further on keep their crews.** So a leg with two or more marks can be
  refused though it could be carried, and there a change of rate can get it a price.
- A trek is planned with and without its marks, and with and without its animals, so up to four times.

## What's proved

For every quote that `trek_price.quote` returns:

- Every day has a load for each porter and animal, and none is above the limit.
- Those loads hold the food and fodder for everyone who's there, until they leave or the next
  resupply, and none for those who join later. They also hold the whole pieces of equipment that are
  needed by everyone who's there, the crew included. No piece is short or spare, though one that
  weighs nothing needs no carrier.
- Crews change only at a resupply or a mark, apart from animals and handlers who turn back at a ban.
  Either every mark starts a stretch, or only the resupplies do.
- There are just enough guides, cooks and handlers. No animal is used on a day that bans them, and
  no stretch has more porters or animals than are available.
- The wages are each crew member's full rate for each day that they walk. Animal hire, food and
  fodder are exactly the rates for those who are there on each day.
- On top of that, each porter, handler and animal who leaves is paid and fed in full, once, for the
  `days_home` of their last day. Nobody else is, and `costs.walks_home` is exactly that amount.
- Permits and transport are exactly what's needed for everyone who takes part, counting those who
  start and those who have to be added at each later stretch.
- What the clients pay is exactly those costs, the commission and a margin that's never negative.
- The list price is the lowest, in cents, that covers the costs at the given percentages.
- No margin, commission, discount or rounding changes the crew, their loads, their wages or any
  other cost, or whether the trek is refused.
- Before any rounding, a discount lowers the margin by exactly its amount, and it's cut only when
  that margin runs out. It leaves the list price and the commission as they were, and never raises
  the price, rounded or not.
- With `round_to`, the price per person is a whole multiple of it, and differs from the unrounded
  price by less than it. It's the nearest multiple, with halfway going up, unless that would leave a
  negative margin, and then it's the next one up.
- `price.rounding` is exactly that difference, and 0 without `round_to`. The margin gains or pays it
  for each client, and the list price, the discount and the commission don't change.

About refusals and the choice of crew:

- A load isn't called impossible if, ignoring any marks, each leg has an available crew that plainly
  has room.
- Nor is it if, following the marks, each leg has just one or two stretches, and there are available
  crews that plainly have room for them together. That's so whatever the rates.
- No available crew that plainly has room for a stretch's loads would be cheaper than the one that's
  chosen, if that stretch were the whole trek. There are two exceptions:
  - The quote may have the plan of the same trek with no animals available, but only if that costs
    less, or no plan was found with them.
  - A stretch may have a dearer crew if its cheapest leaves the stretch just before it, in that leg,
    with no crew that plainly has room. No cheaper crew would then plainly have room and leave one.
- Having animals available never gives a group higher costs than the same trek with none, and never
  gets it refused.
- Marking crew changes never gives a group higher costs than the same trek with no marks, and never
  gets it refused.
- If following the marks finds a plan, the quote never costs more than that plan.
- `ignores_crew_changes` is true just when a marked day doesn't start a stretch.
- A group is refused as too large to price only if its plan costs over a trillion.

A crew *plainly has room* if both of these hold on each day:

- Its carriers' limits add up to the whole load.
- For each piece of equipment, take its weight off every carrier's limit. What's left still adds up
  to all the pieces that are at least that heavy.

`trek_price.price_list` has one row for each group size, in order. A row has the price and the head
count of that size's quote, or else the same refusal.

A quote's `days()` has each day of the trek, in order, with just the party and the loads that were
planned for it.

Crew numbers are whole because their type is.

## Where the proofs stop

- They start from a `Trek` and end at a `Quote` or a `Row`, so they don't cover reading or printing.
- They cover the calls that return. They don't rule out a panic, or a call that never ends.
- They don't say that every trek that can be carried gets a price. A tight fit can be missed. And
  in a leg with two or more marks, a crew two or more stretches on can need more food than can be
  carried, so that the trek is refused though a dearer crew would do.
- They don't say that the stretches' crews are the cheapest when taken together, and they aren't
  always. [NOTES.md](NOTES.md) says how crews are chosen.

## What's only tested

- Which crew is chosen when the fit is tight or two cost the same, and which carrier takes what.
  On small treks, the crews, costs and prices are compared with a model that tries every crew.
- That marks are ignored when they'd cost just the same.
- That if no leg has more than one mark, no wage, hire or price decides whether a load is called
  impossible, even where the fit is tight.
- That following two or more marks in a leg finds a plan whenever each stretch has a crew that plainly
  has room, given the crews chosen after it. It's proved only where there's room whichever are chosen.
- The stretch, the day and the reason that are given for an impossible load. The same model checks
  that no crew could carry that day, if the stretch has such a day, and that the numbers available
  aren't blamed where a piece is too heavy.
- Which piece is named as ruling out the animals.
- That any trek is priced or refused, with no panic, and that the largest groups and very long legs
  finish in good time.
- The totals that `cargo_kg()` and `crew()` give a caller, and a refusal's words.
- Reading JSON, all that the command prints, and its exit codes.
- That another project can add the package with no grants and run the example above, and can't
  import the search or the packing. The command's own source compiles there too.

## What's checked at run time

Each number's range is checked when the trek is read or built, as are the crew's shelter and that
the margin and commission are under 100 percent. Overflow is checked wherever it could happen.

[NOTES.md](NOTES.md) has the choices that were made where the spec is silent.
