# Trek price per person

This program tells an outfitter what to charge each client for a guided trek. Every porter also
needs food and shelter, so it keeps adding crew until everything can be carried, with pack animals
where they're allowed and don't raise the costs. It then adds wages, food, permits, transport,
margin and agent commission. It's a Stet package, `trek_price`, with a small command that drives it.

## Pricing a trek

Build the command, and give it a trek:

    stet build src/trek-price/main.stet -o tmp/trek-price
    tmp/trek-price examples/salkantay.json

It prints a price for each group size:

```text
Salkantay and the Inca Trail, 6 days, in USD

Clients  Porters  Animals  Total crew  List price  Discount  Per person
      2        6        3           9    1,889.65      0.00    1,889.65
      3        7        3          10    1,461.20      0.00    1,461.20
      4        8        3          11    1,246.97      0.00    1,246.97
      5        9        4          12    1,132.58      0.00    1,132.58
      6       10        4          13    1,082.62     54.13    1,028.49
      7       11        4          14    1,014.29     50.71      963.58
      8       12        4          15      986.61     49.33      937.28
      9       13        5          18    1,021.99     51.09      970.90
     10       14        6          19      987.29     78.98      908.31
     11       16        7          21      977.60     78.20      899.40
     12       17        7          22      946.49     75.71      870.78
```

Add `--clients 6` to get [a breakdown](examples/salkantay.6-clients.txt) of one group's daily loads
and costs. That group needn't be one of the listed sizes.

With no file, the command reads standard input. If a group size has no price, it says why, prices
the others and exits with 1. It exits with 2 for bad input, and with 3 if its output was lost.

## What's proved

These promises are proved for every quote, and the price list is proved to have the same prices,
head counts and refusals.

- **Nobody is overloaded.** No porter or animal carries more than the limit on any day. No animal
  walks on a day that bans them, and no crew has more porters or animals than are available.
- **Everything is carried.** Each day's loads have just the equipment for those who are there, the
  crew included, and their food and fodder until they leave or the next resupply.
- **The crew is paid in full.** Everyone gets their full rate for each day that they walk, and for
  any walk home that they're owed. Crew numbers are whole, with just enough guides, cooks and
  handlers.
- **The price covers the costs.** The clients pay exactly the costs, the commission and a margin
  that's never negative. The list price is the lowest, in cents, that does so at the given
  percentages.
- **Discounts come out of the margin, and never out of wages.** A discount is cut only when the
  margin runs out, and never raises a price. Rounding too moves only the price and the margin. No
  percentage or rounding changes a crew, a load or a cost.
- **More options do no harm.** Marking crew changes, or having animals available, never raises a
  group's costs and never gets it refused.
- **A crew that plainly has room isn't overlooked.** A load isn't called impossible if each leg
  between resupplies has such a crew available. The same goes for following the crew changes, if no
  leg has more than one. No such crew is cheaper for its own days than the one that's chosen, apart
  from the two exceptions under [How crews are chosen](#how-crews-are-chosen).

A crew *plainly has room* if, on each day, its carriers' limits add up to the whole load. Also, with
any one piece's weight taken off every limit, they must still add up to all the pieces that are at
least that heavy.

`stet prove --list-claims` lists the exact claims. They also cover each heading of the costs, the
multiple that a price is rounded to, and that a quote's `days()` has every day just as it's planned.

### Where the proofs stop

- They don't say that every trek that can be carried gets a price. A tight fit can be missed, and so
  can a way through a leg with two or more crew changes.
- They don't say that the crews are the cheapest when taken together, and they aren't always.
- They start from a `Trek` and end at a `Quote` or a `Row`, so they don't cover reading or printing.
- They cover the calls that return. They don't rule out a panic, or a call that never ends.

Each number's range is checked at run time, when the trek is read or built. So are the crew's
shelter, and that the margin and commission add up to under 100 percent. Overflow is checked too.

### What's only tested

- Tests check which crew is chosen when the fit is tight or there's a tie, and which carrier takes
  what. On small treks, they compare the crews, costs and prices with a model that tries every crew.
- They check that no rate decides whether a tight load is impossible, if no leg has more than one
  crew change. Where a leg has more, they check that a plan is found if each crew plainly has room,
  given the crews chosen after it.
- They check the day and the reason in a refusal, and which piece is named as too heavy.
- They check that any trek is priced or refused with no panic, and that the largest groups and very
  long legs finish in good time.
- They check the reading of JSON, all that the command prints, its exit codes, a refusal's words,
  and the totals from `cargo_kg()` and `crew()`.
- They check that another project can add the package with no grants, run the example below and
  compile the command's source, and that it can't import the search for a crew or the packing.

## Describing a trek

Start from [examples/salkantay.json](examples/salkantay.json). Fields marked ? can be left out.

| Field | What it holds |
|-|-|
| `name`, `currency` | Labels. All amounts are in that one currency. |
| `group` | The `smallest` and `largest` number of clients to price. |
| `days` | Each has a `name`, `animals_allowed`? and `resupply`?, which means that food is collected before that day's walk. Both are false unless given. It can also have `crew_change`? and `days_home`?, as below. |
| `equipment` | Each has a `name`, the `kg` of one piece, `per` and `shared_by`?. At least one must be per `crew`, for their shelter. |
| `client_food`, `crew_food` | `kg_per_day` and `cost_per_day` for one person. |
| `guides`, `cooks`? | One is hired for every `clients_each`, at `wage_per_day`. |
| `porters` | How many are `available`, `wage_per_day`, and `limit_kg`, which includes their own things. |
| `animals`? | `available`, `limit_kg`, `hire_per_day`, `fodder` (like food) and `handlers` (`animals_each`, `wage_per_day`). |
| `permits`?, `transport`? | Each has a `name`, a `price`, `per` and `shared_by`?. |
| `terms` | `margin_percent`, `commission_percent` and `discounts`? (`percent`, `from_clients`?), all as shares of the list price. It can also have `round_to`?, as below. |

`per` is `group`, `client`, `crew` (guides, cooks, porters and handlers), `person` (clients and
crew), `porter` or `animal`. So `"per": "crew", "shared_by": 4` is one for every four crew, rounded
up.

### Crew changes and walks home

A *leg* runs from one resupply to the next. Mark a day with `"crew_change": true` if porters,
animals and handlers can join or leave before its walk. The marks cut a leg into *stretches*, each
with its own crew. No food is collected there, so those who go on have had theirs carried, and those
who join bring their own. A mark on a leg's first day changes nothing. Porters walk all of a
stretch. Animals and their handlers join at its start, and leave before the first day that bans
them.

**The marks are used all or none.** A group's quote ignores every one of them if that costs the same
or less, or is the only way found to carry the trek. One costly mark can outweigh what the others
save, so removing one mark can lower a price. The breakdown has a note when they're ignored, unless
each is on a leg's first day.

`days_home` is the days' walk home from where that day ends, from 0 to 1,000, and 0 unless given.
Each porter, handler and animal whose last day that is gets that many more days of wage or hire, and
of food or fodder, which is bought on the way. That holds at a crew change, a resupply, a ban and
the trek's end. Guides and cooks travel back with the clients, and get none.

[examples/choquequirao.json](examples/choquequirao.json) has mules waiting on its second day, and
pays walks home. [Its breakdown](examples/choquequirao.6-clients.txt) ends with what those cost.

### Rounding for a brochure

Put `"round_to": 10` in the `terms`, and a price of 1,028.49 becomes 1,030.00. It can be any amount
from 0.01 to 1,000,000. The price per person, after any discount, goes to the nearest multiple, and
exactly halfway goes up. The margin gains or pays the difference, and the list price, the discount
and the commission stay as they are. The price list and the breakdown then show the change for one
client as `Rounding`, such as `+1.51` or `-3.58`.

**A price goes up if the margin can't pay for it to go down,** even where the multiple below is
nearer, so that it always covers the costs and the commission. That can happen with a thin margin, a
deep discount or a large `round_to`.

## How crews are chosen

A leg's stretches are chosen from last to first. Each gets the crew that would be cheapest if it
were the whole trek, counting permits, transport and everyone's walk home, and a tie goes to fewer
animals. So nobody is kept on just to save a permit or a walk home, unless ignoring all the marks or
leaving out all the animals does that. There are two exceptions.

1. **The animals may all be left out.** Mules can be cheapest for one stretch and still raise the
   trek's costs, as when porters are paid home and others hired a day later. A group's quote leaves
   out every animal if that costs less, or is the only way found to carry the trek. It then has the
   plan and price of that trek with none available. A tie keeps the animals. They're never dropped
   from just the stretches where they add to the costs.
2. **A stretch may get a dearer crew, so that the one before it can be carried.** When a stretch
   gets no crew, the next one in that leg instead has its cheapest crew that lets both be carried,
   and a tie goes to fewer animals. Stretches further on keep their crews. So a leg with two or more
   marks can be refused though it could be carried, and there a change of rate can get it a price.

A trek is therefore planned up to four times, with and without its marks and its animals.

The number of porters or animals `available` is a limit for one stretch. Places that are given up
and later filled go to new people. Permits, transport and the price list count everyone who takes
part, so the list can show more porters than are available.

**A tight load can get several more carriers than it needs,** or be refused if they aren't
available. The heaviest pieces are packed first, and porters are hired only for what's left behind.
With pieces of 8, 6 and 6 kg per client and a 20 kg limit, 12 porters could carry for 12 clients.
But the 8s are packed in pairs, so they get 14, and are refused if only 13 are available.

A piece per `animal` that's above both the porters' and the animals' limits rules out every animal.
If animals are available and some day allows them, the breakdown has a note that names the first.

## Using the library

In your own project, add the package from this folder. It needs no grants.

    stet add PATH/TO/THIS/FOLDER local/trek_price

This src/main.stet prices the trek on its standard input:

```stet
import io
import local/trek_price
import local/trek_price/trek

fn main() {
  trip = trek.read(io.read_stdin())
  for row in trek_price.price_list(trip) {
    match row.outcome {
      :priced(_, price) => Console.print("{row.clients} clients pay {price.per_person} each")
      :refused(why) => Console.print("{row.clients} clients: {trek_price.refusal_text(trip, why)}")
    }
  }
}
```

    stet run < PATH/TO/THIS/FOLDER/examples/salkantay.json

It prints a line for each group size, from `2 clients pay 1889.65 each` to
`12 clients pay 870.78 each`.

| Call | What it gives |
|-|-|
| `trek.read(json)` | A `Trek`, or a failure whose message says what's wrong and where. |
| `trek_price.price_list(trip)` | A row for each group size, with its head count and price, or its `Refusal`. |
| `trek_price.quote(trip, clients)` | One group's `costs`, `price` and `legs`. It fails with a `Refusal`. |
| `quote.legs` | A `LegPlan` for each stretch, whose `stage.leg` is that stretch's days. Despite their names, these are whole legs only where no mark is used. `StretchPlan` and `Stretch` are other names for `LegPlan` and `Leg`. |
| `quote.costs.walks_home` | How much of the wages, animal hire and food is for walks home. It's already in those, and in `costs.total()`. |
| `quote.price.rounding` | What rounding added for one client, which is negative if the price went down, and 0 without `round_to`. It's already in `per_person` and `group_margin`. A row's price has it too. |
| `quote.ignores_crew_changes` | True if the quote ignores the marks, and any of them is after a leg's first day. |
| `quote.animals_ruled_out_by` | The name of the piece in the breakdown's note on animals, or none if it has no such note. |
| `quote.days()` | Each day's `party` (with `crew()`, `porters` and `animals`), `cargo_kg()` and `loads`. |
| `trek_price.refusal_text(trip, refusal)` | That trek's refusal in the command's words. |

A load has its `carrier`, a porter or an animal, and its `cargo`, with a `weight()`, the kg of
`food`, and `lots`. `lots[i].count` is how many pieces it has of `trip.equipment[i]`. A `Refusal` is
`:too_costly`, or `:impossible(load)` with a `day` and a `reason`.

**The library counts days from 0,** so `quote.days()[3]` and a refusal's `day: 3` are both the
fourth day, `trip.days[3]`. The command and `refusal_text` call that day 4.

You can also build a `trek.Trek` in code, with the fields above, as
[tests/caller.tests](tests/caller.tests) does. Its numbers get the same checks, but there a bad one
is a compile error or a panic. So test a number that a user typed first, as in `trek.Count.of(n)`,
which gives none if it's out of range. `stet doc local/trek_price` lists every type and its rules.

## Working on it

Run `stet prove --thorough`, and then `stet test --thorough --scripts`. [NOTES.md](NOTES.md) has the
rules that must always hold, and the smaller choices that were made where the spec is silent.

The files in tests/ are named for the rules that they check, as a caller sees them, and tests/model/
has the slow model. A module in src/ has its own tests beside it, and src/samples.tests has the
treks that the tests share. The scripts in test/ run the built command.
