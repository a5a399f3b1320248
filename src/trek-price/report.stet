// Lays out the library's answers as text for the outfitter.
import printf
import trek_price { Carrier, DayPlan, Load, Quote, Row, refusal_text }
import unicode { Align }
import trek_price/trek { Money, Trek }

pub fn price_list(trek: Trek, rows: [Row]) -> Text {
  var headings: List<Text> = [
    "Clients", "Porters", "Animals", "Total crew", "List price", "Discount",
  ]
  if is_rounded(trek) { headings.push("Rounding") }
  headings.push("Per person")

  var cells: List<List<Text>> = [headings]
  var notes = ""
  for Row { clients, outcome } in rows {
    group = clients.with_noun("client", "clients")
    match outcome {
      :priced(everyone, price) => {
        counts = [clients, everyone.porters, everyone.animals, everyone.crew()].map(n => "{n}")
        var amounts: List<Text> = [money(price.list), money(price.discount)]
        if is_rounded(trek) { amounts.push(signed(price.rounding)) }
        cells.push(counts + amounts + [money(price.per_person)])
        if price.discount_withheld > 0 { notes += "{group}: {withheld(price.discount_withheld)}\n" }
      }
      :refused(refusal) => {
        cells.push(["{clients}"] + List.filled(headings.size - 2, "-") + ["no price"])
        notes += "{group}: {refusal_text(trek, refusal)}\n"
      }
    }
  }

  listing =
    "{title(trek)}\n\n{unicode.format_table(cells, List.filled(cells[0].size, Align.right))}"
  if notes.is_empty() { listing } else { "{listing}\n{notes}" }
}

// Shows how one group's price comes about: who walks each day, and where the money goes.
pub fn breakdown(trek: Trek, quote: Quote) -> Text {
  group = quote.clients.with_noun("client", "clients")
  cut = quote.price.discount_withheld
  walks = quote.costs.walks_home
  var notes = ""
  if quote.ignores_crew_changes {
    notes += "Note: the crew changes were ignored, because following them all gave no cheaper plan\n"
  }

  if quote.animals_ruled_out_by is some(piece) {
    reason = "one {safe(piece)} weighs more than anyone can carry"
    notes += "Note: no animals can be used, because {reason}\n"
  }

  if cut > 0 { notes += "Note: {withheld(cut)}\n" }
  if walks > 0 {
    notes += "Note: the costs include {money(walks)} for walks home\n"
  }

  tables =
    "{title(trek)}, for {group}\n\n{day_table(trek, quote.days())}\n{money_table(trek, quote)}"
  if notes.is_empty() { tables } else { "{tables}\n{notes}" }
}

fn day_table(trek: Trek, days: [DayPlan]) -> Text {
  var cells: List<List<Text>> = [
    [
      "Day", "", "Total crew", "Porters", "Animals", "Cargo kg", "Heaviest porter",
      "Heaviest animal",
    ],
  ]

  for at, day in days {
    cells.push([
      "{at + 1}",
      trek.days[at].name,
      "{day.party.crew()}",
      "{day.party.porters}",
      "{day.party.animals}",
      "{day.cargo_kg()}",
      heaviest(day.loads, :porter),
      heaviest(day.loads, :animal),
    ])
  }

  unicode.format_table(cells, [:right, :left, :right, :right, :right, :right, :right, :right])
}

fn heaviest(loads: [Load], carrier: Carrier) -> Text {
  weights = loads.filter(load => load.carrier == carrier).map(load => load.cargo.weight())
  if weights.max() is some(kg) { "{kg}" } else { "-" }
}

fn money_table(trek: Trek, quote: Quote) -> Text {
  Quote { clients, costs: spent, price, .. } = quote
  var cells: List<List<Text>> = [
    ["Wages", money(spent.wages)],
    ["Animal hire", money(spent.animal_hire)],
    ["Food and fodder", money(spent.food)],
    ["Permits", money(spent.permits)],
    ["Transport", money(spent.transport)],
    ["Agent commission", money(price.commission * clients)],
    ["Margin, after any discount", money(price.group_margin)],
    ["Group total", money(price.per_person * clients)],
    [],
    ["List price per person", money(price.list)],
    ["Discount", money(price.discount)],
  ]

  if is_rounded(trek) { cells.push(["Rounding", signed(price.rounding)]) }
  cells.push(["Price per person", money(price.per_person)])
  unicode.format_table(cells, [:left, :right])
}

fn is_rounded(trek: Trek) -> Bool { trek.terms.round_to is not none }

fn title(trek: Trek) -> Text {
  "{safe(trek.name)}, {trek.days.size.with_noun("day", "days")}, in {safe(trek.currency)}"
}

fn withheld(amount: Money) -> Text {
  "the discount was cut by {money(amount)} per person, because the margin ran out"
}

fn money(amount: Money) -> Text { amount.text().with_commas() }

fn signed(change: Money) -> Text {
  if change > 0 { "+{money(change)}" } else { money(change) }
}

// Names come from the trek's file, so they mustn't be able to control the terminal.
fn safe(name: Str) -> Text { printf.replace_control_chars(name) }
