import json
import ./book { Book }
import ./drafts { Draft }
import ./events { Event, Purchase, Receipt }
import ./helpers { day, founding, move, purchase }
import ./postings { Cause }

// The text of the last event's settlement, in a flat that has a washer and a sofa.
fn explained(events: [Event]) -> Text {
  washer = purchase("2021-01-01", "washer", 48_000, "Anna")
  sofa = purchase("2021-01-01", "sofa", 16_000, "Ben")
  var book = Book.new()
  for event in [founding(), washer, sofa] + events { _ = book.add(Draft.as_typed(:record(event))) }
  entry = book.entries[book.entries.size - 1]
  settlement_text(entry.settlement, entry.action.event()?.date).trim_end()
}

test "one newcomer makes one payment" {
  expect explained([move("2022-01-01", ["Dora"], [("Emil", "4")])]) == """
    1. Emil pays Dora 120.00 €
         sofa    30.00  Emil buys 1/4 of its value of 120.00
         washer  90.00  Emil buys 1/4 of its value of 360.00
    """
}

test "the person whose account explains no payment gets a total" {
  expect explained([move("2022-01-01", ["Dora"], [])]) == """
    1. Anna pays Dora 40.00 €
         sofa    10.00  Anna goes from 1/4 to 1/3 of its value of 120.00
         washer  30.00  Anna goes from 1/4 to 1/3 of its value of 360.00
    2. Ben pays Dora 40.00 €
         sofa    10.00  Ben goes from 1/4 to 1/3 of its value of 120.00
         washer  30.00  Ben goes from 1/4 to 1/3 of its value of 360.00
    3. Cem pays Dora 40.00 €
         sofa    10.00  Cem goes from 1/4 to 1/3 of its value of 120.00
         washer  30.00  Cem goes from 1/4 to 1/3 of its value of 360.00
    In all, Dora gets 120.00 €
         sofa    30.00  Dora sells 1/4 of its value of 120.00
         washer  90.00  Dora sells 1/4 of its value of 360.00
    """
}

test "a payment's lines allow for the same person's other payments" {
  text = explained([move("2022-01-01", ["Cem", "Dora"], [("Emil", "4")])])
  expect text.contains("""
    4. Emil pays Dora 40.00 €
         sofa      40.00  Emil buys 1/3 of its value of 120.00
         washer   120.00  Emil buys 1/3 of its value of 360.00
         less    -120.00  Emil pays this to Cem
    """)
}

// Anna and Ben each pay three of the five who lent the money, and only Gül is paid by both.
test "a payee's lines allow for what they get from others" {
  lenders: List<Text> = ["Cem", "Dora", "Emil", "Finn", "Gül"]
  receipt = Receipt { price: 1000, payers: lenders }
  lamp = Purchase { item: "lamp", receipt, worthless_on: day("2030-01-01"), without: lenders }
  text = explained([
    move("2022-01-01", [], [("Emil", "5"), ("Finn", "6"), ("Gül", "7")]),
    Event { date: day("2022-01-01"), change: :purchase(lamp) },
  ])
  expect text.contains("""
    5. Anna pays Gül 1.00 €
         lamp   2.00  Gül paid 1/5 of the 10.00 purchase
         less  -1.00  Gül gets this from Ben
    """)
}

test "a correction gives the date of each later move" {
  text = explained([
    move("2022-01-01", ["Dora"], [("Emil", "4")]),
    purchase("2021-01-01", "lamp", 4000, "Anna"),
  ])
  expect text.contains("""
    4. Dora pays Anna 2.50 €
         lamp  10.00  Dora bears 1/4 of the 40.00 purchase
         lamp  -7.50  Dora sells 1/4 of its value of 30.00 on 2022-01-01
    """)
}

test "a move after everything has worn out costs nothing" {
  expect explained([move("2030-01-01", ["Dora"], [("Emil", "4")])]) == "Nothing to pay."
}

fn tv_trade(person: Str, generation: Int, cents: Int) -> Posting {
  (before, after): (Int?, Int?) = if cents > 0 { (4, none) } else { (none, 4) }
  trade = Trade { value: 4 * cents.abs(), before, after }
  cause = Cause { person, item: "TV", generation, date: day("2022-01-01"), reason: :traded(trade) }
  Posting { cause, cents }
}

test "a payment never lists another item of the same name, in which the payer has no part" {
  postings = [
    tv_trade("Emil", 1, -2000),
    tv_trade("Anna", 1, 1000),
    tv_trade("Ben", 1, 1000),
    tv_trade("Anna", 2, 300),
    tv_trade("Ben", 2, -300),
  ]
  expect settlement_text(Settlement.between([], postings), day("2022-01-01")).starts_with("""
    1. Emil pays Anna 13.00 €
         TV    20.00  Emil buys 1/4 of its value of 80.00
         less  -7.00  Emil pays this to Ben
    """)
}

// It takes minutes if anything goes through the lines, or just one person's, for each line.
test "a settlement of 100,000 lines is read and explained in time" {
  set_time_limit(30s)
  payees = each(2, 20)
  var postings = List<Posting>()
  for at in 0..50_000 {
    cause = Cause { person: "Anna", item: "item {at}", date: day("2021-01-01"), reason: :bought(1) }
    postings.push(Posting { cause, cents: -1 })
    postings.push(Posting { cause: Cause { ..cause, person: "P{at % payees}" }, cents: 1 })
  }

  saved = json.encode(Settlement.between([], postings))
  expect settlement_text(json.decode<Settlement>(saved), none).lines().size > postings.size
}
