import time
import ./events { Arrival, Event, Move, Purchase, Receipt }
import ./money { Price }
import ./postings { Posting }

pub fn day(text: Str) -> time.Date { time.Date.read(text) else panic("a test's date is valid") }

// What each person gets in all, in cents and by name, such as "Anna 300, Ben -300".
pub fn totals(postings: [Posting]) -> Text {
  var by_person = Map<Text, Int>()
  for posting in postings {
    by_person.get_or_insert(posting.cause.person, 0) += posting.cents
  }

  by_person.keys().sorted().map(person => "{person} {by_person[person]}").join(", ")
}

pub fn move(date: Str, leavers: [Text], arrivals: [(Text, Text)]) -> Event {
  change = Move { leavers, arrivals: arrivals.map(((person, room)) => Arrival { person, room }) }
  Event { date: day(date), change: :move(change) }
}

pub fn founding() -> Event {
  move("2021-01-01", [], [("Anna", "1"), ("Ben", "2"), ("Cem", "3"), ("Dora", "4")])
}

// The item lasts 1,460 days, so it loses a quarter of its price in each year that has 365.
pub fn purchase(date: Str, item: Str, price: Price, payer: Str) -> Event {
  worthless_on = day(date).plus_days(1460) else panic("a test's date is far from the year 9999")
  receipt = Receipt { price, payers: [payer] }
  Event { date: day(date), change: :purchase(Purchase { item, receipt, worthless_on }) }
}
