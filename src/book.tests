import ./helpers { day, founding, move, purchase, totals }

fn Book.record(edit self, event: Event) -> Int { @add(Draft.as_typed(:record(event))) }

// Anna buys a washer, Emil replaces Dora a year later, and Finn replaces Emil a year after that.
fn lived_in() -> Book {
  var book = Book.new()
  _ = book.record(founding())
  _ = book.record(purchase("2021-01-01", "washer", 48_000, "Anna"))
  _ = book.record(move("2022-01-01", ["Dora"], [("Emil", "4")]))
  _ = book.record(move("2023-01-01", ["Emil"], [("Finn", "4")]))
  book
}

fn Book.totals_of(self, number: Int) -> Text { totals(@entries[number - 1].settlement.postings) }

test "each entry settles just what it changed" {
  book = lived_in()
  expect book.totals_of(1) == ""
  expect book.totals_of(2) == "Anna 36000, Ben -12000, Cem -12000, Dora -12000"
  expect book.totals_of(3) == "Dora 9000, Emil -9000"
  expect book.totals_of(4) == "Emil 6000, Finn -6000"
  expect not book.entries.any(entry => entry.is_correction)
}

test "a receipt found later is a correction, in which everyone pays for their own time" {
  var book = lived_in()
  expect book.record(purchase("2021-01-01", "sofa", 16_000, "Ben")) == 5
  expect book.entries[..4] == lived_in().entries
  expect book.entries[4].is_correction
  expect book.totals_of(5) == "Anna -4000, Ben 12000, Cem -4000, Dora -1000, Emil -1000, Finn -2000"
}

test "a correction leaves out those who had already gone" {
  var book = lived_in()
  _ = book.record(purchase("2022-01-01", "sofa", 16_000, "Ben"))
  expect book.totals_of(5) == "Anna -4000, Ben 12000, Cem -4000, Emil -1000, Finn -3000"
}

// Whoever has lived here longest bears a purchase's odd cent, and from the move on that's Ben.
test "a backdated move passes on a later purchase's odd cent, as if it had been on time" {
  swap = move("2022-01-01", ["Anna"], [("Emil", "1")])
  sofa = purchase("2022-06-01", "sofa", 10_001, "Cem")
  var on_time = Book.new(), late = Book.new()
  for event in [founding(), swap, sofa] { _ = on_time.record(event) }
  for event in [founding(), sofa, swap] { _ = late.record(event) }

  expect on_time.totals_of(3) == "Ben -2501, Cem 7501, Dora -2500, Emil -2500"
  expect late.totals_of(2) == "Anna -2501, Ben -2500, Cem 7501, Dora -2500"
  expect late.totals_of(3) == "Anna 2501, Ben -1, Emil -2500"
}

test "a late entry that contradicts a later one is refused" {
  var book = lived_in()
  expect book.record(move("2021-06-01", ["Dora"], [])) fails events.Refusal {
    message: "that doesn't fit with entry 3: Dora doesn't live here on 2022-01-01",
  }

  expect book == lived_in()
}

test "the flat can be seen as it was on any day" {
  expect lived_in().flat_on(day("2020-12-31")).items.is_empty()
  expect lived_in().flat_on(day("2021-12-31")).resident_of("4") == "Dora"
  expect lived_in().flat_on(day("2022-01-01")).resident_of("4") == "Emil"
}
