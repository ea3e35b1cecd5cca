import ./helpers { day, totals }

// It loses a quarter of its value in each of the years 2021 to 2023, and has 1,460 days in all.
fn washer(price: Price) -> Item {
  outlay = Outlay { price, made_on: day("2021-01-01"), worthless_on: day("2024-12-31") }
  Item(ItemId { name: "washer", generation: 1 }, ["Anna", "Ben", "Cem", "Dora"], outlay)
}

fn purchase_totals(payers: [Text]) -> Text {
  item = washer(48_001)
  totals(
    item.share_bill(:purchase, Receipt { price: 48_001, payers }, item.owners, day("2021-01-01"))
  )
}

test "value falls in a straight line, and stays at nothing" {
  item = washer(48_000)
  expect item.value_on(day("2021-01-01")) == 48_000
  expect item.value_on(day("2022-01-01")) == 36_000
  expect item.value_on(day("2024-12-30")) == 32
  expect item.value_on(day(each("2024-12-31", "9999-12-31"))) == 0
}

test "the owners pay back whoever paid" {
  expect purchase_totals(["Ben"]) == "Anna -12001, Ben 36001, Cem -12000, Dora -12000"
}

test "owners who all chipped in owe nothing, in whatever order they're named" {
  expect purchase_totals(["Dora", "Cem", "Anna", "Ben"]) == "Anna 0, Ben 0, Cem 0, Dora 0"
}

test "a newcomer buys the leaver's share, and nobody else gains or loses a cent" {
  var item = washer(48_003)
  postings = item.hand_over(["Ben", "Cem", "Dora", "Emil"], day("2022-01-01"))
  expect totals(postings) == "Anna 9001, Emil -9001"
}

test "those who stay buy the share of an empty room, and sell it later for less" {
  var item = washer(48_000)
  expect totals(item.hand_over(["Anna", "Ben", "Cem"], day("2022-01-01")))
    == "Anna -3000, Ben -3000, Cem -3000, Dora 9000"
  expect totals(item.hand_over(["Anna", "Ben", "Cem", "Emil"], day("2023-01-01")))
    == "Anna 2000, Ben 2000, Cem 2000, Emil -6000"
}

test "the last owners keep an item while the whole flat is empty" {
  var item = washer(48_000)
  expect item.hand_over([], day("2022-01-01")).is_empty()
  expect item.shares_on(day("2022-01-01")).map(share => share.cents) == [9000, 9000, 9000, 9000]
  expect totals(item.hand_over(["Emil"], day("2023-01-01")))
    == "Anna 6000, Ben 6000, Cem 6000, Dora 6000, Emil -24000"
}
