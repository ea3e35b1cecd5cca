import ./helpers { day, founding, move, purchase, totals }

fn with_washer() -> Flat {
  var flat = Flat.new()
  _ = flat.apply(founding())
  _ = flat.apply(purchase("2021-01-01", "washer", 48_000, "Anna"))
  flat
}

fn Flat.refusal_of(self, event: Event) -> Text {
  var flat = copy self
  _ = flat.apply(event) catch refused { return refused.message }
  "it was accepted"
}

test "a move passes on a share of every item" {
  var flat = with_washer()
  expect totals(flat.apply(purchase("2022-01-01", "sofa", 20_000, "Ben")))
    == "Anna -5000, Ben 15000, Cem -5000, Dora -5000"
  expect totals(flat.apply(move("2022-01-01", ["Dora"], [("Emil", "4")])))
    == "Dora 14000, Emil -14000"
}

test "a newcomer takes over the leaver's odd cent of a repair" {
  var flat = with_washer()
  _ = flat.apply(move("2022-01-01", ["Anna"], [("Emil", "1")]))
  receipt = Receipt { price: 4001, payers: ["Ben"] }
  change: Change = :repair(Repair { item: "washer", receipt, kind: :upkeep })
  expect totals(flat.apply(Event { date: day("2022-02-01"), change }))
    == "Ben 3001, Cem -1000, Dora -1000, Emil -1001"
}

test "a room stands empty after a move out" {
  var flat = with_washer()
  _ = flat.apply(move("2022-01-01", ["Dora"], []))
  expect flat.rooms.has("4") and flat.resident_of("4") is none
  expect flat.resident_of("3") == "Cem"
}

test "swapping rooms costs nothing" {
  var flat = with_washer()
  expect flat.apply(move("2022-01-02", ["Anna", "Ben"], [("Anna", "2"), ("Ben", "1")])).is_empty()
}

test "a move that can't have happened is refused" {
  flat = with_washer()
  expect flat.refusal_of(move("2022-01-01", ["Emil"], [])) == "Emil doesn't live here on 2022-01-01"
  expect flat.refusal_of(move("2022-01-01", [], [("Ben", "5")]))
    == "Ben already lives here on 2022-01-01"
  expect flat.refusal_of(move("2022-01-01", [], [("Emil", "4")]))
    == "Dora still lives in room 4 on 2022-01-01"
}

test "a purchase needs a name that isn't in use, a known payer and an owner" {
  var flat = with_washer()
  expect flat.refusal_of(purchase("2022-01-01", "washer", 1, "Ben")).contains("another name")
  expect flat.refusal_of(purchase("2022-01-01", "sofa", 1, "Emil"))
    == "Emil hasn't moved in by 2022-01-01"

  _ = flat.apply(move("2022-01-01", ["Anna", "Ben", "Cem", "Dora"], []))
  expect flat.refusal_of(purchase("2022-01-02", "sofa", 1, "Ben"))
    == "nobody is here to share sofa on 2022-01-02"
}
