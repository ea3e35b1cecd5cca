// Saving the book, and reading one that an earlier version saved or that is damaged.
import server/scenarios {
  check_all_or_nothing, check_concurrent, read_file, start_command, write_file,
}
import ../main { error_of, output_of, with_flat, with_no_book, with_washer }

with scenarios

// Each has a date, so that it doesn't matter when it runs.
table Concurrent | arguments: Str {
  move           | "move --on 2022-01-01 --out Dora --in Emil=4"
  repair         | "repair washer 80 --paid-by Ben --on 2021-06-01"
  sell           | "sell washer --to Dora --on 2022-01-01"
  paid           | "paid 2"
  retract        | "retract 2"
  owed           | "owed"
}

test "two commands at once act as if one ran after the other" (
  first: Concurrent,
  second: Concurrent,
) {
  set_time_limit(120s)
  with_washer(() => check_concurrent(first.arguments, second.arguments))
}

// Running either of these a second time changes nothing, which is what the check expects.
test "whatever fails, the book is the old one or the new one" {
  set_time_limit(120s)
  command = each("move --on 2022-01-01 --out Dora --in Emil=4", "paid 2")
  with_washer(() => check_all_or_nothing(command, reads: ["log", "owed"]))
}

test "an entry is kept even if nobody reads its output" {
  with_washer(() => {
    process = start_command("move --on 2022-01-01 --out Dora")
    process.close_output()
    expect process.wait_for_exit(1m) == 3
    expect output_of("show 3").contains("Dora moves out")
  })
}

// Changes the first place where the saved book has `from`, as someone might in an editor. Spaces
// and line breaks are left out of the text that's searched.
fn edit_by_hand(from: Str, to: Str) {
  saved = read_file("flat.json") else panic("the book was saved")
  packed = saved.words().list().join("")
  (before, some(after)) = packed.cut_text(from) else panic("the book has the text to change")
  write_file("flat.json", "{before}{to}{after}")
}

// Neither reading the book nor changing it may get past the damage.
fn check_unreadable(reason: Str) {
  for command in ["owed", "paid 2", "move --on 2022-01-01 --out Dora"] {
    expect error_of(command, 2) == "the book can't be read: {reason}"
  }
}

const bad_payments = `"entries[1].settlement": breaks a rule on "postings" and "payments"`
const bens_payment = `{"payer":"Ben","payee":"Anna","cents":12175}`

const bad_entries = `breaks a rule on "entries"`

// The first version of the program saved this. Entry 2 is paid, and replaced by entry 4. Entry 5 is
// withdrawn, since entry 6 retracts it.
const first_layout: [u8] = embed "../samples/first_layout.json"

fn with_saved_book(scene: fn()) {
  with_no_book(() => {
    write_file("flat.json", first_layout)
    scene()
  })
}

test "a book from before the stricter checks is still read" {
  with_saved_book(() => {
    expect output_of("paid 3") == "Settlement 3 (paid)"
    expect output_of("owed") == """
      Correction 4
        1. Emil pays Anna 193.50 €
        2. Ben pays Anna 50.00 €
      """
  })
}

// An earlier version saved this. Anna and then Ben left on one day, and Ben has paid for her half.
const last_one_out: [u8] = embed "../samples/last_one_out.json"

test "a saved book in which the last one out paid is put right by its next entry" {
  with_no_book(() => {
    write_file("flat.json", last_one_out)
    paid = output_of("show 3")
    printed =
      output_of("move --in Cem=1 --opt-out Cem=washer --on {each("2024-04-01", "2025-01-01")}")
    expect printed.contains("Correction 5\n  1. Anna pays Ben 195.32 €\n")
    expect output_of("show 3") == paid
  })
}

// Earlier versions could save a book like this.
test "a book that already leaves out names that are nobody's can be put right" {
  with_flat(() => {
    for item in ["TV", "sofa"] {
      _ = output_of("buy {item} 300 --paid-by Ben --without Dora --on 2021-01-01")
    }

    for _ in 0..2 { edit_by_hand(`"without":["Dora"]`, `"without":["Dori"]`) }
    expect output_of("move --on 2021-02-01 --in Emil=5").contains("Dora bears 1/4")
    expect error_of("buy TV 300 --paid-by Ben --without Dori --replaces 2")
      == "nobody called Dori has ever lived here"
    expect error_of("buy TV 300 --paid-by Ben --without Dora --replaces 2")
      == "nobody called Dori has ever lived here. --afresh drops what was kept from entry 2"
    _ = output_of("buy TV 300 --paid-by Ben --without Dora --replaces 2 --afresh")
    expect output_of("shares --on 2021-02-01").count("Opted out: Dora") == 1
  })
}

test "a book that was only reformatted is read" {
  with_washer(() => {
    owed = output_of("owed")
    edit_by_hand(bens_payment, bens_payment)
    expect output_of("owed") == owed
  })
}

test "a line that was changed by hand to a share among nobody is still printed" {
  with_washer(() => {
    edit_by_hand(`"people":4`, `"people":0`)
    expect output_of("show 2").contains("Anna bears 1/0 of the 487.00 purchase")
  })
}

test "a line whose bill was changed by hand to a huge amount is still printed" {
  with_washer(() => {
    cents = each(Int.min_value(), Int.max_value())
    edit_by_hand(`"cents":48700,"people":1`, `"cents":` + "{cents}" + `,"people":1`)
    expect output_of("show 2").contains("Anna paid all of the ")
  })
}

test "a line whose sale was changed by hand to a huge price is still printed" {
  with_washer(() => {
    _ = output_of("sell washer 100 --to Ben --on 2021-06-01")
    edit_by_hand(`"bought":10000`, `"bought":` + "{each(Int.min_value(), Int.max_value())}")
    expect output_of("show 3").contains("Ben buys it for ")
  })
}

test "a damaged book is left as it is" {
  with_no_book(() => {
    write_file("flat.json", each("", `{"entries": [`, `{"name": "something else"}`))
    expect error_of("move --in Anna=1", 2).starts_with("the book can't be read: ")
  })
}

test "a book whose settlement doesn't sum to zero is refused" {
  with_washer(() => {
    saved = read_file("flat.json") else panic("the book was saved")
    write_file(
      "flat.json",
      saved.replace(`"cents": -12175`, each(`"cents": -12174`, `"cents": -9223372036854775807`)),
    )
    expect error_of("owed", 2).starts_with("the book can't be read: ")
  })
}

test "a book whose payments don't match its lines is refused" {
  with_washer(() => {
    edit_by_hand(
      "{bens_payment},",
      each(
        `{"payer":"Ben","payee":"Anna","cents":5},`,
        `{"payer":"Ben","payee":"Anna","cents":9223372036854775807},`,
        `{"payer":"Cem","payee":"Anna","cents":12175},`,
        "{bens_payment},{bens_payment},",
        "",
      ),
    )
    check_unreadable(bad_payments)
  })
}

test "the book that --file names is checked too, though flat.json is sound" {
  with_washer(() => {
    sound = read_file("flat.json") else panic("the book was saved")
    write_file("old.json", sound.replace(`"cents": 12175`, `"cents": 12000`))
    expect error_of("--file old.json owed", 2) == "the book can't be read: {bad_payments}"
  })
}

// Each of these leaves everyone's total as it was.
test "a book with a payment that goes the wrong way, or nowhere, is refused" {
  with_washer(() => {
    edit_by_hand(
      bens_payment,
      each(
        `{"payer":"Anna","payee":"Ben","cents":-12175}`,
        `{"payer":"Ben","payee":"Anna","cents":12176},{"payer":"Ben","payee":"Anna","cents":-1}`,
        `{"payer":"Ben","payee":"Anna","cents":12175},{"payer":"Ben","payee":"Anna","cents":0}`,
        `{"payer":"Ben","payee":"Anna","cents":12175},{"payer":"Ben","payee":"Ben","cents":5}`,
        `{"payer":"Ben","payee":"Eve","cents":12175},{"payer":"Eve","payee":"Anna","cents":12175}`,
      ),
    )
    check_unreadable(bad_payments)
  })
}

test "a book with a paid mark for no payment is refused" {
  with_saved_book(() => {
    edit_by_hand(`"paid":[1]`, each(`"paid":[1,2]`, `"paid":[0]`, `"paid":[-1]`))
    check_unreadable(bad_entries)
  })
}

test "a book that has withdrawn the wrong settlements is refused" {
  with_saved_book(() => {
    (from, to) = each(
      (`"paid":[1],"is_withdrawn":false`, `"paid":[1],"is_withdrawn":true`),
      (`"paid":[],"is_withdrawn":true`, `"paid":[1],"is_withdrawn":true`),
      (`"paid":[],"is_withdrawn":true`, `"paid":[],"is_withdrawn":false`),
      (`"paid":[],"is_withdrawn":false`, `"paid":[],"is_withdrawn":true`),
    )
    edit_by_hand(from, to)
    check_unreadable(bad_entries)
  })
}

// Entry 7 itself, one that isn't there, a retraction, and two that are already cancelled.
test "a book that cancels what can't be cancelled is refused" {
  with_saved_book(() => {
    action = `{"retract":` + "{each(7, 0, 8, Int.min_value(), 6, 2, 5)}" + `}`
    entry = `{"action":` + action + `,"settlement":{"postings":[],"payments":[]}}`
    edit_by_hand(`false}]}`, `false},` + entry + `]}`)
    check_unreadable(bad_entries)
  })
}
