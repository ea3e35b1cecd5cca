// These tests run the real main on a simulated machine. Here are the helpers for that, and the
// tests of the command line itself. The folder commands/ has a file for each other subject.
import server/scenarios {
  check_all_or_nothing, check_concurrent, read_file, run_command, start_command, write_file,
}

pub fn with_no_book(scene: fn()) { scenarios.run(main, autostart: false, scene) }

pub fn with_flat(scene: fn()) {
  with_no_book(() => {
    _ = output_of("move --on 2021-01-01 --in Anna=1 --in Ben=2 --in Cem=3 --in Dora=4")
    scene()
  })
}

// The washer costs 487.00 and lasts 1,461 days, so it loses a euro every three days.
pub fn with_washer(scene: fn()) {
  with_flat(() => {
    _ = output_of("buy washer 487 --paid-by Anna --lasts 4y --on 2021-01-01")
    scene()
  })
}

pub const buy_tv = "buy TV 300 --paid-by Ben --on 2023-01-10"

pub const emil_replaces_dora = "move --on 2024-04-01 --out Dora --in Emil=4 --opt-out Emil=TV"

// The TV is entry 2, and is bought with these further options.
pub fn with_tv(options: Str, scene: fn()) {
  with_flat(() => {
    _ = output_of("{buy_tv} {options}")
    scene()
  })
}

// Just Anna and Ben live here, so a settlement is one payment. Entry 2 is a TV that she paid for.
pub fn with_flat_of_two(scene: fn()) {
  with_no_book(() => {
    run_all([
      "move --on 2024-01-01 --in Anna=1 --in Ben=2",
      "buy TV 300 --paid-by Anna --on 2024-01-01",
    ])
    scene()
  })
}

pub fn run_all(commands: [Text]) {
  for command in commands { _ = output_of(command) }
}

// Runs a command that has to succeed.
pub fn output_of(arguments: Str) -> Text { warned_output_of(arguments, []) }

// Runs a command that has to succeed, with just these warnings.
pub fn warned_output_of(arguments: Str, warnings: [Text]) -> Text {
  outcome = run_command(arguments)
  expect (outcome.exit_code, outcome.stderr) == (0, warnings.join(""))
  outcome.stdout.trim_end()
}

// Runs a command that has to fail with this code, and leave the book alone.
pub fn error_of(arguments: Str, exit_code: u8 = 1) -> Text {
  before = read_file("flat.json")
  outcome = run_command(arguments)
  expect (outcome.exit_code, outcome.stdout) == (exit_code, "")
  expect read_file("flat.json") == before
  outcome.stderr.trim_prefix("whose: ").trim_end()
}

// What an entry's heading says between its day and the entry that it replaces.
pub fn replaced_with(command: Str, cancelled: Int, day: Str) -> Text {
  heading = output_of("{command} --replaces {cancelled}").lines()[0]
  rest = heading.strip_prefix("Entry {cancelled + 1}, {day}: ")
    ?.strip_suffix(", in place of entry {cancelled}")
  rest else panic("the heading has both numbers and the day: {heading}")
}

// Anna never opts out, so there's always someone to share an item.
pub table Flatmate | spelled: Str {
  ben              | "Ben"
  cem              | "Cem"
  dora             | "Dora"
}

pub type Flatmates = List<Flatmate> where it.size <= 3

test "a wrong command line exits with 2" with scenarios {
  with_flat(() => {
    expect error_of("move", 2).contains("a move needs --out or --in")
    expect error_of("move --in Emil", 2).contains("--in")
    expect error_of("move --out Ben --on 2022-02-30", 2).contains("--on")
  })
}

test "--file names another book" with scenarios {
  with_no_book(() => {
    expect output_of("--file other.json move --in Anna=1").starts_with("Entry 1, ")
    expect read_file("other.json") is not none and read_file("flat.json") is none
  })
}

test "a damaged book is left as it is" with scenarios {
  with_no_book(() => {
    write_file("flat.json", each("", `{"entries": [`, `{"name": "something else"}`))
    expect error_of("move --in Anna=1", 2).starts_with("the book can't be read: ")
  })
}

test "shares shows an empty room, and who carries its share" with scenarios {
  with_washer(() => {
    _ = output_of("move --on 2021-10-28 --out Dora")
    expect output_of("shares --on 2021-10-31") == """
      Rooms on 2021-10-31
        1  Anna
        2  Ben
        3  Cem
        4  (empty)

      washer, worth 386.00 €
        Anna  1/3  128.67
        Ben   1/3  128.67
        Cem   1/3  128.66
      """
    expect output_of("shares --on 2020-01-01") == "Nobody has moved in by 2020-01-01."
  })
}

test "shares shows the last owners of an empty flat" with scenarios {
  with_washer(() => {
    _ = output_of("move --on 2021-10-28 --out Anna --out Ben --out Cem --out Dora")
    expect output_of("shares --on 2021-10-28").contains("Ben   1/4  96.75  waiting for a buyer")
  })
}

// An earlier version saved this. Anna and then Ben left on one day, and Ben has paid for her half.
const last_one_out: [u8] = embed "samples/last_one_out.json"

test "a saved book in which the last one out paid is put right by its next entry" with scenarios {
  with_no_book(() => {
    write_file("flat.json", last_one_out)
    paid = output_of("show 3")
    printed =
      output_of("move --in Cem=1 --opt-out Cem=washer --on {each("2024-04-01", "2025-01-01")}")
    expect printed.contains("Correction 5\n  1. Anna pays Ben 195.32 €\n")
    expect output_of("show 3") == paid
  })
}

test "log lists the entries, and show prints one again" with scenarios {
  with_washer(() => {
    printed = output_of("move --on 2021-10-28 --out Dora --in Emil=4")
    expect output_of("show 3") == printed
    expect output_of("log") == """
      1  2021-01-01: Anna moves into room 1, Ben moves into room 2, Cem moves into room 3, Dora moves into room 4
      2  2021-01-01: washer bought for 487.00 €, paid by Anna, to last until 2025-01-01
      3  2021-10-28: Dora moves out, Emil moves into room 4
      """
    number = each(0, 4, -1, Int.min_value())
    expect error_of("show {number}") == "there's no entry {number}"
  })
}

test "there's nothing to show before the first move" with scenarios {
  with_no_book(() => {
    expect error_of(each("log", "shares", "show 1")).starts_with("there's no book yet")
  })
}

test "payments are owed until they're marked as paid" with scenarios {
  with_washer(() => {
    _ = output_of("move --on 2021-10-28 --out Dora --in Emil=4")
    _ = output_of("paid 2 2")
    expect output_of("owed") == """
      Settlement 2 (partly paid)
        1. Ben pays Anna 121.75 €
        3. Dora pays Anna 121.75 €
      Settlement 3
        1. Emil pays Dora 96.75 €
      """
    expect output_of("paid 2") == "Settlement 2 (paid)"
    for _ in 0..2 { expect output_of("paid 3 1") == "Settlement 3 (paid)" }
    expect output_of("owed") == "Everything is paid."
  })
}

test "only a payment that exists can be paid" with scenarios {
  with_washer(() => {
    expect error_of("paid 3") == "there's no entry 3"
    expect error_of("paid 1") == "entry 1 has nothing to pay"
    payment = each(0, 4)
    expect error_of("paid 2 {payment}") == "settlement 2 has no payment {payment}"
  })
}

// The simulated clock starts on 2027-03-01.
test "without --on, the day is today" with scenarios {
  with_flat(() => {
    expect output_of("buy sofa 10 --paid-by Anna").starts_with("Entry 2, 2027-03-01: ")
    expect output_of("shares").starts_with("Rooms on 2027-03-01\n")
  })
}

test "someone is left out of a purchase however their name is typed" with scenarios {
  with_flat(() => {
    printed = output_of("buy TV 300 --paid-by Ben --without dORA --on 2021-01-01")
    expect printed.count("Dora") == 1 and printed.contains("without Dora")
    expect printed.contains("In all, Ben gets 200.00 €")
  })
}

test "a culprit or a room is the same however it's typed" with scenarios {
  with_washer(() => {
    command = each("repair WASHER 80 --paid-by Cem", "broke WASHER")
    expect output_of("{command} --fault bEN --on 2021-10-28").contains("Ben pays Cem")

    _ = output_of("move --on 2022-01-01 --in Emil=Attic")
    expect error_of("move --on 2022-01-01 --in Finn=attic")
      == "Emil still lives in room Attic on 2022-01-01"
  })
}

test "a name keeps its spelling after its entry is cancelled" with scenarios {
  with_washer(() => {
    _ = output_of("move --on 2021-10-28 --out Dora --in Emil=4")
    _ = output_of("retract 3")
    expect output_of("move --on 2021-10-28 --out Dora --in EMIL=4").contains("Emil pays Dora")
  })
}

// Each has a date, so that it doesn't matter when it runs.
table Concurrent | arguments: Str {
  move           | "move --on 2022-01-01 --out Dora --in Emil=4"
  repair         | "repair washer 80 --paid-by Ben --on 2021-06-01"
  sell           | "sell washer --to Dora --on 2022-01-01"
  paid           | "paid 2"
  retract        | "retract 2"
  owed           | "owed"
}

test "two commands at once act as if one ran after the other" (
  first: Concurrent,
  second: Concurrent,
) with scenarios {
  set_time_limit(120s)
  with_washer(() => check_concurrent(first.arguments, second.arguments))
}

// Running either of these a second time changes nothing, which is what the check expects.
test "whatever fails, the book is the old one or the new one" with scenarios {
  set_time_limit(120s)
  command = each("move --on 2022-01-01 --out Dora --in Emil=4", "paid 2")
  with_washer(() => check_all_or_nothing(command, reads: ["log", "owed"]))
}

test "a book whose settlement doesn't sum to zero is refused" with scenarios {
  with_washer(() => {
    saved = read_file("flat.json") else panic("the book was saved")
    write_file(
      "flat.json",
      saved.replace(`"cents": -12175`, each(`"cents": -12174`, `"cents": -9223372036854775807`)),
    )
    expect error_of("owed", 2).starts_with("the book can't be read: ")
  })
}

// Changes the first place where the saved book has `from`, as someone might in an editor. Spaces
// and line breaks are left out of the text that's searched.
fn edit_by_hand(from: Str, to: Str) {
  saved = read_file("flat.json") else panic("the book was saved")
  packed = saved.words().list().join("")
  (before, some(after)) = packed.cut_text(from) else panic("the book has the text to change")
  write_file("flat.json", "{before}{to}{after}")
}

// Neither reading the book nor changing it may get past the damage.
fn check_unreadable(reason: Str) {
  for command in ["owed", "paid 2", "move --on 2022-01-01 --out Dora"] {
    expect error_of(command, 2) == "the book can't be read: {reason}"
  }
}

const bad_payments = `"entries[1].settlement": breaks a rule on "postings" and "payments"`
const bens_payment = `{"payer":"Ben","payee":"Anna","cents":12175}`

test "a book that was only reformatted is read" with scenarios {
  with_washer(() => {
    owed = output_of("owed")
    edit_by_hand(bens_payment, bens_payment)
    expect output_of("owed") == owed
  })
}

test "a book whose payments don't match its lines is refused" with scenarios {
  with_washer(() => {
    edit_by_hand(
      "{bens_payment},",
      each(
        `{"payer":"Ben","payee":"Anna","cents":5},`,
        `{"payer":"Ben","payee":"Anna","cents":9223372036854775807},`,
        `{"payer":"Cem","payee":"Anna","cents":12175},`,
        "{bens_payment},{bens_payment},",
        "",
      ),
    )
    check_unreadable(bad_payments)
  })
}

test "the book that --file names is checked too, though flat.json is sound" with scenarios {
  with_washer(() => {
    sound = read_file("flat.json") else panic("the book was saved")
    write_file("old.json", sound.replace(`"cents": 12175`, `"cents": 12000`))
    expect error_of("--file old.json owed", 2) == "the book can't be read: {bad_payments}"
  })
}

// Each of these leaves everyone's total as it was.
test "a book with a payment that goes the wrong way, or nowhere, is refused" with scenarios {
  with_washer(() => {
    edit_by_hand(
      bens_payment,
      each(
        `{"payer":"Anna","payee":"Ben","cents":-12175}`,
        `{"payer":"Ben","payee":"Anna","cents":12176},{"payer":"Ben","payee":"Anna","cents":-1}`,
        `{"payer":"Ben","payee":"Anna","cents":12175},{"payer":"Ben","payee":"Anna","cents":0}`,
        `{"payer":"Ben","payee":"Anna","cents":12175},{"payer":"Ben","payee":"Ben","cents":5}`,
        `{"payer":"Ben","payee":"Eve","cents":12175},{"payer":"Eve","payee":"Anna","cents":12175}`,
      ),
    )
    check_unreadable(bad_payments)
  })
}

// The first version of the program saved this. Entry 2 is paid, and replaced by entry 4. Entry 5 is
// withdrawn, since entry 6 retracts it.
const first_layout: [u8] = embed "samples/first_layout.json"

fn with_saved_book(scene: fn()) {
  with_no_book(() => {
    write_file("flat.json", first_layout)
    scene()
  })
}

test "a book from before the stricter checks is still read" with scenarios {
  with_saved_book(() => {
    expect output_of("paid 3") == "Settlement 3 (paid)"
    expect output_of("owed") == """
      Correction 4
        1. Emil pays Anna 193.50 €
        2. Ben pays Anna 50.00 €
      """
  })
}

test "a line that was changed by hand to a share among nobody is still printed" with scenarios {
  with_washer(() => {
    edit_by_hand(`"people":4`, `"people":0`)
    expect output_of("show 2").contains("Anna bears 1/0 of the 487.00 purchase")
  })
}

test "a line whose bill was changed by hand to a huge amount is still printed" with scenarios {
  with_washer(() => {
    cents = each(Int.min_value(), Int.max_value())
    edit_by_hand(`"cents":48700,"people":1`, `"cents":` + "{cents}" + `,"people":1`)
    expect output_of("show 2").contains("Anna paid all of the ")
  })
}

test "a line whose sale was changed by hand to a huge price is still printed" with scenarios {
  with_washer(() => {
    _ = output_of("sell washer 100 --to Ben --on 2021-06-01")
    edit_by_hand(`"bought":10000`, `"bought":` + "{each(Int.min_value(), Int.max_value())}")
    expect output_of("show 3").contains("Ben buys it for ")
  })
}

// Earlier versions could save a book like this.
test "a book that already leaves out names that are nobody's can be put right" with scenarios {
  with_flat(() => {
    for item in ["TV", "sofa"] {
      _ = output_of("buy {item} 300 --paid-by Ben --without Dora --on 2021-01-01")
    }

    for _ in 0..2 { edit_by_hand(`"without":["Dora"]`, `"without":["Dori"]`) }
    expect output_of("move --on 2021-02-01 --in Emil=5").contains("Dora bears 1/4")
    expect error_of("buy TV 300 --paid-by Ben --without Dori --replaces 2")
      == "nobody called Dori has ever lived here"
    expect error_of("buy TV 300 --paid-by Ben --without Dora --replaces 2")
      == "nobody called Dori has ever lived here. --afresh drops what was kept from entry 2"
    _ = output_of("buy TV 300 --paid-by Ben --without Dora --replaces 2 --afresh")
    expect output_of("shares --on 2021-02-01").count("Opted out: Dora") == 1
  })
}

const bad_entries = `breaks a rule on "entries"`

test "a book with a paid mark for no payment is refused" with scenarios {
  with_saved_book(() => {
    edit_by_hand(`"paid":[1]`, each(`"paid":[1,2]`, `"paid":[0]`, `"paid":[-1]`))
    check_unreadable(bad_entries)
  })
}

test "a book that has withdrawn the wrong settlements is refused" with scenarios {
  with_saved_book(() => {
    (from, to) = each(
      (`"paid":[1],"is_withdrawn":false`, `"paid":[1],"is_withdrawn":true`),
      (`"paid":[],"is_withdrawn":true`, `"paid":[1],"is_withdrawn":true`),
      (`"paid":[],"is_withdrawn":true`, `"paid":[],"is_withdrawn":false`),
      (`"paid":[],"is_withdrawn":false`, `"paid":[],"is_withdrawn":true`),
    )
    edit_by_hand(from, to)
    check_unreadable(bad_entries)
  })
}

// Entry 7 itself, one that isn't there, a retraction, and two that are already cancelled.
test "a book that cancels what can't be cancelled is refused" with scenarios {
  with_saved_book(() => {
    action = `{"retract":` + "{each(7, 0, 8, Int.min_value(), 6, 2, 5)}" + `}`
    entry = `{"action":` + action + `,"settlement":{"postings":[],"payments":[]}}`
    edit_by_hand(`false}]}`, `false},` + entry + `]}`)
    check_unreadable(bad_entries)
  })
}

test "an entry is kept even if nobody reads its output" with scenarios {
  with_washer(() => {
    process = start_command("move --on 2022-01-01 --out Dora")
    process.close_output()
    expect process.wait_for_exit(1m) == 3
    expect output_of("show 3").contains("Dora moves out")
  })
}
