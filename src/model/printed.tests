// What's printed and saved for drawn histories. The readers of printed text come first.
import json
import ../book { Book }
import ../explain
import ../money { Price }
import ../reports
import ../settlement { Settlement }
import ./trial { Step, trial_of }

fn cents_in(word: Str) -> Int {
  word.replace(".", "").to_int() else panic("that's an amount")
}

// Reads the printed text, in which the lines under each amount have to add up to it.
fn check_explanation(settlement: Settlement) {
  if settlement.payments.is_empty() { return }
  var left = 0
  for line in explain.settlement_text(settlement, none).lines() {
    words = line.words().list()
    if line.starts_with(" ") {
      left -= cents_in(words[1])
    } else {
      expect left == 0
      left = if line.ends_with("is even") { 0 } else { cents_in(words[words.size - 2]) }
    }
  }

  expect left == 0
}

// Reads a fraction, such as "1/4" or "all", in sixtieths.
fn sixtieths_in(word: Str) -> Int? {
  if word == "all" { return 60 }
  60 / try (try word.strip_prefix("1/")).to_int()
}

// What someone gets according to the words of a line, in sixtieths of a cent.
fn said_by(words: [Str]) -> Int {
  whole = cents_in(words.last_where(word => word.has('.')) else panic("a line names an amount"))
  parts = words.filter_map(word => sixtieths_in(word))
  part = if words.has("it") {
    -60  // They bought it outright, or received its price.
  } else if words.has("goes") {
    parts[0] - parts[1]
  } else if words.has("bears") or words.has("buys") {
    -parts[0]
  } else {
    parts[0]
  }

  times = if words.has("times)") {
    words[words.size - 2].trim_prefix("(").to_int() else panic("that's a count")
  } else if words.has("(odd") {
    0
  } else {
    1
  }

  (if words[0] == "taken" { -1 } else { 1 }) * times * part * whole
}

// Checks each printed line as a flatmate would, by working out what its words come to.
fn check_reasons(settlement: Settlement, odd_cents: Int) {
  var payer = ""
  for line in explain.settlement_text(settlement, none).lines() {
    words = line.words().list()
    if not line.starts_with(" ") {
      payer = if words.find("pays") is some(at) { words[at - 1] } else { "" }
    } else if words[0] != "less" {
      gets = if words.has(payer) { -cents_in(words[1]) } else { cents_in(words[1]) }
      expect (gets * 60 - said_by(words[2..])).abs() <= odd_cents * 60
    }
  }
}

// The lines of a text that ask for a payment, without their indentation.
fn payments_in(text: Str) -> List<Text> {
  text.lines()
    .filter(line => line.words().get(2) == "pays" and line.ends_with(" €"))
    .map(line => "{line.trim()}")
}

test "each item sums to zero, and each payment to its lines" (steps: List<Step>, cents: Price) {
  for entry in trial_of(steps, cents).book.entries {
    for item in Set.of(entry.settlement.postings.map(posting => posting.cause.item_id())) {
      postings = entry.settlement.postings.filter(posting => posting.cause.item_id() == item)
      expect postings.sum(posting => posting.cents) == 0
    }

    check_explanation(entry.settlement)
  }
}

// Like events of one day share a line in a correction, so some steps are taken twice.
test "each line's amount is what its words say" (steps: List<(Step, Bool)>, cents: Price) {
  repeated = steps.flat_map(((step, is_twice)) => List.filled(if is_twice { 2 } else { 1 }, step))
  for at, entry in trial_of(repeated, cents).book.entries {
    // Each entry so far can have rounded a share before a trade, and again after it.
    check_reasons(entry.settlement, odd_cents: 2 * (at + 1))
  }
}

test "each payment is printed, and is owed until it's paid or withdrawn" (
  steps: List<Step>,
  cents: Price,
) {
  book = trial_of(steps, cents).book
  var owed = List<Text>()
  for at, entry in book.entries {
    var all = List<Text>()
    for place, payment in entry.settlement.payments {
      amount = "{payment.cents / 100}.{(payment.cents % 100).zero_pad(2)}"
      line = "{place + 1}. {payment.payer} pays {payment.payee} {amount} €"
      all.push(line)
      if not entry.is_withdrawn and not entry.paid.has(place + 1) { owed.push(line) }
    }

    expect payments_in(reports.entry_text(book, at + 1)) == all
  }

  expect payments_in(reports.owed_text(book)) == owed
}

test "a saved book reads back the same" (steps: List<Step>, cents: Price) {
  book = trial_of(steps, cents).book
  expect json.decode_saved<Book>(json.encode(book)) == book
}
