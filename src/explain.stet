// Writes a settlement as a list of payments, each with the lines that add up to it.
import time
import unicode
import ./money { euros }
import ./payments { Payment }
import ./postings { Bill, Posting, Trade }
import ./settlement { Settlement }

// One line under a payment.
data Line { subject: Text, cents: Int, why: Text }

// Dates are left out of the lines that are about `date` itself.
pub fn settlement_text(settlement: Settlement, date: time.Date?) -> Text {
  if settlement.payments.is_empty() { return "Nothing to pay.\n" }

  var text = "", explained = Set<Text>()
  for at, payment in settlement.payments {
    person = explained_by(settlement, payment)
    explained.add(person)
    text.add("{at + 1}. {payment_text(payment)}\n")
    text.add(lines_text(payment_lines(settlement, payment, person, date)))
  }

  // Between two people, one account is the other's mirror image.
  people = Set.of(settlement.postings.map(posting => posting.cause.person))
  if people.size > 2 {
    for person in people.difference(explained) { text.add(account_text(settlement, person, date)) }
  }

  text
}

pub fn payment_text(payment: Payment) -> Text {
  "{payment.payer} pays {payment.payee} {euros(payment.cents)} €"
}

pub fn fraction(out_of: Int) -> Text {
  if out_of == 1 { "all" } else { "1/{out_of}" }
}

pub fn indented(text: Str, indent: Str) -> Text {
  text.lines().map(line => "{indent}{line}\n").join("")
}

// A payment is explained by the payer's account, or by the payee's if that's spread over fewer
// payments. But the payee's mustn't seem to charge the payer for an item that they have no part in.
fn explained_by(settlement: Settlement, payment: Payment) -> Text {
  Payment { payer, payee, cents: _ } = payment
  is_simpler = settlement.payments.count(other => other.payee == payee)
    < settlement.payments.count(other => other.payer == payer)
  if not is_simpler { return payer }

  payer_lines = postings_of(settlement, payer).group_by(posting => posting.cause.item_id())
  payee_items = Set.of(postings_of(settlement, payee).map(posting => posting.cause.item_id()))
  payer_owes_for_all = payee_items.all(item => {
    payer_lines.get(item) is some(lines) and lines.sum(line => line.cents) < 0
  })

  if payer_owes_for_all { payee } else { payer }
}

// The person's own items, less their other payments, which leaves this one.
fn payment_lines(
  settlement: Settlement,
  payment: Payment,
  person: Str,
  date: time.Date?,
) -> List<Line> {
  is_payer = payment.payer == person
  var lines = item_lines(settlement, person, if is_payer { -1 } else { 1 }, date)
  others = settlement.payments.filter(other => {
    other != payment and (other.payer == person or other.payee == person)
  })

  if not others.is_empty() {
    why = if is_payer {
      "{person} pays this to {others.map(other => other.payee).join(", ")}"
    } else {
      "{person} gets this from {others.map(other => other.payer).join(", ")}"
    }

    lines.push(Line { subject: "less", cents: -others.sum(other => other.cents), why })
  }

  lines
}

fn postings_of(settlement: Settlement, person: Str) -> List<Posting> {
  settlement.postings.filter(posting => posting.cause.person == person)
}

fn account_text(settlement: Settlement, person: Str, date: time.Date?) -> Text {
  cents = item_lines(settlement, person, 1, date).sum(line => line.cents)
  outcome = match cents.sign() {
    1 => "gets {euros(cents)} €"
    -1 => "pays {euros(-cents)} €"
    else => "is even"
  }

  lines = item_lines(settlement, person, if cents < 0 { -1 } else { 1 }, date)
  "In all, {person} {outcome}\n{lines_text(lines)}"
}

// `sign` is -1 to show what the person owes as positive.
fn item_lines(settlement: Settlement, person: Str, sign: Int, date: time.Date?) -> List<Line> {
  postings_of(settlement, person)
    .sorted_by(posting => (posting.cause.item[..], posting.cause.generation, posting.cause.date))
    .map(posting => Line {
      subject: posting.cause.item,
      cents: sign * posting.cents,
      why: why(posting, date),
    })
}

fn lines_text(lines: [Line]) -> Text {
  rows = lines.map(line => cells(line))
  indented(unicode.format_table(rows, [:left, :right]), "     ")
}

fn cells(line: Line) -> List<Text> { [line.subject, euros(line.cents), line.why] }

fn why(posting: Posting, date: time.Date?) -> Text {
  deed = match posting.cause.reason {
    :paid(bill) => "paid {bill_text(bill)}"
    :shared(bill) => "bears {bill_text(bill)}"
    :suffered(bill) | :sold(bill) => "is owed {bill_text(bill)}"
    :traded(trade) => "{trade_text(trade)} of its value of {euros(trade.value)}"
    :bought(price) => "buys it for {euros(price)}"
    :received(price) => "received {euros(price)} for it"
  }

  times = times_over(posting)
  prefix = match (posting.is_taken_back, times > 0) {
    (false, _) => ""
    (true, false) => "taken back: "
    (true, true) => "correction undone: "
  }

  day = if posting.cause.date == date { "" } else { " on {posting.cause.date}" }
  count = match times {
    0 => " (odd cents only)"
    1 | -1 => ""
    else => " ({times.abs()} times)"
  }

  "{prefix}{posting.cause.person} {deed}{day}{count}"
}

// A posting is all that has changed for its cause, which like events of one day share. Returns how
// many of them it stands for. That's negative if it reverses them, and 0 if only odd cents moved.
fn times_over(posting: Posting) -> i128 {
  once = match posting.cause.reason {
    :paid(bill) | :suffered(bill) | :sold(bill) => part_of(bill.cents, bill.people)
    :shared(bill) => -part_of(bill.cents, bill.people)
    :traded(trade) => part_of(trade.value, trade.before) - part_of(trade.value, trade.after)
    :bought(price) | :received(price) => -i128(price)
  }

  // One event's odd cent mustn't make it count as several, however small its amount is.
  at_most = once.abs() + 1
  cents = i128(posting.cents)
  nearest = (cents.abs() + at_most / 2) / at_most
  nearest * cents.sign() * once.sign()
}

// A damaged book can have any numbers in a line's reason, and is still printed.
fn part_of(cents: Int, out_of: Int?) -> i128 {
  if out_of is some(people) and people >= 1 { i128(cents / people) } else { 0 }
}

fn bill_text(bill: Bill) -> Text {
  "{fraction(bill.people)} of the {euros(bill.cents)} {bill.kind.name}"
}

fn trade_text(trade: Trade) -> Text {
  match (trade.before, trade.after) {
    (none, some(after)) => "buys {fraction(after)}"
    (some(before), none) => "sells {fraction(before)}"
    (some(before), some(after)) => "goes from {fraction(before)} to {fraction(after)}"
    (none, none) => "has none"
  }
}
