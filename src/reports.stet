// What the commands print.
import time
import unicode
import ./book { Book, Entry }
import ./events { Breakage, Event, Move, Purchase, Receipt, Repair, Sale, Stake }
import ./explain
import ./flat { Flat }
import ./item { Item }
import ./money { euros }

// An entry with its settlement, explained.
pub fn entry_text(book: Book, number: Int) -> Text {
  entry = book.entry(number)
  var text = "Entry {number}, {summary(book, number)}\n\n"
  if entry.action.cancelled_entry() is some(cancelled) {
    text.add(withdrawal_text(book, cancelled))
  }

  date = entry.action.event().map(event => event.date)
  settlement = explain.settlement_text(entry.settlement, date)
  if entry.settlement.payments.is_empty() { return text + settlement }
  "{text}{title_text(book, number)}\n{explain.indented(settlement, "  ")}"
}

fn summary(book: Book, number: Int) -> Text {
  text = match book.entry(number).action {
    :record(event) => event_text(event)
    :replace(cancelled, event) => "{event_text(event)}, in place of entry {cancelled}"
    :retract(cancelled) => "retracts entry {cancelled}"
  }

  later = book.cancelled_by(number) else return text
  "{text} (cancelled by entry {later})"
}

fn withdrawal_text(book: Book, number: Int) -> Text {
  entry = book.entry(number)
  if not entry.is_withdrawn or entry.settlement.payments.is_empty() { return "" }
  "Settlement {number} is withdrawn, since none of it was marked as paid.\n"
    + "Anyone who did pay should be given that money back.\n\n"
}

// A settlement's title, and what's left to pay of it.
pub fn progress_text(book: Book, number: Int) -> Text {
  "{title_text(book, number)}\n{open_payments(book.entry(number)).map(line => "  {line}\n").join("")}"
}

pub fn owed_text(book: Book) -> Text {
  var text = ""
  for number in 1..=book.entries.size {
    if not open_payments(book.entry(number)).is_empty() { text.add(progress_text(book, number)) }
  }

  if text.is_empty() { "Everything is paid.\n" } else { text }
}

fn title_text(book: Book, number: Int) -> Text {
  entry = book.entry(number)
  kind = if entry.is_correction { "Correction" } else { "Settlement" }
  "{kind} {number}{state_text(entry)}"
}

fn state_text(entry: Entry) -> Str {
  if entry.is_withdrawn { return " (withdrawn)" }
  if entry.paid.is_empty() { return "" }
  if open_payments(entry).is_empty() { " (paid)" } else { " (partly paid)" }
}

fn open_payments(entry: Entry) -> List<Text> {
  if entry.is_withdrawn { return [] }
  var lines = List<Text>()
  for at, payment in entry.settlement.payments {
    if not entry.paid.has(at + 1) { lines.push("{at + 1}. {explain.payment_text(payment)}") }
  }

  lines
}

pub fn log_text(book: Book) -> Text {
  var rows = List<List<Text>>()
  for number in 1..=book.entries.size { rows.push(["{number}", summary(book, number)]) }
  unicode.format_table(rows, [:right])
}

pub fn shares_text(book: Book, date: time.Date) -> Text {
  flat = book.flat_on(date)
  if flat.rooms.is_empty() { return "Nobody has moved in by {date}.\n" }

  var rooms = List<List<Text>>()
  for room in flat.rooms { rooms.push([room, flat.resident_of(room) else "(empty)"]) }
  var text = "Rooms on {date}\n{table_text(rooms, [])}"
  for item in flat.items { text.add("\n{item_text(flat, item, date)}") }
  text
}

fn item_text(flat: Flat, item: Item, date: time.Date) -> Text {
  offer = match item.status {
    :in_use => ""
    :on_offer(since) => ", on offer since {since}"
    :broken(on) => return "{item.id.name}, broken on {on}\n"
    :sold(on) => return "{item.id.name}, sold on {on}\n"
  }

  users = flat.users_of(item.id.name)
  var rows = List<List<Text>>()
  for share in item.shares_on(date) {
    note = if item.status is :in_use and users.has(share.person) {
      ""
    } else {
      "waiting for a buyer"
    }

    rows.push([share.person, explain.fraction(share.out_of), euros(share.cents), note])
  }

  var text = "{item.id.name}, worth {euros(item.value_on(date))} €{offer}\n"
  text.add(table_text(rows, [:left, :left, :right]))
  opted_out = flat.residents().filter(person => not users.has(person))
  if not opted_out.is_empty() { text.add("  Opted out: {opted_out.join(", ")}\n") }
  text
}

fn table_text(rows: [List<Text>], alignments: [unicode.Align]) -> Text {
  explain.indented(unicode.format_table(rows, alignments), "  ")
}

fn event_text(event: Event) -> Text {
  what = match event.change {
    :move(move) => move_text(move)
    :purchase(purchase) => purchase_text(purchase)
    :repair(repair) => repair_text(repair)
    :breakage(breakage) => breakage_text(breakage)
    :opt_out(stake) => opt_out_text(stake)
    :opt_in(stake) => "{stake.person} opts into {stake.item}"
    :offer(offer) => "{offer.item} offered for sale"
    :sale(sale) => sale_text(sale)
  }

  "{event.date}: {what}"
}

fn move_text(move: Move) -> Text {
  leaving = move.leavers.map(person => "{person} moves out")
  arriving = move.arrivals.map(arrival => "{arrival.person} moves into room {arrival.room}")
  (leaving + arriving + move.opt_outs.map(stake => opt_out_text(stake))).join(", ")
}

fn purchase_text(purchase: Purchase) -> Text {
  var text = "{purchase.item} bought {receipt_text(purchase.receipt)}"
  text.add(", to last until {purchase.worthless_on}")
  if not purchase.without.is_empty() { text.add(", without {purchase.without.join(" and ")}") }
  text
}

fn repair_text(repair: Repair) -> Text {
  text = "{repair.item} repaired {receipt_text(repair.receipt)}"
  match repair.kind {
    :upkeep => text
    :improvement(worthless_on) => "{text}, to last until {worthless_on}"
    :damage(culprit) => "{text}, after damage by {culprit}"
  }
}

fn breakage_text(breakage: Breakage) -> Text {
  culprit = breakage.culprit else return "{breakage.item} broken"
  "{breakage.item} broken by {culprit}"
}

fn sale_text(sale: Sale) -> Text {
  match sale.kind {
    :to_flatmate(some(price)) => "{sale.item} sold to {sale.person} for {euros(price)} €"
    :to_flatmate(none) => "{sale.item} sold to {sale.person} at its value"
    :to_outsider(price) => "{sale.item} sold for {euros(price)} €, received by {sale.person}"
  }
}

fn receipt_text(receipt: Receipt) -> Text {
  "for {euros(receipt.price)} €, paid by {receipt.payers.join(" and ")}"
}

fn opt_out_text(stake: Stake) -> Text { "{stake.person} opts out of {stake.item}" }
