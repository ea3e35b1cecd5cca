// What the commands print.
import time
import unicode
import ./book { Book }
import ./events { Breakage, Choice, Event, Move, Purchase, Receipt, Repair }
import ./explain
import ./flat { Flat }
import ./item { Item }
import ./money { euros }

// An entry with its settlement, explained.
pub fn entry_text(book: Book, number: Int) -> Text {
  entry = book.entry(number)
  heading = "Entry {number}, {event_text(entry.event)}\n\n"
  settlement = explain.settlement_text(entry.settlement, entry.event.date)
  if entry.settlement.payments.is_empty() { return heading + settlement }

  "{heading}{title_text(book, number)}\n{explain.indented(settlement, "  ")}"
}

// A settlement's title, and what's left to pay of it.
pub fn progress_text(book: Book, number: Int) -> Text {
  "{title_text(book, number)}\n{open_payments(book, number).map(line => "  {line}\n").join("")}"
}

pub fn owed_text(book: Book) -> Text {
  var text = ""
  for number in 1..=book.entries.size {
    if not open_payments(book, number).is_empty() { text.add(progress_text(book, number)) }
  }

  if text.is_empty() { "Everything is paid.\n" } else { text }
}

fn title_text(book: Book, number: Int) -> Text {
  entry = book.entry(number)
  kind = if entry.is_correction { "Correction" } else { "Settlement" }
  open_count = open_payments(book, number).size
  state = if open_count == 0 {
    " (paid)"
  } else if open_count < entry.settlement.payments.size {
    " (partly paid)"
  } else {
    ""
  }

  "{kind} {number}{state}"
}

fn open_payments(book: Book, number: Int) -> List<Text> {
  var lines = List<Text>()
  for at, payment in book.entry(number).settlement.payments {
    if not book.is_paid(number, at + 1) { lines.push("{at + 1}. {explain.payment_text(payment)}") }
  }

  lines
}

pub fn log_text(book: Book) -> Text {
  var rows = List<List<Text>>()
  for at, entry in book.entries { rows.push(["{at + 1}", event_text(entry.event)]) }
  unicode.format_table(rows, [:right])
}

pub fn shares_text(book: Book, date: time.Date) -> Text {
  flat = book.flat_on(date)
  if flat.rooms.is_empty() { return "Nobody has moved in by {date}.\n" }

  var rooms = List<List<Text>>()
  for room in flat.rooms { rooms.push([room, flat.resident_of(room) else "(empty)"]) }
  var text = "Rooms on {date}\n{table_text(rooms, [])}"
  for item in flat.items { text.add("\n{item_text(flat, item, date)}") }
  text
}

fn item_text(flat: Flat, item: Item, date: time.Date) -> Text {
  if item.broken_on is some(broken_on) { return "{item.name}, broken on {broken_on}\n" }

  users = flat.users_of(item.name)
  var rows = List<List<Text>>()
  for share in item.shares_on(date) {
    note = if users.has(share.person) { "" } else { "waiting for a buyer" }
    rows.push([share.person, explain.fraction(share.out_of), euros(share.cents), note])
  }

  var text = "{item.name}, worth {euros(item.value_on(date))} €\n"
  text.add(table_text(rows, [:left, :left, :right]))
  opted_out = flat.residents().filter(person => not users.has(person))
  if not opted_out.is_empty() { text.add("  Opted out: {opted_out.join(", ")}\n") }
  text
}

fn table_text(rows: [List<Text>], alignments: [unicode.Align]) -> Text {
  explain.indented(unicode.format_table(rows, alignments), "  ")
}

fn event_text(event: Event) -> Text {
  what = match event.change {
    :move(move) => move_text(move)
    :purchase(purchase) => purchase_text(purchase)
    :repair(repair) => repair_text(repair)
    :breakage(breakage) => breakage_text(breakage)
    :opt_out(choice) => opt_out_text(choice)
    :opt_in(choice) => "{choice.person} opts into {choice.item}"
  }

  "{event.date}: {what}"
}

fn move_text(move: Move) -> Text {
  leaving = move.leavers.map(person => "{person} moves out")
  arriving = move.arrivals.map(arrival => "{arrival.person} moves into room {arrival.room}")
  (leaving + arriving + move.opt_outs.map(choice => opt_out_text(choice))).join(", ")
}

fn purchase_text(purchase: Purchase) -> Text {
  var text = "{purchase.item} bought {receipt_text(purchase.receipt)}"
  text.add(", to last until {purchase.worthless_on}")
  if not purchase.without.is_empty() { text.add(", without {purchase.without.join(" and ")}") }
  text
}

fn repair_text(repair: Repair) -> Text {
  text = "{repair.item} repaired {receipt_text(repair.receipt)}"
  match repair.kind {
    :upkeep => text
    :improvement(worthless_on) => "{text}, to last until {worthless_on}"
    :damage(culprit) => "{text}, after damage by {culprit}"
  }
}

fn breakage_text(breakage: Breakage) -> Text {
  culprit = breakage.culprit else return "{breakage.item} broken"
  "{breakage.item} broken by {culprit}"
}

fn receipt_text(receipt: Receipt) -> Text {
  "for {euros(receipt.price)} €, paid by {receipt.payers.join(" and ")}"
}

fn opt_out_text(choice: Choice) -> Text { "{choice.person} opts out of {choice.item}" }
