// What the commands print.
import ./book { Book }
import ./events { Event, Move }
import ./explain
import ./money { euros }

// An entry with its settlement, explained.
pub fn entry_text(book: Book, number: Int) -> Text {
  entry = book.entries[number - 1]
  heading = "Entry {number}, {event_text(entry.event)}\n\n"
  settlement = explain.settlement_text(entry.settlement, entry.event.date)
  if entry.settlement.payments.is_empty() { return heading + settlement }

  title = if entry.is_correction { "Correction" } else { "Settlement" }
  "{heading}{title} {number}\n{explain.indented(settlement, "  ")}"
}

fn event_text(event: Event) -> Text {
  what = match event.change {
    :move(move) => move_text(move)
    :purchase(purchase) => {
      payers = purchase.receipt.payers.join(" and ")
      "{purchase.item} bought for {euros(purchase.receipt.price)} €, paid by {payers}"
        + ", to last until {purchase.worthless_on}"
    }
  }

  "{event.date}: {what}"
}

fn move_text(move: Move) -> Text {
  leaving = move.leavers.map(person => "{person} moves out")
  arriving = move.arrivals.map(arrival => "{arrival.person} moves into room {arrival.room}")
  (leaving + arriving).join(", ")
}
