// Turns what was typed into an event, and records it.
import time
import ./book { Book }
import ./events { Arrival, Event, Move }
import ./names { Spellings }
import ./options { MoveOptions }
import ./reports

// The spellings that the book already has. Each kind of name has its own.
type Names { people: Spellings, rooms: Spellings }

fn Names.of(book: Book) -> Names {
  flat = book.latest_flat()
  Names { people: Spellings.of(flat.people.keys()), rooms: Spellings.of(flat.rooms.keys()) }
}

pub fn move(edit book: Book, options: MoveOptions, date: time.Date) -> Text {
  var names = Names.of(book)
  move = Move {
    leavers: options.leavers.map(person => names.people.spell(person)),
    arrivals: options.arrivals.map(((person, room)) => {
      Arrival { person: names.people.spell(person), room: names.rooms.spell(room) }
    }),
  }

  number = book.record(Event { date, change: :move(move) })
  reports.entry_text(book, number)
}
