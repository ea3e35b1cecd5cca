// Turns what was typed into the change that it describes.
import time
import ./book { Book }
import ./events {
  Arrival, Breakage, Change, Choice, Move, Purchase, Receipt, Repair, RepairKind, refusal,
}
import ./names { Spellings }
import ./options { Amount, BrokeOptions, BuyOptions, Lifespan, MoveOptions, Payers, RepairOptions }

// The spellings that the book already has. Each kind of name has its own.
pub type Names { people: Spellings, rooms: Spellings, items: Spellings }

// Cancelled entries count too, since their settlements may stand.
pub fn Names.of(book: Book) -> Names {
  var people = List<Text>(), rooms = List<Text>(), items = List<Text>()
  for event in book.entries.filter_map(entry => entry.action.event()) {
    if event.change is :move(move) {
      people.append(move.arrivals.map(arrival => arrival.person))
      rooms.append(move.arrivals.map(arrival => arrival.room))
    } else if event.change is :purchase(purchase) {
      items.push(purchase.item)
    }
  }

  Names { people: Spellings.of(people), rooms: Spellings.of(rooms), items: Spellings.of(items) }
}

pub fn move(edit names: Names, options: MoveOptions) -> Change {
  leavers = options.leavers.map(person => names.people.spell(person))
  arrivals = options.arrivals.map(((person, room)) => {
    Arrival { person: names.people.spell(person), room: names.rooms.spell(room) }
  })

  opt_outs = options.opt_outs.map(((person, item)) => choice(edit names, person, item))
  :move(Move { leavers, arrivals, opt_outs })
}

pub fn choice(edit names: Names, person: Str, item: Str) -> Choice {
  Choice { person: names.people.spell(person), item: names.items.spell(item) }
}

pub fn purchase(
  edit names: Names,
  item: Str,
  price: Amount,
  options: BuyOptions,
  date: time.Date,
) -> Change {
  :purchase(Purchase {
    item: names.items.spell(item),
    receipt: receipt(edit names, price, options.payers),
    worthless_on: end_of(options.lasts, date),
    without: options.without.map(person => names.people.spell(person)),
  })
}

pub fn repair(
  edit names: Names,
  item: Str,
  price: Amount,
  options: RepairOptions,
  date: time.Date,
) -> Change {
  kind: RepairKind = match (options.fault, options.lasts) {
    (some(culprit), _) => :damage(names.people.spell(culprit))
    (none, some(lifespan)) => :improvement(end_of(lifespan, date))
    (none, none) => :upkeep
  }

  :repair(Repair {
    item: names.items.spell(item),
    receipt: receipt(edit names, price, options.payers),
    kind,
  })
}

pub fn breakage(edit names: Names, item: Str, options: BrokeOptions) -> Change {
  culprit = options.fault.map(person => names.people.spell(person))
  :breakage(Breakage { item: names.items.spell(item), culprit })
}

fn receipt(edit names: Names, price: Amount, payers: Payers) -> Receipt {
  Receipt { price: price.cents, payers: payers.map(payer => names.people.spell(payer)) }
}

fn end_of(lifespan: Lifespan, start: time.Date) -> time.Date {
  start.plus_months(lifespan.months) else fail refusal("it can't last beyond the year 9999")
}
