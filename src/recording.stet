// Turns what was typed into the change that it describes. If `replaced` is an event of the same
// kind, the change keeps its opt-outs, and its lifespan or culprit unless another was typed.
import time
import ./book { Book }
import ./events {
  Arrival, Breakage, Change, Choice, Event, Move, Offer, Purchase, Receipt, Repair, RepairKind,
  Sale, SaleKind, refusal,
}
import ./names { Spellings }
import ./options {
  Amount, BrokeOptions, BuyOptions, Command, MoveOptions, Payers, RepairOptions, SellOptions,
}

pub fn event_of(book: Book, command: Command, date: time.Date, replaced: Event?) -> Event {
  var names = Names.of(book)
  change: Change = match command {
    :move(options) => move(edit names, options, replaced)
    :buy(item, price, options) => purchase(edit names, item, price, options, date, replaced)
    :repair(item, price, options) => repair(edit names, item, price, options, date, replaced)
    :broke(item, options) => breakage(edit names, item, options, replaced)
    :sell(options) => sale(edit names, options)
    :offer(item, _) => :offer(Offer { item: names.items.spell(item) })
    :opt_out(person, item, _) => :opt_out(choice(edit names, person, item))
    :opt_in(person, item, _) => :opt_in(choice(edit names, person, item))
    :retract(_) | :paid(_, _) | :owed | :shares(_) | :log | :show(_) =>
      panic("the command records an event")
  }

  Event { date, change }
}

// The spellings that the book already has. Each kind of name has its own.
type Names { people: Spellings, rooms: Spellings, items: Spellings }

// Cancelled entries count too, since their settlements may stand.
fn Names.of(book: Book) -> Names {
  var people = List<Text>(), rooms = List<Text>(), items = List<Text>()
  for event in book.entries.filter_map(entry => entry.action.event()) {
    if event.change is :move(move) {
      people.append(move.arrivals.map(arrival => arrival.person))
      rooms.append(move.arrivals.map(arrival => arrival.room))
    } else if event.change is :purchase(purchase) {
      items.push(purchase.item)
    }
  }

  Names { people: Spellings.of(people), rooms: Spellings.of(rooms), items: Spellings.of(items) }
}

fn move(edit names: Names, options: MoveOptions, replaced: Event?) -> Change {
  leavers = options.leavers.map(person => names.people.spell(person))
  arrivals = options.arrivals.map(((person, room)) => {
    Arrival { person: names.people.spell(person), room: names.rooms.spell(room) }
  })

  var opt_outs = options.opt_outs.map(((person, item)) => choice(edit names, person, item))
  if replaced?.change is :move(kept) { opt_outs = once_each(kept.opt_outs + opt_outs) }
  :move(Move { leavers, arrivals, opt_outs })
}

fn choice(edit names: Names, person: Str, item: Str) -> Choice {
  Choice { person: names.people.spell(person), item: names.items.spell(item) }
}

const default_months = 60

fn purchase(
  edit names: Names,
  item: Str,
  price: Amount,
  options: BuyOptions,
  date: time.Date,
  replaced: Event?,
) -> Change {
  name = names.items.spell(item)
  paid = receipt(edit names, price, options.payers)
  var without = options.without.map(person => names.people.spell(person))
  var months = default_months
  if replaced is some(event) and event.change is :purchase(kept) {
    without = once_each(kept.without + without)
    months = months_between(event.date, kept.worthless_on)
  }

  worthless_on = end_of(options.lasts?.months else months, date)
  :purchase(Purchase { item: name, receipt: paid, worthless_on, without })
}

fn repair(
  edit names: Names,
  item: Str,
  price: Amount,
  options: RepairOptions,
  date: time.Date,
  replaced: Event?,
) -> Change {
  kind: RepairKind = match (options.fault, options.lasts) {
    (some(culprit), _) => :damage(names.people.spell(culprit))
    (none, some(lifespan)) => :improvement(end_of(lifespan.months, date))
    (none, none) => kept_kind(replaced, date)
  }

  :repair(Repair {
    item: names.items.spell(item),
    receipt: receipt(edit names, price, options.payers),
    kind,
  })
}

fn kept_kind(replaced: Event?, date: time.Date) -> RepairKind {
  event = replaced else return :upkeep
  :repair(kept) = event.change else return :upkeep
  :improvement(worthless_on) = kept.kind else return kept.kind
  :improvement(end_of(months_between(event.date, worthless_on), date))
}

fn breakage(edit names: Names, item: Str, options: BrokeOptions, replaced: Event?) -> Change {
  var culprit = options.fault.map(person => names.people.spell(person))
  if culprit is none and replaced?.change is :breakage(kept) { culprit = kept.culprit }
  :breakage(Breakage { item: names.items.spell(item), culprit })
}

fn sale(edit names: Names, options: SellOptions) -> Change {
  (person, kind) = match (options.to, options.received_by, options.price?.cents) {
    (some(buyer), _, price) => (buyer, SaleKind.to_flatmate(price))
    (none, some(receiver), some(price)) => (receiver, SaleKind.to_outsider(price))
    else => panic("the command line has --to, or --received-by and a price")
  }

  :sale(Sale { item: names.items.spell(options.item), person: names.people.spell(person), kind })
}

fn receipt(edit names: Names, price: Amount, payers: Payers) -> Receipt {
  Receipt { price: price.cents, payers: payers.map(payer => names.people.spell(payer)) }
}

fn once_each<T: Key + Copy>(values: [T]) -> List<T> { Set.of(values).keys() }

fn end_of(months: Int, start: time.Date) -> time.Date {
  start.plus_months(months) else fail refusal("it can't last beyond the year 9999")
}

// The days are left out, since a month from January 31 ends on February 28 and is still a month.
fn months_between(start: time.Date, end: time.Date) -> Int {
  start.year_month().months_until(end.year_month())
}
