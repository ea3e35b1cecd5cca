// Turns what was typed into the event that it describes.
import time
import ./book { Book }
import ./events {
  Arrival, Breakage, Change, Event, Move, Offer, Purchase, Receipt, Repair, RepairKind, Sale,
  SaleKind, Stake, refusal,
}
import ./names { Spellings }
import ./options {
  Amount, BrokeOptions, BuyOptions, Command, MoveOptions, Payers, RepairOptions, SellOptions,
}

// What a command of each kind means if it has neither --lasts nor --fault.
pub data Defaults {
  purchase_months: Int = 60,
  repair_months: Int? = none,
  repair_culprit: Text? = none,
  breakage_culprit: Text? = none,
}

pub fn event_of(
  book: Book,
  command: Command,
  date: time.Date,
  defaults: Defaults = Defaults {},
) -> Event {
  var names = Names.of(book)
  change: Change = match command {
    :move(options) => move(edit names, options)
    :buy(item, price, options) => purchase(edit names, item, price, options, date, defaults)
    :repair(item, price, options) => repair(edit names, item, price, options, date, defaults)
    :broke(item, options) => breakage(edit names, item, options, defaults)
    :sell(options) => sale(edit names, options)
    :offer(item, _) => :offer(Offer { item: names.items.spell(item) })
    :opt_out(person, item, _) => :opt_out(stake(edit names, person, item))
    :opt_in(person, item, _) => :opt_in(stake(edit names, person, item))
    :retract(_) | :paid(_, _) | :owed | :shares(_) | :log | :show(_) =>
      panic("the command records an event")
  }

  Event { date, change }
}

// The spellings that the book already has. Each kind of name has its own.
type Names { people: Spellings, rooms: Spellings, items: Spellings }

// Cancelled entries count too, since their settlements may stand.
fn Names.of(book: Book) -> Names {
  var people = List<Text>(), rooms = List<Text>(), items = List<Text>()
  for event in book.entries.filter_map(entry => entry.action.event()) {
    if event.change is :move(move) {
      people.append(move.arrivals.map(arrival => arrival.person))
      rooms.append(move.arrivals.map(arrival => arrival.room))
    } else if event.change is :purchase(purchase) {
      items.push(purchase.item)
    }
  }

  Names { people: Spellings.of(people), rooms: Spellings.of(rooms), items: Spellings.of(items) }
}

fn move(edit names: Names, options: MoveOptions) -> Change {
  leavers = options.leavers.map(person => names.people.spell(person))
  arrivals = options.arrivals.map(((person, room)) => {
    Arrival { person: names.people.spell(person), room: names.rooms.spell(room) }
  })

  opt_outs = options.opt_outs.map(((person, item)) => stake(edit names, person, item))
  :move(Move { leavers, arrivals, opt_outs })
}

fn stake(edit names: Names, person: Str, item: Str) -> Stake {
  Stake { person: names.people.spell(person), item: names.items.spell(item) }
}

fn purchase(
  edit names: Names,
  item: Str,
  price: Amount,
  options: BuyOptions,
  date: time.Date,
  defaults: Defaults,
) -> Change {
  name = names.items.spell(item)
  paid = receipt(edit names, price, options.payers)
  without = options.without.map(person => names.people.spell(person))
  worthless_on = end_of(options.lasts?.months else defaults.purchase_months, date)
  :purchase(Purchase { item: name, receipt: paid, worthless_on, without })
}

fn repair(
  edit names: Names,
  item: Str,
  price: Amount,
  options: RepairOptions,
  date: time.Date,
  defaults: Defaults,
) -> Change {
  kind: RepairKind = match (options.fault, options.lasts) {
    (some(culprit), _) => :damage(names.people.spell(culprit))
    (none, some(lifespan)) => :improvement(end_of(lifespan.months, date))
    (none, none) => default_kind(defaults, date)
  }

  :repair(Repair {
    item: names.items.spell(item),
    receipt: receipt(edit names, price, options.payers),
    kind,
  })
}

fn default_kind(defaults: Defaults, date: time.Date) -> RepairKind {
  if defaults.repair_culprit is some(culprit) { return :damage(culprit) }
  months = defaults.repair_months else return :upkeep
  :improvement(end_of(months, date))
}

fn breakage(edit names: Names, item: Str, options: BrokeOptions, defaults: Defaults) -> Change {
  culprit = options.fault.map(person => names.people.spell(person)) else defaults.breakage_culprit
  :breakage(Breakage { item: names.items.spell(item), culprit })
}

fn sale(edit names: Names, options: SellOptions) -> Change {
  (person, kind) = match (options.to, options.received_by, options.price?.cents) {
    (some(buyer), _, price) => (buyer, SaleKind.to_flatmate(price))
    (none, some(receiver), some(price)) => (receiver, SaleKind.to_outsider(price))
    else => panic("the command line has --to, or --received-by and a price")
  }

  :sale(Sale { item: names.items.spell(options.item), person: names.people.spell(person), kind })
}

fn receipt(edit names: Names, price: Amount, payers: Payers) -> Receipt {
  Receipt { price: price.cents, payers: payers.map(payer => names.people.spell(payer)) }
}

fn end_of(months: Int, start: time.Date) -> time.Date {
  start.plus_months(months) else fail refusal("it can't last beyond the year 9999")
}
