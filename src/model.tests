// Compares the book with a slow model, on entries that come in any order.
//
// The model has no buy-ins or payouts. It lives through the days, and charges each one's loss of
// value to that day's owners. Everything is worthless by the last day, so a person's payments have
// to come to what they put up, less what they used.
import json
import time
import ./book { Action, Book }
import ./events {
  Arrival, Breakage, Change, Choice, Event, Move, Purchase, Receipt, Repair, RepairKind,
}
import ./explain
import ./money { Price }
import ./settlement { Settlement }

type Person = anna | ben | cem | dora
type Thing = washer | sofa
type Day = Int where 0 <= it <= 9
type Pick = Int where 0 <= it <= 7

// Every price loses the same each day, and that divides by any number of people, so nothing rounds.
const life = 12
const price = 1440

type Deed =
  | swap(leaver: Person?, newcomer: Person?, skips: Thing?)
  | buy(Thing, payer: Person, without: Person?)
  | mend(Thing, payer: Person, adds_value: Bool)
  | mend_damage(Thing, payer: Person, culprit: Person)
  | wreck(Thing, culprit: Person?)
  | opt_out(Person, Thing)
  | opt_in(Person, Thing)

type Step = record(Day, Deed) | replace(Pick, Day, Deed) | retract(Pick) | pay(Pick)
data Line { number: Int, day: Day, deed: Deed }

data Impossible {}

fn need(condition: Bool) {
  if not condition { fail Impossible {} }
}

data Owned { owners: List<Person>, days_left: List<Int>, is_broken: Bool = false }

type Model {
  here: List<Person> = [],
  seen: List<Person> = [],
  outs: List<(Person, Thing)> = [],
  things: Map<Thing, Owned> = Map(),
  cents: List<Int> = [0, 0, 0, 0],
}

fn Model.charge(edit self, people: [Person], cents: Int) {
  for person in people { @cents[Int(person)] -= cents / people.size }
}

fn Model.users(self, thing: Thing) -> List<Person> {
  @here.filter(person => not @outs.has((person, thing)))
}

fn Model.is_whole(self, thing: Thing) -> Bool {
  @things.get(thing) is some(owned) and not owned.is_broken
}

fn Model.act(edit self, deed: Deed) {
  match deed {
    :swap(leaver, newcomer, skips) => {
      if leaver is some(person) {
        need(@here.has(person))
        @here.retain(other => other != person)
      }

      if newcomer is some(person) {
        need(not @here.has(person))
        @here.push(person)
        @seen.push(person)
        if skips is some(thing) {
          need(@things.has(thing))
          @outs.push((person, thing))
        }
      }
    }
    :buy(thing, payer, without) => {
      need(not @things.has(thing))
      if without is some(person) { @outs.push((person, thing)) }
      need(@seen.has(payer) and not @users(thing).is_empty())
      @charge([payer], -price)
      @things[thing] = Owned { owners: [], days_left: [life] }
    }
    :mend(thing, payer, adds_value) => {
      need(@is_whole(thing) and @seen.has(payer) and not @users(thing).is_empty())
      @charge([payer], -price)
      if adds_value { @things[thing].days_left.push(life) } else { @charge(@users(thing), price) }
    }
    :mend_damage(thing, payer, culprit) => {
      need(@is_whole(thing) and @seen.has(payer) and @users(thing).has(culprit))
      @charge([payer], -price)
      @charge([culprit], price)
    }
    :wreck(thing, culprit) => {
      need(@is_whole(thing))
      var losers = copy @things[thing].owners
      if culprit is some(person) {
        need(@users(thing).has(person))
        losers = [person]
      }

      @charge(losers, @things[thing].days_left.sum() * price / life)
      @things[thing] = Owned { owners: losers, days_left: [], is_broken: true }
    }
    :opt_out(person, thing) => {
      need(@things.has(thing) and @users(thing).has(person))
      @outs.push((person, thing))
    }
    :opt_in(person, thing) => {
      need(@things.has(thing) and @here.has(person) and @outs.has((person, thing)))
      @outs.retain(out => out != (person, thing))
    }
  }

  for thing in @things.keys() {
    if not @users(thing).is_empty() { @things[thing].owners = @users(thing) }
  }
}

fn Model.pass_night(edit self) {
  for thing in @things.keys() {
    owned = copy @things[thing]
    @charge(owned.owners, owned.days_left.size * price / life)
    @things[thing].days_left = owned.days_left.map(days => days - 1).filter(days => days > 0)
  }
}

// What each person should get in all, or none if that history can't have happened.
fn fair_totals(lines: [Line]) -> List<Int>? {
  var model = Model {}
  for day in 0..10 + life {
    for line in lines {
      if line.day == day {
        model.act(line.deed) catch _ { return none }
      }
    }

    model.pass_night()
  }

  model.cents
}

fn date_of(day: Int) -> time.Date { time.Date.from_day_number(time.DayNumber(18_000 + day)) }

fn event_of(day: Day, deed: Deed, cents: Price) -> Event {
  end = date_of(day + life)
  change: Change = match deed {
    :swap(leaver, newcomer, skips) => {
      var move = Move { leavers: names_of(leaver) }
      if newcomer is some(person) {
        move.arrivals.push(Arrival { person: person.name, room: person.name })
        if skips is some(thing) { move.opt_outs.push(choice(person, thing)) }
      }

      :move(move)
    }
    :buy(thing, payer, without) => :purchase(Purchase {
      item: thing.name,
      receipt: receipt(cents, payer),
      worthless_on: end,
      without: names_of(without),
    })
    :mend(thing, payer, adds_value) =>
      repair(thing, receipt(cents, payer), if adds_value { :improvement(end) } else { :upkeep })
    :mend_damage(thing, payer, culprit) =>
      repair(thing, receipt(cents, payer), :damage(culprit.name))
    :wreck(thing, culprit) =>
      :breakage(Breakage { item: thing.name, culprit: names_of(culprit).first() })
    :opt_out(person, thing) => :opt_out(choice(person, thing))
    :opt_in(person, thing) => :opt_in(choice(person, thing))
  }

  Event { date: date_of(day), change }
}

fn names_of(person: Person?) -> List<Text> {
  if person is some(one) { [one.name] } else { [] }
}

fn choice(person: Person, thing: Thing) -> Choice {
  Choice { person: person.name, item: thing.name }
}

fn receipt(cents: Price, payer: Person) -> Receipt {
  Receipt { price: cents, payers: [payer.name] }
}

fn repair(thing: Thing, receipt: Receipt, kind: RepairKind) -> Change {
  :repair(Repair { item: thing.name, receipt, kind })
}

const opening: List<Step> = [
  :record(0, :swap(none, :anna, none)),
  :record(0, :swap(none, :ben, none)),
  :record(0, :swap(none, :cem, none)),
  :record(0, :buy(:washer, :anna, none)),
]

// Takes a step in the book, and returns whether it was accepted.
fn take_step(edit book: Book, step: Step, cents: Price) -> Bool {
  action: Action = match step {
    :record(day, deed) => :record(event_of(day, deed, cents))
    :replace(back, day, deed) => :replace(book.entries.size - back, event_of(day, deed, cents))
    :retract(back) => :retract(book.entries.size - back)
    :pay(back) => {
      book.mark_paid(book.entries.size - back, 1) catch _ { return false }
      return true
    }
  }

  _ = book.add(action) catch _ { return false }
  true
}

// The lines after a step, or none if it cancels one that isn't there.
fn lines_after(lines: [Line], step: Step, entry_count: Int) -> List<Line>? {
  var after = copy lines
  number = entry_count + 1
  match step {
    :record(day, deed) => after.push(Line { number, day, deed })
    :replace(back, day, deed) => {
      at = try lines.find_where(line => line.number == entry_count - back)
      after[at] = Line { number, day, deed }
    }
    :retract(back) =>
      _ = after.remove(try lines.find_where(line => line.number == entry_count - back))
    :pay(_) => {}
  }

  after
}

fn paid_out(book: Book) -> List<Int> {
  standing = book.entries
    .filter(entry => not entry.is_withdrawn)
    .flat_map(entry => entry.settlement.payments)
  Person.all.map(person => {
    standing.filter(payment => payment.payee == person.name).sum(payment => payment.cents)
      - standing.filter(payment => payment.payer == person.name).sum(payment => payment.cents)
  })
}

test "everyone ends up paying for just what they used" (steps: List<Step>) {
  var book = Book.new(), lines = List<Line>()
  for step in opening + steps {
    proposed = lines_after(lines, step, book.entries.size)
    is_accepted = take_step(edit book, step, price)
    if step is :pay(_) { continue }

    expect is_accepted == (proposed is some(after) and fair_totals(after) is not none)
    if is_accepted and proposed is some(after) { lines = after }
    expect fair_totals(lines) == paid_out(book)
  }
}

// The rest of the tests take any price, so cents are rounded.

fn book_after(steps: [Step], cents: Price) -> Book {
  var book = Book.new()
  for step in opening + steps { _ = take_step(edit book, step, cents) }
  book
}

fn cents_in(word: Str) -> Int {
  word.replace(".", "").to_int() else panic("that's an amount")
}

// Reads the printed text, in which the lines under each amount have to add up to it.
fn check_explanation(settlement: Settlement) {
  if settlement.payments.is_empty() { return }
  var left = 0
  for line in explain.settlement_text(settlement, none).lines() {
    words = line.words().list()
    if line.starts_with(" ") {
      left -= cents_in(words[1])
    } else {
      expect left == 0
      left = if line.ends_with("is even") { 0 } else { cents_in(words[words.size - 2]) }
    }
  }

  expect left == 0
}

test "each item sums to zero, and each payment to its lines" (steps: List<Step>, cents: Price) {
  for entry in book_after(steps, cents).entries {
    for thing in Thing.all {
      postings = entry.settlement.postings.filter(posting => posting.cause.item == thing.name)
      expect postings.sum(posting => posting.cents) == 0
    }

    check_explanation(entry.settlement)
  }
}

test "a saved book reads back the same" (steps: List<Step>, cents: Price) {
  book = book_after(steps, cents)
  expect json.decode_saved<Book>(json.encode(book)) == book
}

test "a late receipt concerns only its payer and those who have owned the item" (
  steps: List<Step>,
  cents: Price,
  day: Day,
  adds_value: Bool,
) {
  var book = book_after(steps, cents)
  before = copy book.entries
  if not take_step(edit book, :record(day, :mend(:washer, :anna, adds_value)), cents) { return }
  expect book.entries[..before.size] == before

  var concerned = Set.of<Text>(["anna"])
  for item in book.flat_on(date_of(day)).items {
    if item.name == "washer" { concerned.extend(item.owners) }
  }

  // Added value also raises the price for whoever buys in afterward, even for part of a day.
  for event in before.filter_map(entry => entry.action.event()) {
    if not adds_value or event.date <= date_of(day) { continue }
    if event.change is :move(move) {
      concerned.extend(move.arrivals.map(arrival => arrival.person))
    }

    if event.change is :opt_in(choice) { concerned.add(choice.person) }
  }

  for payment in book.entries[before.size].settlement.payments {
    expect concerned.has(payment.payer) and concerned.has(payment.payee)
  }
}

test "someone left out of a purchase never hears of it" (steps: List<Step>, cents: Price) {
  var book = book_after([:record(0, :buy(:sofa, :anna, :cem))], cents)
  for step in steps {
    // Leave out the ways in which Cem would take part after all.
    if step is :record(_, deed)
        and not (deed is :opt_in(:cem, :sofa)
          | :mend(:sofa, :cem, _)
          | :mend_damage(:sofa, :cem, _)) {
      _ = take_step(edit book, step, cents)
    }
  }

  for posting in book.entries.flat_map(entry => entry.settlement.postings) {
    expect posting.cause.person != "cem" or posting.cause.item != "sofa"
  }

  // Nor is the item listed under a payment of theirs.
  for entry in book.entries {
    var is_cem_paying = false
    for line in explain.settlement_text(entry.settlement, none).lines() {
      if not line.starts_with(" ") { is_cem_paying = line.contains("cem pays") }
      expect not (is_cem_paying and line.contains("sofa"))
    }
  }
}
