// Takes the same steps in a book and in the model, in any order of days. The two have to agree on
// which steps are possible.
import time
import ../book { Action, Book, Entry }
import ../drafts { Draft }
import ../events {
  Arrival, Breakage, Change, Event, Move, Offer, Purchase, Receipt, Repair, RepairKind, Sale, Stake,
}
import ../item { Share }
import ../money { Price }
import ./model { Day, Deal, Deed, Line, Model, Paper, Person, Thing, cent, last_day, lived }

// This price and its half lose the same each day, and that divides by any number of people, so
// nothing rounds.
pub const round_price = 1440

// An entry, counted back from the newest, which is 0.
type Pick = Int where 0 <= it <= 7

// Most drawn deeds are impossible, so `fit` records one without the names that make it so.
pub type Step =
  | fit(Day, Deed)
  | record(Day, Deed)
  | replace(Pick, Day, Deed)
  | retract(Pick)
  | pay(Pick)

pub const opening: List<Step> = [
  :record(0, :swap([], [:anna], [])),
  :record(0, :swap([], [:ben], [])),
  :record(0, :swap([], [:cem], [])),
  :record(0, :buy(:washer, Paper { payer: :anna }, :long, [])),
]

// A book, and the lines that the model has for it.
pub data Trial { price: Price, book: Book = Book.new(), lines: List<Line> = [] }

pub fn trial_of(steps: [Step], price: Price) -> Trial {
  var trial = Trial { price }
  for step in opening + steps { _ = trial.take_step(step) }
  trial
}

pub fn Trial.model(self, until: Int = last_day) -> Model {
  lived(@lines, @price, until) else panic("only possible histories are kept")
}

// Takes a step in both, and returns whether it was accepted, on which they have to agree.
pub fn Trial.take_step(edit self, step: Step) -> Bool {
  count = @book.entries.size
  match step {
    :fit(day, deed) => @take_step(:record(day, @model(day).fitted(deed)))
    :record(day, deed) =>
      @add(:record(event_of(day, deed, @price)), @lines + [Line { number: count + 1, day, deed }])
    :replace(back, day, deed) => @add(
      :replace(count - back, event_of(day, deed, @price)),
      @place_of(count - back)
        .map(at => @lines[..at] + [Line { number: count + 1, day, deed }] + @lines[at + 1..]),
    )
    :retract(back) => @add(
      :retract(count - back),
      @place_of(count - back).map(at => @lines[..at] + @lines[at + 1..]),
    )
    :pay(back) => {
      @book.mark_paid(count - back, 1) catch _ { return false }
      true
    }
  }
}

pub fn Trial.newest(self) -> Entry { @book.entries[@book.entries.size - 1] }

pub fn Trial.place_of(self, number: Int) -> Int? {
  @lines.find_where(line => line.number == number)
}

// How a step names the latest line that has this deed.
pub fn Trial.pick_of(self, deed: Deed) -> Pick {
  line = @lines.last_where(line => line.deed == deed) else panic("the deed was recorded")
  Pick(@book.entries.size - line.number)
}

// `proposed` is the lines afterward, or none if the action cancels one that isn't there.
pub fn Trial.add(edit self, action: Action, proposed: List<Line>?) -> Bool {
  number = @book.entries.size + 1
  var is_accepted = true
  _ = @book.add(Draft.as_typed(action)) catch _ { is_accepted = false }
  expect is_accepted
    == (proposed is some(lines)
      and lived(lines, @price) is some(model)
      and not model.strays.has(number)
      and (action is :record(_) or @keeps_choices(model))
      and not (action is :replace(cancelled, _) and @goes_back(cancelled, lines, model)))
  if is_accepted and proposed is some(lines) { @lines = lines }
  is_accepted
}

// No line's opt-out has gone back to an older thing, and no line's opt-in to any other.
fn Trial.keeps_choices(self, after: Model) -> Bool {
  @model().meant.all((key, was) => {
    now = after.meant.get(key) else return true
    is_opt_in = @lines.any(line => line.number == key.0 and line.deed is :opt_in(_, _))
    now == was or (now > was and not is_opt_in)
  })
}

// Whom a deed opts out of what, or with true, into it.
fn choices_of(deed: Deed) -> List<(Person, Thing, Bool)> {
  match deed {
    :swap(_, _, skips) => skips.map(((person, thing)) => (person, thing, false))
    :opt_out(person, thing) => [(person, thing, false)]
    :opt_in(person, thing) => [(person, thing, true)]
    else => []
  }
}

// The replacement has an opt-out or opt-in that the old line had, but for an older thing. Nothing's
// kept here, so a move that replaces a move is as if --afresh, which may do that.
fn Trial.goes_back(self, cancelled: Int, lines: [Line], after: Model) -> Bool {
  at = @place_of(cancelled) else return false
  (was, now) = (@lines[at], lines[at])
  if was.deed is :swap(_, _, _) and now.deed is :swap(_, _, _) { return false }
  choices_of(now.deed).any(choice => {
    choices_of(was.deed).has(choice)
      and after.meant[(now.number, choice.1)] < @model().meant[(was.number, choice.1)]
  })
}

// Everyone's payments come to just what the model says. That only holds at the round price.
pub fn Trial.check_exactly_fair(self) {
  expect @model().units == paid_out(@book).map(cents => cents * cent)
}

pub fn paid_out(book: Book) -> List<Int> {
  standing = book.entries
    .filter(entry => not entry.is_withdrawn)
    .flat_map(entry => entry.settlement.payments)
  Person.all.map(person => {
    standing.filter(payment => payment.payee == person.name).sum(payment => payment.cents)
      - standing.filter(payment => payment.payer == person.name).sum(payment => payment.cents)
  })
}

pub fn shares_on(book: Book, day: Day) -> List<List<Share>> {
  book.flat_on(date_of(day)).items.map(item => item.shares_on(date_of(day)))
}

pub type Ending = wreck(culprit: Person?) | sell(Person, Deal)

pub fn Ending.deed(self) -> Deed {
  match self {
    :wreck(culprit) => :wreck(:washer, culprit)
    :sell(person, deal) => :sell(:washer, person, deal)
  }
}

pub fn date_of(day: Int) -> time.Date { time.Date.from_day_number(time.DayNumber(18_000 + day)) }

pub fn event_of(day: Day, deed: Deed, price: Price) -> Event {
  change: Change = match deed {
    :swap(leavers, newcomers, skips) => :move(Move {
      leavers: names_of(leavers),
      arrivals: newcomers.map(person => Arrival { person: person.name, room: person.name }),
      opt_outs: skips.map(((person, thing)) => stake(person, thing)),
    })
    :buy(thing, paper, life, without) => :purchase(Purchase {
      item: thing.name,
      receipt: receipt(price, paper),
      worthless_on: date_of(day + life.days),
      without: names_of(without),
    })
    :mend(thing, paper, none) => repair(thing, receipt(price, paper), :upkeep)
    :mend(thing, paper, some(life)) =>
      repair(thing, receipt(price, paper), :improvement(date_of(day + life.days)))
    :mend_damage(thing, paper, culprit) =>
      repair(thing, receipt(price, paper), :damage(culprit.name))
    :wreck(thing, culprit) =>
      :breakage(Breakage { item: thing.name, culprit: culprit.map(person => person.name) })
    :opt_out(person, thing) => :opt_out(stake(person, thing))
    :opt_in(person, thing) => :opt_in(stake(person, thing))
    :offer(thing) => :offer(Offer { item: thing.name })
    :sell(thing, person, deal) => :sale(Sale {
      item: thing.name,
      person: person.name,
      kind: match deal {
        :at_value => :to_flatmate(none)
        :at_price => :to_flatmate(price)
        :to_outsider => :to_outsider(price)
      },
    })
  }

  Event { date: date_of(day), change }
}

pub fn names_of(people: [Person]) -> List<Text> { people.map(person => person.name) }

fn stake(person: Person, thing: Thing) -> Stake { Stake { person: person.name, item: thing.name } }

fn receipt(price: Price, paper: Paper) -> Receipt {
  Receipt { price: paper.cents(price), payers: names_of(paper.payers()) }
}

fn repair(thing: Thing, receipt: Receipt, kind: RepairKind) -> Change {
  :repair(Repair { item: thing.name, receipt, kind })
}
