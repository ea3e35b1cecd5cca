// What flatmates are told on standard error when an entry may not do what they meant.
import time
import ./book { Book, Entry }
import ./choices { Choice, generation_meant, has_choice, shifts }
import ./history { Fact }
import ./settlement { Settlement }

// The warnings for the book's newest entry. `before` is the history without it.
pub fn of_newest(book: Book, before: [Fact]) -> List<Text> {
  claim name_takeovers(result, before, book.history(), book.entries.size)

  newest = book.entries.size
  after = book.history()
  returners(after, newest).map(person => returner_text(person))
    + takeovers(before, after, newest)
    + renamings(book, before, after)
}

// Those whom an entry's move brings back after they had left. Changing rooms isn't leaving.
fn returners(facts: [Fact], number: Int) -> List<Text> {
  at = facts.find_where(fact => fact.number == number) else return []
  :move(move) = facts[at].event.change else return []
  move.arrivals
    .map(arrival => arrival.person)
    .filter(person => not move.leavers.has(person) and has_moved_out(facts[..at], person))
}

fn has_moved_out(facts: [Fact], person: Text) -> Bool {
  facts.any(fact => fact.event.change is :move(move) and move.leavers.has(person))
}

// A name means one person, so the flatmates have to be told when an entry brings one back.
fn returner_text(person: Str) -> Text {
  "{person} has lived here before, and is taken for the same person. "
    + "If this is someone else, replace this entry with another name."
}

// The entry's opt-out or opt-in is for another item than before.
spec fn has_passed(fact: Fact, choice: Choice, before: [Fact], after: [Fact]) -> Bool {
  has_choice(fact.event.change, choice)
    and generation_meant(before, fact.number, choice.stake.item)
      != generation_meant(after, fact.number, choice.stake.item)
}

// There's a warning for each such entry but the newest.
pub spec fn name_takeovers(warnings: [Text], before: [Fact], after: [Fact], newest: Int) -> Bool {
  every fact in after {
    every choice: Choice {
      if fact.number != newest and has_passed(fact, choice, before, after) {
        warnings.has(takeover_text(fact.number, choice.stake.item))
      }
    }
  }
}

// A purchase takes over the opt-outs and opt-ins that come after it, whichever item they meant.
fn takeovers(before: [Fact], after: [Fact], newest: Int) -> List<Text> {
  claim name_takeovers(result, before, after, newest)

  var warnings = List<Text>()
  for at, fact in after {
    invariant every done in after[..at] {
      every choice: Choice {
        if done.number != newest and has_passed(done, choice, before, after) {
          warnings.has(takeover_text(done.number, choice.stake.item))
        }
      }
    }

    if fact.number == newest { continue }
    items = Set.of(shifts(before, fact, after, fact).map(shift => shift.choice.stake.item))
    warnings.append(items.keys().map(item => takeover_text(fact.number, item)))
  }

  warnings
}

fn takeover_text(number: Int, item: Str) -> Text {
  "entry {number} has an opt-out or opt-in that was for an earlier {item}, and is now for this "
    + "one. If it wasn't meant for the new item, retract or replace it."
}

// Giving a namesake's move another name changes no other entry, and no payment that's been made.
fn renamings(book: Book, before: [Fact], after: [Fact]) -> List<Text> {
  newest = book.entries.size
  :replace(cancelled, event) = book.entries[newest - 1].action else return []
  had = book.entries[cancelled - 1].action.event()?.change
  (some(:move(was)), :move(now)) = (had, event.change) else return []
  has_new_name = now.arrivals.any(arrival => {
    not was.moves_in(arrival.person) and not now.leavers.has(arrival.person)
  })

  if not has_new_name { return [] }
  var warnings = List<Text>()
  for person in returners(before, cancelled).filter(person => not now.moves_in(person)) {
    since = first_day(book, cancelled, person) else panic("that entry moves them in")
    var numbers = after
      .filter(fact => fact.number != newest and fact.event.date >= since)
      .filter(fact => fact.event.change.people().has(person))
      .map(fact => fact.number)
    for at, entry in book.entries {
      if has_paid(entry, person, since) { numbers.push_unique(at + 1) }
    }

    if not numbers.is_empty() { warnings.push(renaming_text(person, numbers.sorted())) }
  }

  warnings
}

// The day of an entry that moves the person in. If it put an earlier day right, it's that one,
// since they may have paid their buy-in for it.
fn first_day(book: Book, number: Int, person: Text) -> time.Date? {
  action = book.entries[number - 1].action
  event = try action.event()
  if not (event.change is :move(move) and move.moves_in(person)) { return none }
  :replace(cancelled, _) = action else return event.date
  min(event.date, first_day(book, cancelled, person) else event.date)
}

// A payment to or from the person is marked as paid, and it's for that day or a later one. The
// lines count too, since a retraction has no day, and a late receipt's is before its buy-ins.
fn has_paid(entry: Entry, person: Text, since: time.Date) -> Bool {
  Settlement { postings, payments } = entry.settlement
  paid = entry.paid.map(number => payments[number - 1])
  if not paid.any(payment => payment.payer == person or payment.payee == person) { return false }
  (entry.action.event() is some(event) and event.date >= since)
    or postings.any(posting => posting.cause.person == person and posting.cause.date >= since)
}

fn renaming_text(person: Str, numbers: [Int]) -> Text {
  "what was paid or recorded as {person} stays with the earlier {person}, so check it before "
    + "sending money: {numbers.map(number => "entry {number}").join(", ")}."
}
