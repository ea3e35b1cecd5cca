// The book: everything that has been recorded, each entry with the settlement that it led to.
// Entries are numbered from 1, in the order they were made, which needn't be the order of dates.
import json { Json }
import time
import ./events { Event, Refusal, refusal }
import ./flat { Flat }
import ./postings { Posting, total }
import ./settlement { Settlement }

pub data Entry { event: Event, settlement: Settlement, is_correction: Bool = false }

// An entry's number, and the number of a payment in its settlement.
pub data PaymentId { entry: Int, payment: Int }

pub type Book { pub readonly entries: List<Entry>, pub readonly paid: Set<PaymentId> = Set() }
  // A payment that has been marked as paid stays so.
  claim every method {
    every id in old @paid { @paid.has(id) }
  }

  // Entries are only ever added, so a settlement never changes.
  claim every method {
    @entries.size >= (old @entries).size
      and every at, entry in old @entries { identical(@entries[at], entry) }
  }

pub Book is Json { is_saved = true }

// An event that counts, and the number of the entry that has it.
data Fact { number: Int, event: Event }

pub fn Book.new() -> Book { Book { entries: [] } }

// Adds an entry, and returns its number. The whole history is worked out again with the event in
// its place, and the entry's settlement is whatever that changes.
pub fn Book.record(edit self, event: Event) -> Int {
  claim if fails { identical(self, old self) }

  number = @entries.size + 1
  earlier = @facts()
  fair = fair_postings(earlier + [Fact { number, event }], number)
  settlement = Settlement.between(@settled_postings(), fair)
  is_correction =
    earlier.any(fact => fact.event.date > event.date and fact.event.change is :move(_))
  @entries.push(Entry { event, settlement, is_correction })
  number
}

// Marks one of a settlement's payments as paid, or with none, all of them.
pub fn Book.mark_paid(edit self, number: Int, payment: Int?) {
  claim if fails { identical(self, old self) }

  count = @entry(number).settlement.payments.size
  if count == 0 { fail refusal("entry {number} has nothing to pay") }
  if payment is some(one) {
    if not (1 <= one <= count) { fail refusal("settlement {number} has no payment {one}") }
    @paid.add(PaymentId { entry: number, payment: one })
  } else {
    for at in 0..count { @paid.add(PaymentId { entry: number, payment: at + 1 }) }
  }
}

pub fn Book.is_paid(self, entry: Int, payment: Int) -> Bool {
  @paid.has(PaymentId { entry, payment })
}

pub fn Book.entry(self, number: Int) -> read Entry {
  if not (1 <= number <= @entries.size) { fail refusal("there's no entry {number}") }
  @entries[number - 1]
}

// The flat as it was at the end of a day.
pub fn Book.flat_on(self, date: time.Date) -> Flat {
  var flat = Flat.new()
  for fact in in_order(@facts()) {
    if fact.event.date <= date { _ = flat.apply(fact.event) }
  }

  flat
}

// The flat after every event, even those that are still to come.
pub fn Book.latest_flat(self) -> Flat { @flat_on(time.Date { year: 9999, month: 12, day: 31 }) }

fn Book.facts(self) -> List<Fact> {
  var facts = List<Fact>()
  for at, entry in @entries { facts.push(Fact { number: at + 1, event: entry.event }) }
  facts
}

fn Book.settled_postings(self) -> List<Posting> {
  claim total(result) == 0

  var postings = List<Posting>()
  for entry in @entries {
    invariant total(postings) == 0

    postings.extend(entry.settlement.postings)
  }

  postings
}

// The events of one day stay in the order they were recorded in.
fn in_order(facts: [Fact]) -> List<Fact> { facts.sorted_by(fact => fact.event.date) }

// What everyone would have got or owed, had each event been recorded on its day.
fn fair_postings(facts: [Fact], newest: Int) -> List<Posting> {
  claim if succeeds { total(result) == 0 }

  var flat = Flat.new(), postings = List<Posting>()
  for fact in in_order(facts) {
    invariant total(postings) == 0

    added = flat.apply(fact.event) catch Refusal(refused) {
      if fact.number == newest { fail refused }
      fail refusal("that doesn't fit with entry {fact.number}: {refused.message}")
    }

    postings.append(added)
  }

  postings
}
