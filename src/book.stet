// The book: everything that has been recorded, each entry with the settlement that it led to.
// Entries are numbered from 1, in the order they were made, which needn't be the order of dates.
import json { Json }
import time
import ./choices {
  Choice, chooses_nothing_gone, generation_meant, has_choice, is_flatmate, leaves_out,
  spares_other_entries,
}
import ./drafts { Draft }
import ./events { Event, refusal }
import ./flat { Flat }
import ./history {
  Fact, are_recorded, can_be_charged, fair_postings, follow, followed, in_order, is_history,
}
import ./payments { received }
import ./postings { Cause, Posting, total, total_for, total_of }
import ./settlement { Settlement }

// A mistake isn't erased. A later entry names it by its number.
pub type Action = record(Event) | replace(Int, Event) | retract(Int)

pub fn Action.event(self) -> Event? {
  match self {
    :record(event) | :replace(_, event) => event
    :retract(_) => none
  }
}

pub fn Action.cancelled_entry(self) -> Int? {
  match self {
    :record(_) => none
    :replace(number, _) | :retract(number) => number
  }
}

pub data Entry {
  action: Action,
  settlement: Settlement,
  is_correction: Bool = false,
  paid: Set<Int> = Set(),  // The numbers of the payments that have been made, from 1.
  // It was cancelled before anyone had paid, so its settlement is void.
  is_withdrawn: Bool = false,
}

// The claims that aren't about methods are also checked whenever a saved book is read.
pub type Book { pub readonly entries: List<Entry> }
  // Only a payment that exists is marked as paid.
  // allow(slow-guard): it looks at each mark once.
  claim every entry in @entries {
    every payment in entry.paid { 1 <= payment <= entry.settlement.payments.size }
  }

  // An entry only cancels an earlier event that still counted, and withdraws its settlement unless
  // some of that has been paid.
  // allow(slow-guard): a flat makes a few entries a month, and only a cancellation is searched for.
  claim every at, entry in @entries {
    if entry.action is :replace(number, _) | :retract(number) {
      counts(@entries[..at], number)
        and (@entries[number - 1].is_withdrawn or not @entries[number - 1].paid.is_empty())
    }
  }

  // No other settlement is withdrawn.
  // allow(slow-guard): as above.
  claim every at, entry in @entries {
    if entry.is_withdrawn { entry.paid.is_empty() and is_cancelled(@entries, at + 1) }
  }

  // Entries are only ever added, and no settlement's lines or payments ever change.
  claim every method {
    @entries.size >= (old @entries).size and every at, entry in old @entries {
      identical(@entries[at].settlement, entry.settlement)
        and @entries[at].action == entry.action
        and @entries[at].is_correction == entry.is_correction
    }
  }

  // A withdrawn settlement stays withdrawn.
  claim every method {
    @entries.size >= (old @entries).size and every at, entry in old @entries {
      if entry.is_withdrawn { @entries[at].is_withdrawn }
    }
  }

  // What has been paid stays paid, and a settlement that has a paid payment is never withdrawn.
  claim every method {
    @entries.size >= (old @entries).size and every at, entry in old @entries {
      every payment in entry.paid {
        @entries[at].paid.has(payment) and @entries[at].is_withdrawn == entry.is_withdrawn
      }
    }
  }

pub Book is Json { is_saved = true }

pub spec fn cancels(action: Action, number: Int) -> Bool {
  action is :replace(cancelled, _) | :retract(cancelled) and cancelled == number
}

pub spec fn is_cancelled(entries: [Entry], number: Int) -> Bool {
  any entry in entries { cancels(entry.action, number) }
}

// The entry exists and has an event, and no other has cancelled it.
pub spec fn counts(entries: [Entry], number: Int) -> Bool {
  1 <= number <= entries.size
    and entries[number - 1].action is not :retract(_)
    and not is_cancelled(entries, number)
}

pub spec fn can_follow(entries: [Entry], action: Action) -> Bool {
  match action {
    :record(_) => true
    :replace(number, _) | :retract(number) => counts(entries, number)
  }
}

pub fn Book.new() -> Book { Book { entries: [] } }

// What a person gets in all from the settlements that stand.
spec fn settled_for(entries: [Entry], person: Text) -> Int {
  entries.sum(entry => if entry.is_withdrawn {
    0
  } else {
    total_for(entry.settlement.postings, person)
  })
}

// The same for just one cause, which is about one person, item and day.
spec fn settled_of(entries: [Entry], cause: Cause) -> Int {
  entries.sum(entry => if entry.is_withdrawn {
    0
  } else {
    total_of(entry.settlement.postings, cause)
  })
}

// Adds an entry, and returns its number. The whole history is worked out again, and the entry's
// settlement is whatever has changed.
pub fn Book.add(edit self, draft: Draft) -> Int {
  spec action = draft.action
  claim if fails { identical(self, old self) }

  // The entry goes at the end, with nothing paid.
  claim if succeeds {
    result == @entries.size == (old @entries).size + 1
      and @entries[result - 1].action == action
      and @entries[result - 1].paid.is_empty()
      and not @entries[result - 1].is_withdrawn
  }

  // Only the entry that it cancels is touched, and only if none of that has been paid.
  claim every at, entry in old @entries {
    is_void = succeeds and cancels(action, at + 1) and entry.paid.is_empty()
    identical(@entries[at], Entry { ..entry, is_withdrawn: entry.is_withdrawn or is_void })
  }

  // What's replayed is the history of the book as it now stands.
  claim if succeeds { is_history((old self).history_after(action), @entries) }

  // However late an entry comes, the settlements add up to what the history calls for.
  claim if succeeds {
    every person: Text {
      settled_for(@entries, person)
        == total_for(fair_postings((old self).history_after(action), result), person)
    }
  }

  // Nobody is charged for an item they opted out of, by the settlements that stand taken together.
  claim if succeeds {
    every cause: Cause {
      settled_of(@entries, cause) >= 0 or can_be_charged((old self).history_after(action), cause)
    }
  }

  // Nor by the new one alone, except that it can take back what the others have given them.
  claim if succeeds {
    every posting in @entries[result - 1].settlement.postings {
      posting.cents >= 0
        or can_be_charged((old self).history_after(action), posting.cause)
        or (posting.is_taken_back
          and -posting.cents <= settled_of(@entries[..result - 1], posting.cause))
    }
  }

  // An opt-out under a name that's nobody's would protect nobody. So a new purchase only leaves out
  // flatmates, and whoever an earlier one left out stays a flatmate.
  claim if succeeds {
    after = (old self).history_after(action)
    every fact in after {
      every person: Text {
        if leaves_out(fact, person)
            and (fact.number == result or is_flatmate((old self).history(), person)) {
          is_flatmate(after, person)
        }
      }
    }
  }

  // A newly typed opt-out or opt-in is never for an item that's gone.
  claim if succeeds {
    chooses_nothing_gone((old self).history_after(action), result, draft.kept)
  }

  // Putting an entry right, or retracting it, never leaves another's opt-out with an older item.
  claim if succeeds and action is not :record(_) {
    spares_other_entries((old self).history(), (old self).history_after(action), result)
  }

  // Nor does it take its own there, unless a move replaces a move with --afresh.
  claim if succeeds and action is :replace(cancelled, event) {
    was = (old self).event(cancelled).change
    (draft.is_afresh and was is :move(_) and event.change is :move(_)) or every choice: Choice {
      if has_choice(was, choice) and has_choice(event.change, choice) {
        not (old self).means_earlier(cancelled, event, choice.stake.item)
      }
    }
  }

  // The new entry's payments make up just the difference, among those whose total has changed.
  claim if succeeds {
    result == @entries.size and every person: Text {
      received(@entries[result - 1].settlement.payments, person)
        == settled_for(@entries, person) - settled_for(@entries[..result - 1], person)
    }
  }

  claim if succeeds {
    every payment in @entries[result - 1].settlement.payments {
      settled_for(@entries, payment.payer) < settled_for(@entries[..result - 1], payment.payer)
        and settled_for(@entries, payment.payee)
          > settled_for(@entries[..result - 1], payment.payee)
    }
  }

  number = @entries.size + 1
  before = @history()
  facts = @history_after(draft.action)
  if draft.action is :replace(cancelled, event) {
    was = Fact { number: cancelled, event: @event(cancelled) }
    choices.check_replacement(before, was, facts, Fact { number, event }, draft.is_afresh)
  }

  choices.check_nothing_gone(facts, number, draft.kept)
  fair = fair_postings(facts, number)
  choices.check_left_out(before, facts, number)
  if draft.action is not :record(_) { choices.check_other_entries(before, facts, number) }
  if draft.action.cancelled_entry() is some(cancelled) and @entries[cancelled - 1].paid.is_empty() {
    @entries[cancelled - 1].is_withdrawn = true
  }

  settlement = Settlement.between(settled_postings(@entries), fair)
  is_correction = is_late(draft.action, facts, settlement)
  @entries.push(Entry { action: draft.action, settlement, is_correction })
  proof history.follows((old self).facts(), old @entries, @entries)
  proof history.sorts((old self).facts_after(action), facts, @entries)
  number
}

// In the replacement, the name would mean an earlier item than it does in the entry `cancelled`.
spec fn Book.means_earlier(self, cancelled: Int, event: Event, name: Text) -> Bool {
  after = @history_after(:replace(cancelled, event)) catch _ { return false }
  0
    < generation_meant(after, @entries.size + 1, name)
    < generation_meant(@history(), cancelled, name)
}

// Whether the entry has the payment `other`, and `payment` is either that one or none, for all.
spec fn names(entry: Entry, payment: Int?, other: Int) -> Bool {
  1 <= other <= entry.settlement.payments.size and (payment is none or payment == other)
}

spec fn is_payable(entry: Entry, payment: Int?) -> Bool {
  not entry.is_withdrawn and 1 <= (payment else 1) <= entry.settlement.payments.size
}

// Marks one of a settlement's payments as paid, or with none, all of them.
pub fn Book.mark_paid(edit self, number: Int, payment: Int?) {
  claim if fails { identical(self, old self) }
  claim succeeds
    == (1 <= number <= (old @entries).size and is_payable((old @entries)[number - 1], payment))

  // It marks what was named, and changes nothing else.
  claim if succeeds {
    before = (old @entries)[number - 1]
    every other: Int {
      @entries[number - 1].paid.has(other)
        == (before.paid.has(other) or names(before, payment, other))
    }
  }

  claim @entries.size == (old @entries).size and every at, entry in old @entries {
    identical(
      @entries[at],
      if at + 1 == number { Entry { ..entry, paid: @entries[at].paid } } else { entry },
    )
  }

  count = @entry(number).settlement.payments.size
  if count == 0 { fail refusal("entry {number} has nothing to pay") }
  edit entry = @entries[number - 1]
  if entry.is_withdrawn { fail refusal("settlement {number} was withdrawn") }
  if payment is some(one) {
    if not (1 <= one <= count) { fail refusal("settlement {number} has no payment {one}") }
    entry.paid.add(one)
  } else {
    for at in 0..count { entry.paid.add(at + 1) }
  }
}

pub fn Book.entry(self, number: Int) -> read Entry {
  if not (1 <= number <= @entries.size) { fail refusal("there's no entry {number}") }
  @entries[number - 1]
}

pub fn Book.event(self, number: Int) -> Event {
  @entry(number).action.event()
    else fail refusal("entry {number} is a retraction. To undo it, record the event again")
}

// The number of the entry that cancelled this one.
pub fn Book.cancelled_by(self, number: Int) -> Int? {
  @entries.find_where(entry => entry.action.cancelled_entry() == number).map(at => at + 1)
}

// The flat as it was at the end of a day.
pub fn Book.flat_on(self, date: time.Date) -> Flat {
  claim if succeeds { result.is_shared_out() }

  var flat = Flat.new()
  for fact in @history() {
    if fact.event.date <= date { _ = flat.apply(fact.event) }
  }

  flat
}

// The events that count, in the order they were recorded in.
fn Book.facts(self) -> List<Fact> {
  claim are_recorded(result, @entries)

  var facts = List<Fact>()
  for at, entry in @entries {
    // The facts so far are those of the entries so far.
    invariant are_recorded(facts, @entries[..at])

    proof history.follows(facts, @entries[..at], @entries[..at + 1])
    follow(edit facts, entry.action, at + 1)
  }

  facts
}

pub fn Book.history(self) -> List<Fact> {
  claim is_history(result, @entries)

  in_order(@facts())
}

fn Book.history_after(self, action: Action) -> List<Fact> { in_order(@facts_after(action)) }

fn Book.facts_after(self, action: Action) -> List<Fact> {
  // Any event that still counts can be cancelled, and nothing else.
  claim succeeds == can_follow(@entries, action)
  claim if succeeds { result == followed(@facts(), action, @entries.size + 1) }

  if action.cancelled_entry() is some(number) {
    _ = @event(number)
    if @cancelled_by(number) is some(later) {
      fail refusal("entry {number} was already cancelled by entry {later}")
    }
  }

  var facts = @facts()
  follow(edit facts, action, @entries.size + 1)
  facts
}

// Whether an entry goes back over something that had been settled.
fn is_late(action: Action, facts: [Fact], settlement: Settlement) -> Bool {
  :record(event) = action else return true
  facts.any(fact => fact.event.date > event.date and fact.event.change is :move(_))
    or settlement.postings.any(posting => posting.cause.date != event.date)
    or settlement.postings.any(
      posting => posting.is_taken_back and posting.cause.reason is :traded(_)
    )
}

fn settled_postings(entries: [Entry]) -> List<Posting> {
  claim total(result) == 0
  claim every person: Text { total_for(result, person) == settled_for(entries, person) }
  claim every cause: Cause { total_of(result, cause) == settled_of(entries, cause) }

  var postings = List<Posting>()
  for entry in entries {
    if not entry.is_withdrawn { postings.extend(entry.settlement.postings) }
  }

  postings
}
