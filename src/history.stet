// The history: the events that count, in the order they happened, and what they come to.
import ./book { Action, Entry, can_follow, counts, is_cancelled }
import ./events { Event, Refusal, Stake, refusal }
import ./flat { Flat, buys, ends_opt_out, moves_in, moves_out, owes_price, starts_opt_out }
import ./postings { Cause, Posting, total, total_of }

// An event that counts, and the number of the entry that has it.
pub data Fact { number: Int, event: Event }

// The history has the event of each entry that counts, once, and no others. They're in order of
// date, and those of one day in order of place. Only one list fits that description.
pub spec fn is_history(facts: [Fact], entries: [Entry]) -> Bool {
  are_those_that_count(facts, entries) and every later in 0..facts.size {
    every earlier in 0..later { comes_before(facts[earlier], facts[later], entries) }
  }
}

spec fn are_those_that_count(facts: [Fact], entries: [Entry]) -> Bool {
  (every fact in facts {
    counts(entries, fact.number)
      and entries[fact.number - 1].action is :record(event) | :replace(_, event)
      and event == fact.event
  })
    and every number in 1..=entries.size {
      if counts(entries, number) {
        any fact in facts { fact.number == number }
      }
    }
}

spec fn comes_before(first: Fact, second: Fact, entries: [Entry]) -> Bool {
  first.event.date < second.event.date
    or (first.event.date == second.event.date
      and place(entries, first.number) < place(entries, second.number))
}

// An entry's place is its number, unless it replaces another, whose place it takes.
spec fn place(entries: [Entry], number: Int) -> Int {
  decreases number
  claim result <= number

  if 1 <= number <= entries.size
      and entries[number - 1].action is :replace(cancelled, _)
      and 1 <= cancelled < number {
    place(entries, cancelled)
  } else {
    number
  }
}

// The same events as in the history, but only in order of place.
pub spec fn are_recorded(facts: [Fact], entries: [Entry]) -> Bool {
  are_those_that_count(facts, entries) and every later in 0..facts.size {
    every earlier in 0..later {
      place(entries, facts[earlier].number) < place(entries, facts[later].number)
    }
  }
}

pub spec fn followed(facts: [Fact], action: Action, number: Int) -> [Fact] {
  match action {
    :record(event) => facts + [Fact { number, event }]
    :replace(cancelled, event) =>
      facts.map(fact => if fact.number == cancelled { Fact { number, event } } else { fact })
    :retract(cancelled) => facts.filter(fact => fact.number != cancelled)
  }
}

pub fn follow(edit facts: List<Fact>, action: Action, number: Int) {
  claim facts == followed(old facts, action, number)

  match action {
    :record(event) => facts.push(Fact { number, event })
    // It takes the old one's place, since later events of the same day may depend on it.
    :replace(cancelled, event) => for edit fact in facts {
      if fact.number == cancelled { fact = Fact { number, event } }
    }
    :retract(cancelled) => facts.retain(fact => fact.number != cancelled)
  }
}

// The events of one day stay in the order they were recorded in.
pub fn in_order(facts: [Fact]) -> List<Fact> { facts.sorted_by(fact => fact.event.date) }

spec fn lives_here(facts: [Fact], person: Text) -> Bool {
  last = facts.last() else return false
  moves_in(last.event.change, person)
    or (lives_here(facts[..facts.size - 1], person) and not moves_out(last.event.change, person))
}

spec fn is_opted_out(facts: [Fact], stake: Stake) -> Bool {
  last = facts.last() else return false
  starts_opt_out(last.event.change, stake)
    or (is_opted_out(facts[..facts.size - 1], stake) and not ends_opt_out(last.event.change, stake))
}

pub spec fn times_bought(facts: [Fact], name: Text) -> Int {
  facts.count(fact => buys(fact.event.change, name))
}

// After these events, the person lives here and hasn't opted out of the latest item of that name.
spec fn takes_part(facts: [Fact], person: Text, item: Text) -> Bool {
  lives_here(facts, person) and not is_opted_out(facts, Stake { person, item })
}

// Just after one of that day's events, the item was the latest of its name, and the person took
// part in it. Or that was its sale, and they either bought it without having opted out, or are
// handing on its price.
pub spec fn can_be_charged(facts: [Fact], cause: Cause) -> Bool {
  any at, fact in facts {
    1 <= cause.generation == times_bought(facts[..at + 1], cause.item)
      and ((fact.event.date == cause.date and takes_part(facts[..at + 1], cause.person, cause.item))
        or owes_price(fact.event, cause, is_opted_out(facts[..at + 1], Stake {
          person: cause.person,
          item: cause.item,
        })))
  }
}

// Names the entry that has become impossible, unless it's the one that's being added.
pub fn refusal_at(fact: Fact, newest: Int, reason: Str) -> Refusal {
  if fact.number == newest { return refusal(reason) }
  refusal("that doesn't fit with entry {fact.number}: {reason}")
}

// What everyone would have got or owed, had each event been recorded on its day. The facts have to
// be in order.
pub fn fair_postings(facts: [Fact], newest: Int) -> List<Posting> {
  claim if succeeds { total(result) == 0 }
  claim if succeeds {
    every cause: Cause { total_of(result, cause) >= 0 or can_be_charged(facts, cause) }
  }

  var flat = Flat.new(), postings = List<Posting>()
  for at, fact in facts {
    invariant every person: Text {
      flat.room_by_resident.has(person) == lives_here(facts[..at], person)
    }

    invariant every stake: Stake { flat.opt_outs.has(stake) == is_opted_out(facts[..at], stake) }

    invariant every item: Text { flat.generation_of(item) == times_bought(facts[..at], item) }

    invariant every cause: Cause {
      total_of(postings, cause) >= flat.reclaimable(cause) or can_be_charged(facts, cause)
    }

    added = flat.apply(fact.event) catch Refusal(refused) {
      fail refusal_at(fact, newest, refused.message)
    }

    postings.append(added)
  }

  postings
}

// Following one more entry keeps the facts in step with the book.
pub proof fn follows(facts: [Fact], before: [Entry], after: [Entry]) {
  require after.size == before.size + 1
  require every at, entry in before { after[at].action == entry.action }
  require not is_cancelled(before, after.size)
  require are_recorded(facts, before), can_follow(before, after[before.size].action)
  claim are_recorded(followed(facts, after[before.size].action, after.size), after)

  prove every number in 1..=before.size { place(after, number) == place(before, number) }
}

// The sort is stable, so the events of one day stay in order of place.
pub proof fn sorts(facts: [Fact], sorted: [Fact], entries: [Entry]) {
  require are_recorded(facts, entries), sorted == in_order(facts)
  claim is_history(sorted, entries)
}
