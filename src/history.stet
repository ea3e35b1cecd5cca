// The history: the events that count, in the order they happened, and what they come to.
import ./book { Action }
import ./events { Event, Refusal, refusal }
import ./flat { Flat }
import ./postings { Posting, total }

// An event that counts, and the number of the entry that has it.
pub data Fact { number: Int, event: Event }

pub fn follow(edit facts: List<Fact>, action: Action, number: Int) {
  match action {
    :record(event) => facts.push(Fact { number, event })
    // It takes the old one's place, since later events of the same day may depend on it.
    :replace(cancelled, event) => for edit fact in facts {
      if fact.number == cancelled { fact = Fact { number, event } }
    }
    :retract(cancelled) => facts.retain(fact => fact.number != cancelled)
  }
}

// The events of one day stay in the order they were recorded in.
pub fn in_order(facts: [Fact]) -> List<Fact> { facts.sorted_by(fact => fact.event.date) }

// What everyone would have got or owed, had each event been recorded on its day.
pub fn fair_postings(facts: [Fact], newest: Int) -> List<Posting> {
  claim if succeeds { total(result) == 0 }

  var flat = Flat.new(), postings = List<Posting>()
  for fact in in_order(facts) {
    added = flat.apply(fact.event) catch Refusal(refused) {
      if fact.number == newest { fail refused }
      fail refusal("that doesn't fit with entry {fact.number}: {refused.message}")
    }

    postings.append(added)
  }

  postings
}
