// The rules that keep an opt-out or opt-in with the person and the item that it was meant for. They
// judge a new entry by the history `before` and `after` it. The replay can't enforce them, since it
// has to let through whatever is already recorded.
import ./events { Change, Choice, Event, refusal }
import ./flat { broken_text, buys, moves_in, sold_text, states }
import ./history { Fact, refusal_at, times_bought }

// The person moves in at some time, which may be after a purchase that leaves them out.
pub spec fn is_flatmate(facts: [Fact], person: Text) -> Bool {
  any fact in facts { moves_in(fact.event.change, person) }
}

pub spec fn leaves_out(fact: Fact, person: Text) -> Bool {
  fact.event.change is :purchase(purchase) and purchase.without.has(person)
}

// Refuses a history in which a purchase leaves out a name that's nobody's, since the person who was
// meant would be charged. A saved book may have such names already. They're let through, or no
// entry could be added to put them right.
pub fn check_left_out(before: [Fact], after: [Fact], newest: Int) {
  claim if succeeds {
    every fact in after {
      every person: Text {
        if leaves_out(fact, person) and (fact.number == newest or is_flatmate(before, person)) {
          is_flatmate(after, person)
        }
      }
    }
  }

  known_before = flatmates(before)
  known = flatmates(after)
  for fact in after {
    :purchase(purchase) = fact.event.change else continue
    for person in purchase.without {
      if not known.has(person) and (fact.number == newest or known_before.has(person)) {
        fail refusal_at(fact, newest, "nobody called {person} has ever lived here")
      }
    }
  }
}

fn flatmates(facts: [Fact]) -> Set<Text> {
  claim every person: Text { result.has(person) == is_flatmate(facts, person) }

  var people = Set<Text>()
  for fact in facts {
    if fact.event.change is :move(move) {
      people.extend(move.arrivals.map(arrival => arrival.person))
    }
  }

  people
}

pub spec fn generation_meant(facts: [Fact], number: Int, name: Text) -> Int {
  at = facts.find_where(fact => fact.number == number) else return 0
  times_bought(facts[..at], name)
}

// But for the newest entry's, no opt-out is for an earlier item than before, and each opt-in is for
// the same one.
pub spec fn keeps_choices(before: [Fact], after: [Fact], newest: Int) -> Bool {
  every fact in after {
    fact.number == newest or keeps_choices_of(fact, before, after)
  }
}

spec fn keeps_choices_of(fact: Fact, before: [Fact], after: [Fact]) -> Bool {
  every choice: Choice {
    was = generation_meant(before, fact.number, choice.item)
    now = generation_meant(after, fact.number, choice.item)
    if fact.event.change == :opt_in(choice) {
      now == was
    } else {
      now >= was or fact.event.change is :purchase(_) or not states(fact.event.change, choice)
    }
  }
}

// Refuses a replacement or a retraction after which another entry's opt-out would be for an earlier
// item of its name, or its opt-in for any other, since the person could be charged for an item that
// they had opted out of. An opt-out may pass to a later item, as the one that it was for is gone.
pub fn check_choices(before: [Fact], after: [Fact], newest: Int) {
  claim if succeeds { keeps_choices(before, after, newest) }

  for fact in after {
    if fact.number == newest { continue }
    for choice in opt_outs_in(fact.event.change) {
      if generation_at(after, fact.number, choice.item)
          < generation_at(before, fact.number, choice.item) {
        fail refusal_at(fact, newest, choice_lost(fact.event, choice))
      }
    }

    :opt_in(Choice { person, item }) = fact.event.change else continue
    if generation_at(after, fact.number, item) != generation_at(before, fact.number, item) {
      fail refusal_at(fact, newest, "{person} would opt into another {item} on {fact.event.date}")
    }
  }
}

// The change opts someone out of an item or into it, other than by a purchase's `without`.
pub spec fn chooses(change: Change, choice: Choice) -> Bool {
  change == :opt_in(choice) or (change is not :purchase(_) and states(change, choice))
}

// Both changes opt the person out of an item of that name, or both opt them into one.
pub spec fn repeats(was: Change, now: Change, choice: Choice) -> Bool {
  chooses(was, choice) and chooses(now, choice) and (was is :opt_in(_)) == (now is :opt_in(_))
}

// After these events, the latest item of that name is broken or sold.
spec fn is_gone(facts: [Fact], name: Text) -> Bool {
  last = facts.last() else return false
  match last.event.change {
    :breakage(breakage) if breakage.item == name => true
    :sale(sale) if sale.item == name => true
    else => not buys(last.event.change, name) and is_gone(facts[..facts.size - 1], name)
  }
}

// The entry has no opt-out or opt-in for an item that's gone by its place, apart from `kept`.
pub spec fn has_no_strays(facts: [Fact], number: Int, kept: [Choice]) -> Bool {
  at = facts.find_where(fact => fact.number == number) else return true
  every choice: Choice {
    if chooses(facts[at].event.change, choice) {
      kept.has(choice) or not is_gone(facts[..at], choice.item)
    }
  }
}

// Refuses the newest entry if it opts out of an item that's gone, or into one, since whoever typed
// that meant another.
pub fn check_strays(facts: [Fact], newest: Int, kept: [Choice]) {
  claim succeeds == has_no_strays(facts, newest, kept)

  at = facts.find_where(fact => fact.number == newest) else return
  change = facts[at].event.change
  for choice in choices_in(change) {
    if kept.has(choice) { continue }
    reason = why_gone(facts[..at], choice.item) else continue
    if change is :opt_in(_) { fail refusal(reason) }
    fail refusal("{reason}. To leave {choice.person} out, a new item needs --without")
  }
}

fn why_gone(facts: [Fact], name: Str) -> Text? {
  claim (result is not none) == is_gone(facts, name)

  var reason: Text? = none
  for fact in facts {
    Event { date, change } = fact.event
    match change {
      :purchase(purchase) if purchase.item == name => reason = none
      :breakage(breakage) if breakage.item == name => reason = broken_text(name, date)
      :sale(sale) if sale.item == name => reason = sold_text(name, date)
      else => {}
    }
  }

  reason
}

// Refuses a replacement that has one of the old entry's opt-outs or opt-ins, if that would then be
// for an earlier item. If there'd be no such item at all, it's the replay that says so.
pub fn check_repeats(before: [Fact], was: Fact, after: [Fact], now: Fact, is_afresh: Bool) {
  claim if succeeds {
    (is_afresh and was.event.change is :move(_) and now.event.change is :move(_))
      or every choice: Choice {
        if repeats(was.event.change, now.event.change, choice) {
          not (0
            < generation_meant(after, now.number, choice.item)
            < generation_meant(before, was.number, choice.item))
        }
      }
  }

  // That's how to say that a move's opt-out was for the earlier item all along.
  if is_afresh and (was.event.change, now.event.change) is (:move(_), :move(_)) { return }
  for choice in repeated(was.event.change, now.event.change) {
    generation = generation_at(after, now.number, choice.item)
    if 0 < generation < generation_at(before, was.number, choice.item) {
      fail refusal(choice_lost(now.event, choice))
    }
  }
}

fn repeated(was: Change, now: Change) -> List<Choice> {
  claim every choice: Choice { result.has(choice) == repeats(was, now, choice) }

  if (was is :opt_in(_)) != (now is :opt_in(_)) { return [] }
  choices_in(was).filter(choice => choices_in(now).has(choice))
}

pub fn choices_in(change: Change) -> List<Choice> {
  claim every choice: Choice { result.has(choice) == chooses(change, choice) }

  if change is :opt_in(choice) { [choice] } else { opt_outs_in(change) }
}

// A purchase's own opt-outs are left out, since they go wherever it does.
fn opt_outs_in(change: Change) -> List<Choice> {
  match change {
    :move(move) => move.opt_outs
    :opt_out(choice) => [choice]
    :purchase(_) | :repair(_) | :breakage(_) | :opt_in(_) | :offer(_) | :sale(_) => []
  }
}

// The generation of the item that a name means in an entry, or 0 if none has been bought before it.
pub fn generation_at(facts: [Fact], number: Int, name: Str) -> Int {
  claim result == generation_meant(facts, number, name)

  at = facts.find_where(fact => fact.number == number) else return 0
  facts[..at].count(fact => fact.event.change is :purchase(purchase) and purchase.item == name)
}

fn choice_lost(event: Event, choice: Choice) -> Text {
  way = if event.change is :opt_in(_) { "into" } else { "out of" }
  "{choice.person} would opt {way} an earlier {choice.item} on {event.date}"
}
