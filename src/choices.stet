// The rules that keep an opt-out or opt-in with the person and the item that it was meant for. They
// judge a new entry by the history `before` and `after` it. The replay can't enforce them, since it
// has to let through whatever is already recorded.
import ./events { Change, Event, Stake, refusal }
import ./flat { broken_text, buys, moves_in, sold_text, starts_opt_out }
import ./history { Fact, refusal_at, times_bought }

pub table Way | words: Str {
  out_of      | "out of"
  into        | "into"
}

// An opt-in, or an opt-out that's alone or in a move. A purchase's `without` isn't a choice, since
// it goes wherever the purchase does.
pub data Choice { way: Way, stake: Stake }

pub spec fn has_choice(change: Change, choice: Choice) -> Bool {
  match choice.way {
    :out_of => change is not :purchase(_) and starts_opt_out(change, choice.stake)
    :into => change == :opt_in(choice.stake)
  }
}

fn choices_in(change: Change) -> List<Choice> {
  claim every choice: Choice { result.has(choice) == has_choice(change, choice) }

  match change {
    :move(move) => move.opt_outs.map(stake => Choice { way: :out_of, stake })
    :opt_out(stake) => [Choice { way: :out_of, stake }]
    :opt_in(stake) => [Choice { way: :into, stake }]
    :purchase(_) | :repair(_) | :breakage(_) | :offer(_) | :sale(_) => []
  }
}

// The generation of the item that a name means in an entry, or 0 if none has been bought before it.
pub spec fn generation_meant(facts: [Fact], number: Int, name: Text) -> Int {
  at = facts.find_where(fact => fact.number == number) else return 0
  times_bought(facts[..at], name)
}

fn generation_at(facts: [Fact], number: Int, name: Str) -> Int {
  claim result == generation_meant(facts, number, name)

  at = facts.find_where(fact => fact.number == number) else return 0
  facts[..at].count(fact => fact.event.change is :purchase(purchase) and purchase.item == name)
}

// A choice that has passed from one generation of its item's name to another.
pub data Shift { choice: Choice, from: Int, to: Int }

// Which of the choices that `was` had in `before` are for another item, as `now` has them in
// `after`. The two are the same entry, unless one replaces the other.
pub fn shifts(before: [Fact], was: Fact, after: [Fact], now: Fact) -> List<Shift> {
  claim every choice: Choice {
    from = generation_meant(before, was.number, choice.stake.item)
    to = generation_meant(after, now.number, choice.stake.item)
    if has_choice(was.event.change, choice)
        and has_choice(now.event.change, choice)
        and from != to {
      any shift in result {
        shift.choice == choice and shift.from == from and shift.to == to
      }
    }
  }

  remaining = choices_in(now.event.change)
  choices_in(was.event.change)
    .filter(choice => remaining.has(choice))
    .map(choice => Shift {
      choice,
      from: generation_at(before, was.number, choice.stake.item),
      to: generation_at(after, now.number, choice.stake.item),
    })
    .filter(shift => shift.from != shift.to)
}

// But for the newest entry's, no opt-out is for an earlier item than before, and each opt-in is for
// the same one.
pub spec fn spares_other_entries(before: [Fact], after: [Fact], newest: Int) -> Bool {
  every fact in after { fact.number == newest or spares_entry(fact, before, after) }
}

spec fn spares_entry(fact: Fact, before: [Fact], after: [Fact]) -> Bool {
  every choice: Choice {
    was = generation_meant(before, fact.number, choice.stake.item)
    now = generation_meant(after, fact.number, choice.stake.item)
    if has_choice(fact.event.change, choice) { now == was or (now > was and choice.way is :out_of) }
  }
}

// Refuses a replacement or a retraction after which another entry's opt-out would be for an earlier
// item of its name, or its opt-in for any other, since the person could be charged for an item that
// they had opted out of. An opt-out may pass to a later item, as the one that it was for is gone.
pub fn check_other_entries(before: [Fact], after: [Fact], newest: Int) {
  claim if succeeds { spares_other_entries(before, after, newest) }

  for fact in after {
    if fact.number == newest { continue }
    for shift in shifts(before, fact, after, fact) {
      which = match shift.choice.way {
        :out_of if shift.to > shift.from => continue
        :out_of => "an earlier"
        :into => "another"
      }

      fail refusal_at(fact, newest, would_opt(shift.choice, which, fact))
    }
  }
}

// A choice that both the old entry and its replacement have is for an earlier item than it was.
spec fn goes_back(choice: Choice, before: [Fact], was: Fact, after: [Fact], now: Fact) -> Bool {
  from = generation_meant(before, was.number, choice.stake.item)
  to = generation_meant(after, now.number, choice.stake.item)
  has_choice(was.event.change, choice) and has_choice(now.event.change, choice) and 0 < to < from
}

// Refuses a replacement that has one of the old entry's choices, if that would then be for an
// earlier item. If there'd be no such item at all, it's the replay that says so.
pub fn check_replacement(before: [Fact], was: Fact, after: [Fact], now: Fact, is_afresh: Bool) {
  claim if succeeds {
    (is_afresh and was.event.change is :move(_) and now.event.change is :move(_))
      or every choice: Choice { not goes_back(choice, before, was, after, now) }
  }

  // That's how to say that a move's opt-out was for the earlier item all along.
  if is_afresh and (was.event.change, now.event.change) is (:move(_), :move(_)) { return }
  for shift in shifts(before, was, after, now) {
    if 0 < shift.to < shift.from { fail refusal(would_opt(shift.choice, "an earlier", now)) }
  }
}

fn would_opt(choice: Choice, which: Str, fact: Fact) -> Text {
  Stake { person, item } = choice.stake
  "{person} would opt {choice.way.words} {which} {item} on {fact.event.date}"
}

// After these events, the latest item of that name is broken or sold.
spec fn is_gone(facts: [Fact], name: Text) -> Bool {
  last = facts.last() else return false
  match last.event.change {
    :breakage(breakage) if breakage.item == name => true
    :sale(sale) if sale.item == name => true
    else => not buys(last.event.change, name) and is_gone(facts[..facts.size - 1], name)
  }
}

// The entry has no choice for an item that's gone by its place, apart from the opt-outs in `kept`.
pub spec fn chooses_nothing_gone(facts: [Fact], number: Int, kept: [Stake]) -> Bool {
  at = facts.find_where(fact => fact.number == number) else return true
  every choice: Choice {
    if has_choice(facts[at].event.change, choice) {
      kept.has(choice.stake) or not is_gone(facts[..at], choice.stake.item)
    }
  }
}

// Refuses the newest entry if it opts out of an item that's gone, or into one, since whoever typed
// that meant another.
pub fn check_nothing_gone(facts: [Fact], newest: Int, kept: [Stake]) {
  claim succeeds == chooses_nothing_gone(facts, newest, kept)

  at = facts.find_where(fact => fact.number == newest) else return
  for choice in choices_in(facts[at].event.change) {
    if kept.has(choice.stake) { continue }
    reason = why_gone(facts[..at], choice.stake.item) else continue
    fail refusal(match choice.way {
      :out_of => "{reason}. To leave {choice.stake.person} out, a new item needs --without"
      :into => reason
    })
  }
}

fn why_gone(facts: [Fact], name: Str) -> Text? {
  claim (result is not none) == is_gone(facts, name)

  var reason: Text? = none
  for fact in facts {
    Event { date, change } = fact.event
    match change {
      :purchase(purchase) if purchase.item == name => reason = none
      :breakage(breakage) if breakage.item == name => reason = broken_text(name, date)
      :sale(sale) if sale.item == name => reason = sold_text(name, date)
      else => {}
    }
  }

  reason
}

// The person moves in at some time, which may be after a purchase that leaves them out.
pub spec fn is_flatmate(facts: [Fact], person: Text) -> Bool {
  any fact in facts { moves_in(fact.event.change, person) }
}

pub spec fn leaves_out(fact: Fact, person: Text) -> Bool {
  fact.event.change is :purchase(purchase) and purchase.without.has(person)
}

// Refuses a history in which a purchase leaves out a name that's nobody's, since the person who was
// meant would be charged. A saved book may have such names already. They're let through, or no
// entry could be added to put them right.
pub fn check_left_out(before: [Fact], after: [Fact], newest: Int) {
  claim if succeeds {
    every fact in after {
      every person: Text {
        if leaves_out(fact, person) and (fact.number == newest or is_flatmate(before, person)) {
          is_flatmate(after, person)
        }
      }
    }
  }

  known_before = flatmates(before)
  known = flatmates(after)
  for fact in after {
    :purchase(purchase) = fact.event.change else continue
    for person in purchase.without {
      if not known.has(person) and (fact.number == newest or known_before.has(person)) {
        fail refusal_at(fact, newest, "nobody called {person} has ever lived here")
      }
    }
  }
}

fn flatmates(facts: [Fact]) -> Set<Text> {
  claim every person: Text { result.has(person) == is_flatmate(facts, person) }

  var people = Set<Text>()
  for fact in facts {
    if fact.event.change is :move(move) {
      people.extend(move.arrivals.map(arrival => arrival.person))
    }
  }

  people
}
