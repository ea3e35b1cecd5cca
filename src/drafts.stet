// A draft is an entry that's about to be added. What a replacement keeps from the old entry is
// decided here, and its draft remembers that for the book's checks.
import time
import ./book { Action, Book }
import ./events { Change, Event, Move, Purchase, Refusal, Stake, refusal }
import ./options { Command }
import ./recording { Defaults, event_of }

// Only the action is saved.
pub type Draft {
  pub readonly action: Action,
  pub readonly is_afresh: Bool = false,  // It takes nothing over from an earlier entry.
  pub readonly kept: List<Stake> = [],   // A move's opt-outs that nobody typed this time.
}

pub fn Draft.as_typed(action: Action) -> Draft { Draft { action, is_afresh: true } }

// The draft that puts the entry `cancelled` right. With `afresh`, it keeps only the day.
pub fn replacement(book: Book, cancelled: Int, command: Command, afresh: Bool) -> Draft {
  claim if succeeds {
    (afresh or keeps_opt_outs(book, result)) and keeps_no_others(book, result)
  }

  replaced = book.event(cancelled)
  date = command.placement().on else replaced.date
  if afresh {
    return Draft.as_typed(:replace(cancelled, event_of(book, command, date)))
  }

  typed = event_of(book, command, date, defaults_from(replaced)).change
  (change, kept) = with_opt_outs(typed, replaced.change)
  Draft { action: :replace(cancelled, Event { date, change }), kept }
}

// An entry of the same kind keeps the old one's lifespan or culprit, unless either is typed.
fn defaults_from(replaced: Event) -> Defaults {
  match replaced.change {
    :purchase(purchase) => Defaults {
      purchase_months: months_between(replaced.date, purchase.worthless_on),
    }
    :repair(repair) => match repair.kind {
      :upkeep => Defaults {}
      :improvement(end) => Defaults { repair_months: months_between(replaced.date, end) }
      :damage(culprit) => Defaults { repair_culprit: culprit }
    }
    :breakage(breakage) => Defaults { breakage_culprit: breakage.culprit }
    :move(_) | :opt_out(_) | :opt_in(_) | :offer(_) | :sale(_) => Defaults {}
  }
}

// The days are left out, since a month from January 31 ends on February 28 and is still a month.
fn months_between(start: time.Date, end: time.Date) -> Int {
  start.year_month().months_until(end.year_month())
}

// An entry of the same kind keeps the old one's opt-outs, ahead of its own. Returns the change with
// both, and for a move, those that weren't typed again.
fn with_opt_outs(typed: Change, replaced: Change) -> (Change, List<Stake>) {
  match (replaced, typed) {
    (:move(was), :move(now)) => (
      :move(Move { ..now, opt_outs: once_each(was.opt_outs + now.opt_outs) }),
      was.opt_outs.filter(opt_out => not now.opt_outs.has(opt_out)),
    )
    (:purchase(was), :purchase(now)) =>
      (:purchase(Purchase { ..now, without: once_each(was.without + now.without) }), [])
    else => (typed, [])
  }
}

fn once_each<T: Key + Copy>(values: [T]) -> List<T> { Set.of(values).keys() }

// What was kept is to blame for a refusal, unless the command is refused in the same words without
// it. Finding that out takes a second try, on a copy of the book.
pub fn with_hint(refused: Refusal, book: Book, cancelled: Int, command: Command) -> Refusal {
  if command.placement().afresh { return refused }

  {
    afresh = replacement(book, cancelled, command, afresh: true)
    var trial = copy book
    _ = trial.add(afresh)
  } catch refused_afresh {
    if refused_afresh == refused { return refused }
  }

  refusal("{refused.message}. --afresh drops what was kept from entry {cancelled}")
}

// If the draft replaces a purchase or a move with another, it has all of the old one's opt-outs. A
// move's is also not afresh, so `Book.add` won't let them go back to an earlier item of their name.
pub spec fn keeps_opt_outs(book: Book, draft: Draft) -> Bool {
  :replace(cancelled, event) = draft.action else return true
  :record(earlier) | :replace(_, earlier) = book.entries.get(cancelled - 1)?.action else return true
  match (earlier.change, event.change) {
    (:purchase(was), :purchase(now)) => every person in was.without { now.without.has(person) }
    (:move(was), :move(now)) => not draft.is_afresh
      and every opt_out in was.opt_outs { now.opt_outs.has(opt_out) }
    else => true
  }
}

// An opt-out only counts as kept in a move, and only if the move that it replaces had it.
pub spec fn keeps_no_others(book: Book, draft: Draft) -> Bool {
  every opt_out in draft.kept {
    draft.action is :replace(cancelled, event)
      and event.change is :move(_)
      and book.entries.get(cancelled - 1)?.action is :record(earlier) | :replace(_, earlier)
      and earlier.change is :move(was)
      and was.opt_outs.has(opt_out)
  }
}
