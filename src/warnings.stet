// What flatmates are told on standard error when an entry may not do what they meant.
import ./book { Book }
import ./events { Choice }
import ./history { Fact, choices_in, chooses, generation_at, generation_meant, returners }

// The warnings for the book's newest entry. `before` is the history without it.
pub fn of_newest(book: Book, before: [Fact]) -> List<Text> {
  claim name_takeovers(result, before, book.history(), book.entries.size)

  newest = book.entries.size
  after = book.history()
  returners(after, newest).map(person => returner_text(person)) + takeovers(before, after, newest)
}

// A name means one person, so the flatmates have to be told when an entry brings one back.
fn returner_text(person: Str) -> Text {
  "{person} has lived here before, and is taken for the same person. "
    + "If this is someone else, replace this entry with another name."
}

// The entry's opt-out or opt-in is for another item than before.
spec fn has_passed(fact: Fact, choice: Choice, before: [Fact], after: [Fact]) -> Bool {
  chooses(fact.event.change, choice)
    and generation_meant(before, fact.number, choice.item)
      != generation_meant(after, fact.number, choice.item)
}

// There's a warning for each such entry but the newest.
pub spec fn name_takeovers(warnings: [Text], before: [Fact], after: [Fact], newest: Int) -> Bool {
  every fact in after {
    every choice: Choice {
      if fact.number != newest and has_passed(fact, choice, before, after) {
        warnings.has(takeover_text(fact.number, choice.item))
      }
    }
  }
}

// A purchase takes over the opt-outs and opt-ins that come after it, whichever item they meant.
fn takeovers(before: [Fact], after: [Fact], newest: Int) -> List<Text> {
  claim name_takeovers(result, before, after, newest)

  var warnings = List<Text>()
  for at, fact in after {
    invariant every done in after[..at] {
      every choice: Choice {
        if done.number != newest and has_passed(done, choice, before, after) {
          warnings.has(takeover_text(done.number, choice.item))
        }
      }
    }

    if fact.number == newest { continue }
    warnings.append(
      passed_items(fact, before, after).keys().map(item => takeover_text(fact.number, item))
    )
  }

  warnings
}

fn passed_items(fact: Fact, before: [Fact], after: [Fact]) -> Set<Text> {
  claim every choice: Choice {
    if has_passed(fact, choice, before, after) { result.has(choice.item) }
  }

  Set.of(
    choices_in(fact.event.change)
      .map(choice => choice.item)
      .filter(
        item => generation_at(before, fact.number, item) != generation_at(after, fact.number, item)
      )
  )
}

fn takeover_text(number: Int, item: Str) -> Text {
  "entry {number} has an opt-out or opt-in that was for an earlier {item}, and is now for this "
    + "one. If it wasn't meant for the new item, retract or replace it."
}
