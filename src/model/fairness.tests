// What everyone pays in all, compared with what the model says that they used.
import ../money { Price }
import ../postings { Cause }
import ./model { Day, Deed, People, Person, Thing, cent }
import ./trial { Step, Trial, date_of, opening, paid_out, round_price, shares_on, trial_of }

test "everyone ends up paying for just what they used" (steps: List<Step>) {
  var trial = Trial { price: round_price }
  for step in opening + steps {
    _ = trial.take_step(step)
    trial.check_exactly_fair()
  }
}

// Drawn days seldom meet, so here there are just two, and the flat empties at the end of each.
test "everyone pays for what they used, however much happens in a day" (
  first: List<Deed>,
  second: List<Deed>,
) {
  var trial = trial_of([], round_price)
  for (day, deeds) in [(Day(1), first), (Day(2), second)] {
    for deed in deeds + Person.all.map(person => Deed.swap([person], [], [])) {
      if not trial.take_step(:fit(day, deed)) { continue }
      trial.check_exactly_fair()
    }
  }
}

// With any other price, cents are rounded.
test "everyone ends up within the odd cents of what's fair" (steps: List<Step>, cents: Price) {
  var trial = Trial { price: cents }
  for step in opening + steps {
    if not trial.take_step(step) { continue }
    model = trial.model()
    for at, paid in paid_out(trial.book) {
      expect (paid * cent - model.units[at]).abs() <= model.leeway[at]
    }
  }
}

test "a one-for-one move costs those who stay nothing" (steps: List<Step>, cents: Price, day: Day) {
  before = trial_of(steps, cents)
  model = before.model(day)
  for leaver in model.here {
    for newcomer in Person.all {
      var trial = copy before
      if not trial.take_step(:record(day, :swap([leaver], [newcomer], []))) { continue }

      // If the move is backdated, its correction also has lines for the events of later days.
      for posting in trial.newest().settlement.postings {
        Cause { person, item, generation: _, date, reason: _ } = posting.cause
        if date > date_of(day) { continue }
        thing = Thing.from_name(item) else panic("every item is a thing")
        if model.outs.has((leaver, thing)) == model.outs.has((newcomer, thing)) {
          expect person == leaver.name or person == newcomer.name
        }
      }
    }
  }
}

type Exit = leave(People) | opt_out(Person, Thing)

test "a day on which everyone leaves costs nobody a cent, however it's typed" (
  steps: List<Step>,
  cents: Price,
  exits: List<Exit>,
  last_entries: List<Person>,
) {
  day: Day = 9
  before = trial_of(
    steps.filter(step => step is not :fit(9, _) | :record(9, _) | :replace(_, 9, _)),
    cents,
  )

  var trial = copy before
  for exit in exits + (last_entries + Person.all).map(person => Exit.leave([person])) {
    _ = trial.take_step(match exit {
      :leave(leavers) => :fit(day, :swap(leavers, [], []))
      :opt_out(person, thing) => :record(day, :opt_out(person, thing))
    })

    entry = trial.newest()
    if entry.settlement.postings.any(posting => posting.is_taken_back) {
      expect entry.is_correction
    }
  }

  expect paid_out(trial.book) == paid_out(before.book)
  expect shares_on(trial.book, day) == shares_on(before.book, day)
  expect trial.book.entries[..before.book.entries.size] == before.book.entries
}
