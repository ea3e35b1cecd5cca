// Which entries the warnings name.
import ../book { Entry }
import ../warnings
import ./model { Day, Deed, Line, Paper, People, Person }
import ./trial { Ending, Step, Trial, date_of, event_of, round_price, trial_of }

// Takes a step, and checks that its warnings name each other line whose choice has changed things.
fn Trial.check_takeovers(edit self, step: Step) {
  before = copy self
  if not @take_step(step) or step is :pay(_) { return }
  was = before.model().meant
  var passed = List<Int>()
  for key, now in @model().meant {
    if was.get(key) is some(earlier) and earlier != now { passed.push_unique(key.0) }
  }

  named = warnings.of_newest(@book, before.book.history())
    .filter(warning => warning.contains("retract or replace"))
    .map(warning => warning.words().get(1)?.to_int())
  expect named == passed.map(number => some(number))
}

// Drawn steps seldom leave a choice after a breakage, so some are put there.
test "no opt-out or opt-in passes to another item without a warning" (
  first: List<Step>,
  days: (Day, Day, Day, Day),
  ending: Ending,
  without: People,
  later: List<Step>,
) {
  var trial = trial_of([], round_price)
  reuse: List<Step> = [
    :record(0, :opt_out(:cem, :washer)),
    :record(days.0, :opt_in(:cem, :washer)),
    :record(days.1, :swap([], [:dora], [(:dora, :washer), (:ben, :washer)])),
    :record(1, ending.deed()),
    :fit(days.2, :buy(:washer, Paper { payer: :anna }, :long, without)),
    :replace(0, days.3, :buy(:washer, Paper { payer: :anna }, :long, [:cem])),
  ]
  for step in first + reuse + later { trial.check_takeovers(step) }
}

fn people_in(deed: Deed) -> List<Person> {
  match deed {
    :swap(leavers, newcomers, skips) => leavers + newcomers + skips.map(skip => skip.0)
    :buy(_, paper, _, without) => paper.payers() + without
    :mend(_, paper, _) => paper.payers()
    :mend_damage(_, paper, culprit) => paper.payers() + [culprit]
    :wreck(_, some(person)) | :opt_out(person, _) | :opt_in(person, _) | :sell(_, person, _) => [
      person,
    ]
    :wreck(_, none) | :offer(_) => []
  }
}

// Ben's payment is marked as paid, and the entry or one of his lines in it is from that day on.
fn has_ben_paid(entry: Entry, day: Day) -> Bool {
  var dates = entry.settlement.postings
    .filter(posting => posting.cause.person == "ben")
    .map(posting => posting.cause.date)
  if entry.action.event() is some(event) { dates.push(event.date) }
  payments = entry.paid.map(number => entry.settlement.payments[number - 1])
  dates.any(date => date >= date_of(day))
    and payments.any(payment => payment.payer == "ben" or payment.payee == "ben")
}

test "renaming a namesake lists just what was paid or recorded under his name since he came" (
  day: Day,
  steps: List<(Step, Bool)>,
) {
  var trial = trial_of(
    [
      :pay(0),
      :record(day / 2, :swap([:ben], [], [])),
      :pay(0),
      :record(day, :swap([], [:ben], [])),
    ],
    round_price,
  )
  move_in = trial.book.entries.size
  for (step, is_paid) in steps {
    if is_paid { _ = trial.take_step(:pay(0)) }
    _ = trial.take_step(step)
  }

  at = trial.place_of(move_in) else return
  before = copy trial
  deed = Deed.swap([], [:emil], [])
  line = Line { number: before.book.entries.size + 1, day, deed }
  lines = before.lines[..at] + [line] + before.lines[at + 1..]
  if not trial.add(:replace(move_in, event_of(day, deed, round_price)), lines) { return }

  var expected = List<Text>()
  for index, entry in before.book.entries {
    is_named = lines.any(other => {
      other.number == index + 1 and other.day >= day and people_in(other.deed).has(:ben)
    })

    if is_named or has_ben_paid(entry, day) { expected.push("entry {index + 1}") }
  }

  listed = warnings.of_newest(trial.book, before.book.history())
    .filter_map(warning => warning.cut_text("before sending money: ").1.map(rest => "{rest}"))
  expect listed == if expected.is_empty() { [] } else { ["{expected.join(", ")}."] }
}
