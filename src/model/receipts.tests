// Whom a purchase or a repair concerns, however late it's recorded.
import ../explain
import ../money { Price }
import ../postings { Cause }
import ./model { Day, Deed, Life, Paper, People, Person }
import ./trial { Step, Trial, date_of, names_of, trial_of }

// Takes a step, and if that records a receipt, checks whom its settlement is about.
fn Trial.check_receipt(edit self, step: Step) {
  before = copy self
  if not @take_step(step) { return }
  :fit(day, deed) | :record(day, deed) = step else return
  :buy(thing, _, _, _) | :mend(thing, _, _) | :mend_damage(thing, _, _) = deed else return
  expect @book.entries[..@book.entries.size - 1] == before.book.entries

  entry = @newest()
  later = before.lines.filter(line => line.day > day)
  if later.any(line => line.deed is :swap(_, _, _)) { expect entry.is_correction }
  if later.is_empty() { expect not entry.is_correction }

  model = @model()
  concerned =
    names_of(Person.all.filter(person => model.concerned.has((@book.entries.size, person))))
  for posting in entry.settlement.postings {
    expect concerned.has(posting.cause.person)
    expect posting.cause.item == thing.name and posting.cause.date >= date_of(day)
  }

  for payment in entry.settlement.payments {
    expect concerned.has(payment.payer) and concerned.has(payment.payee)
  }
}

test "any receipt concerns only its payers and those who have owned what it paid for" (
  steps: List<Step>,
  cents: Price,
) {
  var trial = trial_of([], cents)
  for step in steps { trial.check_receipt(step) }
}

// This test and the next record a receipt after the whole history, so it's nearly always late.
test "a late purchase concerns only its payers and the item's owners" (
  steps: List<Step>,
  cents: Price,
  day: Day,
  paper: Paper,
  life: Life,
  without: People,
) {
  var trial = trial_of(steps, cents)
  trial.check_receipt(:fit(day, :buy(:sofa, paper, life, without)))
}

test "a late repair concerns only its payers and those who have owned the item" (
  steps: List<Step>,
  cents: Price,
  day: Day,
  paper: Paper,
  adds_value: Life?,
) {
  var trial = trial_of(steps, cents)
  trial.check_receipt(:fit(day, :mend(:washer, paper, adds_value)))
}

// The ways in which Cem would take part in the sofa after all.
fn lets_cem_in(deed: Deed) -> Bool {
  deed is :opt_in(:cem, :sofa) | :sell(:sofa, :cem, :to_outsider)
    or (deed is :mend(:sofa, paper, _) | :mend_damage(:sofa, paper, _) and paper.payers().has(:cem))
}

fn is_cems_sofa(cause: Cause) -> Bool { cause.person == "cem" and cause.item == "sofa" }

test "someone left out of a purchase never hears of it" (steps: List<Step>, cents: Price) {
  var trial = trial_of([:record(0, :buy(:sofa, Paper { payer: :anna }, :long, [:cem]))], cents)
  for step in steps {
    if step is :fit(_, deed) | :record(_, deed) and not lets_cem_in(deed) {
      _ = trial.take_step(step)
    }
  }

  book = trial.book
  for posting in book.entries.flat_map(entry => entry.settlement.postings) {
    expect not is_cems_sofa(posting.cause) or posting.cause.generation > 1
  }

  // Nor is the item listed under a payment of theirs. A later sofa's lines look the same.
  for entry in book.entries {
    if entry.settlement.postings.any(posting => is_cems_sofa(posting.cause)) { continue }
    var is_cem_paying = false
    for line in explain.settlement_text(entry.settlement, none).lines() {
      if not line.starts_with(" ") { is_cem_paying = line.contains("cem pays") }
      expect not (is_cem_paying and line.contains("sofa"))
    }
  }
}
