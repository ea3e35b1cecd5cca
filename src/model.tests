// Compares the book with a slow model, on entries that come in any order.
import ./book { Book, Entry }
import ./explain
import ./item { Share }
import ./money { Price }
import ./postings { Cause }
import ./warnings
import ./model/model {
  Day, Deal, Deed, Life, Line, Model, Owned, Paper, People, Person, Skips, Thing, cent,
}
import ./model/trial {
  Ending, Step, Trial, date_of, event_of, names_of, opening, paid_out, round_price, shares_on,
  trial_of,
}

test "everyone ends up paying for just what they used" (steps: List<Step>) {
  var trial = Trial { price: round_price }
  for step in opening + steps {
    _ = trial.take_step(step)
    trial.check_exactly_fair()
  }
}

// Drawn days seldom meet, so here there are just two, and the flat empties at the end of each.
test "everyone pays for what they used, however much happens in a day" (
  first: List<Deed>,
  second: List<Deed>,
) {
  var trial = trial_of([], round_price)
  for (day, deeds) in [(Day(1), first), (Day(2), second)] {
    for deed in deeds + Person.all.map(person => Deed.swap([person], [], [])) {
      if not trial.take_step(:fit(day, deed)) { continue }
      trial.check_exactly_fair()
    }
  }
}

// With any other price, cents are rounded.
test "everyone ends up within the odd cents of what's fair" (steps: List<Step>, cents: Price) {
  var trial = Trial { price: cents }
  for step in opening + steps {
    if not trial.take_step(step) { continue }
    model = trial.model()
    for at, paid in paid_out(trial.book) {
      expect (paid * cent - model.units[at]).abs() <= model.leeway[at]
    }
  }
}

test "a one-for-one move costs those who stay nothing" (steps: List<Step>, cents: Price, day: Day) {
  before = trial_of(steps, cents)
  model = before.model(day)
  for leaver in model.here {
    for newcomer in Person.all {
      var trial = copy before
      if not trial.take_step(:record(day, :swap([leaver], [newcomer], []))) { continue }

      // If the move is backdated, its correction also has lines for the events of later days.
      for posting in trial.newest().settlement.postings {
        Cause { person, item, generation: _, date, reason: _ } = posting.cause
        if date > date_of(day) { continue }
        thing = Thing.from_name(item) else panic("every item is a thing")
        if model.outs.has((leaver, thing)) == model.outs.has((newcomer, thing)) {
          expect person == leaver.name or person == newcomer.name
        }
      }
    }
  }
}

type Exit = leave(People) | opt_out(Person, Thing)

test "a day on which everyone leaves costs nobody a cent, however it's typed" (
  steps: List<Step>,
  cents: Price,
  exits: List<Exit>,
  last_entries: List<Person>,
) {
  day: Day = 9
  before = trial_of(
    steps.filter(step => step is not :fit(9, _) | :record(9, _) | :replace(_, 9, _)),
    cents,
  )

  var trial = copy before
  for exit in exits + (last_entries + Person.all).map(person => Exit.leave([person])) {
    _ = trial.take_step(match exit {
      :leave(leavers) => :fit(day, :swap(leavers, [], []))
      :opt_out(person, thing) => :record(day, :opt_out(person, thing))
    })

    entry = trial.newest()
    if entry.settlement.postings.any(posting => posting.is_taken_back) {
      expect entry.is_correction
    }
  }

  expect paid_out(trial.book) == paid_out(before.book)
  expect shares_on(trial.book, day) == shares_on(before.book, day)
  expect trial.book.entries[..before.book.entries.size] == before.book.entries
}

data Swap { leavers: People, newcomers: People, skips: Skips }
type Swaps = List<Swap> where it.size <= 5

// The washer is offered if there's no buyer.
test "a sale or an offer costs the same wherever it's typed among a day's moves" (
  steps: List<Step>,
  cents: Price,
  day: Day,
  swaps: Swaps,
  buyer: (Person, Deal)?,
) {
  set_time_limit(120s)
  before = trial_of(steps.filter(step => day_of(step) != day), cents)
  var moved = copy before, moves = List<Step>()
  for swap in swaps {
    deed = moved.model(day).fitted(:swap(swap.leavers, swap.newcomers, swap.skips))
    if moved.take_step(:record(day, deed)) { moves.push(:record(day, deed)) }
  }

  deed: Deed = buyer.map(((person, deal)) => Deed.sell(:washer, person, deal)) else :offer(:washer)
  var outcomes = List<(List<Int>, List<List<Share>>)>()
  for place in 0..=moves.size {
    var trial = copy before
    typed = moves[..place] + [Step.record(day, deed)] + moves[place..]
    if typed.count(step => trial.take_step(step)) == typed.size {
      outcomes.push((paid_out(trial.book), shares_on(trial.book, day)))
    }
  }

  for outcome in outcomes { expect outcome == outcomes[0] }
}

fn day_of(step: Step) -> Day? {
  :fit(day, _) | :record(day, _) | :replace(_, day, _) = step else return none
  day
}

// What the settlements that stand come to for one washer, under each cause that isn't even.
fn washer_account(book: Book, generation: Int) -> Map<Cause, Int> {
  var account = Map<Cause, Int>()
  for entry in book.entries.filter(entry => not entry.is_withdrawn) {
    for posting in entry.settlement.postings {
      account.get_or_insert(posting.cause, 0) += posting.cents
    }
  }

  account.retain(
    (cause, cents) => cause.item == "washer" and cause.generation == generation and cents != 0
  )
  account
}

fn Model.gone_washers(self) -> List<Owned> {
  @gone.filter(gone => gone.0 is :washer).map(gone => gone.1)
}

test "a typed price goes to the owners to the cent, whatever is entered afterward" (
  steps: List<Step>,
  cents: Price,
  day: Day,
  is_outsider: Bool,
  later_steps: List<Step>,
) {
  var trial = trial_of(steps, cents)
  deal: Deal = if is_outsider { :to_outsider } else { :at_price }
  if not trial.take_step(:record(day, :sell(:washer, :ben, deal))) { return }
  number = trial.book.entries.size
  generation = trial.model().gone_washers().size
  for step in [Step.pay(0)] + later_steps {
    before = washer_account(trial.book, generation)
    _ = trial.take_step(step)
    if trial.place_of(number) is none { return }

    var parts = Map<Text, Int>(), owed = List<(Text, Int)>()
    for cause, amount in washer_account(trial.book, generation) {
      expect cause.date <= date_of(day)
      if cause.reason is :sold(_) { parts[cause.person] = amount }
      if cause.reason is :bought(_) | :received(_) { owed.push((cause.person, amount)) }
    }

    expect owed == [("ben", -cents)] and parts.values().sum() == cents
    owners = names_of(trial.model().gone_washers()[generation - 1].owners)
    expect parts.all((person, part) => owners.has(person) and part <= cents / owners.size + 1)
    expect owners.all(owner => (parts.get(owner) else 0) >= cents / owners.size)
    if step is :fit(on, _) | :record(on, _) and on >= day {
      expect washer_account(trial.book, generation) == before
    }
  }
}

test "buying under an old name changes nothing for the old item, and takes nothing over" (
  steps: List<Step>,
  cents: Price,
  days: (Day, Day),
  ending: Ending,
  paper: Paper,
  without: People,
) {
  var trial = trial_of(steps + [Step.record(min(days.0, days.1), ending.deed())], cents)
  before = copy trial
  day = max(days.0, days.1)
  if not trial.take_step(:fit(day, :buy(:washer, paper, :long, without))) { return }

  old_washers = before.model().gone_washers().size
  for generation in 1..=old_washers {
    expect washer_account(trial.book, generation) == washer_account(before.book, generation)
  }

  bearers = washer_account(trial.book, old_washers + 1)
    .keys()
    .filter(cause => cause.reason is :shared(_))
    .map(cause => cause.person)
  sharers = names_of(before.model(day).here.filter(person => not without.has(person)))
  expect bearers.all(person => sharers.has(person))
    and bearers.size == min(sharers.size, paper.cents(cents))
}

const second_purchase: Deed = :buy(:washer, Paper { payer: :ben }, :long, [:cem])
const second_purchase_day: Day = 6

const ben_opts_out: Step = :record(1, :opt_out(:ben, :washer))
const first_breaks: Step = :record(3, :wreck(:washer, none))
const second_is_bought: Step = :record(second_purchase_day, second_purchase)

// Drawn steps seldom use a name again, so here the second washer is there from the start.
const second_washer: List<Step> = [ben_opts_out, first_breaks, second_is_bought]

test "everyone pays for what they used of two items with one name" (steps: List<Step>) {
  var trial = trial_of(second_washer, round_price)
  for step in steps {
    if not trial.take_step(step) { continue }
    trial.check_exactly_fair()
  }
}

// Drawn steps seldom move a purchase past an opt-out or an opt-in, so the next two tests try each
// of these on every day around the second purchase.
const washer_choices: List<Deed> = [
  :opt_out(:anna, :washer),
  :opt_in(:cem, :washer),
  :swap([], [:dora], [(:dora, :washer)]),
]

// Cem is out of both washers, and the choice is made on a day after the first one broke.
fn two_washers_with(choice: Deed, day: Day) -> Trial {
  // Between the two washers, it's only accepted if it's recorded before the breakage.
  chosen = Step.record(day, choice)
  rest: List<Step> = if day < second_purchase_day {
    [chosen, first_breaks, second_is_bought]
  } else {
    [first_breaks, second_is_bought, chosen]
  }

  var trial = trial_of([], round_price)
  for step in [Step.record(0, :opt_out(:cem, :washer)), ben_opts_out] + rest {
    expect trial.take_step(step)
  }

  trial
}

test "moving a purchase lets nobody in who was out" {
  var trial = two_washers_with(each(washer_choices), Day(each(4..=8)))
  owners = names_of(trial.model().things[:washer].owners)
  _ = trial.take_step(:replace(trial.pick_of(second_purchase), Day(each(3..=9)), second_purchase))
  [_, second_shares] = shares_on(trial.book, 9) else panic("there are still two washers")
  for share in second_shares { expect owners.has(share.person) }
}

test "a purchase can be retracted just if no opt-out or opt-in is for it" {
  day = Day(each(4..=8))
  var trial = two_washers_with(each(washer_choices), day)
  expect trial.take_step(:retract(trial.pick_of(second_purchase))) == (day < second_purchase_day)
}

// Drawn steps seldom replace a choice with the same one, so here every pair and day is tried.
test "replacing an opt-out or opt-in is refused just if it would go back to the old item" {
  choices: List<Deed> = [
    :opt_out(:anna, :washer),
    :opt_out(:ben, :washer),
    :opt_out(:cem, :washer),
    :opt_in(:cem, :washer),
    :swap([], [:dora], [(:anna, :washer)]),
  ]
  steps = [Step.record(each(Day(0), 5), :opt_out(:cem, :washer))] + second_washer
  var trial = trial_of(steps, round_price)
  if not trial.take_step(:record(each(Day(2), 7), each(choices))) { return }
  _ = trial.take_step(:replace(0, Day(each(0..=8)), each(choices)))
}

// Takes a step, and checks that its warnings name each other line whose choice has changed things.
fn Trial.check_takeovers(edit self, step: Step) {
  before = copy self
  if not @take_step(step) or step is :pay(_) { return }
  was = before.model().meant
  var passed = List<Int>()
  for key, now in @model().meant {
    if was.get(key) is some(earlier) and earlier != now { passed.push_unique(key.0) }
  }

  named = warnings.of_newest(@book, before.book.history())
    .filter(warning => warning.contains("retract or replace"))
    .map(warning => warning.words().get(1)?.to_int())
  expect named == passed.map(number => some(number))
}

// Drawn steps seldom leave a choice after a breakage, so some are put there.
test "no opt-out or opt-in passes to another item without a warning" (
  first: List<Step>,
  days: (Day, Day, Day, Day),
  ending: Ending,
  without: People,
  later: List<Step>,
) {
  var trial = trial_of([], round_price)
  reuse: List<Step> = [
    :record(0, :opt_out(:cem, :washer)),
    :record(days.0, :opt_in(:cem, :washer)),
    :record(days.1, :swap([], [:dora], [(:dora, :washer), (:ben, :washer)])),
    :record(1, ending.deed()),
    :fit(days.2, :buy(:washer, Paper { payer: :anna }, :long, without)),
    :replace(0, days.3, :buy(:washer, Paper { payer: :anna }, :long, [:cem])),
  ]
  for step in first + reuse + later { trial.check_takeovers(step) }
}

fn people_in(deed: Deed) -> List<Person> {
  match deed {
    :swap(leavers, newcomers, skips) => leavers + newcomers + skips.map(skip => skip.0)
    :buy(_, paper, _, without) => paper.payers() + without
    :mend(_, paper, _) => paper.payers()
    :mend_damage(_, paper, culprit) => paper.payers() + [culprit]
    :wreck(_, some(person)) | :opt_out(person, _) | :opt_in(person, _) | :sell(_, person, _) => [
      person,
    ]
    :wreck(_, none) | :offer(_) => []
  }
}

// Ben's payment is marked as paid, and the entry or one of his lines in it is from that day on.
fn has_ben_paid(entry: Entry, day: Day) -> Bool {
  var dates = entry.settlement.postings
    .filter(posting => posting.cause.person == "ben")
    .map(posting => posting.cause.date)
  if entry.action.event() is some(event) { dates.push(event.date) }
  payments = entry.paid.map(number => entry.settlement.payments[number - 1])
  dates.any(date => date >= date_of(day))
    and payments.any(payment => payment.payer == "ben" or payment.payee == "ben")
}

test "renaming a namesake lists just what was paid or recorded under his name since he came" (
  day: Day,
  steps: List<(Step, Bool)>,
) {
  var trial = trial_of(
    [
      :pay(0),
      :record(day / 2, :swap([:ben], [], [])),
      :pay(0),
      :record(day, :swap([], [:ben], [])),
    ],
    round_price,
  )
  move_in = trial.book.entries.size
  for (step, is_paid) in steps {
    if is_paid { _ = trial.take_step(:pay(0)) }
    _ = trial.take_step(step)
  }

  at = trial.place_of(move_in) else return
  before = copy trial
  deed = Deed.swap([], [:emil], [])
  line = Line { number: before.book.entries.size + 1, day, deed }
  lines = before.lines[..at] + [line] + before.lines[at + 1..]
  if not trial.add(:replace(move_in, event_of(day, deed, round_price)), lines) { return }

  var expected = List<Text>()
  for index, entry in before.book.entries {
    is_named = lines.any(other => {
      other.number == index + 1 and other.day >= day and people_in(other.deed).has(:ben)
    })

    if is_named or has_ben_paid(entry, day) { expected.push("entry {index + 1}") }
  }

  listed = warnings.of_newest(trial.book, before.book.history())
    .filter_map(warning => warning.cut_text("before sending money: ").1.map(rest => "{rest}"))
  expect listed == if expected.is_empty() { [] } else { ["{expected.join(", ")}."] }
}

// Takes a step, and if that records a receipt, checks whom its settlement is about.
fn Trial.check_receipt(edit self, step: Step) {
  before = copy self
  if not @take_step(step) { return }
  :fit(day, deed) | :record(day, deed) = step else return
  :buy(thing, _, _, _) | :mend(thing, _, _) | :mend_damage(thing, _, _) = deed else return
  expect @book.entries[..@book.entries.size - 1] == before.book.entries

  entry = @newest()
  later = before.lines.filter(line => line.day > day)
  if later.any(line => line.deed is :swap(_, _, _)) { expect entry.is_correction }
  if later.is_empty() { expect not entry.is_correction }

  model = @model()
  concerned =
    names_of(Person.all.filter(person => model.concerned.has((@book.entries.size, person))))
  for posting in entry.settlement.postings {
    expect concerned.has(posting.cause.person)
    expect posting.cause.item == thing.name and posting.cause.date >= date_of(day)
  }

  for payment in entry.settlement.payments {
    expect concerned.has(payment.payer) and concerned.has(payment.payee)
  }
}

test "any receipt concerns only its payers and those who have owned what it paid for" (
  steps: List<Step>,
  cents: Price,
) {
  var trial = trial_of([], cents)
  for step in steps { trial.check_receipt(step) }
}

// This test and the next record a receipt after the whole history, so it's nearly always late.
test "a late purchase concerns only its payers and the item's owners" (
  steps: List<Step>,
  cents: Price,
  day: Day,
  paper: Paper,
  life: Life,
  without: People,
) {
  var trial = trial_of(steps, cents)
  trial.check_receipt(:fit(day, :buy(:sofa, paper, life, without)))
}

test "a late repair concerns only its payers and those who have owned the item" (
  steps: List<Step>,
  cents: Price,
  day: Day,
  paper: Paper,
  adds_value: Life?,
) {
  var trial = trial_of(steps, cents)
  trial.check_receipt(:fit(day, :mend(:washer, paper, adds_value)))
}

// The ways in which Cem would take part in the sofa after all.
fn lets_cem_in(deed: Deed) -> Bool {
  deed is :opt_in(:cem, :sofa) | :sell(:sofa, :cem, :to_outsider)
    or (deed is :mend(:sofa, paper, _) | :mend_damage(:sofa, paper, _) and paper.payers().has(:cem))
}

fn is_cems_sofa(cause: Cause) -> Bool { cause.person == "cem" and cause.item == "sofa" }

test "someone left out of a purchase never hears of it" (steps: List<Step>, cents: Price) {
  var trial = trial_of([:record(0, :buy(:sofa, Paper { payer: :anna }, :long, [:cem]))], cents)
  for step in steps {
    if step is :fit(_, deed) | :record(_, deed) and not lets_cem_in(deed) {
      _ = trial.take_step(step)
    }
  }

  book = trial.book
  for posting in book.entries.flat_map(entry => entry.settlement.postings) {
    expect not is_cems_sofa(posting.cause) or posting.cause.generation > 1
  }

  // Nor is the item listed under a payment of theirs. A later sofa's lines look the same.
  for entry in book.entries {
    if entry.settlement.postings.any(posting => is_cems_sofa(posting.cause)) { continue }
    var is_cem_paying = false
    for line in explain.settlement_text(entry.settlement, none).lines() {
      if not line.starts_with(" ") { is_cem_paying = line.contains("cem pays") }
      expect not (is_cem_paying and line.contains("sofa"))
    }
  }
}
