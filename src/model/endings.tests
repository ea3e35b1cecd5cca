// Sales, offers and breakages, and what a new item of the same name leaves of them.
import ../book { Book }
import ../item { Share }
import ../money { Price }
import ../postings { Cause }
import ./model { Day, Deal, Deed, Model, Owned, Paper, People, Person, Skips }
import ./trial { Ending, Step, date_of, names_of, paid_out, shares_on, trial_of }

data Swap { leavers: People, newcomers: People, skips: Skips }
type Swaps = List<Swap> where it.size <= 5

fn day_of(step: Step) -> Day? {
  :fit(day, _) | :record(day, _) | :replace(_, day, _) = step else return none
  day
}

// The washer is offered if there's no buyer.
test "a sale or an offer costs the same wherever it's typed among a day's moves" (
  steps: List<Step>,
  cents: Price,
  day: Day,
  swaps: Swaps,
  buyer: (Person, Deal)?,
) {
  set_time_limit(120s)
  before = trial_of(steps.filter(step => day_of(step) != day), cents)
  var moved = copy before, moves = List<Step>()
  for swap in swaps {
    deed = moved.model(day).fitted(:swap(swap.leavers, swap.newcomers, swap.skips))
    if moved.take_step(:record(day, deed)) { moves.push(:record(day, deed)) }
  }

  deed: Deed = buyer.map(((person, deal)) => Deed.sell(:washer, person, deal)) else :offer(:washer)
  var outcomes = List<(List<Int>, List<List<Share>>)>()
  for place in 0..=moves.size {
    var trial = copy before
    typed = moves[..place] + [Step.record(day, deed)] + moves[place..]
    if typed.count(step => trial.take_step(step)) == typed.size {
      outcomes.push((paid_out(trial.book), shares_on(trial.book, day)))
    }
  }

  for outcome in outcomes { expect outcome == outcomes[0] }
}

// What the settlements that stand come to for one washer, under each cause that isn't even.
fn washer_account(book: Book, generation: Int) -> Map<Cause, Int> {
  var account = Map<Cause, Int>()
  for entry in book.entries.filter(entry => not entry.is_withdrawn) {
    for posting in entry.settlement.postings {
      account.get_or_insert(posting.cause, 0) += posting.cents
    }
  }

  account.retain(
    (cause, cents) => cause.item == "washer" and cause.generation == generation and cents != 0
  )
  account
}

fn Model.gone_washers(self) -> List<Owned> {
  @gone.filter(gone => gone.0 is :washer).map(gone => gone.1)
}

test "a typed price goes to the owners to the cent, whatever is entered afterward" (
  steps: List<Step>,
  cents: Price,
  day: Day,
  is_outsider: Bool,
  later_steps: List<Step>,
) {
  var trial = trial_of(steps, cents)
  deal: Deal = if is_outsider { :to_outsider } else { :at_price }
  if not trial.take_step(:record(day, :sell(:washer, :ben, deal))) { return }
  number = trial.book.entries.size
  generation = trial.model().gone_washers().size
  for step in [Step.pay(0)] + later_steps {
    before = washer_account(trial.book, generation)
    _ = trial.take_step(step)
    if trial.place_of(number) is none { return }

    var parts = Map<Text, Int>(), owed = List<(Text, Int)>()
    for cause, amount in washer_account(trial.book, generation) {
      expect cause.date <= date_of(day)
      if cause.reason is :sold(_) { parts[cause.person] = amount }
      if cause.reason is :bought(_) | :received(_) { owed.push((cause.person, amount)) }
    }

    expect owed == [("ben", -cents)] and parts.values().sum() == cents
    owners = names_of(trial.model().gone_washers()[generation - 1].owners)
    expect parts.all((person, part) => owners.has(person) and part <= cents / owners.size + 1)
    expect owners.all(owner => (parts.get(owner) else 0) >= cents / owners.size)
    if step is :fit(on, _) | :record(on, _) and on >= day {
      expect washer_account(trial.book, generation) == before
    }
  }
}

test "buying under an old name changes nothing for the old item, and takes nothing over" (
  steps: List<Step>,
  cents: Price,
  days: (Day, Day),
  ending: Ending,
  paper: Paper,
  without: People,
) {
  var trial = trial_of(steps + [Step.record(min(days.0, days.1), ending.deed())], cents)
  before = copy trial
  day = max(days.0, days.1)
  if not trial.take_step(:fit(day, :buy(:washer, paper, :long, without))) { return }

  old_washers = before.model().gone_washers().size
  for generation in 1..=old_washers {
    expect washer_account(trial.book, generation) == washer_account(before.book, generation)
  }

  bearers = washer_account(trial.book, old_washers + 1)
    .keys()
    .filter(cause => cause.reason is :shared(_))
    .map(cause => cause.person)
  sharers = names_of(before.model(day).here.filter(person => not without.has(person)))
  expect bearers.all(person => sharers.has(person))
    and bearers.size == min(sharers.size, paper.cents(cents))
}
