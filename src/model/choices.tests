// Opt-outs and opt-ins when there are two washers, one after the other.
import ./model { Day, Deed, Paper }
import ./trial { Step, Trial, names_of, round_price, shares_on, trial_of }

const second_purchase: Deed = :buy(:washer, Paper { payer: :ben }, :long, [:cem])
const second_purchase_day: Day = 6

const ben_opts_out: Step = :record(1, :opt_out(:ben, :washer))
const first_breaks: Step = :record(3, :wreck(:washer, none))
const second_is_bought: Step = :record(second_purchase_day, second_purchase)

// Drawn steps seldom use a name again, so here the second washer is there from the start.
const second_washer: List<Step> = [ben_opts_out, first_breaks, second_is_bought]

test "everyone pays for what they used of two items with one name" (steps: List<Step>) {
  var trial = trial_of(second_washer, round_price)
  for step in steps {
    if not trial.take_step(step) { continue }
    trial.check_exactly_fair()
  }
}

// Drawn steps seldom move a purchase past an opt-out or an opt-in, so the next two tests try each
// of these on every day around the second purchase.
const washer_choices: List<Deed> = [
  :opt_out(:anna, :washer),
  :opt_in(:cem, :washer),
  :swap([], [:dora], [(:dora, :washer)]),
]

// Cem is out of both washers, and the choice is made on a day after the first one broke.
fn two_washers_with(choice: Deed, day: Day) -> Trial {
  // Between the two washers, it's only accepted if it's recorded before the breakage.
  chosen = Step.record(day, choice)
  rest: List<Step> = if day < second_purchase_day {
    [chosen, first_breaks, second_is_bought]
  } else {
    [first_breaks, second_is_bought, chosen]
  }

  var trial = trial_of([], round_price)
  for step in [Step.record(0, :opt_out(:cem, :washer)), ben_opts_out] + rest {
    expect trial.take_step(step)
  }

  trial
}

test "moving a purchase lets nobody in who was out" {
  var trial = two_washers_with(each(washer_choices), Day(each(4..=8)))
  owners = names_of(trial.model().things[:washer].owners)
  _ = trial.take_step(:replace(trial.pick_of(second_purchase), Day(each(3..=9)), second_purchase))
  [_, second_shares] = shares_on(trial.book, 9) else panic("there are still two washers")
  for share in second_shares { expect owners.has(share.person) }
}

test "a purchase can be retracted just if no opt-out or opt-in is for it" {
  day = Day(each(4..=8))
  var trial = two_washers_with(each(washer_choices), day)
  expect trial.take_step(:retract(trial.pick_of(second_purchase))) == (day < second_purchase_day)
}

// Drawn steps seldom replace a choice with the same one, so here every pair and day is tried.
test "replacing an opt-out or opt-in is refused just if it would go back to the old item" {
  choices: List<Deed> = [
    :opt_out(:anna, :washer),
    :opt_out(:ben, :washer),
    :opt_out(:cem, :washer),
    :opt_in(:cem, :washer),
    :swap([], [:dora], [(:anna, :washer)]),
  ]
  steps = [Step.record(each(Day(0), 5), :opt_out(:cem, :washer))] + second_washer
  var trial = trial_of(steps, round_price)
  if not trial.take_step(:record(each(Day(2), 7), each(choices))) { return }
  _ = trial.take_step(:replace(0, Day(each(0..=8)), each(choices)))
}
