// A settlement closes the gap between what has been settled so far and what's fair. That one rule
// covers a move, a receipt that turns up years late and a mistake that's taken back.
import json { Json }
import ./payments { Payment, balance_of, received }
import ./postings { Cause, Posting, total, total_for, total_of }

// These claims are also checked whenever a saved settlement is read.
pub type Settlement { pub readonly postings: List<Posting>, pub readonly payments: List<Payment> }
  // Each settlement sums to zero cents.
  claim total(@postings) == 0

  // Every command tests this, and a correction can have a hundred thousand lines. So they're added
  // up just once.
  claim evens_out(@payments, balances(@postings))

pub Settlement is Json

// Money only goes from someone who owes it to someone who is owed it, and the payments give each
// person just their balance.
spec fn evens_out(payments: [Payment], due: Map<Text, i128>) -> Bool {
  (every payment in payments {
    payment.cents > 0 and balance_of(due, payment.payer) < 0 and balance_of(due, payment.payee) > 0
  }) and every person, cents in due { received(payments, person) == cents }
}

// That's the same as comparing the payments with the lines themselves.
pub proof fn payments_match_lines(payments: [Payment], postings: [Posting]) {
  claim if balances(postings) returns due {
    evens_out(payments, due)
      == ((every payment in payments {
        payment.cents > 0
          and total_for(postings, payment.payer) < 0
          and total_for(postings, payment.payee) > 0
      })
        and every posting in postings {
          received(payments, posting.cause.person) == total_for(postings, posting.cause.person)
        })
  }
}

// `settled` is the postings of earlier settlements, and `fair` those that the history calls for.
pub fn Settlement.between(settled: [Posting], fair: [Posting]) -> Settlement {
  proved require total(settled) == 0 and total(fair) == 0

  // The payments give each person what their postings say, which is just what they were missing.
  claim every person: Text {
    received(result.payments, person) == total_for(result.postings, person)
      and total_for(result.postings, person) == total_for(fair, person) - total_for(settled, person)
  }

  // The same goes for each cause, so nothing is charged under one that belongs under another.
  claim is_difference(result.postings, settled, fair)

  // Nobody is asked to pay, or is paid, unless their own total has changed.
  claim every payment in result.payments {
    total_for(fair, payment.payer) < total_for(settled, payment.payer)
      and total_for(fair, payment.payee) > total_for(settled, payment.payee)
  }

  // There are fewer payments than people who get or owe anything.
  claim result.payments.is_empty()
    or result.payments.size < balances(result.postings).values().count(cents => cents != 0)

  postings = difference(settled, fair)
  Settlement { postings, payments: payments.even_out(balances(postings)) }
}

// Each posting is all that's missing for its cause, and says if it takes back what someone was
// given.
pub spec fn is_difference(postings: [Posting], settled: [Posting], fair: [Posting]) -> Bool {
  (every cause: Cause {
    total_of(postings, cause) == total_of(fair, cause) - total_of(settled, cause)
  }) and every posting in postings { is_missing(posting, settled, fair) }
}

spec fn is_missing(posting: Posting, settled: [Posting], fair: [Posting]) -> Bool {
  had = total_of(settled, posting.cause)
  posting.cents == total_of(fair, posting.cause) - had
    and posting.is_taken_back == (if posting.cents < 0 { had > 0 } else { had < 0 })
}

spec fn amount_of(amounts: Map<Cause, Int>, cause: Cause) -> Int { amounts.get(cause) else 0 }

spec fn sum_for(amounts: [MapEntry<Cause, Int>], person: Text) -> Int {
  amounts.sum(amount => if amount.key.person == person { amount.value } else { 0 })
}

fn difference(settled: [Posting], fair: [Posting]) -> List<Posting> {
  claim total(result) == total(fair) - total(settled)
  claim every person: Text {
    total_for(result, person) == total_for(fair, person) - total_for(settled, person)
  }

  claim is_difference(result, settled, fair)

  var undone = Map<Cause, Int>()
  add_up(edit undone, settled, -1)
  var due = copy undone
  add_up(edit due, fair, 1)

  amounts = due.entry_list()
  var postings = List<Posting>()
  for at, amount in amounts {
    invariant total(postings) == amounts[..at].sum(other => other.value)
    invariant every person: Text {
      total_for(postings, person) == sum_for(amounts[..at], person)
    }

    invariant every posting in postings { is_missing(posting, settled, fair) }
    invariant every cause: Cause {
      total_of(postings, cause)
        == if any done in amounts[..at] { done.key == cause } { amount_of(due, cause) } else { 0 }
    }

    if amount.value == 0 { continue }
    is_taken_back = undone.get(amount.key) is some(cents) and cents.sign() == amount.value.sign()
    postings.push(Posting { cause: amount.key, cents: amount.value, is_taken_back })
  }

  postings
}

fn add_up(edit amounts: Map<Cause, Int>, postings: [Posting], sign: Int) {
  require sign == 1 or sign == -1
  claim amounts.values().sum() == (old amounts).values().sum() + sign * total(postings)
  claim every person: Text {
    sum_for(amounts.entry_list(), person)
      == sum_for((old amounts).entry_list(), person) + sign * total_for(postings, person)
  }

  claim every cause: Cause {
    amount_of(amounts, cause) == amount_of(old amounts, cause) + sign * total_of(postings, cause)
  }

  for at, posting in postings {
    invariant every cause: Cause {
      amount_of(amounts, cause)
        == amount_of(old amounts, cause) + sign * total_of(postings[..at], cause)
    }

    invariant amounts.values().sum() == (old amounts).values().sum() + sign * total(postings[..at])
    invariant every person: Text {
      sum_for(amounts.entry_list(), person)
        == sum_for((old amounts).entry_list(), person) + sign * total_for(postings[..at], person)
    }

    amounts.get_or_insert(posting.cause, 0) += sign * posting.cents
  }
}

// Even a damaged book's amounts can't overflow these.
fn balances(postings: [Posting]) -> Map<Text, i128> {
  claim result.values().sum() == total(postings)
  claim every person: Text { (result.get(person) else 0) == total_for(postings, person) }

  var by_person = Map<Text, i128>()
  for at, posting in postings {
    invariant by_person.values().sum() == total(postings[..at])
    invariant every person: Text {
      (by_person.get(person) else 0) == total_for(postings[..at], person)
    }

    invariant every _, cents in by_person { -at * (1 << 63) <= cents <= at * (1 << 63) }

    by_person.get_or_insert(posting.cause.person, 0) += posting.cents
  }

  by_person
}
