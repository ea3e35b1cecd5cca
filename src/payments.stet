// Turns what each person gets or owes in all into a short list of payments.

pub data Payment { payer: Text, payee: Text, cents: Int }

// What a person gets from these payments, less what they pay.
pub spec fn received(payments: [Payment], person: Text) -> Int {
  payments.sum(payment => {
    (if payment.payee == person { payment.cents } else { 0 })
      - (if payment.payer == person { payment.cents } else { 0 })
  })
}

pub spec fn balance_of(balances: Map<Text, i128>, person: Text) -> Int {
  balances.get(person) else 0
}

// A balance is positive for someone who gets money. The largest debt goes to the largest credit
// each time, so every payment leaves at least one of its two people even.
pub fn even_out(balances: Map<Text, i128>) -> List<Payment> {
  proved require balances.values().sum() == 0

  // Everyone ends up exactly even.
  claim every person: Text { received(result, person) == balance_of(balances, person) }

  // Only people who owe money pay, and only to people who are owed it.
  claim every payment in result {
    payment.cents > 0
      and balance_of(balances, payment.payer) < 0
      and balance_of(balances, payment.payee) > 0
  }

  // There are fewer payments than people.
  claim result.is_empty() or result.size < balances.values().count(cents => cents != 0)

  var left = copy balances, payments = List<Payment>()
  loop {
    invariant left.values().sum() == 0
    invariant every person: Text {
      received(payments, person) + balance_of(left, person) == balance_of(balances, person)
    }

    invariant every person: Text {
      min(balance_of(balances, person), 0)
        <= balance_of(left, person)
        <= max(balance_of(balances, person), 0)
    }

    invariant payments.is_empty()
      or payments.size + max(left.values().count(cents => cents != 0), 1)
        <= balances.values().count(cents => cents != 0)

    payment = next_payment(left) else return payments
    left[payment.payer] += payment.cents
    left[payment.payee] -= payment.cents
    payments.push(payment)
  }
}

fn next_payment(balances: Map<Text, i128>) -> Payment? {
  proved require balances.values().sum() == 0
  claim if result is none {
    every _, cents in balances { cents == 0 }
  }

  claim if result is some(payment) {
    payment.cents > 0
      and payment.cents
        == min(-balance_of(balances, payment.payer), balance_of(balances, payment.payee))
  }

  entries = balances.entry_list()
  debtor = try entries.min_by(entry => entry.value)
  creditor = try entries.max_by(entry => entry.value)
  cents = min(-debtor.value, creditor.value)
  if cents <= 0 { return none }
  Payment { payer: debtor.key, payee: creditor.key, cents: Int(cents) }
}
