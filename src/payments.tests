fn described(balances: [(Text, i128)]) -> Text {
  even_out(Map.of_pairs(balances))
    .map(payment => "{payment.payer}>{payment.payee} {payment.cents}")
    .join(", ")
}

test "nobody pays when everyone is even" {
  expect described([]) == ""
  expect described([("Anna", 0), ("Ben", 0)]) == ""
}

test "the largest debt goes to the largest credit" {
  expect described([("Anna", -10), ("Ben", 70), ("Cem", -70), ("Dora", 10)])
    == "Cem>Ben 70, Anna>Dora 10"
}

test "a debt is divided if no one credit covers it" {
  expect described([("Anna", 30), ("Ben", -100), ("Cem", 70), ("Dora", 0)])
    == "Ben>Cem 70, Ben>Anna 30"
}
