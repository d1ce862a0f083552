import ./samples { sample }

// Judges a payment of 1,000 against confirmations with these amounts and fees.
fn outcome(parts: [(Int, Int)]) -> Outcome {
  candidates = parts.map(((amount, fee)) => sample("c", 0, amount, fee: fee))
  judge(sample("p", 0, 1_000), candidates, false)
}

test "the amounts and their fees have to come to the payment exactly" {
  expect outcome([(1_000, 0)]) == :matched
  expect outcome([(985, 15)]) == :matched
  expect outcome([(984, 15)]) == :short
  expect outcome([(1_000, 1)]) == :over
  expect outcome([]) == :unconfirmed
}

test "a settlement may come in parts" {
  expect outcome([(590, 10), (395, 5)]) == :matched
  expect outcome([(500, 0), (500, 0)]) == :matched
  expect outcome([(590, 10)]) == :short
}

test "no parts are picked out to make the sum" {
  expect outcome([(600, 0), (400, 0), (400, 0)]) == :over
  expect outcome([(1_000, 0), (1, 0)]) == :over
}

test "two that would each settle it are ambiguous, and so is one that's contested" {
  expect outcome([(1_000, 0), (985, 15)]) == :ambiguous
  expect judge(sample("p", 0), [sample("c", 0)], true) == :ambiguous
}

test "huge amounts don't wrap around to the right sum" {
  expect outcome([(Int.max_value(), 0), (Int.max_value(), 0), (1_002, 0)]) == :over
}

test "terminals have to agree where both sides give one" {
  payment = sample("p", 0, terminal: "T1")
  expect judge(payment, [sample("c", 0, terminal: "T2")], false) == :wrong_terminal
  expect judge(payment, [sample("c", 0, terminal: "T1")], false) == :matched
  expect judge(payment, [sample("c", 0)], false) == :matched
}
