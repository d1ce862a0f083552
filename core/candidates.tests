import ./samples { sample }

// Searches for the first payment, with a window of 300 seconds and a tolerance of 60.
fn find_first(payments: [Record], confirmations: [Record]) -> Findings {
  var ledger = Book.new(), processor = Book.new()
  for payment in payments { _ = ledger.admit(payment) }
  for confirmation in confirmations { _ = processor.admit(confirmation) }

  Search { payments: ledger, confirmations: processor, settings: Settings {} }.find(payments[0])
}

test "a reference finds the confirmations that are in time, whatever their amounts" {
  confirmations = [
    sample("too early", -61, reference: "R"),
    sample("early", -60, 7, reference: "R"),
    sample("other", 0, reference: "R2"),
    sample("on the deadline", 300, reference: "R"),
    sample("too late", 301, reference: "R"),
  ]
  expect find_first([sample("p", 0, reference: "R")], confirmations)
    == Findings { ids: ["early", "on the deadline"], rival: none }
}

test "a payment with the same reference is a rival if the confirmation is in time for it too" {
  (seconds, is_rival) = each((-201, false), (-200, true), (160, true), (161, false))
  payments = [sample("p", 0, reference: "R"), sample("q", seconds, reference: "R")]
  expect (find_first(payments, [sample("c", 100, reference: "R")]).rival == "q") == is_rival
}

test "records with no reference don't share one" {
  expect find_first([sample("p", 0)], [sample("c", 0)]).ids == []
}
