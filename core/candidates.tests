import ./samples { sample }

// Searches for the first payment, with a window of 300 seconds and a tolerance of 60.
fn find_first(payments: [Record], confirmations: [Record]) -> Findings {
  var ledger = Book.new(), processor = Book.new()
  for payment in payments { _ = ledger.admit(payment) }
  for confirmation in confirmations { _ = processor.admit(confirmation) }

  Search { payments: ledger, confirmations: processor, settings: Settings {} }.find(payments[0])
}

test "a reference finds the confirmations that are in time, whatever their amounts" {
  confirmations = [
    sample("too early", -61, reference: "R"),
    sample("early", -60, 7, reference: "R"),
    sample("other", 0, reference: "R2"),
    sample("on the deadline", 300, reference: "R"),
    sample("too late", 301, reference: "R"),
  ]
  expect find_first([sample("p", 0, reference: "R")], confirmations)
    == Findings { ids: ["early", "on the deadline"], rival: none }
}

test "a payment with the same reference is a rival if the confirmation is in time for it too" {
  (seconds, is_rival) = each((-201, false), (-200, true), (160, true), (161, false))
  payments = [sample("p", 0, reference: "R"), sample("q", seconds, reference: "R")]
  expect (find_first(payments, [sample("c", 100, reference: "R")]).rival == "q") == is_rival
}

test "records with no reference don't share one" {
  expect find_first([sample("p", 0)], [sample("c", 0)]).ids == []
}

// A record of 1,000 at terminal T.
fn alike(id: Str, seconds: Int, reference: Str? = none) -> Record {
  sample(id, seconds, reference: reference, terminal: "T")
}

test "the fallback needs the same terminal, the same amount with the fee, and about the same time" {
  confirmations = [
    alike("too early", -61),
    alike("early", -60),
    sample("with a fee", 0, 985, terminal: "T", fee: 15),
    sample("other amount", 0, 985, terminal: "T"),
    sample("other terminal", 0, terminal: "U"),
    sample("no terminal", 0),
    alike("late", 60),
    alike("too late", 61),
  ]
  expect find_first([alike("p", 0)], confirmations).ids == ["early", "with a fee", "late"]
}

test "the fallback needs a reference to be missing" {
  expect find_first([alike("p", 0, "A")], [alike("c", 0)]).ids == ["c"]
  expect find_first([alike("p", 0)], [alike("c", 0, "B")]).ids == ["c"]
  expect find_first([alike("p", 0, "A")], [alike("c", 0, "B")]).ids == []
}

test "a reference beats a likeness" {
  expect find_first([alike("p", 0, "A")], [alike("c", 0), alike("d", 200, "A")]).ids == ["d"]
  expect find_first([alike("p", 0), alike("q", -200, "A")], [alike("c", 0, "A")]).ids == []
}

test "a look-alike payment is a rival, unless it has a confirmation of its own" {
  payments = [alike("p", 0), alike("q", 120, "A")]
  expect find_first(payments, [alike("c", 60)]).rival == "q"
  expect find_first(payments, [alike("c", 60), alike("d", 420, "A")]).rival is none
}

test "a reference ties a confirmation to a payment from 6 minutes before it to 65 after" {
  (delay, is_tied) = each((-361, false), (-360, true), (3_900, true), (3_901, false))
  findings = find_first([alike("p", 0), alike("q", -delay, "A")], [alike("c", 0, "A")])
  expect findings.ids.is_empty() == is_tied
}
