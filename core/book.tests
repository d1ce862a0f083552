import ./samples { at, reversal, sample }

test "a record is given out once, even if the feed repeats it" {
  var book = Book.new()
  expect book.admit(sample("a", 0)) == :added
  expect book.admit(sample("a", 0)) == :repeat
  expect book.release("a") == sample("a", 0)
  expect book.admit(sample("a", 0)) == :repeat
  expect book.release("a") is none
}

test "the first record with an id stands" {
  var book = Book.new()
  _ = book.admit(sample("a", 0, 500))
  expect book.admit(sample("a", 0, 900)) == :conflict(sample("a", 0, 500))
  expect book.release("a") == sample("a", 0, 500)
}

test "waiting records come out oldest first" {
  var book = Book.new()
  for record in [sample("c", 9), sample("b", 5), sample("a", 7)] { _ = book.admit(record) }

  expect book.release_oldest(at(9))?.id == "b"
  expect book.release_oldest(at(9))?.id == "a"
  expect book.release_oldest(at(9)) is none
  expect book.waiting_count() == 1
}

test "a record is only forgotten once its repeat would be late" {
  var book = Book.new()
  record = sample("a", 0, reference: "R", terminal: "T")
  _ = book.admit(record)
  _ = book.release("a")
  book.forget_before(at(1))
  expect book.admit(record) == :repeat

  book.close_before(at(1))
  book.forget_before(at(1))
  expect book.entries.is_empty() and book.by_reference.is_empty() and book.by_likeness.is_empty()
  expect book.admit(record) == :late
  expect book.admit(sample("b", 1)) == :added
}

test "a reversal is found by its confirmation until it's forgotten" {
  var book = Book.new(60s)
  confirmation = sample("c", 60)
  for record in [
    confirmation,
    reversal("s", 0, "c"),
    reversal("r", 60, "c"),
    reversal("q", 61, "c"),
  ] {
    _ = book.admit(record)
  }

  expect book.first_reversal_of(confirmation, at(100))?.id == "r"
  _ = book.release_before(at(200))
  book.close_before(at(200))
  book.forget_before(at(100))
  expect book.entries.is_empty() and book.by_reversed_id.is_empty()
}
