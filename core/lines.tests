fn line(text: Str) -> Piece { :line(copy text.bytes) }

test "a line is held back until its newline comes" {
  var splitter = Splitter.new(10)
  expect splitter.split("ab\nc") == [line("ab")]
  expect splitter.split("d") == []
  expect splitter.split("\n\n") == [line("cd"), line("")]
}

test "a line that's too long is reported once, and the next is read" {
  var splitter = Splitter.new(3)
  expect splitter.split("abc\nabcd") == [line("abc"), :too_long]
  expect splitter.split("efghij") == []
  expect splitter.split("k\nl\n") == [line("l")]
}

test "an abandoned line doesn't spoil the next" {
  (start, kept) = each(("ab", "ab"), ("abcdef", ""))
  var splitter = Splitter.new(3)
  _ = splitter.split(start)
  expect splitter.abandon_line() == kept.bytes
  expect splitter.split("xy\n") == [line("xy")]
}

test "it makes no difference where the chunks are cut" {
  stream = "a\n\nbcd\nefghi\nj\nk".bytes
  first = each(0..=stream.size)
  second = each(first..=stream.size)
  var splitter = Splitter.new(3)
  pieces = splitter.split(stream[..first])
    + splitter.split(stream[first..second])
    + splitter.split(stream[second..])
  expect pieces == [line("a"), line(""), line("bcd"), :too_long, line("j")]
}
