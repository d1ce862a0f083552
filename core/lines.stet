// Puts a feed's lines back together from chunks that may be cut anywhere.

pub type Piece = line(List<u8>) | too_long

pub type Splitter {
  max_line_bytes: Size,
  partial: List<u8> = [],     // The start of a line whose end hasn't come yet.
  is_skipping: Bool = false,  // The current line was too long, and has been reported.
}
  // A feed that never sends a newline can't fill the memory.
  claim @partial.size <= @max_line_bytes

pub fn Splitter.new(max_line_bytes: Size) -> Splitter { Splitter { max_line_bytes } }

// Returns the lines that this chunk completes, without their newlines. A line that's too long is
// reported once, as soon as that's known.
pub fn Splitter.split(edit self, chunk: [u8]) -> List<Piece> {
  var pieces = List<Piece>(), rest = chunk
  loop {
    (part, after_newline) = rest.cut('\n')
    if not @is_skipping {
      if @partial.size + part.size <= @max_line_bytes {
        @partial.extend(part)
      } else {
        pieces.push(:too_long)
        @partial.clear()
        @is_skipping = true
      }
    }

    rest = after_newline else return pieces
    if not @is_skipping { pieces.push(:line(replace(edit @partial, []))) }
    @is_skipping = false
  }
}

// What `split` would return. It's for claims, which can't make a call that edits.
pub fn Splitter.peek(self, chunk: [u8]) -> List<Piece> {
  var splitter = copy self
  splitter.split(chunk)
}

// Drops the line that was being read, and returns as much of it as had come.
pub fn Splitter.abandon_line(edit self) -> List<u8> {
  @is_skipping = false
  replace(edit @partial, [])
}
