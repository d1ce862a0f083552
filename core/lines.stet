// Puts a feed's lines back together from chunks that may be cut anywhere.

pub type Piece = line(List<u8>) | too_long

pub type Splitter {
  pub readonly max_line_bytes: Size,
  pub readonly partial: List<u8> = [],     // The start of a line whose end hasn't come yet.
  pub readonly is_skipping: Bool = false,  // The current line was too long, and has been reported.
}
  // A feed that never sends a newline can't fill the memory.
  claim @partial.size <= @max_line_bytes
  claim not @is_skipping or @partial.is_empty()

pub fn Splitter.new(max_line_bytes: Size) -> Splitter { Splitter { max_line_bytes } }

// The lines that a chunk touches. The last one hasn't ended yet, and may be empty.
spec fn Splitter.lines_with(self, chunk: [u8]) -> [[u8]] {
  parts = chunk.parts('\n')
  if @is_skipping { parts[1..] } else { [@partial + parts[0]] + parts[1..] }
}

// True if each line that the chunk touches got a piece, in order, but for a last one that's short
// enough to be kept.
pub spec fn Splitter.has_split(self, before: Splitter, chunk: [u8], pieces: [Piece]) -> Bool {
  lines = before.lines_with(chunk)
  @max_line_bytes == before.max_line_bytes
    and pieces.size == lines.size - Int(not @is_skipping)
    and (every at, piece in pieces { is_piece_of(piece, lines[at], @max_line_bytes) })
    and if lines.last() is some(last) {
      if last.size > @max_line_bytes { @is_skipping } else { not @is_skipping and @partial == last }
    } else {
      true
    }
}

spec fn is_piece_of(piece: Piece, line: [u8], max_line_bytes: Int) -> Bool {
  if line.size > max_line_bytes {
    piece is :too_long
  } else {
    piece is :line(bytes) and bytes == line
  }
}

// Returns the lines that this chunk completes, without their newlines. A line that's too long is
// reported once, as soon as that's known.
pub fn Splitter.split(edit self, chunk: [u8]) -> List<Piece> {
  spec lines = (old self).lines_with(chunk)

  claim @has_split(old self, chunk, result)

  var pieces = List<Piece>(), rest = chunk
  loop {
    invariant pieces.size <= lines.size and lines[pieces.size..] == @lines_with(rest)
    invariant every at, piece in pieces { is_piece_of(piece, lines[at], @max_line_bytes) }
    invariant not @is_skipping or pieces.is_empty()

    (part, after_newline) = rest.cut('\n')
    if not @is_skipping {
      if @partial.size + part.size <= @max_line_bytes {
        @partial.extend(part)
      } else {
        pieces.push(:too_long)
        @partial.clear()
        @is_skipping = true
      }
    }

    rest = after_newline else return pieces
    if not @is_skipping { pieces.push(:line(replace(edit @partial, []))) }
    @is_skipping = false
  }
}

// What `split` would return. It's for claims, which can't make a call that edits.
pub fn Splitter.peek(self, chunk: [u8]) -> List<Piece> {
  var splitter = copy self
  splitter.split(chunk)
}

// Drops the line that was being read, and returns as much of it as had come.
pub fn Splitter.abandon_line(edit self) -> List<u8> {
  @is_skipping = false
  replace(edit @partial, [])
}
