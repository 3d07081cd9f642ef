// A table of bits, packed 64 to a word. Each row is a set of sources.

pub type BitRows { pub readonly rows: Size, pub readonly row_words: Size, words: List<u64> }

// An empty table with room for at least this many columns.
pub fn BitRows.new(rows: Size, columns: Size) -> BitRows {
  row_words = columns.ceil_div(64)
  BitRows { rows, row_words, words: List.filled(rows * row_words, u64(0)) }
}

// The number of columns, which is rounded up to whole words.
pub fn BitRows.width(self) -> Int { @row_words * 64 }

pub fn BitRows.has(self, row: Size, column: Size) -> Bool {
  require row < @rows, column < @width()

  (@words[row * @row_words + column / 64] >> (column % 64)) & 1 == 1
}

pub fn BitRows.set(edit self, row: Size, column: Size, is_on: Bool) {
  require row < @rows, column < @width()

  bit = u64(1) << (column % 64)
  edit word = @words[row * @row_words + column / 64]
  word = if is_on { word | bit } else { word & ~bit }
}

// The columns that are on in a row, in order.
pub fn BitRows.members(self, row: Size) -> List<Size> {
  require row < @rows

  var found = List<Size>()
  for column in 0..@width() {
    if @has(row, column) { found.push(column) }
  }

  found
}

// Adds a row of another table to a row of this one.
pub inline fn BitRows.add_row(edit self, row: Size, other: BitRows, other_row: Size) {
  require row < @rows, other_row < other.rows, other.row_words == @row_words

  size = @row_words
  _ = add_words(edit @words[row * size..][..size], other.words[other_row * size..][..size])
}

// Adds row `from` to row `into`. Returns whether that turned on any bit.
pub inline fn BitRows.merge(edit self, into: Size, from: Size) -> Bool {
  require into < @rows, from < @rows

  if into == from { return false }

  size = @row_words
  into_at = into * size
  from_at = from * size
  if into < from {
    add_words(edit @words[..from_at][into_at..][..size], @words[from_at..][..size])
  } else {
    add_words(edit @words[into_at..][..size], @words[..into_at][from_at..][..size])
  }
}

// The hot loop. It has no branch, so that it becomes vector code in a `simd` caller.
inline fn add_words(edit into: [u64], from: [u64]) -> Bool {
  require into.size == from.size

  var gained: u64 = 0
  for at in 0..into.size {
    gained |= from[at] & ~into[at]
    into[at] |= from[at]
  }

  gained != 0
}
