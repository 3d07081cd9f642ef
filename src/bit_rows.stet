// A table of bits, packed 64 to a word. Each row is a set of sources.
part proofs/bit_rows

import masks

pub type BitRows { pub readonly rows: Size, pub readonly row_words: Size, words: List<u64> }
  claim @words.size == @rows * @row_words

// Whether a bit is on. Those outside the table are off.
pub spec fn BitRows.is_on(self, row: Int, column: Int) -> Bool {
  opaque
  0 <= row < @rows
    and 0 <= column < @row_words * 64
    and has_bit(@words.get(row * @row_words + column / 64) else 0, column % 64)
}

pub spec fn BitRows.has_shape_of(self, other: BitRows) -> Bool {
  @rows == other.rows and @row_words == other.row_words
}

// Whether two tables differ in one row at most.
pub spec fn BitRows.matches_outside(self, other: BitRows, row: Int) -> Bool {
  @has_shape_of(other) and every r: Int {
    every c: Int { r == row or @is_on(r, c) == other.is_on(r, c) }
  }
}

// Whether this table has every bit that another has.
pub spec fn BitRows.includes(self, other: BitRows) -> Bool {
  @has_shape_of(other) and every r: Int {
    every c: Int {
      if other.is_on(r, c) { @is_on(r, c) }
    }
  }
}

// An empty table with room for at least this many columns.
pub fn BitRows.new(rows: Size, columns: Size) -> BitRows {
  claim result.rows == rows and result.row_words == columns.ceil_div(64)
  claim every r: Int {
    every c: Int { not result.is_on(r, c) }
  }

  row_words = columns.ceil_div(64)
  BitRows { rows, row_words, words: List.filled(rows * row_words, u64(0)) }
}

// The number of columns, which is rounded up to whole words.
pub fn BitRows.width(self) -> Int { @row_words * 64 }

pub fn BitRows.has(self, row: Size, column: Size) -> Bool {
  require row < @rows, column < @width()
  claim result == @is_on(row, column)

  (@words[row * @row_words + column / 64] >> (column % 64)) & 1 == 1
}

pub fn BitRows.set(edit self, row: Size, column: Size, is_on: Bool) {
  require row < @rows, column < @width()
  claim @has_shape_of(old self)
  claim every r: Int {
    every c: Int {
      @is_on(r, c) == if r == row and c == column { is_on } else { (old self).is_on(r, c) }
    }
  }

  bit = u64(1) << (column % 64)
  edit word = @words[row * @row_words + column / 64]
  word = if is_on { word | bit } else { word & ~bit }
}

// Whether each number is above all those before it, so that none is repeated.
pub spec fn is_rising(numbers: [Size]) -> Bool {
  every j in 0..numbers.size {
    every i in 0..j { numbers[i] < numbers[j] }
  }
}

// The columns that are on in a row, in order.
pub fn BitRows.members(self, row: Size) -> List<Size> {
  require row < @rows
  claim every column: Size { result.has(column) == @is_on(row, column) }
  claim is_rising(result)

  var found = List<Size>()
  for at in 0..@row_words {
    var word = @words[row * @row_words + at]
    spec var from = 0
    while word != 0 {
      invariant 0 <= from <= 64
      invariant every k in 0..64 { has_bit(word, k) == (k >= from and @is_on(row, 64 * at + k)) }
      invariant every column: Size {
        found.has(column) == (column < 64 * at + from and @is_on(row, column))
      }

      spec from = masks.first_set_bit(word) + 1
      found.push(64 * at + masks.first_set_bit(word))
      word = masks.clear_first_set_bit(word)
    }
  }

  found
}

// This table is `before`, with a row of `other` added to one of its rows.
pub spec fn BitRows.is_union(
  self,
  before: BitRows,
  row: Int,
  other: BitRows,
  other_row: Int,
) -> Bool {
  @has_shape_of(before) and every r: Int {
    every c: Int {
      @is_on(r, c) == (before.is_on(r, c) or (r == row and other.is_on(other_row, c)))
    }
  }
}

// Adds a row of another table to a row of this one.
pub inline fn BitRows.add_row(edit self, row: Size, other: BitRows, other_row: Size) {
  require row < @rows, other_row < other.rows, other.row_words == @row_words
  claim @is_union(old self, row, other, other_row)

  size = @row_words
  _ = add_words(edit @words[row * size..][..size], other.words[other_row * size..][..size])
}

// Adds row `from` to row `into`. Returns whether that turned on any bit.
pub inline fn BitRows.merge(edit self, into: Size, from: Size) -> Bool {
  require into < @rows, from < @rows
  claim @is_union(old self, into, old self, from)
  claim result == (self != old self)

  if into == from { return false }

  size = @row_words
  into_at = into * size
  from_at = from * size
  has_gained = if into < from {
    add_words(edit @words[..from_at][into_at..][..size], @words[from_at..][..size])
  } else {
    add_words(edit @words[into_at..][..size], @words[..into_at][from_at..][..size])
  }

  has_gained
}

// Replaces a row with the bits of two earlier ones.
pub inline fn BitRows.store_union(edit self, row: Size, a: Size, b: Size) {
  require row < @rows, a < row, b < row
  claim @matches_outside(old self, row)
  claim every c: Int {
    @is_on(row, c) == ((old self).is_on(a, c) or (old self).is_on(b, c))
  }

  size = @row_words
  at = row * size
  store_words(
    edit @words[at..][..size],
    @words[..at][a * size..][..size],
    @words[..at][b * size..][..size],
  )
}

// Turns on each bit in which two other tables differ.
pub simd fn BitRows.add_differences(edit self, a: BitRows, b: BitRows) {
  require a.rows == @rows, a.row_words == @row_words, b.rows == @rows, b.row_words == @row_words
  claim @has_shape_of(old self)
  claim every r: Int {
    every c: Int {
      @is_on(r, c) == ((old self).is_on(r, c) or a.is_on(r, c) != b.is_on(r, c))
    }
  }

  for at in 0..@words.size { @words[at] |= a.words[at] ^ b.words[at] }
}

inline fn store_words(edit into: [u64], a: [u64], b: [u64]) {
  require a.size == into.size, b.size == into.size
  claim every at in 0..into.size { into[at] == a[at] | b[at] }

  for at in 0..into.size { into[at] = a[at] | b[at] }
}

// The hot loop. It has no branch, so that it becomes vector code in a `simd` caller.
inline fn add_words(edit into: [u64], from: [u64]) -> Bool {
  require into.size == from.size
  claim every at in 0..into.size { into[at] == (old into)[at] | from[at] }
  claim result == any at in 0..into.size { into[at] != (old into)[at] }

  var gained: u64 = 0
  for at in 0..into.size {
    invariant (gained != 0) == any i in 0..at { into[i] != (old into)[i] }

    gained |= from[at] & ~into[at]
    into[at] |= from[at]
  }

  gained != 0
}

// Tables with the same bits are equal.
pub proof fn same_bits_are_equal(a: BitRows, b: BitRows) {
  require a.has_shape_of(b)
  require every r in 0..a.rows {
    every c in 0..a.row_words * 64 { a.is_on(r, c) == b.is_on(r, c) }
  }

  claim a == b

  prove every at in 0..a.words.size { a.words[at] == b.words[at] } by { same_word(a, b, at) }
}

// A set can be listed in order in only one way.
pub proof fn rising_lists_are_equal(a: [Size], b: [Size]) {
  require is_rising(a), is_rising(b)
  claim (a == b) == every number: Size { a.has(number) == b.has(number) }

  if every number: Size { a.has(number) == b.has(number) } {
    same_members_sorted(a, b, (x, y) => x < y)
  }
}
