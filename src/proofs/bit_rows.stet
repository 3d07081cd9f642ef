// Lemmas that take facts about words to facts about bits.
part of bit_rows

// Each row's words are its own.
proof fn rows_are_apart(a: Int, b: Int, size: Int) {
  require size >= 0
  claim if a < b { a * size + size <= b * size }
  claim if b < a { b * size + size <= a * size }
}

proof fn words_make_union(
  after: BitRows,
  before: BitRows,
  row: Size,
  other: BitRows,
  other_row: Size,
) {
  require after.has_shape_of(before), other.row_words == before.row_words
  require row < before.rows, other_row < other.rows
  require every at in 0..after.words.size {
    after.words[at]
      == if row * after.row_words <= at < row * after.row_words + after.row_words {
        before.words[at] | other.words[other_row * after.row_words + at - row * after.row_words]
      } else {
        before.words[at]
      }
  }

  claim after.is_union(before, row, other, other_row)

  prove every r: Int {
    every c: Int {
      after.is_on(r, c) == (before.is_on(r, c) or (r == row and other.is_on(other_row, c)))
    }
  } by {
    rows_are_apart(r, row, after.row_words)
  }
}

proof fn same_word(a: BitRows, b: BitRows, at: Int) {
  require a.has_shape_of(b), 0 <= at < a.words.size
  require every r in 0..a.rows {
    every c in 0..a.row_words * 64 { a.is_on(r, c) == b.is_on(r, c) }
  }

  claim a.words[at] == b.words[at]

  row = at / a.row_words
  first = at % a.row_words * 64
  prove 0 <= row < a.rows
  prove every k in 0..64 { has_bit(a.words[at], k) == has_bit(b.words[at], k) } by {
    prove a.is_on(row, first + k) == b.is_on(row, first + k)
  }

  word_is_its_bits(a.words[at], b.words[at])
}

proof fn word_is_its_bits(a: u64, b: u64) {
  claim if every k in 0..64 { has_bit(a, k) == has_bit(b, k) } { a == b } by bits
}
