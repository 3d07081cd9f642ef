// Lemmas that take facts about words to facts about bits.
part of bit_rows

proof fn same_word(a: BitRows, b: BitRows, at: Int) {
  require a.has_shape_of(b), 0 <= at < a.words.size
  require every r in 0..a.rows {
    every c in 0..a.row_words * 64 { a.is_on(r, c) == b.is_on(r, c) }
  }

  claim a.words[at] == b.words[at]

  row = at / a.row_words
  first = at % a.row_words * 64
  prove every k in 0..64 { has_bit(a.words[at], k) == has_bit(b.words[at], k) } by {
    prove a.is_on(row, first + k) == b.is_on(row, first + k)
  }
}
