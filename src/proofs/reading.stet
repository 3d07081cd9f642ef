// Why a block's bit masks give its line's words.
part of wiring

// Whether a byte is one that the reader of blocks accepts in a statement.
spec fn is_plain(byte: u8) -> Bool { byte is ' '..='~' | '\t' | '\r' }

spec fn is_in_word(code: [u8], at: Int) -> Bool { 0 <= at < code.size and code[at] > ' ' }

// Whether the masks have the starts and the ends of the words that come after `taken`.
spec fn are_word_edges(starts: u64, ends: u64, code: [u8], taken: Int) -> Bool {
  0 <= taken <= code.size < line_block
    and (every byte in code { is_plain(byte) })
    and not (is_in_word(code, taken - 1) and is_in_word(code, taken))
    and (every k in 0..64 {
      has_bit(starts, k) == (k >= taken and is_in_word(code, k) and not is_in_word(code, k - 1))
    })
    and every k in 0..64 {
      has_bit(ends, k) == (k > taken and is_in_word(code, k - 1) and not is_in_word(code, k))
    }
}

proof fn bits_below_the_first(mask: u64, first: Int, k: Int) {
  require 0 <= k < 64, mask != 0, first == masks.first_set_bit(mask)
  claim has_bit(~mask & (mask -% 1), k) == (k < first) by bits
}

proof fn edges_of_words(in_words: u64, code: [u8]) {
  require code.size < line_block, every byte in code { is_plain(byte) }
  require every k in 0..64 { has_bit(in_words, k) == is_in_word(code, k) }
  claim are_word_edges(in_words & ~(in_words <<% 1), ~in_words & (in_words <<% 1), code, 0)
}

proof fn first_edges_are_a_word(starts: u64, ends: u64, code: [u8], taken: Int) {
  require are_word_edges(starts, ends, code, taken)

  spec start = masks.first_set_bit(starts)
  spec end = masks.first_set_bit(ends)
  claim if starts == 0 {
    code[taken..].word_list().is_empty()
  } else {
    taken <= start < end <= code.size
      and code[end - 1] != 0
      and code[taken..].word_list() == [code[start..end]] + code[end..].word_list()
      and are_word_edges(
        masks.clear_first_set_bit(starts),
        masks.clear_first_set_bit(ends),
        code,
        end,
      )
  }

  rest = code[taken..]
  first = taken + rest.word_start(0)
  prove every k in taken..first { not is_in_word(code, k) } by { prove rest[k - taken] == code[k] }
  if first < code.size {
    last = taken + rest.word_end(first - taken + 1)
    prove every k in first..last { is_in_word(code, k) } by { prove rest[k - taken] == code[k] }
    prove has_bit(starts, first) and has_bit(ends, last)
    prove start == first and end == last
  } else {
    prove every k in 0..64 { not has_bit(starts, k) }
  }
}
