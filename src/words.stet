// Splits a line of a description or an event into its words, and judges its characters.
part proofs/words

import ./mistakes { Mistake }
import ./wiring { words_in }

// The words of a statement or an event.
pub fn split_line(line: [u8]) -> List<Str> {
  text = without_comment(line).utf8() else fail Mistake.not_utf8
  words = text.words().list()
  if words.any(word => word.chars.any(char => char.is_unsafe_to_print())) {
    fail Mistake.unprintable
  }

  if has_stray_break(line) { fail Mistake.stray_break }
  if not text.is_ascii() and text.chars.first_where(is_invisible) is some(char) {
    fail Mistake.invisible(char)
  }

  words
}

// These show as a space or as nothing, so a word that has one isn't what it looks like.
pub fn is_invisible(char: Char) -> Bool {
  Int(char) is 0xa0 | 0xad | 0x1680 | 0x2000..=0x200b | 0x202f | 0x205f | 0x2060 | 0x3000 | 0xfeff
}

// Whether a line is more than blanks and a comment.
pub fn has_words(line: [u8]) -> Bool {
  claim result == not words_in(line).is_empty()

  not without_comment(line).words().list().is_empty()
}

// A # begins a comment only where a word would begin.
fn without_comment(line: [u8]) -> [u8] {
  claim result.is_prefix_of(line) and result.word_list() == words_in(line)

  var end = line.find_or_end('#')
  while 0 < end < line.size and not line[end - 1].is_space() {
    // The search stops only at a #, and none that it has passed begins a comment.
    invariant end == line.size or line[end] == '#'
    invariant every at in 0..end { not begins_comment(line, at) }

    end += 1 + line[end + 1..].find_or_end('#')
  }

  proof words_end_at_the_comment(line, end)
  line[..end]
}

// Unicode's line breaks, apart from LF.
const other_breaks: List<Text> = ["\r", "\u{b}", "\u{c}", "\u{85}", "\u{2028}", "\u{2029}"]

// An editor may show such a line as two, and the second would be lost in the first one's comment.
pub fn has_stray_break(line: [u8]) -> Bool {
  text = line.trim()
  other_breaks.any(other => text.contains(other))
}
