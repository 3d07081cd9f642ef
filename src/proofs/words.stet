// Why a line's bytes before its comment give its words.
part of words

pub spec fn begins_comment(line: [u8], at: Int) -> Bool {
  0 <= at < line.size and line[at] == '#' and (at == 0 or line[at - 1].is_space())
}

pub proof fn words_end_at_the_comment(line: [u8], end: Int) {
  require end == line.size or begins_comment(line, end)
  require every at in 0..end { not begins_comment(line, at) }
  decreases line.size
  claim line[..end].word_list() == words_in(line)

  code = line[..end]
  start = line.word_start(0)
  if start < end {
    stop = line.word_end(start + 1)

    // The first word is whole, since no comment begins inside it or right after it.
    prove stop <= end and code.word_end(start + 1) == stop
    words_end_at_the_comment(line[stop..], end - stop)
  }
}
