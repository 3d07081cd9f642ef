// Reads a wiring description as it arrives.
//
// Nearly every statement is a few short words of ASCII, and is right. Those are split by a bit for
// each byte, and carried out here. All other lines, and every mistake, are left to `read_line`.
part of wiring

const byte_order_mark = "\u{feff}"
const line_block = 64

// A word may begin at the very end of a line's block, and is read as a block of its own.
const line_reach = line_block + names.block_size

// `line_number` ends up at the line that has the mistake, if there's one.
pub fn Wiring.read_all(edit line_number: Int, take input: io.Reader) -> Wiring {
  proved require line_number == 0,
    input.position() == 0,
    input.buffered().is_empty(),
    input.end == system.no_limit
  claim never uses files except [files.read]
  claim every contents: List<u8> {
    if succeeds and io.holds((old input).name, contents) {
      result.is_described_by(statements_in(without_mark(contents)))
    }
  }

  var wiring = Wiring.new()
  spec empty = wiring
  wiring.make_room(input.size() else 0)

  var searched: Size = 0
  spec var text = List<u8>()
  while input.fill(searched + 1) > searched {
    invariant wiring.continues(empty, statements_in(without_mark(text)))
    invariant line_number >= 0
      and (line_number == 0) == text.is_empty()
      and is_line_start(text, text.size)
      and text.size == input.position()
    invariant every contents: List<u8> {
      if io.holds(input.name, contents) { text.is_prefix_of(contents) }
    }

    if input.buffered()[searched..].find_last('\n') is some(at) {
      spec before = wiring
      spec lines = input.buffered()[..=searched + at]
      wiring.read_lines(edit line_number, input.buffered()[..=searched + at])
      proof text_adds_up(wiring, before, empty, text, lines)
      spec text = text + lines
      input.skip(searched + at + 1)
    }

    searched = input.buffered().size
  }

  spec before = wiring
  wiring.read_lines(edit line_number, input.buffered())
  proof text_adds_up(wiring, before, empty, text, input.buffered())
  prove every contents: List<u8> {
    if io.holds(input.name, contents) { text + input.buffered() == contents }
  }

  wiring
}

// Growing a list copies it, and touches pages that are then wasted, so guess its size from the
// file's. The guesses are a little above what the centre in test/centre.awk needs, and a wrong one
// only costs time.
fn Wiring.make_room(edit self, file_size: Size) {
  claim @continues(old self, [])

  // The centre has some 12,400 statements, of 27 bytes on average. Unused room in a list costs
  // nothing, but a table of names is cleared as it's made. So the cap keeps a huge file that has
  // few names from paying for many.
  statements = min(file_size / 24, 16_000)

  // One in three declares a port, and one in 18 a bus. Under half make any one kind of wire.
  @port_names.reserve(statements / 3)
  @bus_names.reserve(statements / 16)
  @buses.reserve(statements / 16)
  @matrix.reserve(statements / 2)
  proof continues_by_none(self, old self)
}

fn Wiring.read_lines(edit self, edit line_number: Int, bytes: [u8]) {
  claim if succeeds {
    @continues(
      old self,
      statements_in(if old line_number == 0 { without_mark(bytes) } else { bytes }),
    )
      and (line_number > old line_number
        or (line_number == old line_number and not bytes.has('\n')))
  }

  var at: Size = 0
  if line_number == 0 and bytes.starts_with(byte_order_mark) { at = byte_order_mark.size }
  spec first = at
  spec text = bytes[at..]
  while at < bytes.size {
    invariant @continues(old self, statements_in(text[..min(at, bytes.size) - first]))

    spec before = self
    spec start = at - first
    at += @read_short_lines(edit line_number, bytes[at..])
    proof lines_add_up(text, start, at - first)
    proof continues_by_many(
      self,
      before,
      old self,
      statements_in(text[..start]),
      statements_in(text[start..at - first]),
    )
    if at == bytes.size { break }

    size = bytes[at..].find_or_end('\n')
    line_number += 1
    spec before_line = self
    @read_line(bytes[at..][..size])
    proof one_more_line(text, at - first)
    proof continues_by_one(
      self,
      before_line,
      old self,
      statements_in(text[..at - first]),
      words_in(bytes[at..][..size]),
    )
    at += size + 1
  }
}

// Returns how many bytes it read, before it came to a line that it has to leave.
simd fn Wiring.read_short_lines(edit self, edit line_number: Int, bytes: [u8]) -> Size {
  claim is_line_start(bytes, result) and @continues(old self, statements_in(bytes[..result]))
  claim line_number > old line_number or (line_number == old line_number and result == 0)

  var at: Size = 0, count = 0
  while at <= bytes.size - line_reach {
    invariant count > 0 or (count == 0 and at == 0)
    invariant is_line_start(bytes, at) and @continues(old self, statements_in(bytes[..at]))

    var words = Words.of(bytes[at..][..line_reach]) else break
    spec before = self
    spec said = words.left()
    prove words.line_size == bytes[at..].find_or_end('\n') + 1
    if not words.is_empty() and @read_short_statement(edit words) is none { break }
    proof one_more_line(bytes, at)
    proof continues_by_one(self, before, old self, statements_in(bytes[..at]), said)
    at += words.line_size
    count += 1
  }

  line_number += count
  at
}

// This and the functions below return none, and change nothing, if the statement has to be left.
inline fn Wiring.read_short_statement(edit self, edit words: Words) -> ()? {
  claim @follows_or_stays(old self, result, (old words).left())
  claim words.line_size == old words.line_size

  proof keywords_are_spelled()
  keyword = try words.next()
  first = try words.next()
  prove (old words).left() == [keyword.name(), first.name()] + words.left()
  if keyword == join_word { return @short_join(first, try words.last()) }
  if keyword == key_word { return @short_key(first, try words.last()) }
  if keyword == port_word { return @short_port(first, edit words) }
  if keyword == line_word and words.is_empty() { return @short_bus(first, :line) }
  if keyword == listen_word { return @short_listen(first, try words.last()) }
  if keyword == feed_word { return @short_feed(first, words) }
  none
}

inline fn Wiring.short_join(edit self, member: Short, line_name: Short) -> ()? {
  proved require member.name().size > 0, line_name.name().size > 0
  claim @follows_or_stays(old self, result, ["join", member.name(), line_name.name()])

  line = try @short_line_named(line_name)
  if @port_names.find_short(member) is some(port) {
    @matrix.join(:port(port), line)
  } else {
    @matrix.join(:bus(try @short_line_named(member)), line)
  }
}

inline fn Wiring.short_listen(edit self, listener: Short, line_name: Short) -> ()? {
  proved require listener.name().size > 0, line_name.name().size > 0
  claim @follows_or_stays(old self, result, ["listen", listener.name(), line_name.name()])

  @matrix.connect(:bus(try @short_line_named(line_name)), try @short_member_named(listener))
}

inline fn Wiring.short_key(edit self, talker_name: Short, target: Short) -> ()? {
  proved require talker_name.name().size > 0, target.name().size > 0
  claim @follows_or_stays(old self, result, ["key", talker_name.name(), target.name()])

  talker = try @port_names.find_short(talker_name)
  if @port_names.find_short(target) is some(port) {
    @matrix.connect(:port(talker), :port(port))
  } else {
    @press(talker, :bus(try @bus_names.find_short(target)))
  }
}

inline fn Wiring.short_port(edit self, name: Short, edit switches: Words) -> ()? {
  proved require name.name().size > 0
  claim @follows_or_stays(old self, result, ["port", name.name()] + (old switches).left())
  claim switches.line_size == old switches.line_size

  proof keywords_are_spelled()
  var port = Port {}
  spec words = ["port", name.name()] + switches.left()
  spec var at = 2
  while not switches.is_empty() {
    invariant 2 <= at <= words.size
      and switches.left() == words[at..]
      and switches.line_size == old switches.line_size
    invariant port == declared_port(words[..at]) and are_switches(words[2..at])

    spec at += 1
    switch = try switches.next()
    if switch != listen_only_word and switch != loopback_word { return none }
    port.is_listen_only |= switch == listen_only_word
    port.has_loopback |= switch == loopback_word
  }

  if not is_surely_a_name(name) { return none }
  if @bus_names.find_short(name) is not none or not @port_names.add_short(name) { return none }
  _ = @matrix.add_port(port)
}

simd fn Wiring.short_bus(edit self, name: Short, bus: Bus) -> ()? {
  proved require name.name().size > 0
  proved require @can_add(bus)
  claim if result is none {
    identical(self, old self)
  } else {
    @has_new_bus(old self, name.name(), bus)
  }

  if not is_surely_a_name(name) { return none }
  if @port_names.find_short(name) is not none or not @bus_names.add_short(name) { return none }
  @buses.push(bus)
  _ = @matrix.add_bus()
}

// A feed with several presenters is left.
simd fn Wiring.short_feed(edit self, name: Short, take words: Words) -> ()? {
  proved require name.name().size > 0
  claim @follows_or_stays(old self, result, ["feed", name.name()] + (old words).left())

  proof keywords_are_spelled()
  spec said = ["feed", name.name()] + words.left()
  if words.next() != from_word { return none }
  programme = try @short_member_named(try words.next())
  if words.next() != to_word { return none }
  presenter = try @port_names.find_short(try words.last())
  prove said == ["feed", name.name(), "from", @name_of(programme), "to", @name_of(:port(presenter))]
  try @short_bus(name, :feed(Feed { programme }))
  feed = Node.bus(@matrix.bus_count - 1)
  @matrix.connect(programme, feed)
  @matrix.connect(feed, :port(presenter))
  proof feed_asks_for(self, said, programme, @matrix.bus_count - 1, [presenter])

  // Taking these parts one at a time keeps the search short.
  prove (old self).allows(said)
  prove @adds_wires(old self, said)
}

// Any word that ends as the report's punctuation does is left for `check_name` to judge.
inline fn is_surely_a_name(word: Short) -> Bool {
  proved require word.name().size > 0
  claim if result { is_name(word.name()) }

  word.last_byte() is not ',' | '>' | ')'
}

inline fn Wiring.short_line_named(self, name: Short) -> Size? {
  proved require name.name().size > 0
  claim if result is some(index) { @is_named(Part { kind: :line, index }, name.name()) }

  bus = try @bus_names.find_short(name)
  if @buses[bus] is :line { bus } else { none }
}

simd fn Wiring.short_member_named(self, name: Short) -> Node? {
  proved require name.name().size > 0
  claim if result is some(node) {
    @matrix.has(node)
      and @name_of(node) == name.name()
      and not (node is :bus(bus) and @buses[bus] is :feed(_))
  }

  if @port_names.find_short(name) is some(port) { return :port(port) }
  :bus(try @short_line_named(name))
}

fn short(word: Str) -> Short {
  claim result.name() == word

  Short.of(word) else panic("the format's own words are short")
}

const port_word = short("port")
const line_word = short("line")
const join_word = short("join")
const listen_word = short("listen")
const feed_word = short("feed")
const from_word = short("from")
const to_word = short("to")
const key_word = short("key")
const listen_only_word = short("listen-only")
const loopback_word = short("loopback")

// The words that are left of a line, as a bit for where each one starts and a bit for where it
// ends.
type Words {
  bytes: [u8],
  starts: u64,
  ends: u64,
  line_size: Size,

  // The line before any comment, and how much of that has been taken.
  code: ProofOnly<List<u8>>,
  taken: ProofOnly<Int>,
}
  claim @code.is_prefix_of(@bytes) and are_word_edges(@starts, @ends, @code, @taken)

spec fn Words.left(self) -> List<List<u8>> {
  opaque
  @code[@taken..].word_list()
}

// There are none unless the line ends in its block, and has only printable ASCII, spaces and tabs
// before its LF or CR LF. That goes for its comment too, which could hide a stray break.
inline fn Words.of(bytes: [u8]) -> Words? {
  require bytes.size == line_reach
  claim if result is some(words) {
    words.line_size == bytes.find_or_end('\n') + 1
      and words.line_size <= line_block
      and words.left() == words_in(bytes[..words.line_size - 1])
  }

  line_ends = masks.bitmask_x64(k => bytes[k] == '\n')
  printable = masks.bitmask_x64(k => bytes[k] -% '!' <= '~' - '!')
  comments = masks.bitmask_x64(k => bytes[k] == '#') & ~(printable <<% 1)
  stops = line_ends | comments
  returns = masks.bitmask_x64(k => bytes[k] == '\r') & (line_ends >> 1)
  blank = masks.bitmask_x64(k => (bytes[k] == ' ') | (bytes[k] == '\t')) | returns
  in_line = ~line_ends & (line_ends -% 1)
  if line_ends == 0 or in_line & ~(printable | blank) != 0 { return none }

  in_statement = ~stops & (stops -% 1)
  in_words = printable & in_statement
  spec size = masks.first_set_bit(stops)
  spec code = bytes[..size]
  prove every k in 0..64 { has_bit(in_statement, k) == (k < size) } by {
    bits_below_the_first(stops, size, k)
  }

  prove every k in 0..size {
    has_bit(printable, k) == is_in_word(code, k) and is_plain(code[k])
  }

  prove masks.first_set_bit(line_ends) == bytes.find_or_end('\n')
  spec line = bytes[..masks.first_set_bit(line_ends)]
  prove code.word_list() == words_in(line) by { words_end_at_the_comment(line, size) }

  proof edges_of_words(in_words, code)
  Words {
    bytes,
    starts: in_words & ~(in_words <<% 1),
    ends: ~in_words & (in_words <<% 1),
    line_size: masks.first_set_bit(line_ends) + 1,
    code: proof_only(code),
    taken: proof_only(0),
  }
}

inline fn Words.is_empty(self) -> Bool {
  claim result == @left().is_empty()

  @starts == 0
}

// There's none if the line has run out, or the word is long.
inline fn Words.next(edit self) -> Short? {
  claim @line_size == old @line_size
  claim if result is some(word) {
    word.name().size > 0 and (old self).left() == [word.name()] + @left()
  }

  proof first_edges_are_a_word(@starts, @ends, @code, @taken)
  start = masks.first_set_bit(@starts)
  size = masks.first_set_bit(@ends) - start
  if not (0 < size <= names.block_size) { return none }

  @starts = masks.clear_first_set_bit(@starts)
  @ends = masks.clear_first_set_bit(@ends)
  @taken = proof_only(start + size)
  Short.at_start(@bytes[start..][..names.block_size], size)
}

inline fn Words.last(edit self) -> Short? {
  claim @line_size == old @line_size
  claim if result is some(word) { word.name().size > 0 and (old self).left() == [word.name()] }

  word = try @next()
  if @is_empty() { word } else { none }
}
