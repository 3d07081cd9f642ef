import ./descriptions { any_description, invisible, wiring_of }
import ./tangles { closure_sets }

const parts = "port a\nport b\nport c\nline one\nline two\n"

fn wired(statements: Str) -> Wiring { wiring_of(parts + statements) }

// What a, b and c hear, and then any further ports.
fn heard(statements: Str) -> List<Text> {
  wiring = wired(statements)
  closure_sets(wiring.matrix)
    .map(set => set.map(source => wiring.port_names.get(source).utf8_lossy()).join(" "))
}

fn complaint(statements: Str) -> Text {
  _ = wired(statements) catch mistake { return mistake.message() }
  "accepted"
}

test "a key talks one way" {
  expect heard("key a b") == ["", "a", ""]
  expect heard("key a one\njoin b one") == ["", "a", ""]
  expect heard("key a a") == ["", "", ""]
}

test "joining goes both ways, and listening one way" {
  expect heard("join a one\njoin b one\nlisten c one") == ["b", "a", "a b"]
  expect heard("join a one\njoin b two\njoin one two") == ["b", "a", ""]
  expect heard("join a one\njoin b two\nlisten one two") == ["b", "", ""]
}

test "a port's switches" {
  expect heard("port d listen-only\nkey d a\nkey a d") == ["", "", "", "a"]
  expect heard("port d loopback") == ["", "", "", "d"]
  expect heard("port d loopback listen-only\nkey d a") == ["", "", "", "d"]
}

test "an interrupt adds its talker to the programme" {
  feed = "key a one\nkey b one\nfeed ear from one to b\n"
  expect heard(feed) == ["", "a", ""]
  expect heard(feed + "key c ear") == ["", "a c", ""]
  expect heard("feed ear from a to b c") == ["", "a", "a"]
}

test "only an interrupted feed's programme is dimmed" {
  feed = "port d listen-only\nfeed ear from a to b\n"
  expect not wired(feed).is_dimmed(:port(0), 2)
  expect not wired(feed + "key d ear").is_dimmed(:port(0), 2)
  expect wired(feed + "key c ear").is_dimmed(:port(0), 2)
  expect not wired(feed + "key c ear").is_dimmed(:port(2), 2)
  expect not wired("key a one\nkey c one").is_dimmed(:bus(1), 0)
}

test "comments, blank lines and spacing are ignored" {
  expect heard("\n  # key b a\n\tkey  a\tb #now\n") == ["", "a", ""]
  expect heard("port zoë\nkey zoë a") == ["zoë", "", "", ""]
}

test "each mistake is explained" {
  expect complaint("patch a b") == `"patch" isn't one of port, line, feed, join, listen, key`
  expect complaint("port") == `expected "port NAME [listen-only] [loopback]"`
  expect complaint("port d loud") == `expected "port NAME [listen-only] [loopback]"`
  expect complaint("feed ear from one to") == `expected "feed NAME from PROGRAMME to PORT..."`
  expect complaint("key a b c") == `expected "key PORT TARGET"`
  expect complaint(each("line a", "port a", "feed a from b to c")) == `"a" is already declared`
  expect complaint("key a z") == `"z" hasn't been declared`
  expect complaint("key one a") == `"one" is a line, not a port`
  expect complaint("join a b") == `"b" is a port, not a line`
  expect complaint("feed ear from a to b\njoin ear one") == `"ear" is a feed, not a port or a line`
  expect complaint("port \u{1b}[2J") == "the line has a control character"
  expect complaint(each("key a\rb", "key a\u{c}b", "# so\u{2028}key a b"))
    == "the line has a break in it that isn't LF or CR LF"

  var wiring = Wiring.new()
  expect wiring.read_line([0xff]) fails :not_utf8
}

test "an invisible character is named after a line's other faults of that sort" {
  expect complaint("\u{3000}patch \u{a0}") == "the line has an invisible character, U+3000"
  expect complaint("port \u{a0} \u{1b}") == "the line has a control character"
  expect complaint("port \u{a0} # a\rb") == "the line has a break in it that isn't LF or CR LF"

  var wiring = Wiring.new()
  expect wiring.read_line(concat(["port \u{a0} ", [0xff]])) fails :not_utf8
}

table Word | text: Str {
  a        | "a"
  b        | "b"
  one      | "one"
  ear      | "ear"
  from     | "from"
  to       | "to"
  loopback | "loopback"
}

test "a line is accepted, or changes nothing" (lines: List<(Statement, List<Word>)>) {
  var wiring = wired("")
  for (statement, words) in lines {
    before = copy wiring
    wiring.read_line("{statement.name} {words.map(word => word.text).join(" ")}") catch _ {
      expect wiring == before
    }
  }

  expect closure_sets(wiring.matrix).size == wiring.port_names.count()
}

// Blank lines are added, since a line is only read as a block if there's enough after it.
fn expect_blocks_match_lines(description: [u8]) {
  bytes = concat([description, "\n".repeat(line_reach)])
  var fast = Wiring.new(), fast_lines = 0, fast_mistake: Mistake? = none
  fast.read_lines(edit fast_lines, bytes) catch mistake { fast_mistake = mistake }

  var plain = Wiring.new(), plain_lines = 0, plain_mistake: Mistake? = none
  for line in (bytes.strip_prefix(byte_order_mark) else bytes).lines() {
    plain_lines += 1
    plain.read_line(line) catch mistake {
      plain_mistake = mistake
      break
    }
  }

  expect fast == plain and fast_lines == plain_lines and fast_mistake == plain_mistake
}

test "blocks match lines on any description" (seed: Int) {
  expect_blocks_match_lines(any_description(seed))
}

test "blocks match lines on any words" (statement: Statement, words: List<Word>) {
  rest = words.map(word => word.text).join(" ")
  expect_blocks_match_lines("{parts}feed ear from a to b\n{statement.name} {rest}")
}

test "blocks match lines with each kind of name in each place" {
  first = each("a", "one", "ear", "new")
  second = each("b", "two", "ear", "new")
  line = each(
    "port {first}",
    "line {first}",
    "line {first} {second}",
    "join {first} {second}",
    "listen {first} {second}",
    "key {first} {second}",
    "key {first} {second} c",
    "feed {first} from {second} to c",
    "feed fresh from {first} to {second}",
    "feed fresh from {first} to c {second}",
    "feed fresh to {first} to {second}",
    "feed fresh from {first} from {second}",
  )

  expect_blocks_match_lines("{parts}feed ear from a to b\n{line}")
}

test "blocks match lines with any byte in a name or a comment" {
  byte = u8(each(0..256))
  expect_blocks_match_lines(concat(["port a #", [byte], "\nport b", [byte], "\nkey a b"]))
  expect_blocks_match_lines(concat(["port a #", [byte], "port b"]))
  expect_blocks_match_lines(concat(["port", [byte], "a"]))
  expect_blocks_match_lines(concat(["port a", [byte], "#b loopback"]))
}

test "blocks match lines that end around a block's end" {
  expect_blocks_match_lines("{parts}key a{" ".repeat(each(54..62))}b")
}

test "wires don't pile up, however often the same events come round" {
  round = each(
    "key a b\nkey a b\nrelease a b\nkey b c",
    "join a one\nkey a one\nrelease a one",
    "key a one\njoin a one\nlisten a one\nleave a one",
    "key a ear\nkey c ear\nrelease a ear",
    "join one two\njoin two one\nleave one two",
  )

  var studio = LiveWiring.new(), matrices = List<Matrix>()
  for line in "{parts}feed ear from a to b".lines() { studio.read_line(line) }
  for _ in 0..3 {
    for line in round.lines() {
      if studio.wiring.event_in(split_line(line)) is :rewire(rewiring) { studio.apply(rewiring) }
    }

    matrices.push(studio.wiring.matrix)
  }

  expect matrices[2] == matrices[1]
}
