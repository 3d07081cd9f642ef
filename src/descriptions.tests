// Wiring descriptions for the tests. An Author writes them at random, in all the ways that the
// format allows.
import random
import ./wiring { Wiring }

// A line for each statement or event, with nothing but its words.
pub fn text_of(lines: [List<Text>]) -> Text { lines.map(words => "{words.join(" ")}\n").join("") }

pub fn wiring_of(description: Str) -> Wiring {
  var wiring = Wiring.new()
  for line in description.lines() { wiring.read_line(line) }
  wiring
}

pub type Author {
  rng: random.Rng,
  is_tidy: Bool,
  sign: Text,
  ports: List<Text> = [],
  lines: List<Text> = [],
  feeds: List<Text> = [],

  // The names in each key, join and listen so far, including those that moves make.
  pairs: List<(Text, Text)> = [],
}

// Some names have the sign inside them or at their end. The seed decides all the rest.
pub fn Author.new(seed: Int, sign: Str = "#") -> Author {
  Author { rng: random.new(seed), is_tidy: seed % 2 == 0, sign }
}

// One in three is then damaged in a place or two, which usually makes a mistake.
pub fn any_description(seed: Int) -> List<u8> {
  var author = Author(seed)
  var bytes = author.description(100).into_bytes()
  if author.rng.chance(0.2) { _ = bytes.pop() }
  while not bytes.is_empty() and author.rng.chance(0.33) {
    damage = " \n#ab01\0\r\u{b}\u{c}\u{7f}é".bytes
    bytes[author.rng.below(bytes.size)] = damage[author.rng.below(damage.size)]
  }

  bytes
}

// Has fewer statements than the limit, and no mistake.
pub fn Author.description(edit self, limit: Size) -> Text {
  var text = if @rng.chance(0.1) { "\u{feff}" } else { "" }
  for _ in 0..@rng.below(limit) {
    words = @statement()
    @remember(words)
    text.add(@laid_out(words))
  }

  text
}

// One to four of the ports so far, in any order, and perhaps with repeats.
pub fn Author.some_ports(edit self) -> List<Text> {
  if @ports.is_empty() { return [] }
  List.filled_by(@rng.between(1, 4), _ => @pick(copy @ports))
}

// The words of one more key or join, if there's a port and a line to make it of.
pub fn Author.key_or_join(edit self) -> List<Text>? {
  if @ports.is_empty() or @lines.is_empty() { return none }
  if @rng.chance(0.5) { return ["join", @pick(@ports + @lines), @pick(copy @lines)] }
  ["key", @pick(copy @ports), @pick(@ports + @lines + @feeds)]
}

// The words of an event for `live`. About one in eight has a word too many, too few or wrong.
pub fn Author.event(edit self) -> List<Text> {
  if @ports.is_empty() { return ["show", "nobody"] }

  port = @pick(copy @ports)
  var words: List<Text> = match @rng.below(if @lines.is_empty() { 4 } else { 8 }) {
    0 => ["show", port]
    1 => ["key", port, @pick(copy @ports)]
    2 if not @feeds.is_empty() => ["key", port, @pick(copy @feeds)]
    2 | 3 => ["key", port, @pick(@ports + @lines)]
    4 | 5 => [@pick(["join", "listen"]), port, @pick(copy @lines)]
    else => [@pick(["join", "listen"]), @pick(copy @lines), @pick(copy @lines)]
  }

  // Half are about an earlier pair, since that's where statements overlap and can be taken away.
  if @rng.choice(@pairs) is some((first, second)) and @rng.chance(0.5) {
    verbs: List<Text> = if not @lines.has(second) {
      ["key", "release", "release"]
    } else if @lines.has(first) {
      ["join", "listen", "leave", "leave", "move", "move"]
    } else {
      ["key", "release", "join", "listen", "leave", "move", "move"]
    }

    is_reversed = @rng.chance(if @lines.has(first) { 0.4 } else { 0.05 })
    words = [@pick(verbs)] + if is_reversed { [second, first] } else { [first, second] }
    if words[0] == "move" { words.push(@pick(copy @lines)) }
  }

  @remember(words)
  other = @pick(@ports + @lines + @feeds + ["port", "line", "nobody", "\u{1b}"])
  match @rng.below(32) {
    0 => words.push(other)
    1 => _ = words.pop()
    2 | 3 => words[@rng.below(words.size)] = other
    else => {}
  }

  words
}

fn Author.remember(edit self, words: [Text]) {
  if words is ["key" | "join" | "listen", first, second] { @pairs.push((first, second)) }
  if words is ["move", member, _, to] { @pairs.push((member, to)) }
}

pub fn Author.statements(edit self, count: Size) -> List<List<Text>> {
  List.filled_by(count, _ => @statement())
}

// The words of one more statement.
pub fn Author.statement(edit self) -> List<Text> {
  kind = @rng.below(if @ports.is_empty() { 2 } else if @lines.is_empty() { 4 } else { 14 })
  match kind {
    0 | 1 => {
      @ports.push(@new_name())
      var words: List<Text> = ["port", @ports[@ports.size - 1]]
      while @rng.chance(0.3) { words.push(@pick(["listen-only", "loopback"])) }
      words
    }
    2 | 3 => {
      @lines.push(@new_name())
      ["line", @lines[@lines.size - 1]]
    }
    4 => {
      @feeds.push(@new_name())
      programme = @pick(@ports + @lines)
      ["feed", @feeds[@feeds.size - 1], "from", programme, "to"]
        + List.filled_by(@rng.between(1, 3), _ => @pick(copy @ports))
    }
    5..=7 => [@pick(["join", "join", "listen"]), @pick(copy @ports), @pick(copy @lines)]
    8..=10 => [@pick(["join", "join", "listen"]), @pick(copy @lines), @pick(copy @lines)]
    11 | 12 if not @feeds.is_empty() => ["key", @pick(copy @ports), @pick(copy @feeds)]
    else => ["key", @pick(copy @ports), @pick(@ports + @lines)]
  }
}

// Names come in every length around a word's or a vector's, and often differ only in the middle.
fn Author.new_name(edit self) -> Text {
  number = "{@ports.size + @lines.size + @feeds.size}{if @rng.chance(0.3) { @sign } else { "" }}"
  if @is_tidy {
    return "{"a".repeat(@rng.below(10))}{number}{"b".repeat(@rng.below(10))}"
  }

  longest = if @rng.chance(0.1) { 200 } else { 20 }
  "{@pick(["a", "b", "é", "key"]).repeat(@rng.below(longest))}{number}{"b".repeat(@rng.below(12))}"
}

pub fn Author.laid_out(edit self, words: [Text]) -> Text {
  if @is_tidy { return "{words.join(" ")}\n" }

  var line = @pick(["", "", "", " ", "\t", "\r", " \u{c}", "\n", "# port\n", " ".repeat(60)])
  line.add(words.join(@pick([" ", " ", " ", "  ", "\t"])))
  line.add(@pick(["", "", "", " ", "\t#", " #a b", " # \u{1b} #é", " {"#".repeat(70)}"]))
  line + @pick(["\n", "\r\n", "\r\r\n"])
}

fn Author.pick(edit self, choices: [Text]) -> Text { choices[@rng.below(choices.size)] }

// The characters that show as a space or as nothing, and so may not be in a word.
pub const invisible: Text = "\u{a0}\u{ad}\u{1680}\u{2000}\u{2001}\u{2002}\u{2003}\u{2004}\u{2005}"
  + "\u{2006}\u{2007}\u{2008}\u{2009}\u{200a}\u{200b}\u{202f}\u{205f}\u{2060}\u{3000}\u{feff}"
