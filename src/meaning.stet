// What each statement means, as README.md's table has it. None of this runs: both readers are
// proved against it. A statement is a list of words, and a blank line's has none.
part of wiring

// The words of a line, each of them whole, up to the first that begins a comment.
pub spec fn words_in(line: [u8]) -> List<List<u8>> {
  opaque
  words = line.word_list()
  words[..words.find_where(word => word.first() == '#') else words.size]
}

spec fn declares_port(words: [List<u8>]) -> Bool { words.size >= 2 and words[0] == "port" }

spec fn declares_feed(words: [List<u8>]) -> Bool { words.size >= 6 and words[0] == "feed" }

spec fn declares_bus(words: [List<u8>]) -> Bool {
  (words.size == 2 and words[0] == "line") or declares_feed(words)
}

spec fn declared_name(words: [List<u8>]) -> List<u8> { words.get(1) else [] }

spec fn declared_port(words: [List<u8>]) -> Port {
  Port {
    is_listen_only: any at in 2..words.size { words[at] == "listen-only" },
    has_loopback: any at in 2..words.size { words[at] == "loopback" },
  }
}

pub spec fn says_listen_only(words: [List<u8>], name: [u8]) -> Bool {
  declares_port(words) and words[1] == name and words[2..].has("listen-only")
}

spec fn are_switches(words: [List<u8>]) -> Bool {
  every word in words { word == "listen-only" or word == "loopback" }
}

spec fn says(words: [List<u8>], keyword: [u8], first: [u8], second: [u8]) -> Bool {
  words.size == 3 and words[0] == keyword and words[1] == first and words[2] == second
}

// Whether a statement asks for a wire from one name to another.
spec fn asks_for_wire(words: [List<u8>], from: [u8], to: [u8]) -> Bool {
  if declares_feed(words) {
    (from == words[3] and to == words[1]) or (from == words[1] and words[5..].has(to))
  } else {
    says(words, "key", from, to)
      or says(words, "listen", to, from)
      or says(words, "join", from, to)
      or says(words, "join", to, from)
  }
}

pub spec fn Wiring.name_of(self, node: Node) -> List<u8> {
  match node {
    :port(port) => @port_names.list().get(port) else []
    :bus(bus) => @bus_names.list().get(bus) else []
  }
}

spec fn Wiring.is_port(self, name: [u8]) -> Bool { @port_names.list().has(name) }

spec fn Wiring.is_line(self, name: [u8]) -> Bool {
  any bus, listed in @bus_names.list() { listed == name and @buses[bus] is :line }
}

spec fn Wiring.is_declared(self, name: [u8]) -> Bool {
  @is_port(name) or @bus_names.list().has(name)
}

// Whether a word, wherever a report prints it, can be told from the report's own punctuation.
spec fn is_name(word: [u8]) -> Bool {
  word != "->" and word != "(dimmed)" and word != "(loopback)" and word.last() != ','
}

spec fn Wiring.can_declare(self, name: [u8]) -> Bool { is_name(name) and not @is_declared(name) }

// Whether a statement may come next.
pub spec fn Wiring.allows(self, words: [List<u8>]) -> Bool {
  if words.size < 2 { return words.size == 0 }

  (keyword, name) = (words[0], words[1])
  if keyword == "port" {
    @can_declare(name) and are_switches(words[2..])
  } else if keyword == "line" {
    words.size == 2 and @can_declare(name)
  } else if keyword == "feed" {
    words.size >= 6
      and words[2] == "from"
      and words[4] == "to"
      and @can_declare(name)
      and (@is_port(words[3]) or @is_line(words[3]))
      and every presenter in words[5..] { @is_port(presenter) }
  } else if keyword == "join" or keyword == "listen" {
    words.size == 3 and (@is_port(name) or @is_line(name)) and @is_line(words[2])
  } else {
    keyword == "key" and words.size == 3 and @is_port(name) and @is_declared(words[2])
  }
}

// Only a listen-only port is silent. This mustn't call the code's `can_send`, or a slip there would
// change the code and its claims alike.
spec fn Wiring.may_talk(self, node: Node) -> Bool {
  match node {
    :port(port) => @matrix.ports.get(port) is some(Port { is_listen_only: false, .. })
    :bus(_) => true
  }
}

// Whether a statement is a key that cuts into a bus from this port.
spec fn Wiring.cuts_in(self, words: [List<u8>], port: Node, bus: Size) -> Bool {
  port is :port(_)
    and @matrix.has(port)
    and @may_talk(port)
    and says(words, "key", @name_of(port), @name_of(:bus(bus)))
}

// Whether this is an earlier wiring, with just what one more statement declares, wires and dims.
pub spec fn Wiring.follows(self, before: Wiring, words: [List<u8>]) -> Bool {
  opaque
  before.allows(words)
    and @matrix.keeps_in_order(before.matrix)
    and @adds_declaration(before, words)
    and @adds_wires(before, words)
    and @adds_interrupt(before, words)
}

spec fn Wiring.adds_declaration(self, before: Wiring, words: [List<u8>]) -> Bool {
  name = declared_name(words)
  @port_names.list() == before.port_names.list() + (if declares_port(words) { [name] } else { [] })
    and @matrix.ports
      == before.matrix.ports + (if declares_port(words) { [declared_port(words)] } else { [] })
    and @bus_names.list()
      == before.bus_names.list() + (if declares_bus(words) { [name] } else { [] })
    and if declares_bus(words) {
      match @buses[before.buses.size] {
        :line => not declares_feed(words)
        :feed(feed) => declares_feed(words)
          and @name_of(feed.programme) == words[3]
          and feed == Feed { programme: feed.programme }
      }
    }
}

spec fn Wiring.adds_wires(self, before: Wiring, words: [List<u8>]) -> Bool {
  every from: Node {
    every to: Node {
      if @matrix.has(from) and @matrix.has(to) {
        @matrix.has_wire(from, to)
          == (before.matrix.has_wire(from, to)
            or (@may_talk(from) and asks_for_wire(words, @name_of(from), @name_of(to))))
      }
    }
  }
}

spec fn Wiring.adds_interrupt(self, before: Wiring, words: [List<u8>]) -> Bool {
  before.buses.size <= @buses.size and every bus in 0..before.buses.size {
    @buses[bus] == match before.buses[bus] {
      :line => Bus.line
      :feed(feed) => :feed(Feed {
        programme: feed.programme,
        is_interrupted: feed.is_interrupted
          or any port in 0..@matrix.ports.size { @cuts_in(words, :port(port), bus) },
        is_keyed_by_programme: feed.is_keyed_by_programme or @cuts_in(words, feed.programme, bus),
      })
    }
  }
}

pub spec data Description { statements: List<List<List<u8>>> }

// A statement for each line. The last line needn't have an end.
pub spec fn statements_in(bytes: [u8]) -> List<List<List<u8>>> {
  decreases bytes.size

  if bytes.size == 0 { return [] }
  end = bytes.find_or_end('\n')
  [words_in(bytes[..end])] + statements_in(bytes[min(end + 1, bytes.size)..])
}

pub spec fn without_mark(bytes: [u8]) -> [u8] {
  if bytes.starts_with(byte_order_mark) { bytes[byte_order_mark.size..] } else { bytes }
}

// Whether this has just the ports, buses, wires and interrupts that some statements ask for.
pub spec fn Wiring.is_described_by(self, statements: [List<List<u8>>]) -> Bool {
  opaque
  @has_parts_of(statements) and @has_wires_of(statements) and @has_feeds_of(statements)
}

// Ports and buses are numbered in the order that they're declared.
spec fn Wiring.has_parts_of(self, statements: [List<List<u8>>]) -> Bool {
  opaque
  ports = statements.filter(words => declares_port(words))
  buses = statements.filter(words => declares_bus(words))
  @port_names.list() == ports.map(words => declared_name(words))
    and @matrix.ports == ports.map(words => declared_port(words))
    and @bus_names.list() == buses.map(words => declared_name(words))
    and every bus, words in buses {
      match @buses[bus] {
        :line => not declares_feed(words)
        :feed(feed) => declares_feed(words) and @name_of(feed.programme) == words[3]
      }
    }
}

spec fn Wiring.has_wires_of(self, statements: [List<List<u8>>]) -> Bool {
  opaque
  (every words in statements { @knows_the_names_in(words) }) and every from: Node {
    every to: Node {
      if @matrix.has(from) and @matrix.has(to) {
        @matrix.has_wire(from, to)
          == (@may_talk(from)
            and any words in statements { asks_for_wire(words, @name_of(from), @name_of(to)) })
      }
    }
  }
}

spec fn Wiring.knows_the_names_in(self, words: [List<u8>]) -> Bool {
  every from: List<u8> {
    every to: List<u8> {
      if asks_for_wire(words, from, to) { @is_declared(from) and @is_declared(to) }
    }
  }
}

spec fn Wiring.has_feeds_of(self, statements: [List<List<u8>>]) -> Bool {
  opaque
  every at, bus in @buses {
    if bus is :feed(feed) {
      feed.is_interrupted == (any port in 0..@matrix.ports.size {
        @a_statement_cuts_in(statements, :port(port), at)
      }) and feed.is_keyed_by_programme == @a_statement_cuts_in(statements, feed.programme, at)
    }
  }
}

spec fn Wiring.a_statement_cuts_in(
  self,
  statements: [List<List<u8>>],
  port: Node,
  bus: Size,
) -> Bool {
  any words in statements { @cuts_in(words, port, bus) }
}

// Whether some statements make this the programme of a feed that others, but not it, cut into.
pub spec fn Wiring.is_interrupted_programme(
  self,
  statements: [List<List<u8>>],
  from: Node,
  feed: Size,
) -> Bool {
  (any words in statements {
    declares_feed(words) and words[1] == @name_of(:bus(feed)) and words[3] == @name_of(from)
  })
    and (any port in 0..@matrix.ports.size { @a_statement_cuts_in(statements, :port(port), feed) })
    and not @a_statement_cuts_in(statements, from, feed)
}

// Whether this is an earlier wiring, with more statements after those that described it.
pub spec fn Wiring.continues(self, before: Wiring, statements: [List<List<u8>>]) -> Bool {
  opaque
  every earlier: Description {
    if before.is_described_by(earlier.statements) {
      @is_described_by(earlier.statements + statements)
    }
  }
}

// Whether `live` carries out an event, on the wiring that these statements describe.
pub spec fn Wiring.accepts(self, event_words: [List<u8>], statements: [List<List<u8>>]) -> Bool {
  @allows_event(event_words) and not is_ruled_out(event_words, statements)
}

// Whether an event has the right words and names.
pub spec fn Wiring.allows_event(self, event_words: [List<u8>]) -> Bool {
  if event_words.size == 2 { return event_words[0] == "show" and @is_port(event_words[1]) }
  if is_move(event_words) {
    return @allows(["join", event_words[1], event_words[2]])
      and @allows(["join", event_words[1], event_words[3]])
  }

  if event_words.size != 3 { return event_words.size == 0 }

  if event_words[0] == "release" {
    @allows(["key", event_words[1], event_words[2]])
  } else if event_words[0] == "leave" {
    @allows(["join", event_words[1], event_words[2]])
  } else {
    is_addition(event_words) and @allows(event_words)
  }
}

pub spec fn is_addition(event_words: [List<u8>]) -> Bool {
  event_words.size == 3
    and (event_words[0] == "key" or event_words[0] == "join" or event_words[0] == "listen")
}

pub spec fn is_removal(event_words: [List<u8>]) -> Bool {
  event_words.size == 3 and (event_words[0] == "release" or event_words[0] == "leave")
}

pub spec fn is_move(event_words: [List<u8>]) -> Bool {
  event_words.size == 4 and event_words[0] == "move"
}

// Whether this is a move of a member that hasn't joined the line that it's moved from.
pub spec fn moves_a_listener(event_words: [List<u8>], statements: [List<List<u8>>]) -> Bool {
  is_move(event_words)
    and not any words in statements { says(words, "join", event_words[1], event_words[2]) }
}

// A move takes away what a `leave` of its first two names would.
pub spec fn takes_away(event_words: [List<u8>], words: [List<u8>]) -> Bool {
  (is_removal(event_words) or is_move(event_words))
    and if event_words[0] == "release" {
      says(words, "key", event_words[1], event_words[2])
    } else {
      says(words, "join", event_words[1], event_words[2])
        or says(words, "listen", event_words[1], event_words[2])
    }
}

pub spec fn finds_nothing(event_words: [List<u8>], statements: [List<List<u8>>]) -> Bool {
  (is_removal(event_words) or is_move(event_words))
    and not any words in statements { takes_away(event_words, words) }
}

// Whether this is a move to another line, which the member has joined or listens to already.
pub spec fn finds_it_there(event_words: [List<u8>], statements: [List<List<u8>>]) -> Bool {
  is_move(event_words) and event_words[3] != event_words[2] and any words in statements {
    says(words, "join", event_words[1], event_words[3])
      or says(words, "listen", event_words[1], event_words[3])
  }
}

// Whether an event is refused although its words and names are right.
pub spec fn is_ruled_out(event_words: [List<u8>], statements: [List<List<u8>>]) -> Bool {
  finds_nothing(event_words, statements) or finds_it_there(event_words, statements)
}

// A description as an event leaves it.
pub spec fn edited(
  statements: [List<List<u8>>],
  event_words: List<List<u8>>,
) -> List<List<List<u8>>> {
  if is_addition(event_words) { return statements + [event_words] }
  if is_move(event_words) {
    verb: List<u8> = if moves_a_listener(event_words, statements) { "listen" } else { "join" }
    return statements.filter(words => not takes_away(event_words, words))
      + [[verb, event_words[1], event_words[3]]]
  }

  if is_removal(event_words) {
    statements.filter(words => not takes_away(event_words, words))
  } else {
    statements
  }
}

// Whether every source that reaches the line of this name, by any way at all, did so before.
pub spec fn Wiring.puts_nothing_new_on(self, before: Wiring, line: [u8]) -> Bool {
  opaque
  every bus in 0..@matrix.bus_count {
    every source: Int {
      if @name_of(:bus(bus)) == line and hearing.carries(@matrix, bus, source) {
        hearing.carries(before.matrix, bus, source)
      }
    }
  }
}
