// How statements add up to a description, and lines to its text.
part of wiring

// A later wiring still has the earlier one's ports and buses, and has given new ones new names.
proof fn names_are_kept(after: Wiring, before: Wiring, words: [List<u8>]) {
  require after.follows(before, words)
  claim every node: Node {
    if before.matrix.has(node) {
      after.matrix.has(node)
        and after.name_of(node) == before.name_of(node)
        and after.matrix.can_send(node) == before.matrix.can_send(node)
        and before.is_declared(before.name_of(node))
    } else {
      not after.matrix.has(node) or not before.is_declared(after.name_of(node))
    }
  }

  claim before.port_names.list().is_prefix_of(after.port_names.list())
  claim before.bus_names.list().is_prefix_of(after.bus_names.list())
}

proof fn parts_add_up(
  after: Wiring,
  before: Wiring,
  statements: [List<List<u8>>],
  words: [List<u8>],
) {
  require before.has_parts_of(statements), after.follows(before, words)
  claim after.has_parts_of(statements + [words])

  names_are_kept(after, before, words)
}

proof fn wires_add_up(
  after: Wiring,
  before: Wiring,
  statements: [List<List<u8>>],
  words: [List<u8>],
) {
  require before.has_wires_of(statements), after.follows(before, words)
  claim after.has_wires_of(statements + [words])

  names_are_kept(after, before, words)
  prove after.knows_the_names_in(words)
  prove every earlier in statements { after.knows_the_names_in(earlier) }
}

proof fn feeds_add_up(
  after: Wiring,
  before: Wiring,
  statements: [List<List<u8>>],
  words: [List<u8>],
) {
  require before.has_wires_of(statements),
    before.has_feeds_of(statements),
    after.follows(before, words)
  claim after.has_feeds_of(statements + [words])

  names_are_kept(after, before, words)
  prove every port: Node {
    every bus in 0..after.buses.size {
      after.a_statement_cuts_in(statements + [words], port, bus)
        == (after.cuts_in(words, port, bus)
          or (bus < before.buses.size and before.a_statement_cuts_in(statements, port, bus)))
    }
  }
}

proof fn continues_by_none(after: Wiring, before: Wiring) {
  require identical(after.matrix, before.matrix), after.buses == before.buses
  require after.port_names.list() == before.port_names.list(),
    after.bus_names.list() == before.bus_names.list()
  claim after.continues(before, [])

  prove every node: Node { after.name_of(node) == before.name_of(node) }
  prove every earlier: Description {
    if before.is_described_by(earlier.statements) { after.is_described_by(earlier.statements) }
  } by {
    prove after.has_wires_of(earlier.statements)
    prove after.has_feeds_of(earlier.statements)
  }
}

proof fn described_by_one_more(
  after: Wiring,
  before: Wiring,
  statements: [List<List<u8>>],
  words: [List<u8>],
) {
  require before.is_described_by(statements), after.follows(before, words)
  claim after.is_described_by(statements + [words])

  parts_add_up(after, before, statements, words)
  wires_add_up(after, before, statements, words)
  feeds_add_up(after, before, statements, words)
}

proof fn continues_by_one(
  after: Wiring,
  before: Wiring,
  start: Wiring,
  statements: [List<List<u8>>],
  words: [List<u8>],
) {
  require before.continues(start, statements), after.follows(before, words)
  claim after.continues(start, statements + [words])

  prove every earlier: Description {
    if start.is_described_by(earlier.statements) {
      after.is_described_by(earlier.statements + (statements + [words]))
    }
  } by {
    so_far = earlier.statements + statements
    described_by_one_more(after, before, so_far, words)
  }
}

proof fn continues_by_many(
  after: Wiring,
  before: Wiring,
  start: Wiring,
  statements: [List<List<u8>>],
  more: [List<List<u8>>],
) {
  require before.continues(start, statements), after.continues(before, more)
  claim after.continues(start, statements + more)
}

spec fn is_line_start(bytes: [u8], at: Int) -> Bool {
  at == 0 or (0 < at <= bytes.size and bytes[at - 1] == '\n')
}

proof fn lines_add_up(bytes: [u8], at: Int, end: Int) {
  require is_line_start(bytes, at), at <= end <= bytes.size
  decreases at
  claim statements_in(bytes[..end]) == statements_in(bytes[..at]) + statements_in(bytes[at..end])

  if at > 0 {
    next = bytes.find_or_end('\n') + 1
    lines_add_up(bytes[next..], at - next, end - next)
  }
}

proof fn one_more_line(bytes: [u8], at: Int) {
  require is_line_start(bytes, at), at < bytes.size

  spec end = at + bytes[at..].find_or_end('\n')
  claim statements_in(bytes[..min(end + 1, bytes.size)])
    == statements_in(bytes[..at]) + [words_in(bytes[at..end])]

  next = min(end + 1, bytes.size)
  lines_add_up(bytes, at, next)
}

// Only the text's first lines can have a byte-order mark.
proof fn text_adds_up(after: Wiring, before: Wiring, start: Wiring, text: [u8], more: [u8]) {
  require is_line_start(text, text.size), before.continues(start, statements_in(without_mark(text)))
  require after.continues(
    before,
    statements_in(if text.is_empty() { without_mark(more) } else { more }),
  )
  claim after.continues(start, statements_in(without_mark(text + more)))

  if text.is_empty() {
    continues_by_many(after, before, start, [], statements_in(without_mark(more)))
  } else {
    rest = without_mark(text)
    lines_add_up(rest + more, rest.size, rest.size + more.size)
  }
}

pub proof fn dimming_follows_the_statements(
  wiring: Wiring,
  statements: [List<List<u8>>],
  from: Node,
  bus: Size,
) {
  require wiring.is_described_by(statements), wiring.matrix.has(from), bus < wiring.matrix.bus_count
  claim wiring.is_dimmed(from, bus) == wiring.is_interrupted_programme(statements, from, bus)

  names_tell_nodes_apart(wiring)
  declarations = statements.filter(words => declares_bus(words))
  prove statements.has(declarations[bus])
  prove every at, words in declarations { declared_name(words) == wiring.name_of(:bus(at)) }
  prove every words in statements {
    if declares_feed(words) and words[1] == wiring.name_of(:bus(bus)) { words == declarations[bus] }
  } by {
    prove declarations.has(words)
  }
}

pub proof fn a_talker_is_wired(
  wiring: Wiring,
  statements: [List<List<u8>>],
  talker: Size,
  target: Node,
) {
  spec (name, target_name) = (wiring.name_of(:port(talker)), wiring.name_of(target))

  require wiring.is_described_by(statements), talker < wiring.matrix.ports.size
  require not any words in statements { says_listen_only(words, name) }

  spec has_keyed = wiring.matrix.has(target) and statements.has(["key", name, target_name])
  spec has_joined = wiring.matrix.has(target) and statements.has(["join", name, target_name])
  claim if has_keyed or has_joined { wiring.matrix.has_wire(:port(talker), target) }
  claim if has_keyed and wiring.is_feed(target) and target is :bus(bus) {
    wiring.is_interrupted(bus)
  }

  declarations = statements.filter(words => declares_port(words))
  prove statements.has(declarations[talker])
  prove wiring.may_talk(:port(talker))
  prove if has_keyed and target is :bus(bus) {
    wiring.a_statement_cuts_in(statements, :port(talker), bus)
  }
}

pub proof fn more_statements_keep_the_matrix(
  before: Wiring,
  after: Wiring,
  statements: [List<List<u8>>],
  more: [List<List<u8>>],
) {
  require before.is_described_by(statements), after.is_described_by(statements + more)
  claim after.matrix.keeps_in_any_order(before.matrix)
  claim before.port_names.list().is_prefix_of(after.port_names.list())

  prove before.port_names.list().is_prefix_of(after.port_names.list())
  prove before.bus_names.list().is_prefix_of(after.bus_names.list())
  prove before.matrix.ports.is_prefix_of(after.matrix.ports)
  prove every node: Node {
    if before.matrix.has(node) {
      after.matrix.has(node)
        and after.name_of(node) == before.name_of(node)
        and after.matrix.can_send(node) == before.matrix.can_send(node)
    }
  }
}

pub proof fn dimming_is_the_same(a: Wiring, b: Wiring, statements: [List<List<u8>>]) {
  require a.is_described_by(statements), b.is_described_by(statements)
  claim a.matrix.bus_count == b.matrix.bus_count and every from: Node {
    every bus in 0..a.matrix.bus_count { a.is_dimmed(from, bus) == b.is_dimmed(from, bus) }
  }

  names_tell_nodes_apart(a)
  prove a.bus_names.list() == b.bus_names.list()
    and a.port_names.list() == b.port_names.list()
    and a.matrix.ports == b.matrix.ports
  prove every node: Node {
    a.name_of(node) == b.name_of(node) and a.matrix.has(node) == b.matrix.has(node)
  }

  prove a.has_same_parts(b)
  prove every port: Node {
    every bus in 0..a.buses.size {
      a.a_statement_cuts_in(statements, port, bus) == b.a_statement_cuts_in(statements, port, bus)
    }
  }

  prove every at in 0..a.buses.size { a.buses[at] == b.buses[at] }
}
