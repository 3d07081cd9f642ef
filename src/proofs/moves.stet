// Why a move can be undone.
part of wiring

proof fn a_move_declares_nothing(statements: [List<List<u8>>], event_words: List<List<u8>>) {
  require is_move(event_words)

  spec moved = edited(statements, event_words)
  claim moved.filter(words => declares_port(words))
    == statements.filter(words => declares_port(words))
  claim moved.filter(words => declares_bus(words))
    == statements.filter(words => declares_bus(words))

  declarations_stay(statements, event_words)
}

pub proof fn moving_back_is_accepted(
  before: Wiring,
  between: Wiring,
  statements: [List<List<u8>>],
  member: List<u8>,
  from: List<u8>,
  to: List<u8>,
) {
  spec (there, back) = (["move", member, from, to], ["move", member, to, from])
  spec moved = edited(statements, there)

  require before.is_described_by(statements), before.accepts(there, statements)
  require between.is_described_by(moved)

  claim between.accepts(back, moved)

  a_move_declares_nothing(statements, there)
  prove between.has_parts_of(statements)
  prove between.port_names.list() == before.port_names.list()
  prove between.bus_names.list() == before.bus_names.list()
  prove every at in 0..before.buses.size {
    (between.buses[at] is :line) == (before.buses[at] is :line)
  }

  prove between.allows_event(back)
  prove takes_away(back, moved[moved.size - 1])
}

pub proof fn moving_back_asks_for_the_same(
  before: Wiring,
  after: Wiring,
  statements: [List<List<u8>>],
  member: List<u8>,
  from: List<u8>,
  to: List<u8>,
) {
  spec (there, back) = (["move", member, from, to], ["move", member, to, from])
  spec moved = edited(statements, there)
  spec returned = edited(moved, back)

  require before.accepts(there, statements), after.is_described_by(returned)

  claim after.is_described_by(statements)

  a_move_declares_nothing(statements, there)
  a_move_declares_nothing(moved, back)
  prove after.has_parts_of(statements)
  prove moves_a_listener(back, moved) == moves_a_listener(there, statements)
  prove every words in returned { statements.has(words) }

  // All that can be missing is a listen beside a join of the same names, and that adds no wire.
  prove every words in statements {
    returned.has(words)
      or (words == ["listen", member, from] and returned.has(["join", member, from]))
  }

  prove after.has_wires_of(statements)
  prove after.has_feeds_of(statements)
}
