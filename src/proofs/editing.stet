// Why a wiring that's edited in place is the one that the edited description would give.
part of wiring

spec fn keyword_of(how: How) -> List<u8> {
  match how {
    :key => "key"
    :join => "join"
    :listen => "listen"
  }
}

pub spec fn Wiring.is_feed(self, node: Node) -> Bool {
  node is :bus(bus) and @buses.get(bus) is some(:feed(_))
}

spec fn Wiring.is_programme(self, from: Node, to: Node) -> Bool {
  to is :bus(bus) and @buses.get(bus) is some(:feed(feed)) and feed.programme == from
}

spec fn Wiring.is_said(self, words: [List<u8>], tie: Tie) -> Bool {
  @matrix.has(tie.first)
    and @matrix.has(tie.second)
    and says(words, keyword_of(tie.how), @name_of(tie.first), @name_of(tie.second))
}

spec fn Wiring.is_stated(self, statements: [List<List<u8>>], tie: Tie) -> Bool {
  opaque
  any words in statements { @is_said(words, tie) }
}

// Whether these are just the keys, joins and listens among some statements.
spec fn Wiring.has_ties_of(
  self,
  statements: [List<List<u8>>],
  keys: Set<Tie>,
  memberships: Set<Tie>,
) -> Bool {
  every tie: Tie {
    keys.has(tie) == (tie.how is :key and @is_stated(statements, tie))
      and memberships.has(tie) == (tie.how is not :key and @is_stated(statements, tie))
      and if @is_stated(statements, tie) { @can_tie(tie) }
  }
}

spec fn is_pressed(keys: Set<Tie>, from: Node, to: Node) -> Bool {
  keys.has(Tie { how: :key, first: from, second: to })
}

spec fn are_members(memberships: Set<Tie>, from: Node, to: Node) -> Bool {
  memberships.has(Tie { how: :join, first: from, second: to })
    or memberships.has(Tie { how: :join, first: to, second: from })
    or memberships.has(Tie { how: :listen, first: to, second: from })
}

// What `is_described_by` says of wires and interrupts, in terms of ties and not of words.
spec fn Wiring.is_tied_by(self, keys: Set<Tie>, memberships: Set<Tie>) -> Bool {
  @has_wires_for(keys, memberships) and @has_interrupts_for(keys)
}

spec fn Wiring.has_wires_for(self, keys: Set<Tie>, memberships: Set<Tie>) -> Bool {
  every from: Node {
    every to: Node {
      if @matrix.has(from) and @matrix.has(to) and not @is_feed(from) {
        @matrix.has_wire(from, to)
          == (@matrix.can_send(from)
            and (@is_programme(from, to)
              or is_pressed(keys, from, to)
              or are_members(memberships, from, to)))
      }
    }
  }
}

spec fn Wiring.a_key_cuts_in(self, keys: Set<Tie>, port: Node, bus: Size) -> Bool {
  port is :port(_)
    and @matrix.has(port)
    and @matrix.can_send(port)
    and is_pressed(keys, port, :bus(bus))
}

spec fn Wiring.has_interrupts_for(self, keys: Set<Tie>) -> Bool {
  every at, bus in @buses {
    if bus is :feed(feed) {
      feed.is_interrupted
          == (any port in 0..@matrix.ports.size { @a_key_cuts_in(keys, :port(port), at) })
        and feed.is_keyed_by_programme == @a_key_cuts_in(keys, feed.programme, at)
    }
  }
}

// Whether two wirings have the same ports, lines and feeds.
spec fn Wiring.has_same_parts(self, other: Wiring) -> Bool {
  @port_names.list() == other.port_names.list()
    and @bus_names.list() == other.bus_names.list()
    and @matrix.ports == other.matrix.ports
    and @matrix.bus_count == other.matrix.bus_count
    and every at, bus in @buses {
      match (bus, other.buses[at]) {
        (:line, :line) => true
        (:feed(feed), :feed(same)) => feed.programme == same.programme
        else => false
      }
    }
}

spec fn Wiring.is_fed(self, statements: [List<List<u8>>], from: Node, to: Node) -> Bool {
  opaque
  any words in statements {
    declares_feed(words) and asks_for_wire(words, @name_of(from), @name_of(to))
  }
}

proof fn wires_are_fed_or_tied(
  wiring: Wiring,
  statements: [List<List<u8>>],
  keys: Set<Tie>,
  memberships: Set<Tie>,
  from: Node,
  to: Node,
) {
  require wiring.has_ties_of(statements, keys, memberships),
    wiring.matrix.has(from),
    wiring.matrix.has(to)
  claim (any words in statements {
    asks_for_wire(words, wiring.name_of(from), wiring.name_of(to))
  })
    == (wiring.is_fed(statements, from, to)
      or is_pressed(keys, from, to)
      or are_members(memberships, from, to))
}

proof fn only_a_programme_is_fed_in(
  wiring: Wiring,
  statements: [List<List<u8>>],
  from: Node,
  to: Node,
) {
  require wiring.has_parts_of(statements), wiring.matrix.has(from), wiring.matrix.has(to)
  require not wiring.is_feed(from)
  claim wiring.is_fed(statements, from, to) == wiring.is_programme(from, to)

  names_tell_nodes_apart(wiring)
  declarations = statements.filter(words => declares_bus(words))
  prove every at, words in declarations {
    declared_name(words) == wiring.name_of(:bus(at)) and statements.has(words)
  }
}

proof fn interrupts_are_keys(
  wiring: Wiring,
  statements: [List<List<u8>>],
  keys: Set<Tie>,
  memberships: Set<Tie>,
) {
  require wiring.has_ties_of(statements, keys, memberships)
  claim wiring.has_feeds_of(statements) == wiring.has_interrupts_for(keys)

  prove every port: Node {
    every bus in 0..wiring.buses.size {
      wiring.a_statement_cuts_in(statements, port, bus) == wiring.a_key_cuts_in(keys, port, bus)
    }
  }
}

proof fn described_is_tied(studio: LiveWiring) {
  claim studio.wiring.is_tied_by(studio.keys, studio.memberships)

  interrupts_are_keys(studio.wiring, studio.statements, studio.keys, studio.memberships)
  prove studio.wiring.has_wires_for(studio.keys, studio.memberships) by {
    prove every from: Node {
      every to: Node {
        if studio.wiring.matrix.has(from)
            and studio.wiring.matrix.has(to)
            and not studio.wiring.is_feed(from) {
          studio.wiring.matrix.has_wire(from, to)
            == (studio.wiring.matrix.can_send(from)
              and (studio.wiring.is_programme(from, to)
                or is_pressed(studio.keys, from, to)
                or are_members(studio.memberships, from, to)))
        }
      }
    } by {
      wires_are_fed_or_tied(
        studio.wiring, studio.statements, studio.keys, studio.memberships, from, to,
      )
      only_a_programme_is_fed_in(studio.wiring, studio.statements, from, to)
    }
  }
}

proof fn a_repeat_changes_nothing(studio: LiveWiring, tie: Tie) {
  require studio.keys.has(tie) or studio.memberships.has(tie)
  claim studio.wiring.follows(studio.wiring, studio.wiring.spells(:add(tie)))

  names_tell_nodes_apart(studio.wiring)
  described_is_tied(studio)
}

proof fn one_more_is_tied(
  after: Wiring,
  before: LiveWiring,
  words: List<List<u8>>,
  new: Tie?,
  keys: Set<Tie>,
  memberships: Set<Tie>,
) {
  require after.follows(before.wiring, words)
  require if new is some(tie) {
    before.wiring.can_tie(tie) and words == before.wiring.spells(:add(tie))
  } else {
    not is_addition(words)
  }

  require every tie: Tie {
    keys.has(tie) == (before.keys.has(tie) or (new == tie and tie.how is :key))
      and memberships.has(tie)
        == (before.memberships.has(tie) or (new == tie and tie.how is not :key))
  }

  claim after.is_described_by(before.statements + [words])
  claim after.has_ties_of(before.statements + [words], keys, memberships)

  described_by_one_more(after, before.wiring, before.statements, words)
  names_are_kept(after, before.wiring, words)
  names_tell_nodes_apart(after)
  prove every tie: Tie { after.is_said(words, tie) == (new == tie) }
  prove every tie: Tie {
    after.is_stated(before.statements, tie) == before.wiring.is_stated(before.statements, tie)
  } by {
    prove every earlier in before.statements {
      after.is_said(earlier, tie) == before.wiring.is_said(earlier, tie)
    } by {
      prove before.wiring.knows_the_names_in(earlier)
      prove if after.is_said(earlier, tie) {
        asks_for_wire(earlier, after.name_of(tie.first), after.name_of(tie.second))
          or asks_for_wire(earlier, after.name_of(tie.second), after.name_of(tie.first))
      }
    }
  }

  prove every tie: Tie {
    if before.wiring.can_tie(tie) { after.can_tie(tie) }
  }
}

// Whether the `release` of a key, or the `leave` of a join, takes away a tie.
spec fn Tie.removes(self, other: Tie) -> Bool {
  other.first == @first and other.second == @second and (other.how is :key) == (@how is :key)
}

spec fn Tie.wires(self, from: Node, to: Node) -> Bool {
  (@how is not :listen and from == @first and to == @second)
    or (@how is not :key and from == @second and to == @first)
}

spec fn are_left(keys: Set<Tie>, memberships: Set<Tie>, before: LiveWiring, gone: Tie) -> Bool {
  every tie: Tie {
    keys.has(tie) == (before.keys.has(tie) and not gone.removes(tie))
      and memberships.has(tie) == (before.memberships.has(tie) and not gone.removes(tie))
  }
}

spec fn Wiring.has_port_unwired(self, before: Wiring, tie: Tie, is_still_talking: Bool) -> Bool {
  @has_same_parts(before)
    and (every from: Node {
      every to: Node {
        @matrix.has_wire(from, to)
          == if from == tie.first and to == tie.second {
            @matrix.has(from)
              and @matrix.can_send(from)
              and (is_still_talking or before.is_programme(from, to))
          } else {
            before.matrix.has_wire(from, to)
              and not (tie.how is not :key and from == tie.second and to == tie.first)
          }
      }
    })
    and every at, bus in @buses {
      if tie.second == :bus(at) and bus is :feed(feed) and before.buses[at] is :feed(was) {
        feed.is_keyed_by_programme == (was.is_keyed_by_programme and feed.programme != tie.first)
          and feed.is_interrupted
            == (feed.is_keyed_by_programme or any port in 0..@matrix.ports.size {
              @matrix.has_wire(:port(port), :bus(at)) and feed.programme != :port(port)
            })
      } else {
        bus == before.buses[at]
      }
    }
}

spec fn Wiring.are_lines(self, from: Node, to: Node) -> Bool {
  from is :bus(_) and to is :bus(_) and not @is_feed(to)
}

spec fn Wiring.is_nested_by(self, before: Wiring, memberships: Set<Tie>) -> Bool {
  @has_same_parts(before) and @buses == before.buses and every from: Node {
    every to: Node {
      @matrix.has_wire(from, to)
        == if before.are_lines(from, to) {
          are_members(memberships, from, to)
        } else {
          before.matrix.has_wire(from, to)
        }
    }
  }
}

proof fn unwired_port_is_tied(
  after: Wiring,
  before: LiveWiring,
  gone: Tie,
  keys: Set<Tie>,
  memberships: Set<Tie>,
) {
  require before.wiring.can_tie(gone),
    gone.first is :port(_),
    are_left(keys, memberships, before, gone)
  require after.has_port_unwired(
    before.wiring,
    gone,
    if gone.how is :key {
      memberships.has(Tie { ..gone, how: :join })
    } else {
      keys.has(Tie { ..gone, how: :key })
    },
  )
  claim after.is_tied_by(keys, memberships)

  described_is_tied(before)
  prove every node: Node { after.is_feed(node) == before.wiring.is_feed(node) }
  prove every from: Node {
    every to: Node {
      after.is_programme(from, to) == before.wiring.is_programme(from, to)
    }
  }

  prove after.has_wires_for(keys, memberships)
  prove every at, bus in after.buses {
    every port in 0..after.matrix.ports.size {
      if bus is :feed(feed) and feed.programme != :port(port) {
        after.matrix.has_wire(:port(port), :bus(at)) == after.a_key_cuts_in(keys, :port(port), at)
      }
    }
  }
}

proof fn nested_again_is_tied(
  after: Wiring,
  before: LiveWiring,
  gone: Tie,
  keys: Set<Tie>,
  memberships: Set<Tie>,
) {
  require before.wiring.can_tie(gone),
    gone.first is :bus(_),
    are_left(keys, memberships, before, gone)
  require after.is_nested_by(before.wiring, memberships)
  claim after.is_tied_by(keys, memberships)

  described_is_tied(before)
}

proof fn ties_are_found(studio: LiveWiring, tie: Tie) {
  require studio.wiring.can_tie(tie)
  claim finds_nothing(studio.wiring.spells(:remove(tie)), studio.statements)
    == if tie.how is :key {
      not studio.keys.has(tie)
    } else {
      not studio.memberships.has(Tie { ..tie, how: :join })
        and not studio.memberships.has(Tie { ..tie, how: :listen })
    }
}

proof fn declarations_stay(statements: [List<List<u8>>], event_words: List<List<u8>>) {
  spec rest = statements.filter(words => not takes_away(event_words, words))
  claim rest.filter(words => declares_port(words))
    == statements.filter(words => declares_port(words))
  claim rest.filter(words => declares_bus(words)) == statements.filter(words => declares_bus(words))
}

proof fn the_rest_are_described(
  after: Wiring,
  before: LiveWiring,
  gone: Tie,
  keys: Set<Tie>,
  memberships: Set<Tie>,
) {
  require before.wiring.can_tie(gone),
    after.has_same_parts(before.wiring),
    after.is_tied_by(keys, memberships)
  require every feed: Node {
    every to: Node {
      if after.is_feed(feed) {
        after.matrix.has_wire(feed, to) == before.wiring.matrix.has_wire(feed, to)
      }
    }
  }

  require are_left(keys, memberships, before, gone)

  spec event_words = before.wiring.spells(:remove(gone))
  spec rest = edited(before.statements, event_words)
  claim after.is_described_by(rest) and after.has_ties_of(rest, keys, memberships)

  names_tell_nodes_apart(after)
  prove rest == before.statements.filter(words => not takes_away(event_words, words))
  prove every node: Node {
    after.name_of(node) == before.wiring.name_of(node)
      and after.is_feed(node) == before.wiring.is_feed(node)
  }

  prove every tie: Tie {
    after.is_stated(rest, tie)
      == (before.wiring.is_stated(before.statements, tie) and not gone.removes(tie))
  }

  prove after.has_ties_of(rest, keys, memberships)
  prove after.has_parts_of(rest) by { declarations_stay(before.statements, event_words) }
  interrupts_are_keys(after, rest, keys, memberships)
  prove every from: Node {
    every to: Node {
      if after.matrix.has(from) and after.matrix.has(to) {
        after.matrix.has_wire(from, to)
          == (after.matrix.can_send(from)
            and any words in rest { asks_for_wire(words, after.name_of(from), after.name_of(to)) })
      }
    }
  } by {
    wires_are_fed_or_tied(after, rest, keys, memberships, from, to)
    if after.is_feed(from) {
      wires_are_fed_or_tied(
        before.wiring, before.statements, before.keys, before.memberships, from, to,
      )
      prove after.is_fed(rest, from, to) == before.wiring.is_fed(before.statements, from, to)
    } else {
      only_a_programme_is_fed_in(after, rest, from, to)
    }
  }

  prove after.has_wires_of(rest)
}

// New wires that only lead out of a line bring nothing into it.
proof fn listening_puts_nothing_on(before: Wiring, after: Wiring, line: Node) {
  require after.has_same_parts(before), after.matrix.has(line), line is :bus(_)
  require every from: Node {
    every to: Node {
      if after.matrix.has_wire(from, to) { before.matrix.has_wire(from, to) or from == line }
    }
  }

  claim after.puts_nothing_new_on(before, after.name_of(line))

  if line is :bus(bus) {
    prove every source: Int {
      if hearing.carries(after.matrix, bus, source) { hearing.carries(before.matrix, bus, source) }
    } by {
      hearing.outputs_bring_nothing_in(before.matrix, after.matrix, bus, source)
    }
  }
}
