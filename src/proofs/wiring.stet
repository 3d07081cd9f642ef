// Terms for the steps by which a statement is carried out.
part of wiring

spec fn Wiring.is_kind(self, name: [u8], kind: Kind) -> Bool {
  match kind {
    :port => @is_port(name)
    :line => @is_line(name)
    :feed => @is_declared(name) and not @is_port(name) and not @is_line(name)
  }
}

spec fn Wiring.is_named(self, part: Part, name: [u8]) -> Bool {
  @matrix.has(part.node())
    and @name_of(part.node()) == name
    and (part.kind is :port or (part.kind is :line) == (@buses[part.index] is :line))
}

spec fn Wiring.can_add(self, bus: Bus) -> Bool {
  if bus is :feed(feed) {
    @matrix.has(feed.programme) and not feed.is_keyed_by_programme
  }
}

spec fn Wiring.has_new_bus(self, before: Wiring, name: [u8], bus: Bus) -> Bool {
  before.can_declare(name)
    and @bus_names.list() == before.bus_names.list() + [name]
    and @buses == before.buses + [bus]
    and @port_names.list() == before.port_names.list()
    and @matrix.ports == before.matrix.ports
    and @matrix.keys == before.matrix.keys
    and @matrix.talks == before.matrix.talks
    and @matrix.links == before.matrix.links
    and @matrix.listens == before.matrix.listens
}

// Whether a statement was carried out, or else was left and changed nothing.
spec fn Wiring.follows_or_stays(self, before: Wiring, outcome: ()?, words: [List<u8>]) -> Bool {
  if outcome is none { identical(self, before) } else { @follows(before, words) }
}

proof fn keywords_are_spelled() {
  claim port_word.name() == "port" and line_word.name() == "line" and feed_word.name() == "feed"
  claim join_word.name() == "join" and listen_word.name() == "listen" and key_word.name() == "key"
  claim from_word.name() == "from" and to_word.name() == "to"
  claim listen_only_word.name() == "listen-only" and loopback_word.name() == "loopback"
}

// A feed's statement asks for a wire from its programme, and one to each of its presenters.
proof fn feed_asks_for(
  wiring: Wiring,
  words: [List<u8>],
  programme: Node,
  feed: Size,
  presenters: [Size],
) {
  require declares_feed(words), presenters.size == words.size - 5
  require wiring.matrix.has(programme), wiring.name_of(programme) == words[3]
  require feed < wiring.matrix.bus_count, wiring.name_of(:bus(feed)) == words[1]
  require every at, port in presenters {
    port < wiring.matrix.ports.size and wiring.name_of(:port(port)) == words[5 + at]
  }

  claim every from: Node {
    every to: Node {
      if wiring.matrix.has(from) and wiring.matrix.has(to) {
        asks_for_wire(words, wiring.name_of(from), wiring.name_of(to))
          == ((from == programme and to == :bus(feed))
            or (from == :bus(feed) and to is :port(port) and presenters.has(port)))
      }
    }
  }
}

proof fn names_tell_nodes_apart(wiring: Wiring) {
  claim every a: Node {
    every b: Node {
      if wiring.matrix.has(a) and wiring.matrix.has(b) and wiring.name_of(a) == wiring.name_of(b) {
        a == b
      }
    }
  }
}

pub proof fn Wiring.links_bring_the_programme(self, from: Size, bus: Size) {
  require @matrix.has_wire(:bus(from), :bus(bus))
  claim @is_dimmed(:bus(from), bus) == @is_interrupted(bus)
}

pub proof fn Wiring.only_a_last_bus_is_interrupted(self) {
  claim every link in @matrix.links { not @is_interrupted(link.from) }
}
