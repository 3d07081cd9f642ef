// Reads a wiring description, a line at a time, into a matrix and the names of its parts.
part editing
part events
part meaning
part reading
part proofs/descriptions
part proofs/editing
part proofs/moves
part proofs/reading
part proofs/wiring

import io
import masks
import system
import ./hearing
import ./matrix { Matrix, Node, Port }
import ./mistakes { Mistake }
import ./names { Names, Short }
import ./refusals { Refusal }
import ./words { has_stray_break, is_invisible, split_line, words_end_at_the_comment }

pub type Kind = port | line | feed

data Part { kind: Kind, index: Size }

type Bus = line | feed(Feed)

// Only keys from ports that can talk count here.
data Feed { programme: Node, is_interrupted: Bool = false, is_keyed_by_programme: Bool = false }

pub type Wiring {
  pub readonly matrix: Matrix = Matrix.new(),
  pub readonly port_names: Names = Names.new(),
  pub readonly bus_names: Names = Names.new(),
  buses: List<Bus> = [],
}
  // Each port and bus has a name of its own.
  claim @port_names.count() == @matrix.ports.size
  claim @bus_names.count() == @matrix.bus_count and @buses.size == @matrix.bus_count
  claim are_distinct(@port_names.list(), @bus_names.list())

  // The only bus that's wired into a feed is its programme.
  claim every bus in @buses {
    if bus is :feed(feed) {
      @matrix.has(feed.programme) and (feed.programme is :port(_) or not feed.is_keyed_by_programme)
    }
  }

  claim every link in @matrix.links {
    if @buses[link.to] is :feed(feed) { feed.programme == :bus(link.from) }
  }

  // A feed goes only to ports.
  claim every link in @matrix.links { @buses[link.from] is :line }

spec fn are_distinct(ports: [List<u8>], buses: [List<u8>]) -> Bool {
  (every j in 0..ports.size {
    every i in 0..j { ports[i] != ports[j] }
  })
    and (every j in 0..buses.size {
      every i in 0..j { buses[i] != buses[j] }
    })
    and every port in ports { not buses.has(port) }
}

pub table Statement | form: Str {
  port              | "port NAME [listen-only] [loopback]"
  line              | "line NAME"
  feed              | "feed NAME from PROGRAMME to PORT..."
  join              | "join MEMBER LINE"
  listen            | "listen LISTENER LINE"
  key               | "key PORT TARGET"
}

// A statement that only makes wires, with the two parts that it names.
pub data Tie { how: How, first: Node, second: Node }
pub type How = key | join | listen

pub fn Wiring.new() -> Wiring {
  claim result.is_described_by([])

  Wiring {}
}

pub fn Wiring.read_line(edit self, line: [u8]) {
  claim if succeeds { @follows(old self, words_in(line)) } else { identical(self, old self) }

  // An allowed statement is refused only for the characters in its line, and never for plain ones.
  claim if (old self).allows(words_in(line)) {
    succeeds
      or fails :not_utf8
      or fails :unprintable
      or (fails :stray_break and has_stray_break(line))
      or (fails :invisible(char) and is_invisible(char))
  }

  claim if (old self).allows(words_in(line)) and every byte in line { byte is ' '..='~' | '\t' } {
    succeeds
  }

  _ = @carry_out(split_line(line))
}

// Returns the statement as a tie, if it's a key, a join or a listen. This and the tie's two steps
// are inline because every line with a long name comes this way.
inline fn Wiring.carry_out(edit self, words: [Str]) -> Tie? {
  spec said = words.map(word => word.bytes)
  claim succeeds == (old self).allows(said)
  claim if succeeds { @follows(old self, said) } else { identical(self, old self) }
  claim if succeeds {
    if result is some(tie) {
      (old self).can_tie(tie) and said == (old self).spells(:add(tie))
    } else {
      not is_addition(said)
    }
  }

  keyword = try words.first()
  if words is [_, first, second] and How.from_name(keyword) is some(how) {
    tie = @tie_named(how, first, second)
    @add_tie(tie)
    return tie
  }

  statement = Statement.from_name(keyword) else fail Mistake.unknown_statement(keyword)
  match (statement, words[1..]) {
    (:port, [name, ..]) => @add_port(name, words[2..], proof_only(said))
    (:line, [name]) => _ = @add_bus(name, :line)
    (:feed, [name, "from", programme, "to", _, ..]) =>
      @add_feed(name, programme, words[5..], proof_only(said))
    else => fail Mistake.malformed(statement)
  }

  none
}

pub fn Wiring.port_named(self, name: Str) -> Size {
  claim succeeds == @is_port(name)
  claim if succeeds {
    result < @matrix.ports.size and @name_of(:port(result)) == name
  }

  @find(name, [:port]).index
}

pub inline fn Wiring.is_interrupted(self, bus: Size) -> Bool {
  require bus < @matrix.bus_count

  @buses[bus] is :feed(feed) and feed.is_interrupted
}

// Whether sound that goes from this node into this bus is a programme under an interrupt.
pub inline fn Wiring.is_dimmed(self, from: Node, bus: Size) -> Bool {
  require bus < @matrix.bus_count
  claim if result { @is_interrupted(bus) }

  :feed(feed) = @buses[bus] else return false
  feed.is_interrupted and from == feed.programme and not feed.is_keyed_by_programme
}

// A report's own punctuation can't be a name.
fn check_name(word: Str) {
  claim succeeds == is_name(word)

  if word is "->" | "(dimmed)" | "(loopback)" or word.ends_with(",") {
    fail Mistake.not_a_name(word)
  }
}

fn Wiring.add_port(edit self, name: Str, switches: [Str], words: ProofOnly<List<List<u8>>>) {
  proved require declares_port(words), words[1] == name, words[2..] == switches
  claim succeeds == (old self).allows(words)
  claim if succeeds { @follows(old self, words) } else { identical(self, old self) }

  var port = Port {}
  for at, switch in switches {
    invariant port == declared_port(words[..at + 2]) and are_switches(words[2..at + 2])

    match switch {
      "listen-only" => port.is_listen_only = true
      "loopback" => port.has_loopback = true
      else => fail Mistake.malformed(:port)
    }
  }

  check_name(name)
  if @bus_names.find(name) is not none or not @port_names.add(name) {
    fail Mistake.declared_twice(name)
  }

  _ = @matrix.add_port(port)
}

fn Wiring.add_bus(edit self, name: Str, bus: Bus) -> Size {
  proved require @can_add(bus)
  claim succeeds == (old self).can_declare(name)
  claim if succeeds {
    @has_new_bus(old self, name, bus) and result == old @buses.size
  } else {
    identical(self, old self)
  }

  check_name(name)
  if @port_names.find(name) is not none or not @bus_names.add(name) {
    fail Mistake.declared_twice(name)
  }

  @buses.push(bus)
  @matrix.add_bus()
}

fn Wiring.add_feed(
  edit self,
  name: Str,
  programme_name: Str,
  presenter_names: [Str],
  words: ProofOnly<List<List<u8>>>,
) {
  proved require declares_feed(words), words[1] == name, words[2] == "from"
  proved require words[3] == programme_name, words[4] == "to", words[5..] == presenter_names
  claim succeeds == (old self).allows(words)
  claim if succeeds { @follows(old self, words) } else { identical(self, old self) }

  programme = @find(programme_name, [:port, :line]).node()
  presenters = presenter_names.map(presenter => @port_named(presenter))
  feed = @add_bus(name, :feed(Feed { programme }))
  @matrix.connect(programme, :bus(feed))
  spec fed = @matrix
  for at, presenter in presenters {
    invariant every from: Node {
      every to: Node {
        @matrix.has_wire(from, to)
          == (fed.has_wire(from, to)
            or (from == :bus(feed) and any i in 0..at { to == :port(presenters[i]) }))
      }
    }

    @matrix.connect(:bus(feed), :port(presenter))
  }

  proof feed_asks_for(self, words, programme, feed, presenters)
}

// Whether a tie's parts are of the kinds that its statement takes.
pub spec fn Wiring.can_tie(self, tie: Tie) -> Bool {
  @matrix.has(tie.first)
    and @matrix.has(tie.second)
    and if tie.how is :key {
      tie.first is :port(_)
    } else {
      not @is_feed(tie.first) and tie.second is :bus(_) and not @is_feed(tie.second)
    }
}

inline fn Wiring.tie_named(self, how: How, first: Str, second: Str) -> Tie {
  claim succeeds == @allows([keyword_of(how), first, second])
  claim if succeeds {
    @can_tie(result)
      and result.how == how
      and @name_of(result.first) == first
      and @name_of(result.second) == second
  }

  if how is :key {
    Tie { how, first: @find(first, [:port]).node(), second: @find(second, Kind.all).node() }
  } else {
    Tie { how, first: @find(first, [:port, :line]).node(), second: @find(second, [:line]).node() }
  }
}

inline fn Wiring.add_tie(edit self, tie: Tie) {
  proved require @can_tie(tie)
  claim @follows(old self, (old self).spells(:add(tie)))
  claim @has_same_parts(old self) and (@buses == old @buses or @is_feed(tie.second))
  claim every from: Node {
    every to: Node {
      @matrix.has_wire(from, to)
        == ((old @matrix).has_wire(from, to) or (tie.wires(from, to) and @matrix.can_send(from)))
    }
  }

  match (tie.how, tie.first, tie.second) {
    (:key, :port(talker), target) => @press(talker, target)
    (:join, member, :bus(line)) => @matrix.join(member, line)
    (:listen, listener, line) => @matrix.connect(line, listener)
    else => panic("a tie's names were checked as it was read")
  }
}

fn Wiring.press(edit self, talker: Size, target: Node) {
  claim @follows(old self, ["key", @name_of(:port(talker)), @name_of(target)])

  @matrix.connect(:port(talker), target)
  if target is :bus(bus) and @matrix.can_send(:port(talker)) {
    if edit @buses[bus] is :feed(feed) {
      feed.is_interrupted = true
      if feed.programme == :port(talker) { feed.is_keyed_by_programme = true }
    }
  }
}

fn Wiring.find(self, name: Str, allowed: [Kind]) -> Part {
  claim succeeds == any kind in allowed { @is_kind(name, kind) }
  claim if succeeds { allowed.has(result.kind) and @is_named(result, name) }

  part = @part_named(name) else fail Mistake.undeclared(name)
  if not allowed.has(part.kind) { fail Mistake.wrong_kind(name, part.kind, allowed) }
  part
}

fn Wiring.part_named(self, name: [u8]) -> Part? {
  claim if result is some(part) { @is_named(part, name) } else { not @is_declared(name) }

  if @port_names.find(name) is some(index) { return Part { kind: :port, index } }

  index = try @bus_names.find(name)
  Part { kind: if @buses[index] is :line { :line } else { :feed }, index }
}

fn Wiring.name_text(self, node: Node) -> Text {
  match node {
    :port(port) => @port_names.get(port).utf8_lossy()
    :bus(bus) => @bus_names.get(bus).utf8_lossy()
  }
}

fn Part.node(self) -> Node {
  match @kind {
    :port => :port(@index)
    :line | :feed => :bus(@index)
  }
}
