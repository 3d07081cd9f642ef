// The wires of an intercom. Party lines and interrupt feeds are both buses here: a bus passes on
// all that is wired into it, and a port passes on nothing that it hears.

pub type Node = port(Size) | bus(Size)

pub data Port { is_listen_only: Bool = false, has_loopback: Bool = false }

// The list that a wire is in says whether each of its ends is a port or a bus.
pub data Wire { from: u32, to: u32 }

// Each list has its wires in the order that they were made.
pub type Matrix {
  pub readonly ports: List<Port> = [],
  pub readonly bus_count: Size = 0,
  pub readonly keys: List<Wire> = [],     // from a port to a port
  pub readonly talks: List<Wire> = [],    // from a port to a bus
  pub readonly links: List<Wire> = [],    // from a bus to a bus
  pub readonly listens: List<Wire> = [],  // from a bus to a port
}
  // Every wire is between ports or buses that exist.
  claim are_within(@keys, @ports.size, @ports.size)
  claim are_within(@talks, @ports.size, @bus_count)
  claim are_within(@links, @bus_count, @bus_count)
  claim are_within(@listens, @bus_count, @ports.size)

  // No wire leaves a listen-only port.
  claim every wire in @keys { not @ports[wire.from].is_listen_only }
  claim every wire in @talks { not @ports[wire.from].is_listen_only }

pub spec fn are_within(wires: [Wire], from_count: Int, to_count: Int) -> Bool {
  every wire in wires { wire.from < from_count and wire.to < to_count }
}

pub spec fn is_wired(wires: [Wire], from: Int, to: Int) -> Bool {
  any wire in wires { wire.from == from and wire.to == to }
}

pub spec fn Matrix.has_wire(self, from: Node, to: Node) -> Bool {
  match (from, to) {
    (:port(talker), :port(listener)) => is_wired(@keys, talker, listener)
    (:port(talker), :bus(bus)) => is_wired(@talks, talker, bus)
    (:bus(input), :bus(bus)) => is_wired(@links, input, bus)
    (:bus(bus), :port(listener)) => is_wired(@listens, bus, listener)
  }
}

// Whether this matrix has every port, bus and wire of an earlier one, with any new ones after them.
// The order of the wires decides which of two equally good paths is printed.
pub spec fn Matrix.keeps_in_order(self, earlier: Matrix) -> Bool {
  earlier.ports.is_prefix_of(@ports)
    and earlier.bus_count <= @bus_count
    and earlier.keys.is_prefix_of(@keys)
    and earlier.talks.is_prefix_of(@talks)
    and earlier.links.is_prefix_of(@links)
    and earlier.listens.is_prefix_of(@listens)
}

// The same, in whatever order the wires were made. That's enough for no source to be lost.
pub spec fn Matrix.keeps_in_any_order(self, earlier: Matrix) -> Bool {
  earlier.ports.is_prefix_of(@ports) and earlier.bus_count <= @bus_count and every from: Node {
    every to: Node {
      if earlier.has_wire(from, to) { @has_wire(from, to) }
    }
  }
}

pub fn Matrix.new() -> Matrix { Matrix {} }

// Makes room for this many more ports, and wires of each kind.
pub fn Matrix.reserve(edit self, count: Size) {
  claim self == old self

  @ports.reserve(count)
  @keys.reserve(count)
  @talks.reserve(count)
  @links.reserve(count)
  @listens.reserve(count)
}

pub fn Matrix.has(self, node: Node) -> Bool {
  match node {
    :port(port) => port < @ports.size
    :bus(bus) => bus < @bus_count
  }
}

pub fn Matrix.can_send(self, node: Node) -> Bool {
  require @has(node)

  not (node is :port(port) and @ports[port].is_listen_only)
}

pub fn Matrix.add_port(edit self, port: Port) -> Size {
  claim @keeps_in_order(old self)
  claim result == old @ports.size and @ports == old @ports + [port]

  @ports.push(port)
  @ports.size - 1
}

pub fn Matrix.add_bus(edit self) -> Size {
  claim @keeps_in_order(old self)

  @bus_count += 1
  @bus_count - 1
}

// Wires sound one way, as a talk key does, unless it's from a listen-only port.
pub inline fn Matrix.connect(edit self, from: Node, to: Node) {
  require @has(from), @has(to)
  claim @keeps_in_order(old self)
  claim every a: Node {
    every b: Node {
      @has_wire(a, b) == ((old self).has_wire(a, b) or (a == from and b == to and @can_send(from)))
    }
  }

  if not @can_send(from) { return }
  match (from, to) {
    (:port(talker), :port(listener)) => @keys.push(Wire(talker, listener))
    (:port(talker), :bus(bus)) => @talks.push(Wire(talker, bus))
    (:bus(input), :bus(bus)) => @links.push(Wire(input, bus))
    (:bus(bus), :port(listener)) => @listens.push(Wire(bus, listener))
  }
}

// Makes a port or a nested line a member of a party line, so that it both talks and listens.
pub inline fn Matrix.join(edit self, member: Node, line: Size) {
  require @has(member), line < @bus_count
  claim @keeps_in_order(old self)
  claim @has_wire(:bus(line), member) and (@has_wire(member, :bus(line)) or not @can_send(member))

  @connect(member, :bus(line))
  @connect(:bus(line), member)
}

// Takes away every wire from one node to another. The rest keep their order.
pub fn Matrix.disconnect(edit self, from: Node, to: Node) {
  claim every a: Node {
    every b: Node {
      @has_wire(a, b) == ((old self).has_wire(a, b) and not (a == from and b == to))
    }
  }

  match (from, to) {
    (:port(talker), :port(listener)) => remove(edit @keys, Wire(talker, listener))
    (:port(talker), :bus(bus)) => remove(edit @talks, Wire(talker, bus))
    (:bus(input), :bus(bus)) => remove(edit @links, Wire(input, bus))
    (:bus(bus), :port(listener)) => remove(edit @listens, Wire(bus, listener))
  }
}

fn remove(edit wires: List<Wire>, wire: Wire) { wires.retain(other => other != wire) }

pub inline fn Matrix.retain_links(edit self, is_kept: fn(Wire) -> Bool) { @links.retain(is_kept) }

// A copy that has no keys from port to port, and only some of the wires that go into buses.
pub inline fn Matrix.through_buses(self, is_kept: fn(Node, Size) -> Bool) -> Matrix {
  Matrix {
    ports: @ports,
    bus_count: @bus_count,
    talks: @talks.filter(wire => is_kept(:port(wire.from), wire.to)),
    links: @links.filter(wire => is_kept(:bus(wire.from), wire.to)),
    listens: @listens,
  }
}

pub fn Wire.new(from: Size, to: Size) -> Wire { Wire { from: u32(from), to: u32(to) } }

pub fn Wire.reversed(self) -> Wire { Wire { from: @to, to: @from } }
