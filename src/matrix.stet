// The routing graph. Party lines and interrupt feeds are both buses here: a bus passes on all that
// is wired into it, and a port passes on nothing that it hears.

pub type Node = port(Size) | bus(Size)

// The ports and buses that are wired into something.
pub data Inputs { ports: List<Size> = [], buses: List<Size> = [] }

pub data Port { is_listen_only: Bool = false, has_loopback: Bool = false }

pub type Matrix {
  pub readonly ports: List<Port> = [],
  pub readonly port_inputs: List<Inputs> = [],
  pub readonly bus_inputs: List<Inputs> = [],
}
  claim @port_inputs.size == @ports.size

  // Every wire comes from a port or a bus that exists.
  claim every inputs in @port_inputs { inputs.are_within(@ports.size, @bus_inputs.size) }
  claim every inputs in @bus_inputs { inputs.are_within(@ports.size, @bus_inputs.size) }

pub spec fn Inputs.are_within(self, port_count: Int, bus_count: Int) -> Bool {
  (every port in @ports { port < port_count }) and every bus in @buses { bus < bus_count }
}

pub spec fn Matrix.has_wire(self, from: Node, to: Node) -> Bool {
  match to {
    :port(port) => port < @port_inputs.size and @port_inputs[port].has(from)
    :bus(bus) => bus < @bus_inputs.size and @bus_inputs[bus].has(from)
  }
}

spec fn Inputs.has(self, from: Node) -> Bool {
  match from {
    :port(port) => @ports.has(port)
    :bus(bus) => @buses.has(bus)
  }
}

// Whether this matrix has every port, bus and wire of an earlier one.
pub spec fn Matrix.has_all_of(self, earlier: Matrix) -> Bool {
  earlier.ports.is_prefix_of(@ports)
    and have_all_of(@port_inputs, earlier.port_inputs)
    and have_all_of(@bus_inputs, earlier.bus_inputs)
}

pub spec fn have_all_of(later: [Inputs], earlier: [Inputs]) -> Bool {
  earlier.size <= later.size and every at in 0..earlier.size {
    earlier[at].ports.is_prefix_of(later[at].ports)
      and earlier[at].buses.is_prefix_of(later[at].buses)
  }
}

pub fn Matrix.new() -> Matrix { Matrix {} }

pub fn Matrix.has(self, node: Node) -> Bool {
  match node {
    :port(port) => port < @ports.size
    :bus(bus) => bus < @bus_inputs.size
  }
}

pub fn Matrix.add_port(edit self, port: Port) -> Size {
  claim @has_all_of(old self)

  @ports.push(port)
  @port_inputs.push(Inputs {})
  @ports.size - 1
}

pub fn Matrix.add_bus(edit self) -> Size {
  claim @has_all_of(old self)

  @bus_inputs.push(Inputs {})
  @bus_inputs.size - 1
}

// Wires sound one way, as a talk key does.
pub fn Matrix.connect(edit self, from: Node, to: Node) {
  require @has(from), @has(to)
  claim @has_all_of(old self)
  claim every a: Node {
    every b: Node {
      @has_wire(a, b) == ((old self).has_wire(a, b) or (a == from and b == to))
    }
  }

  match to {
    :port(port) => @port_inputs[port].add(from)
    :bus(bus) => @bus_inputs[bus].add(from)
  }
}

// Makes a port or a nested line a member of a party line, so that it both talks and listens.
pub fn Matrix.join(edit self, member: Node, line: Size) {
  require @has(member), line < @bus_inputs.size
  claim @has_all_of(old self)
  claim @has_wire(member, :bus(line)) and @has_wire(:bus(line), member)

  @connect(member, :bus(line))
  @connect(:bus(line), member)
}

fn Inputs.add(edit self, from: Node) {
  match from {
    :port(port) => @ports.push(port)
    :bus(bus) => @buses.push(bus)
  }
}
