// The shortest path by which each source arrives at one listener.
import ./graph { Graph }
import ./matrix { Matrix, Node }
import ./walk

pub type Paths {
  listener: Size,

  // Where the sound of each port and bus goes next, on its way to the listener.
  next_hops: Map<Node, Node>,
}

pub fn Paths.to(matrix: Matrix, graph: Graph, listener: Size) -> Paths {
  require listener < matrix.ports.size

  // The walk meets the nearest buses first, so the first hop that's noted for a node is the best.
  var paths = Paths { listener, next_hops: Map() }
  paths.note_hops(graph.keys[listener], graph.listens[listener], :port(listener))
  for bus in walk.buses_heard(matrix, graph, listener) {
    paths.note_hops(graph.talks[bus], graph.links[bus], :bus(bus))
  }

  paths
}

// The buses between another port and the listener, in the order that its sound crosses them.
// The listener must hear that port.
pub fn Paths.buses_from(self, source: Size) -> List<Size> {
  require source != @listener

  var buses = List<Size>(), at = Node.port(source)
  loop {
    at = @next_hops.get(at) else panic("a source that's heard has a path")
    :bus(bus) = at else return buses
    buses.push(bus)
  }
}

fn Paths.note_hops(edit self, ports: [Size], buses: [Size], to: Node) {
  for port in ports { _ = @next_hops.get_or_insert(:port(port), to) }
  for bus in buses { _ = @next_hops.get_or_insert(:bus(bus), to) }
}
