import ./matrix { Node }
import ./tangles { Wire, tangle }

test "every source that's heard has a wired path, and none is shorter" (seed: Int) {
  wired = tangle(seed)
  matrix = wired.matrix()
  var paths = Paths.new(matrix, 0, matrix.ports.size)
  for listener, sources in wired.expected_sets() {
    paths.trace(matrix, listener)
    expect paths.sources.map(source => Size(source)) == sources
    for source in sources {
      if source == listener {
        expect paths.first_hops[source] == last_hop
        continue
      }

      var nodes: List<Node> = [:port(source)], hop = paths.first_hops[source]
      while hop != last_hop {
        nodes.push(:bus(paths.hops[hop].bus))
        hop = paths.hops[hop].next
      }

      nodes.push(:port(listener))
      for at in 1..nodes.size {
        expect wired.wires.has(Wire { from: nodes[at - 1], to: nodes[at] })
      }

      expect wired.distances(source).get(:port(listener)) == nodes.size - 1
    }
  }
}
