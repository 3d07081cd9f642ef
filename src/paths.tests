import ./closure
import ./tangles { Wire, tangle }

test "every source that's heard has a wired path, and none is shorter" (seed: Int) {
  wired = tangle(seed)
  matrix = wired.matrix()
  sets = closure.audible_sets(matrix)
  for listener in 0..sets.rows {
    paths = Paths.to(matrix, Graph.of(matrix), listener)
    for source in sets.members(listener) {
      if source == listener { continue }

      var nodes: List<Node> = [:port(source)]
      for bus in paths.buses_from(source) { nodes.push(:bus(bus)) }
      nodes.push(:port(listener))
      for at in 1..nodes.size {
        expect wired.wires.has(Wire { from: nodes[at - 1], to: nodes[at] })
      }

      expect wired.distances(source).get(:port(listener)) == nodes.size - 1
    }
  }
}
