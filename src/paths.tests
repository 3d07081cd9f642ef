import random
import ./descriptions { wiring_of }
import ./matrix { Node }
import ./tangles { Strand, Tangle, tangle, wide_tangle }
import ./walk

fn name_of(node: Node) -> Text {
  match node {
    :port(port) => "p{port}"
    :bus(bus) => "l{bus}"
  }
}

// Every bus is a line, so nothing is dimmed.
fn description_of(wired: Tangle) -> Text {
  var text = ""
  for at, port in wired.ports {
    listen_only = if port.is_listen_only { "listen-only" } else { "" }
    text.add("port p{at} {listen_only} {if port.has_loopback { "loopback" } else { "" }}\n")
  }

  for bus in 0..wired.buses { text.add("line l{bus}\n") }
  for strand in wired.strands {
    (from, to) = (name_of(strand.from), name_of(strand.to))
    text.add(if strand.from is :port(_) { "key {from} {to}\n" } else { "listen {to} {from}\n" })
  }

  text
}

fn expect_shortest_wired_path(paths: Paths, wired: Tangle, source: Size, listener: Size) {
  if source == listener {
    expect paths.first_hops[source] == last_hop
    return
  }

  var nodes: List<Node> = [:port(source)], hop = paths.first_hops[source]
  while hop != last_hop {
    nodes.push(:bus(paths.hops[hop].bus))
    hop = paths.hops[hop].next
  }

  nodes.push(:port(listener))
  for at in 1..nodes.size {
    expect wired.strands.has(Strand { from: nodes[at - 1], to: nodes[at] })
  }

  expect wired.distances(source).get(:port(listener)) == nodes.size - 1
}

test "every source that's heard has a wired path, and none is shorter" (seed: Int) {
  wired = tangle(seed)
  wiring = wiring_of(description_of(wired))
  matrix = wiring.matrix
  var paths = Paths.new(matrix, 0, matrix.ports.size)
  for listener, sources in wired.expected_sets() {
    paths.trace(wiring, listener)
    expect paths.sources.map(source => Size(source)) == sources
    for source in sources { expect_shortest_wired_path(paths, wired, source, listener) }
  }
}

// The model is too slow for every source here, so the sets are the walk's.
test "any range of a wide matrix's ports can be traced, in any order" (seed: Int) {
  wired = wide_tangle(seed)
  wiring = wiring_of(description_of(wired))
  matrix = wiring.matrix
  sets = walk.audible_sets(matrix)
  var rng = random.stream(seed, 1)
  first = rng.below(matrix.ports.size)
  last = rng.between(first, matrix.ports.size - 1)
  var paths = Paths.new(matrix, first, last + 1)
  for listener in [last, first, rng.between(first, last), last] {
    paths.trace(wiring, listener)
    expect paths.sources.map(source => Size(source)) == sets.members(listener)
    if rng.choice(paths.sources) is some(source) {
      expect_shortest_wired_path(paths, wired, source, listener)
    }
  }
}
