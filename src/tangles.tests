// Matrices that are wired at random, and a slow model of what their ports hear.
import random
import ./bit_rows { BitRows }
import ./closure
import ./matrix { Matrix, Node, Port }

// A wire that's asked for. Unlike the matrix's, it says whether each end is a port or a bus.
pub data Strand { from: Node, to: Node }
pub data Tangle { ports: List<Port>, buses: Size, strands: List<Strand> }

// Most are small. One in eight has more ports than fit in a word. Any node may be wired to any
// other, to itself, twice over, or both ways as by a join.
pub fn tangle(seed: Int) -> Tangle {
  var rng = random.new(seed)
  port_count = if rng.chance(0.125) { rng.between(63, 70) } else { rng.below(8) }
  ports = List.filled_by(port_count, _ => {
    Port { is_listen_only: rng.chance(0.2), has_loopback: rng.chance(0.3) }
  })

  var tangle = Tangle { ports, buses: rng.below(10), strands: [] }
  if ports.size + tangle.buses == 0 { return tangle }
  for _ in 0..rng.below(ports.size + 5 * tangle.buses + 1) {
    (from, to) = (tangle.any_node(edit rng), tangle.any_node(edit rng))
    tangle.strands.push(Strand { from, to })
    if rng.chance(0.2) { tangle.strands.push(Strand { from: to, to: from }) }
  }

  tangle
}

// Has rows of up to ten words, which is more than one vector. The links are few, so that the buses
// stay in many groups, and most ports listen to some of a few popular buses, so that they share
// rows. In half of these the links run downstream, and need no schedule.
pub fn wide_tangle(seed: Int) -> Tangle {
  var rng = random.new(seed)
  port_count = 64 * rng.between(2, 9) + if rng.chance(0.5) { rng.below(2) } else { rng.below(64) }
  ports = List.filled_by(port_count, _ => {
    Port { is_listen_only: rng.chance(0.2), has_loopback: rng.chance(0.3) }
  })

  buses = rng.between(10, 150)
  is_downstream = rng.chance(0.5)
  var strands = List<Strand>()
  for bus in 1..buses {
    if rng.chance(0.4) { continue }
    other = rng.below(if is_downstream { bus } else { buses })
    strands.push(Strand { from: :bus(other), to: :bus(bus) })
    if rng.chance(0.4) { strands.push(Strand { from: :bus(bus), to: :bus(other) }) }
  }

  for port in 0..port_count {
    if rng.chance(0.5) {
      strands.push(Strand { from: :port(port), to: :bus(rng.below(buses)) })
    }

    if rng.chance(0.3) {
      strands.push(Strand { from: :port(port), to: :port(rng.below(port_count)) })
    }

    for _ in 0..rng.below(6) {
      strands.push(Strand {
        from: :bus(rng.below(if rng.chance(0.8) { 8 } else { buses })),
        to: :port(port),
      })
    }
  }

  Tangle { ports, buses, strands }
}

pub fn Tangle.any_node(self, edit rng: random.Rng) -> Node {
  is_port = @buses == 0 or (@ports.size > 0 and rng.chance(0.4))
  if is_port { :port(rng.below(@ports.size)) } else { :bus(rng.below(@buses)) }
}

pub fn Tangle.matrix(self) -> Matrix {
  var matrix = Matrix.new()
  for port in @ports { _ = matrix.add_port(port) }
  for _ in 0..@buses { _ = matrix.add_bus() }
  for strand in @strands { matrix.connect(strand.from, strand.to) }
  matrix
}

// The fewest wires that a source's sound crosses to each node that it reaches. Unlike both of the
// program's methods, this follows one source forward.
pub fn Tangle.distances(self, source: Size) -> Map<Node, Int> {
  var distances = Map<Node, Int>(), front: List<Node> = [:port(source)], distance = 0
  while not front.is_empty() {
    distance += 1
    reached = @strands.filter(strand => front.has(strand.from) and not distances.has(strand.to))
    for strand in reached { distances[strand.to] = distance }
    front = reached.map(strand => strand.to).filter(node => node is :bus(_))
  }

  distances
}

pub fn Tangle.expected_sets(self) -> List<List<Size>> {
  var sets = List.filled(@ports.size, List<Size>())
  for source, port in @ports {
    if port.has_loopback { sets[source].push(source) }
    if port.is_listen_only { continue }
    for node, _ in @distances(source) {
      if node is :port(listener) and listener != source { sets[listener].push(source) }
    }
  }

  sets
}

pub fn listed(sets: BitRows) -> List<List<Size>> {
  List.filled_by(sets.rows, row => sets.members(row))
}

pub fn closure_sets(matrix: Matrix) -> List<List<Size>> {
  sets = closure.audible_sets(matrix)
  List.filled_by(matrix.ports.size, listener => sets.members(listener))
}
