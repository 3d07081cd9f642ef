// Makes up matrices that are wired like a broadcast centre's, for the benchmark.
import random
import ./matrix { Matrix, Node, Port }

// Lines nest within one production, so a port hears only a part of the matrix.
const productions = 4

// The same size and seed always give the same matrix.
pub fn broadcast_centre(ports: Size, seed: Int) -> Matrix {
  require ports > 0

  var rng = random.new(seed), matrix = Matrix.new()
  for _ in 0..ports {
    _ = matrix.add_port(Port { is_listen_only: rng.chance(0.1), has_loopback: rng.chance(0.05) })
  }

  // Line n belongs to production n % productions. Most nest in an earlier line of theirs, and the
  // rest just listen to one.
  lines = ports.ceil_div(8)
  for _ in 0..lines {
    line = matrix.add_bus()
    if line < productions { continue }

    outer = line - productions * rng.between(1, line / productions)
    if rng.chance(0.9) {
      matrix.join(:bus(line), outer)
    } else {
      matrix.connect(:bus(outer), :bus(line))
    }
  }

  for index in 0..ports {
    port = Node.port(index)
    matrix.join(port, rng.below(lines))
    if rng.chance(0.25) { matrix.join(port, rng.below(lines)) }
    if rng.chance(0.5) { matrix.connect(port, :port(rng.below(ports))) }

    // A presenter's feed has a programme line, and one port cutting in.
    if rng.chance(0.05) {
      feed = Node.bus(matrix.add_bus())
      matrix.connect(:bus(rng.below(lines)), feed)
      matrix.connect(:port(rng.below(ports)), feed)
      matrix.connect(feed, port)
    }
  }

  matrix
}
