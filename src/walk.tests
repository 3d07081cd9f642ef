import ./matrix { Port }
import ./tangles { listed, tangle }

fn matrix_of(ports: [Port], buses: Size) -> Matrix {
  var matrix = Matrix.new()
  for port in ports { _ = matrix.add_port(port) }
  for _ in 0..buses { _ = matrix.add_bus() }
  matrix
}

test "a port doesn't pass on what it hears" {
  var matrix = matrix_of([Port {}, Port {}, Port {}], 0)
  matrix.connect(:port(0), :port(1))
  matrix.connect(:port(1), :port(2))
  expect listed(audible_sets(matrix)) == [[], [0], [1]]
}

test "members of nested lines hear each other, but for a listen-only port" {
  var matrix = matrix_of([Port {}, Port { has_loopback: true }, Port { is_listen_only: true }], 3)
  matrix.join(:bus(0), 1)
  matrix.join(:bus(1), 2)
  for at in 0..3 { matrix.join(:port(at), at) }
  expect listed(audible_sets(matrix)) == [[1], [0, 1], [0, 1]]
}

test "the walk matches the model" (seed: Int) {
  wired = tangle(seed)
  expect listed(audible_sets(wired.matrix())) == wired.expected_sets()
}
