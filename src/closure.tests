import random
import ./matrix { Port }
import ./tangles { closure_sets, listed, tangle, wide_tangle }
import ./walk

test "the closure matches the model and the walk" (seed: Int) {
  wired = tangle(seed)
  expect closure_sets(wired.matrix()) == wired.expected_sets()
  expect audible_sets(wired.matrix()).matches(walk.audible_sets(wired.matrix()))
}

test "the closure matches the walk on wide rows that many ports share" (seed: Int) {
  matrix = wide_tangle(seed).matrix()
  expect closure_sets(matrix) == listed(walk.audible_sets(matrix))
}

test "one more key or join takes no source away" (seed: Int, is_join: Bool) {
  wired = tangle(seed)
  if wired.buses == 0 { return }

  var matrix = wired.matrix(), rng = random.stream(seed, 1)
  before = closure_sets(matrix)
  from = wired.any_node(edit rng)
  if is_join {
    matrix.join(from, rng.below(wired.buses))
  } else {
    matrix.connect(from, wired.any_node(edit rng))
  }

  for listener, after in closure_sets(matrix) {
    expect before[listener].all(source => after.has(source))
  }
}

test "a matrix with no ports has no sets" { expect closure_sets(Matrix.new()) == [] }

// A recursive search would run out of stack, and moving sound one line in each sweep would be slow.
test "a long chain of one-way links that were made against the flow" {
  var matrix = Matrix.new()
  for _ in 0..2 { _ = matrix.add_port(Port {}) }
  for _ in 0..20_000 { _ = matrix.add_bus() }
  for bus in 1..20_000 { matrix.connect(:bus(bus), :bus(bus - 1)) }
  matrix.connect(:port(0), :bus(19_999))
  matrix.connect(:bus(0), :port(1))
  expect closure_sets(matrix) == [[], [0]]
}
