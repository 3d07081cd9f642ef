import random
import ./tangles { closure_sets, tangle }
import ./walk

test "the closure matches the model and the walk" (seed: Int) {
  wired = tangle(seed)
  expect closure_sets(wired.matrix()) == wired.expected_sets()
  expect audible_sets(wired.matrix()).matches(walk.audible_sets(wired.matrix()))
}

test "one more key or join takes no source away" (seed: Int, is_join: Bool) {
  wired = tangle(seed)
  if wired.buses == 0 { return }

  var matrix = wired.matrix(), rng = random.stream(seed, 1)
  before = closure_sets(matrix)
  from = wired.any_node(edit rng)
  if is_join {
    matrix.join(from, rng.below(wired.buses))
  } else {
    matrix.connect(from, wired.any_node(edit rng))
  }

  for listener, after in closure_sets(matrix) {
    expect before[listener].all(source => after.has(source))
  }
}

test "a matrix with no ports has no sets" { expect closure_sets(Matrix.new()) == [] }
