import random
import ./tangles { listed, tangle }
import ./walk

test "the closure matches the model and the walk" (seed: Int) {
  wired = tangle(seed)
  sets = audible_sets(wired.matrix())
  expect listed(sets) == wired.expected_sets()
  expect sets == walk.audible_sets(wired.matrix())
}

test "one more key or join takes no source away" (seed: Int, is_join: Bool) {
  wired = tangle(seed)
  if wired.buses == 0 { return }

  var matrix = wired.matrix(), rng = random.stream(seed, 1)
  before = listed(audible_sets(matrix))
  from = wired.any_node(edit rng)
  if is_join {
    matrix.join(from, rng.below(wired.buses))
  } else {
    matrix.connect(from, wired.any_node(edit rng))
  }

  for listener, after in listed(audible_sets(matrix)) {
    expect before[listener].all(source => after.has(source))
  }
}

test "a matrix with no ports has no sets" { expect listed(audible_sets(Matrix.new())) == [] }
