import ./closure
import ./walk

type Ports = Int where 1 <= it <= 140

test "both methods agree on a generated matrix" (ports: Ports, seed: Int) {
  matrix = broadcast_centre(ports, seed)
  expect matrix.ports.size == ports
  expect matrix == broadcast_centre(ports, seed)
  expect closure.audible_sets(matrix).matches(walk.audible_sets(matrix))
}

test "a typical port hears a good part of the matrix, but not all" {
  sets = closure.audible_sets(broadcast_centre(256, 1))
  sizes = List.filled_by(256, listener => sets.members(listener).size).sorted()
  expect 25 < sizes[128] < 200
}
