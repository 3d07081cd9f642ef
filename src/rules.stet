// The spec's rules. The rule that no key or join takes a source away is on `Wiring.read_all`.
import ./closure
import ./matrix { Matrix }
import ./walk

// This is the comparison that `bench` makes.
pub proof fn methods_agree(matrix: Matrix) {
  claim if closure.audible_sets(matrix) returns fast and walk.audible_sets(matrix) returns plain {
    if fast.matches(plain) returns are_identical { are_identical }
  }
}

pub proof fn a_port_hears_itself_only_by_loopback(matrix: Matrix, port: Size) {
  require port < matrix.ports.size

  spec has_loopback = matrix.ports[port].has_loopback
  claim if walk.audible_sets(matrix) returns sets { sets.is_on(port, port) == has_loopback }
  claim if closure.audible_sets(matrix) returns sets { sets.has(port, port) == has_loopback }
}

pub proof fn nobody_else_hears_a_listen_only_port(matrix: Matrix, port: Size, other: Size) {
  require port < matrix.ports.size, matrix.ports[port].is_listen_only, other != port
  claim if walk.audible_sets(matrix) returns sets { not sets.is_on(other, port) }
  claim if closure.audible_sets(matrix) returns sets { not sets.has(other, port) }
}

// A private word stays private. A port that talks into no line or feed is heard only by the ports
// that it has keyed, however those are wired.
pub proof fn a_direct_key_is_private(matrix: Matrix, talker: Size, other: Size) {
  require every wire in matrix.talks { wire.from != talker }
  require not matrix.has_wire(:port(talker), :port(other)), other != talker
  claim if walk.audible_sets(matrix) returns sets { not sets.is_on(other, talker) }
  claim if closure.audible_sets(matrix) returns sets { not sets.has(other, talker) }
}
