// Every port's set of sources. Ports that hear the same buses share one packed row, so a set is a
// row, with the port's own bit set by its loopback, and the few sources that key it directly.
import ./bit_rows { BitRows }
import ./matrix { Matrix, Port }

pub type Sets {
  rows: BitRows,
  row_of: List<u32>,
  ports: List<Port>,

  // Each port's direct sources are a chain in `keys`, which ends at position 0.
  first_keys: List<u32>,
  keys: List<Key>,
}

data Key { source: u32, next: u32 }

// Row `row_of[n]` has what port n hears through buses.
pub fn Sets.new(matrix: Matrix, take rows: BitRows, take row_of: List<u32>) -> Sets {
  require row_of.size == matrix.ports.size

  var first_keys = List.filled(matrix.ports.size, u32(0))
  var keys = List.filled(matrix.keys.size + 1, Key { source: 0, next: 0 })
  for at, wire in matrix.keys {
    keys[at + 1] = Key { source: wire.from, next: replace(edit first_keys[wire.to], u32(at + 1)) }
  }

  Sets { rows, row_of, ports: matrix.ports, first_keys, keys }
}

// The sources that a port hears, in order.
pub fn Sets.members(self, listener: Size) -> List<Size> {
  var set = BitRows.new(1, @ports.size), at = @first_keys[listener]
  set.add_row(0, @rows, @row_of[listener])
  while at != 0 {
    set.set(0, @keys[at].source, true)
    at = @keys[at].next
  }

  set.set(0, listener, @ports[listener].has_loopback)
  set.members(0)
}

// Whether these are the sets in a table that has a whole row for each port.
pub fn Sets.matches(self, plain: BitRows) -> Bool {
  if plain.rows != @ports.size { return false }
  for listener in 0..@ports.size {
    if @members(listener) != plain.members(listener) { return false }
  }

  true
}
