// Every port's set of sources. Ports that hear the same buses share one packed row, so a set is a
// row, with the port's own bit set by its loopback, and the few sources that key it directly.
part proofs/sets

import ./bit_rows { BitRows, is_rising }
import ./matrix { Matrix, Port, Wire, is_wired }

pub type Sets {
  rows: BitRows,
  row_of: List<u32>,
  ports: List<Port>,

  // Each port's direct sources are a chain in `keys`, which ends at position 0.
  first_keys: List<u32>,
  keys: List<Key>,
}
  claim @row_of.size == @ports.size and @first_keys.size == @ports.size
  claim every at in 1..@keys.size { @keys[at].next < at }

data Key { source: u32, next: u32 }

spec fn is_in_chain(keys: [Key], at: Int, source: Int) -> Bool {
  decreases at

  if not (0 < at < keys.size and keys[at].next < at) { return false }
  keys[at].source == source or is_in_chain(keys, keys[at].next, source)
}

pub spec fn Sets.port_count(self) -> Int { @ports.size }

// Whether a source is in a port's set.
pub spec fn Sets.has(self, listener: Int, source: Int) -> Bool {
  opaque
  if not (0 <= listener < @ports.size) { return false }
  if source == listener { return @ports[listener].has_loopback }

  @rows.is_on(@row_of[listener], source) or is_in_chain(@keys, @first_keys[listener], source)
}

// Row `row_of[n]` has what port n hears through buses.
pub fn Sets.new(matrix: Matrix, take rows: BitRows, take row_of: List<u32>) -> Sets {
  require row_of.size == matrix.ports.size
  claim result.port_count() == matrix.ports.size
  claim every listener in 0..matrix.ports.size {
    every source: Int {
      result.has(listener, source)
        == if source == listener {
          matrix.ports[listener].has_loopback
        } else {
          rows.is_on(row_of[listener], source) or is_wired(matrix.keys, source, listener)
        }
    }
  }

  var first_keys = List.filled(matrix.ports.size, u32(0))
  var keys = List.filled(matrix.keys.size + 1, Key { source: 0, next: 0 })
  for at, wire in matrix.keys {
    invariant every port, first in first_keys { is_latest(matrix.keys, first, port, at) }

    // Each key so far leads to the one before it that goes to the same port.
    invariant are_chained(keys, matrix.keys, at)

    keys[at + 1] = Key { source: wire.from, next: replace(edit first_keys[wire.to], u32(at + 1)) }
  }

  prove every port, first in first_keys {
    every source: Int {
      is_in_chain(keys, first, source) == is_wired(matrix.keys, source, port)
    }
  } by {
    chain_has_the_wires(keys, matrix.keys, first, port, matrix.keys.size, source)
  }

  Sets { rows, row_of, ports: matrix.ports, first_keys, keys }
}

// The sources that a port hears, in order.
pub fn Sets.members(self, listener: Size) -> List<Size> {
  claim is_rising(result) and every source: Size { result.has(source) == @has(listener, source) }

  @row(listener).members(0)
}

// The same, as a table of one row.
pub fn Sets.row(self, listener: Size) -> BitRows {
  claim result.rows == 1 and result.row_words == @port_count().ceil_div(64)
  claim every source: Int { result.is_on(0, source) == @has(listener, source) }

  var set = BitRows.new(1, @ports.size), at = @first_keys[listener]
  set.add_row(0, @rows, @row_of[listener])
  while at != 0 {
    invariant every source: Int {
      (set.is_on(0, source) or is_in_chain(@keys, at, source))
        == (@rows.is_on(@row_of[listener], source)
          or is_in_chain(@keys, @first_keys[listener], source))
    }

    set.set(0, @keys[at].source, true)
    at = @keys[at].next
  }

  set.set(0, listener, @ports[listener].has_loopback)
  set
}

// Whether these are the sets in a table that has a whole row for each port.
pub fn Sets.matches(self, plain: BitRows) -> Bool {
  claim result
    == (plain.rows == @port_count() and every listener in 0..plain.rows {
      every source: Size { @has(listener, source) == plain.is_on(listener, source) }
    })

  if plain.rows != @ports.size { return false }
  for listener in 0..@ports.size {
    (members, plain_members) = (@members(listener), plain.members(listener))
    proof bit_rows.rising_lists_are_equal(members, plain_members)
    if members != plain_members { return false }
  }

  true
}
