// The fast method: give each bus a packed row of the sources that it carries, and pass whole rows
// along the wires, a word at a time.
import ./bit_rows { BitRows }
import ./hearing { are_audible_sets, carries, hears, talks_among }
import ./matrix { Matrix }
import ./schedule
import ./sweep { is_settled, is_sound, sweep }
import ./talkers { add_talkers }

// Row n of the result is the set of sources that port n hears.
pub simd fn audible_sets(matrix: Matrix) -> BitRows {
  claim are_audible_sets(result, matrix)

  carried = carried_sets(matrix)
  var sets = BitRows.new(matrix.ports.size, matrix.ports.size)
  for listener in 0..matrix.ports.size {
    invariant every row: Int {
      every source: Int {
        sets.is_on(row, source) == (row < listener and hears(matrix, row, source))
      }
    }

    fill_row(edit sets, matrix, carried, listener)
  }

  sets
}

spec fn are_carried_sets(carried: BitRows, matrix: Matrix) -> Bool {
  every bus: Int {
    every source: Int { carried.is_on(bus, source) == carries(matrix, bus, source) }
  }
}

inline fn fill_row(edit sets: BitRows, matrix: Matrix, carried: BitRows, listener: Size) {
  proved require listener < matrix.ports.size, are_carried_sets(carried, matrix)
  proved require every source: Int { not sets.is_on(listener, source) }
  claim sets.matches_outside(old sets, listener)
  claim every source: Int {
    sets.is_on(listener, source) == hears(matrix, listener, source)
  }

  inputs = matrix.port_inputs[listener]
  for at, bus in inputs.buses {
    invariant every source: Int {
      sets.is_on(listener, source) == any i in 0..at { carries(matrix, inputs.buses[i], source) }
    }

    sets.add_row(listener, carried, bus)
  }

  add_talkers(edit sets, listener, matrix, inputs)
  sets.set(listener, listener, matrix.ports[listener].has_loopback)
}

// Row n of the result is the set of sources that bus n carries.
fn carried_sets(matrix: Matrix) -> BitRows {
  claim are_carried_sets(result, matrix)

  var carried = talker_sets(matrix)
  spec talkers = carried
  prove every bus: Int {
    every source: Int {
      if carried.is_on(bus, source) { carries(matrix, bus, source) }
    }
  } by {
    hearing.carries_its_talkers(matrix, bus, source)
  }

  // The first sweep does the work. The next finds nothing to add, which shows that it's all done.
  _ = sweep(edit carried, matrix, schedule.sweep_order(matrix))
  every_bus = List.filled_by(matrix.bus_inputs.size, bus => Size(bus))
  loop {
    invariant carried.includes(talkers) and is_sound(carried, matrix)

    if not sweep(edit carried, matrix, every_bus) { break }
  }

  prove every bus in 0..every_bus.size { is_settled(carried, matrix, every_bus[bus]) }
  prove every bus: Int {
    every source: Int {
      if carries(matrix, bus, source) { carried.is_on(bus, source) }
    }
  } by {
    hearing.settled_rows_are_full(matrix, carried, bus, source)
  }

  carried
}

// Row n of the result is the set of sources that talk straight into bus n.
fn talker_sets(matrix: Matrix) -> BitRows {
  claim result.rows == matrix.bus_inputs.size
  claim every bus: Int {
    every source: Int {
      result.is_on(bus, source)
        == (0 <= bus < result.rows and talks_among(matrix, source, matrix.bus_inputs[bus].ports))
    }
  }

  var sets = BitRows.new(matrix.bus_inputs.size, matrix.ports.size)
  for at, inputs in matrix.bus_inputs { add_talkers(edit sets, at, matrix, inputs) }

  sets
}
