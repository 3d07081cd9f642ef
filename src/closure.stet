// The fast method: give each bus a packed row of the sources that it carries, and pass whole rows
// along the wires, a word at a time.
import ./bit_rows { BitRows }
import ./groups { Groups }
import ./matrix { Matrix }
import ./schedule
import ./sweep { sweep }
import ./walk

// Row n of the result is the set of sources that port n hears.
pub simd fn audible_sets(matrix: Matrix) -> BitRows {
  tested claim result == walk.audible_sets(matrix)

  groups = Groups.of(matrix.links, matrix.bus_count)
  carried = carried_sets(matrix, groups)
  var sets = BitRows.new(matrix.ports.size, matrix.ports.size)
  for wire in matrix.listens { sets.add_row(wire.to, carried, groups.of_bus[wire.from]) }
  for key in matrix.keys { sets.set(key.to, key.from, true) }
  for at, port in matrix.ports { sets.set(at, at, port.has_loopback) }
  sets
}

// Row n of the result is the set of sources that group n carries.
inline fn carried_sets(matrix: Matrix, groups: Groups) -> BitRows {
  var carried = BitRows.new(groups.count, matrix.ports.size)
  for wire in matrix.talks { carried.set(groups.of_bus[wire.to], wire.from, true) }

  if schedule.runs_downstream(groups.links, groups.count) {
    _ = sweep(edit carried, groups.links)
  } else {
    // This sweep does the work. The next finds nothing to add, which shows that it's all done.
    _ = sweep(edit carried, schedule.sweep_order(groups.links, groups.count))
    while sweep(edit carried, groups.links) {}
  }

  carried
}
