// The fast method: give each group of buses a packed row of the sources that it carries, and pass
// whole rows along the wires, a word at a time. Each port then gets a group's row, or a mix of
// them.
import ./bit_rows { BitRows }
import ./groups { Groups }
import ./matrix { Matrix }
import ./mixes { Mixes }
import ./schedule
import ./sets { Sets }
import ./sweep { sweep }
import ./walk

pub simd fn audible_sets(matrix: Matrix) -> Sets {
  tested claim result.matches(walk.audible_sets(matrix))

  groups = Groups.of(matrix.links, matrix.bus_count)
  Mixes { row_of, pairs, extras } = Mixes.of(matrix.listens, groups, matrix.ports.size)
  var rows = BitRows.new(groups.count + 1 + pairs.size, matrix.ports.size)
  for wire in matrix.talks { rows.set(groups.of_bus[wire.to], wire.from, true) }
  settle(edit rows, groups)
  for at, pair in pairs { rows.store_union(groups.count + 1 + at, pair.a, pair.b) }
  _ = sweep(edit rows, extras)
  Sets.new(matrix, rows, row_of)
}

// Passes rows along the links, until each group's has all that the group carries.
fn settle(edit rows: BitRows, groups: Groups) {
  if schedule.runs_downstream(groups.links, groups.count) {
    _ = sweep(edit rows, groups.links)
  } else {
    // This sweep does the work. The next finds nothing to add, which shows that it's all done.
    _ = sweep(edit rows, schedule.sweep_order(groups.links, groups.count))
    while sweep(edit rows, groups.links) {}
  }
}
