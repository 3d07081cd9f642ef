// The fast method: give each group of buses a packed row of the sources that it carries, and pass
// whole rows along the wires, a word at a time. Each port then gets a group's row, or a mix of
// them.
part proofs/closure

import ./bit_rows { BitRows }
import ./groups { Groups }
import ./hearing { carries, hears }
import ./matrix { Matrix, Wire, are_within, is_wired }
import ./mixes { Mixes, is_mixed_in, listens_to }
import ./schedule
import ./sets { Sets }
import ./sweep { arrives, is_downstream, is_settled, is_sound, sweep }

pub simd fn audible_sets(matrix: Matrix) -> Sets {
  claim result.port_count() == matrix.ports.size
  claim every listener: Int {
    every source: Int {
      result.has(listener, source) == hears(matrix, listener, source)
    }
  }

  groups = Groups.of(matrix.links, matrix.bus_count)
  mixes = Mixes.of(matrix.listens, groups, matrix.ports.size)
  var rows = BitRows.new(groups.count + 1 + mixes.pairs.size, matrix.ports.size)
  fill_groups(edit rows, matrix, groups)
  fill_mixes(edit rows, mixes, groups.count)
  Sets.new(matrix, rows, take mixes.row_of)
}

// Gives each group's row the sources that its buses carry.
inline fn fill_groups(edit rows: BitRows, matrix: Matrix, groups: Groups) {
  proved require groups.are_of(matrix.links, matrix.bus_count), groups.count < rows.rows
  proved require every row: Int {
    every source: Int { not rows.is_on(row, source) }
  }

  claim rows.has_shape_of(old rows) and every source: Int { not rows.is_on(groups.count, source) }
  claim every bus, group in groups.of_bus {
    every source: Int { rows.is_on(group, source) == carries(matrix, bus, source) }
  }

  for wire in matrix.talks { rows.set(groups.of_bus[wire.to], wire.from, true) }

  spec talkers = rows
  settle(edit rows, groups)
  proof settled_rows_are_right(rows, talkers, matrix, groups)
}

// Passes rows along the links, until each group's has all that the group carries.
fn settle(edit rows: BitRows, groups: Groups) {
  proved require are_within(groups.links, rows.rows, rows.rows)
  claim rows.includes(old rows) and is_sound(rows, old rows, groups.links)
  claim every link in groups.links { is_settled(rows, link) }

  if schedule.runs_downstream(groups.links, groups.count) {
    _ = sweep(edit rows, groups.links)
  } else {
    // This sweep does the work. The next finds nothing to add, which shows that it's all done.
    order = schedule.sweep_order(groups.links, groups.count)
    _ = sweep(edit rows, order)
    proof sweep.start_is_sound(old rows, groups.links)
    proof sweep.stays_sound(rows, old rows, order, old rows, groups.links)
    loop {
      // However many sweeps it takes, none adds a source that the links don't bring.
      invariant rows.includes(old rows) and is_sound(rows, old rows, groups.links)

      spec before = rows
      has_gained = sweep(edit rows, groups.links)
      proof sweep.stays_sound(rows, before, groups.links, old rows, groups.links)
      if not has_gained { break }
    }
  }
}

// Gives each port's row the sources of the groups that are mixed into it.
inline fn fill_mixes(edit rows: BitRows, mixes: Mixes, empty: Size) {
  proved require mixes.is_well_formed(empty), rows.rows == empty + 1 + mixes.pairs.size
  proved require every source: Int { not rows.is_on(empty, source) }
  claim every port, row in mixes.row_of {
    every source: Int {
      rows.is_on(row, source) == any group in 0..empty {
        mixes.gives(empty, group, port) and (old rows).is_on(group, source)
      }
    }
  }

  for at, pair in mixes.pairs {
    invariant rows.has_shape_of(old rows) and has_pairs(rows, old rows, mixes, empty, at)

    rows.store_union(empty + 1 + at, pair.a, pair.b)
  }

  spec paired = rows
  _ = sweep(edit rows, mixes.extras)
  proof extras_are_added(rows, paired, mixes.extras, empty)
}
