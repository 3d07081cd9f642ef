// Why the rows of groups and mixes end up with just the right sources.
part of closure

// Whether each group's row has just the sources that these wires bring straight to its buses.
spec fn has_talkers(rows: BitRows, talks: [Wire], groups: Groups) -> Bool {
  every row: Int {
    every source: Int {
      rows.is_on(row, source) == any wire in talks {
        wire.from == source and wire.to < groups.of_bus.size and groups.of_bus[wire.to] == row
      }
    }
  }
}

// Whether a row is a group's, and all of its buses carry a source.
spec fn group_carries(matrix: Matrix, groups: Groups, row: Int, source: Int) -> Bool {
  row < groups.count and every bus, group in groups.of_bus {
    if group == row { carries(matrix, bus, source) }
  }
}

proof fn arrivals_are_carried(
  talkers: BitRows,
  matrix: Matrix,
  groups: Groups,
  row: Int,
  source: Int,
) {
  require groups.are_of(matrix.links, matrix.bus_count), has_talkers(talkers, matrix.talks, groups)
  require arrives(talkers, groups.links, row, source)
  claim group_carries(matrix, groups, row, source)

  // It's so of the groups that the source talks into,
  prove every wire in matrix.talks {
    if wire.from == source {
      group_carries(matrix, groups, groups.of_bus[wire.to], source)
    }
  }

  // and each link passes it on.
  prove every wire in matrix.links {
    if carries(matrix, wire.from, source) {
      group_carries(matrix, groups, groups.of_bus[wire.to], source)
    }
  } by {
    hearing.carries_along(matrix, wire.from, wire.to, source)
  }

  sweep.holds_on_arrival(
    talkers,
    groups.links,
    row,
    source,
    group => group_carries(matrix, groups, group, source),
  )
}

proof fn settled_rows_are_right(rows: BitRows, talkers: BitRows, matrix: Matrix, groups: Groups) {
  require groups.are_of(matrix.links, matrix.bus_count), has_talkers(talkers, matrix.talks, groups)
  require rows.includes(talkers), is_sound(rows, talkers, groups.links)
  require every link in groups.links { is_settled(rows, link) }
  claim every source: Int { not rows.is_on(groups.count, source) }
  claim every bus, group in groups.of_bus {
    every source: Int { rows.is_on(group, source) == carries(matrix, bus, source) }
  }

  prove every row: Int {
    every source: Int {
      if rows.is_on(row, source) { group_carries(matrix, groups, row, source) }
    }
  } by {
    arrivals_are_carried(talkers, matrix, groups, row, source)
  }

  prove every bus, group in groups.of_bus {
    every source: Int {
      if carries(matrix, bus, source) { rows.is_on(group, source) }
    }
  } by {
    hearing.holds_where_carried(
      matrix,
      bus,
      source,
      other => 0 <= other < groups.of_bus.size and rows.is_on(groups.of_bus[other], source),
    )
  }
}

// Whether the rows up to a pair's have the sources of the groups that are mixed into them.
spec fn has_pairs(rows: BitRows, carried: BitRows, mixes: Mixes, empty: Int, end: Int) -> Bool {
  every row in 0..empty + 1 + end {
    every source: Int {
      rows.is_on(row, source) == any group in 0..empty {
        is_mixed_in(mixes.pairs, empty, group, row) and carried.is_on(group, source)
      }
    }
  }
}

// No extra leaves a row that one goes into, so each just adds the row that it comes from.
proof fn extras_are_added(rows: BitRows, before: BitRows, extras: [Wire], empty: Int) {
  require every extra in extras { extra.from < empty < extra.to and is_settled(rows, extra) }
  require rows.includes(before), is_sound(rows, before, extras)
  claim every row: Int {
    every source: Int {
      rows.is_on(row, source) == has_or_gains(before, extras, row, source)
    }
  }

  prove every row: Int {
    every source: Int {
      if rows.is_on(row, source) { has_or_gains(before, extras, row, source) }
    }
  } by {
    sweep.holds_on_arrival(
      before,
      extras,
      row,
      source,
      other => has_or_gains(before, extras, other, source),
    )
  }
}

spec fn has_or_gains(rows: BitRows, extras: [Wire], row: Int, source: Int) -> Bool {
  rows.is_on(row, source)
    or any extra in extras { extra.to == row and rows.is_on(extra.from, source) }
}
