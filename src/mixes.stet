// Chooses the row that has all that each port hears through buses. For a port on one group of buses
// that's the group's own. A port on several needs a mix, which is a row that joins theirs.
import ./groups { Groups }
import ./matrix { Wire, is_wired }

pub data Pair { a: u32, b: u32 }

// The rows are numbered with the groups' first, then an empty one, and then one for each pair.
pub data Mixes {
  row_of: List<u32>,

  // The two earlier rows that each mix starts from.
  pairs: List<Pair>,

  // The groups that are then added to mixes that a port has to itself.
  extras: List<Wire>,
}

// Whether a row gets a group's sources from the pairs, before any extras. A shared mix is made of
// two groups, and a port's own is made of a group and a shared mix.
pub spec fn is_mixed_in(pairs: [Pair], empty: Int, group: Int, row: Int) -> Bool {
  pair = pairs.get(row - empty - 1) else return row == group
  inner = pairs.get(pair.b - empty - 1) else return pair.a == group or pair.b == group
  pair.a == group or inner.a == group or inner.b == group
}

// Whether every row that's named exists, and mixes are no deeper than that.
pub spec fn Mixes.is_well_formed(self, empty: Int) -> Bool {
  (every row in @row_of { row <= empty + @pairs.size })
    and (every at, pair in @pairs {
      pair.a <= empty
        and pair.b <= empty + at
        and (pair.b <= empty or @pairs[pair.b - empty - 1].b <= empty)
    })
    and every extra in @extras { extra.from < empty < extra.to <= empty + @pairs.size }
}

// Whether a port's row ends up with a group's sources.
pub spec fn Mixes.gives(self, empty: Int, group: Int, port: Int) -> Bool {
  row = @row_of.get(port) else return false
  is_mixed_in(@pairs, empty, group, row) or is_wired(@extras, group, row)
}

// Whether one of these wires goes to a port from a bus in a group.
pub spec fn listens_to(listens: [Wire], groups: Groups, group: Int, port: Int) -> Bool {
  any wire in listens {
    wire.to == port and groups.of_bus.get(wire.from) is some(of_bus) and of_bus == group
  }
}

// Ports on the same two groups usually share their mix. A port on more has one of its own, so there
// are at most two mixes for each port.
pub fn Mixes.of(listens: [Wire], groups: Groups, port_count: Size) -> Mixes {
  proved require every group in groups.of_bus { group < groups.count }
  claim result.row_of.size == port_count and result.is_well_formed(groups.count)
  claim every port in 0..port_count {
    every group in 0..groups.count {
      result.gives(groups.count, group, port) == listens_to(listens, groups, group, port)
    }
  }

  empty = u32(groups.count)
  var row_of = List.filled(port_count, empty)

  // Each port takes its last group, and the others are set aside. Whether there's one to set aside
  // is too hard to predict for a branch.
  var others = List.filled(listens.size, Wire { from: 0, to: 0 }), count: Size = 0
  for at, wire in listens {
    invariant every port in 0..port_count {
      every group in 0..groups.count {
        (row_of[port] == group or is_wired(others[..count], group, port))
          == listens_to(listens[..at], groups, group, port)
      }
    }

    group = groups.of_bus[wire.from]
    other = replace(edit row_of[wire.to], group)
    others[count] = Wire { from: other, to: wire.to }
    count += Int((other != empty) & (other != group))
  }

  others.truncate(count)
  var mixes = Mixes { row_of, pairs: [], extras: [] }
  mixes.mix_pairs(edit others, empty)
  mixes.mix_the_rest(others, empty)
  mixes
}

// Gives each port a mix with one of its other groups, and leaves any more in `others`.
fn Mixes.mix_pairs(edit self, edit others: List<Wire>, empty: u32) {
  proved require @pairs.is_empty(), @extras.is_empty(), every row in @row_of { row <= empty }
  proved require every wire in others { wire.from < empty }
  claim @row_of.size == old @row_of.size and @extras.is_empty() and @is_well_formed(empty)
  claim (every pair in @pairs { pair.b <= empty }) and every wire in others { wire.from < empty }
  claim every port in 0..@row_of.size {
    every group in 0..Int(empty) {
      (is_mixed_in(@pairs, empty, group, @row_of[port]) or is_wired(others, group, port))
        == ((old @row_of)[port] == group or is_wired(old others, group, port))
    }
  }

  // A cache of positions in `pairs`. If it forgets a pair, that just gets a second mix.
  bits = others.size.bit_width() + 1
  var recent = List.filled(1 << bits, u32(0))
  var pairs = List.filled(others.size + 1, Pair { a: empty, b: empty })
  var count: Size = 0, left: Size = 0
  for at in 0..others.size {
    invariant every position in recent { position < count or position == 0 }
    invariant count > 0 or pairs[0].a == empty
    invariant every i in 0..count { pairs[i].a <= empty and pairs[i].b <= empty }
    invariant every row in @row_of { row <= empty + count }
    invariant every i in at..others.size { others[i] == (old others)[i] }
    invariant every port in 0..@row_of.size {
      every group in 0..Int(empty) {
        (is_mixed_in(pairs[..count], empty, group, @row_of[port])
            or is_wired(others[..left], group, port))
          == ((old @row_of)[port] == group or is_wired((old others)[..at], group, port))
      }
    }

    wire = others[at]
    edit row = @row_of[wire.to]
    if row > empty {
      others[left] = wire
      left += 1
      continue
    }

    pair = Pair { a: min(row, wire.from), b: max(row, wire.from) }
    edit position = recent[Int((pair.bits() *% 0x9e37_79b9_7f4a_7c15) >> (64 - bits))]
    is_new = pairs[position].bits() != pair.bits()
    pairs[count] = pair
    position = if is_new { u32(count) } else { position }
    count += Int(is_new)
    row = empty + 1 + position
  }

  others.truncate(left)
  pairs.truncate(count)
  @pairs = pairs
}

fn Mixes.mix_the_rest(edit self, others: [Wire], empty: u32) {
  proved require @extras.is_empty(), @is_well_formed(empty)
  proved require every pair in @pairs { pair.b <= empty }
  proved require every wire in others { wire.from < empty }
  claim @row_of.size == old @row_of.size and @is_well_formed(empty)
  claim every port in 0..@row_of.size {
    every group in 0..Int(empty) {
      @gives(empty, group, port)
        == ((old self).gives(empty, group, port) or is_wired(others, group, port))
    }
  }

  last_shared = empty + u32(@pairs.size)
  for wire in others {
    invariant every extra in @extras { extra.to > last_shared }

    // No two ports have the same mix beyond the shared ones, so an extra reaches just its own port.
    invariant every a in 0..@row_of.size {
      every b in 0..@row_of.size {
        if @row_of[a] == @row_of[b] and @row_of[a] > last_shared { a == b }
      }
    }

    edit row = @row_of[wire.to]
    if row > last_shared {
      @extras.push(Wire { from: wire.from, to: row })
    } else {
      @pairs.push(Pair { a: wire.from, b: row })
      row = empty + u32(@pairs.size)
    }
  }
}

fn Pair.bits(self) -> u64 { u64(@a) | (u64(@b) << 32) }
