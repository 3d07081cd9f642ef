// Chooses the row that has all that each port hears through buses. For a port on one group of buses
// that's the group's own. A port on several needs a mix, which is a row that joins theirs.
import ./groups { Groups }
import ./matrix { Wire }

pub data Pair { a: u32, b: u32 }

// The rows are numbered with the groups' first, then an empty one, and then one for each pair.
pub data Mixes {
  row_of: List<u32>,

  // The two earlier rows that each mix starts from.
  pairs: List<Pair>,

  // The groups that are then added to mixes that a port has to itself.
  extras: List<Wire>,
}

// Ports on the same two groups usually share their mix. A port on more has one of its own, so there
// are at most two mixes for each port.
pub fn Mixes.of(listens: [Wire], groups: Groups, port_count: Size) -> Mixes {
  empty = u32(groups.count)
  var row_of = List.filled(port_count, empty)

  // Each port takes its last group, and the others are set aside. Whether there's one to set aside
  // is too hard to predict for a branch.
  var others = List.filled(listens.size, Wire { from: 0, to: 0 }), count: Size = 0
  for wire in listens {
    group = groups.of_bus[wire.from]
    other = replace(edit row_of[wire.to], group)
    others[count] = Wire { from: other, to: wire.to }
    count += Int((other != empty) & (other != group))
  }

  others.truncate(count)
  var mixes = Mixes { row_of, pairs: [], extras: [] }
  mixes.mix_pairs(edit others, empty)
  mixes.mix_the_rest(others, empty)
  mixes
}

// Gives each port a mix with one of its other groups, and leaves any more in `others`.
fn Mixes.mix_pairs(edit self, edit others: List<Wire>, empty: u32) {
  // A cache of positions in `pairs`. If it forgets a pair, that just gets a second mix.
  bits = others.size.bit_width() + 1
  var recent = List.filled(1 << bits, u32(0))
  var pairs = List.filled(others.size + 1, Pair { a: empty, b: empty })
  var count: Size = 0, left: Size = 0
  for at in 0..others.size {
    wire = others[at]
    edit row = @row_of[wire.to]
    if row > empty {
      others[left] = wire
      left += 1
      continue
    }

    pair = Pair { a: min(row, wire.from), b: max(row, wire.from) }
    edit position = recent[Int((pair.bits() *% 0x9e37_79b9_7f4a_7c15) >> (64 - bits))]
    is_new = pairs[position].bits() != pair.bits()
    pairs[count] = pair
    position = if is_new { u32(count) } else { position }
    count += Int(is_new)
    row = empty + 1 + position
  }

  others.truncate(left)
  pairs.truncate(count)
  @pairs = pairs
}

fn Mixes.mix_the_rest(edit self, others: [Wire], empty: u32) {
  last_shared = empty + u32(@pairs.size)
  for wire in others {
    edit row = @row_of[wire.to]
    if row > last_shared {
      @extras.push(Wire { from: wire.from, to: row })
    } else {
      @pairs.push(Pair { a: wire.from, b: row })
      row = empty + u32(@pairs.size)
    }
  }
}

fn Pair.bits(self) -> u64 { u64(@a) | (u64(@b) << 32) }
