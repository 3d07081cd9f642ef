type Index = Int where 0 <= it < 6

fn mixes_of(listens: [Wire], count: Size) -> Mixes {
  Mixes.of(listens, Groups.of([], count), count)
}

test "each port's row is made of just its groups" (ends: List<(Index, Index)>) {
  listens = ends.map(((bus, port)) => Wire(bus, port))
  mixes = mixes_of(listens, 6)
  var rows = List.filled_by(6, group => Set.of([u32(group)]))
  rows.push(Set())
  for pair in mixes.pairs { rows.push(rows[pair.a].union(rows[pair.b])) }
  for extra in mixes.extras { rows[extra.to].add(extra.from) }

  expect mixes.pairs.size <= 2 * 6
  for port, row in mixes.row_of {
    expect rows[row] == Set.of(listens.filter(wire => wire.to == port).map(wire => wire.from))
  }
}

test "ports on the same two groups share a mix" {
  expect mixes_of([Wire(0, 0), Wire(1, 0), Wire(1, 1), Wire(0, 1), Wire(2, 2)], 4)
    == Mixes { row_of: [5, 5, 2, 4], pairs: [Pair { a: 0, b: 1 }], extras: [] }
}
