type Bus = Int where 0 <= it < 8

test "a group is the buses that joins connect" (joins: List<(Bus, Bus)>) {
  var links = List<Wire>(), model = List.filled_by(8, bus => bus)
  for (a, b) in joins {
    links.extend([Wire(a, b), Wire(b, a)])
    model = model.map(label => if label == model[a] { model[b] } else { label })
  }

  groups = Groups.of(links, 8)
  expect groups.links.is_empty()
  expect Set.of(groups.of_bus) == Set.of(List.filled_by(groups.count, group => u32(group)))
  for a in 0..8 {
    for b in 0..8 {
      expect (groups.of_bus[a] == groups.of_bus[b]) == (model[a] == model[b])
    }
  }
}

test "one-way links are kept, unless they're inside a group" {
  expect Groups.of([Wire(2, 0), Wire(1, 2), Wire(2, 1), Wire(1, 2), Wire(0, 1)], 3)
    == Groups { count: 2, of_bus: [0, 1, 1], links: [Wire(1, 0), Wire(0, 1)] }
}
