// Buses that are joined to each other carry the same sources, so the closure gives them one row.
import ./matrix { Wire }

pub data Groups {
  count: Size,
  of_bus: List<u32>,

  // The links between different groups, in their first order.
  links: List<Wire>,
}

// A join is known by its two links, which are next to each other. Buses that reach each other in
// any other way stay in different groups, which costs a row but changes no set.
pub fn Groups.of(links: [Wire], bus_count: Size) -> Groups {
  // A union-find forest, in which no bus comes before its parent.
  var parents = List.filled_by(bus_count, bus => u32(bus)), one_way = List<Wire>(), at = 0
  one_way.reserve(links.size)
  while at < links.size {
    link = links[at]
    if links.get(at + 1) == link.reversed() {
      (a, b) = (root(edit parents, link.from), root(edit parents, link.to))
      parents[max(a, b)] = min(a, b)
      at += 2
    } else {
      one_way.push(link)
      at += 1
    }
  }

  // Each parent is replaced by its group's number, which a root takes from the count.
  var count: Size = 0
  for bus in 0..bus_count {
    parent = replace(edit parents[bus], u32(count))
    parents[bus] = parents[parent]
    count += Int(parent == bus)
  }

  for edit link in one_way {
    link = Wire { from: parents[link.from], to: parents[link.to] }
  }

  one_way.retain(link => link.from != link.to)
  Groups { count, of_bus: parents, links: one_way }
}

// Halves the path as it goes, so that the next search is shorter.
inline fn root(edit parents: [u32], bus: u32) -> u32 {
  var at = parents[bus]
  while parents[at] != at {
    parents[at] = parents[parents[at]]
    at = parents[at]
  }

  at
}
