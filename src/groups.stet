// Buses that are joined to each other carry the same sources, so the closure gives them one row.
part proofs/groups

import ./hearing { flows }
import ./matrix { Wire, are_within, is_wired }

pub data Groups {
  count: Size,
  of_bus: List<u32>,

  // The links between different groups, in their first order.
  links: List<Wire>,
}

// Whether the buses of each group all flow to each other, and the groups are linked just as their
// buses are.
pub spec fn Groups.are_of(self, links: [Wire], bus_count: Int) -> Bool {
  @of_bus.size == bus_count
    and are_within(links, bus_count, bus_count)
    and (every group in @of_bus { group < @count })
    and (every a in 0..bus_count {
      every b in 0..bus_count {
        if @of_bus[a] == @of_bus[b] { flows(links, a, b) }
      }
    })
    and (every link in links {
      @of_bus[link.from] == @of_bus[link.to]
        or is_wired(@links, @of_bus[link.from], @of_bus[link.to])
    })
    and every link in @links {
      any wire in links {
        @of_bus[wire.from] == link.from and @of_bus[wire.to] == link.to
      }
    }
}

// A join is known by its two links, which are next to each other. Buses that reach each other in
// any other way stay in different groups, which costs a row but changes no set.
pub fn Groups.of(links: [Wire], bus_count: Size) -> Groups {
  proved require are_within(links, bus_count, bus_count)
  claim result.are_of(links, bus_count)

  // A union-find forest, in which no bus comes before its parent.
  var parents = List.filled_by(bus_count, bus => u32(bus)), one_way = List<Wire>(), at = 0
  one_way.reserve(links.size)
  spec var roots = range_list(0, bus_count)
  prove every bus in 0..bus_count { flows(links, bus, bus) } by {
    hearing.flows_to_itself(links, bus)
  }

  while at < links.size {
    invariant 0 <= at <= links.size
      and roots.size == bus_count
      and is_forest(parents, roots)
      and are_joined(links, roots)
    invariant every link in one_way { links.has(link) }
    invariant every i in 0..at {
      roots[links[i].from] == roots[links[i].to] or one_way.has(links[i])
    }

    link = links[at]
    if links.get(at + 1) == link.reversed() {
      a = root(edit parents, link.from, proof_only(roots))
      b = root(edit parents, link.to, proof_only(roots))
      proof joining_keeps_the_forest(parents, roots, links, link)
      parents[max(a, b)] = min(a, b)
      spec roots = merged(roots, a, b)
      at += 2
    } else {
      one_way.push(link)
      at += 1
    }
  }

  // Each parent is replaced by its group's number, which a root takes from the count.
  var count: Size = 0
  for bus in 0..bus_count {
    invariant every i in 0..bus { parents[i] < count and parents[i] == parents[roots[i]] }
    invariant every i in 0..bus {
      every j in 0..bus {
        if parents[i] == parents[j] { roots[i] == roots[j] }
      }
    }

    parent = replace(edit parents[bus], u32(count))
    parents[bus] = parents[parent]
    count += Int(parent == bus)
  }

  for edit link in one_way {
    link = Wire { from: parents[link.from], to: parents[link.to] }
  }

  one_way.retain(link => link.from != link.to)
  Groups { count, of_bus: parents, links: one_way }
}

// Halves the path as it goes, so that the next search is shorter.
inline fn root(edit parents: [u32], bus: u32, roots: ProofOnly<List<Int>>) -> u32 {
  proved require is_forest(parents, roots), bus < parents.size
  claim is_forest(parents, roots) and result == roots[bus]

  var at = parents[bus]
  while parents[at] != at {
    invariant is_forest(parents, roots) and at < parents.size and roots[at] == roots[bus]

    parents[at] = parents[parents[at]]
    at = parents[at]
  }

  at
}
