// What the union-find forest stands for. `roots` has the root of each bus.
part of groups

spec fn is_forest(parents: [u32], roots: [Int]) -> Bool {
  parents.size == roots.size and every bus in 0..parents.size {
    0 <= roots[bus] <= parents[bus] <= bus
      and roots[parents[bus]] == roots[bus]
      and (parents[bus] == bus) == (roots[bus] == bus)
  }
}

// Whether buses with the same root flow to each other.
spec fn are_joined(links: [Wire], roots: [Int]) -> Bool {
  every a in 0..roots.size {
    every b in 0..roots.size {
      if roots[a] == roots[b] { flows(links, a, b) }
    }
  }
}

spec fn merged(roots: [Int], a: Int, b: Int) -> List<Int> {
  roots.map(root => if root == max(a, b) { min(a, b) } else { root })
}

proof fn joining_keeps_the_forest(parents: [u32], roots: [Int], links: [Wire], link: Wire) {
  require is_forest(parents, roots),
    are_joined(links, roots),
    link.from < roots.size,
    link.to < roots.size
  require is_wired(links, link.from, link.to), is_wired(links, link.to, link.from)

  spec a = roots[link.from]
  spec b = roots[link.to]
  claim is_forest(parents.with_item_at(max(a, b), u32(min(a, b))), merged(roots, a, b))
  claim are_joined(links, merged(roots, a, b))

  prove every bus in 0..roots.size { roots[roots[bus]] == roots[bus] }

  // The two groups now flow to each other.
  prove every x in 0..roots.size {
    every y in 0..roots.size {
      if roots[x] == a and roots[y] == b { flows(links, x, y) and flows(links, y, x) }
    }
  } by {
    // From x across the link to y, and back across its reverse.
    hearing.flows_along(links, x, link.from, link.to)
    hearing.flows_on(links, x, link.to, y)
    hearing.flows_along(links, y, link.to, link.from)
    hearing.flows_on(links, y, link.from, x)  // This completes the way back.
  }
}
