// One sweep of the closure: each link in turn passes on the row that it comes from.
//
// `plain_sweep` says what a sweep does and has the claims. `sweep` is the one that runs.
part proofs/sweep

import ./bit_rows { BitRows }
import ./hearing { flows }
import ./matrix { Wire, are_within, is_wired }

// Whether a link has nothing left to pass on.
pub spec fn is_settled(carried: BitRows, link: Wire) -> Bool {
  every source: Int {
    if carried.is_on(link.from, source) { carried.is_on(link.to, source) }
  }
}

// Whether a source is in this row at the start, or in one that flows to it.
pub spec fn arrives(start: BitRows, links: [Wire], row: Int, source: Int) -> Bool {
  opaque
  any first in 0..start.rows { start.is_on(first, source) and flows(links, first, row) }
}

// Whether each row has only sources that the links can bring it from the start.
pub spec fn is_sound(carried: BitRows, start: BitRows, links: [Wire]) -> Bool {
  every row: Int {
    every source: Int {
      if carried.is_on(row, source) { arrives(start, links, row, source) }
    }
  }
}

// Whether no link goes into a row that an earlier one has left.
pub spec fn is_downstream(links: [Wire]) -> Bool {
  every j in 0..links.size {
    every i in 0..j { links[i].from != links[j].to }
  }
}

// Follows one link at a time, for one source at a time. Returns whether any row gained a source.
pub fn plain_sweep(edit carried: BitRows, links: [Wire]) -> Bool {
  proved require are_within(links, carried.rows, carried.rows)
  claim never panics
  claim carried.includes(old carried) and is_sound(carried, old carried, links)
  claim if not result or is_downstream(links) {
    every link in links { is_settled(carried, link) }
  }

  var has_gained = false
  proof start_is_sound(carried, links)
  for at, link in links {
    // Rows only grow, and only by what the links bring.
    invariant carried.includes(old carried) and is_sound(carried, old carried, links)

    // A link stays settled until the row that it comes from gains a source.
    invariant if not has_gained or is_downstream(links) {
      every i in 0..at { is_settled(carried, links[i]) }
    }

    proof arrives_along(old carried, links, link)
    if pass_each_source(edit carried, link.to, link.from) { has_gained = true }
  }

  has_gained
}

fn pass_each_source(edit carried: BitRows, into: Size, from: Size) -> Bool {
  require into < carried.rows, from < carried.rows
  claim never panics
  claim carried.is_union(old carried, into, old carried, from)
  claim result == (carried != old carried)

  var has_gained = false
  for source in 0..carried.width() {
    invariant every r: Int {
      every c: Int {
        carried.is_on(r, c)
          == ((old carried).is_on(r, c)
            or (r == into and c < source and (old carried).is_on(from, c)))
      }
    }

    if carried.has(from, source) and not carried.has(into, source) {
      carried.set(into, source, true)
      has_gained = true
    }
  }

  has_gained
}

// Passes 64 sources with each word, and several words with each vector instruction.
pub simd fn sweep(edit carried: BitRows, links: [Wire]) -> Bool {
  proved require are_within(links, carried.rows, carried.rows)
  claim same as plain_sweep

  var has_gained = false
  for at, link in links {
    // After each link, the rows are just what the plain sweep has after that link.
    invariant carried == plain_sweep.after(at).carried
      and has_gained == plain_sweep.after(at).has_gained

    if carried.merge(link.to, link.from) { has_gained = true }
    proof bit_rows.same_bits_are_equal(carried, plain_sweep.after(at + 1).carried)
  }

  has_gained
}
