// One sweep of the closure: each link in turn passes on the row that it comes from.
//
// `plain_sweep` says what a sweep does and has the claims. `sweep` is the one that runs.
import ./bit_rows { BitRows }
import ./matrix { Wire }

// Whether a link has nothing left to pass on.
pub spec fn is_settled(carried: BitRows, link: Wire) -> Bool {
  every source: Int {
    if carried.is_on(link.from, source) { carried.is_on(link.to, source) }
  }
}

// Follows one link at a time, for one source at a time. Returns whether any row gained a source.
pub fn plain_sweep(edit carried: BitRows, links: [Wire]) -> Bool {
  claim carried.includes(old carried)
  claim if not result {
    every link in links { is_settled(carried, link) }
  }

  var has_gained = false
  for link in links {
    if pass_each_source(edit carried, link.to, link.from) { has_gained = true }
  }

  has_gained
}

fn pass_each_source(edit carried: BitRows, into: Size, from: Size) -> Bool {
  require into < carried.rows, from < carried.rows
  claim never panics
  claim carried.is_union(old carried, into, old carried, from)
  claim result == (carried != old carried)

  var has_gained = false
  for source in 0..carried.width() {
    invariant every r: Int {
      every c: Int {
        carried.is_on(r, c)
          == ((old carried).is_on(r, c)
            or (r == into and c < source and (old carried).is_on(from, c)))
      }
    }

    if carried.has(from, source) and not carried.has(into, source) {
      carried.set(into, source, true)
      has_gained = true
    }
  }

  has_gained
}

// Passes 64 sources with each word, and several words with each vector instruction.
pub simd fn sweep(edit carried: BitRows, links: [Wire]) -> Bool {
  claim same as plain_sweep

  var has_gained = false
  for at, link in links {
    // After each link, the rows are just what the plain sweep has after that link.
    invariant carried == plain_sweep.after(at).carried
      and has_gained == plain_sweep.after(at).has_gained

    if carried.merge(link.to, link.from) { has_gained = true }
    proof bit_rows.same_bits_are_equal(carried, plain_sweep.after(at + 1).carried)
  }

  has_gained
}
