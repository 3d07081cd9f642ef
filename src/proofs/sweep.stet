// Lemmas about what sweeps can bring to a row.
part of sweep

pub proof fn start_is_sound(start: BitRows, links: [Wire]) {
  claim is_sound(start, start, links)

  prove every row: Int { flows(links, row, row) } by { hearing.flows_to_itself(links, row) }
}

proof fn arrives_along(start: BitRows, links: [Wire], link: Wire) {
  require links.has(link)
  claim every source: Int {
    if arrives(start, links, link.from, source) { arrives(start, links, link.to, source) }
  }

  prove every first in 0..start.rows {
    if flows(links, first, link.from) { flows(links, first, link.to) }
  } by {
    hearing.flows_along(links, first, link.from, link.to)
  }
}

// What's true of the rows that start with a source, and passes along each link, is true of every
// row that it arrives at.
pub proof fn holds_on_arrival(
  start: BitRows,
  links: [Wire],
  row: Int,
  source: Int,
  holds: fn(Int) -> Bool,
) {
  require every first in 0..start.rows {
    if start.is_on(first, source) { holds(first) }
  }

  require every link in links {
    if holds(link.from) { holds(link.to) }
  }

  require arrives(start, links, row, source)
  claim holds(row)

  prove every first in 0..start.rows {
    if start.is_on(first, source) and flows(links, first, row) { holds(row) }
  } by {
    hearing.holds_downstream(links, first, row, holds)
  }
}

// Sound rows are still sound after a sweep along any of the same links.
pub proof fn stays_sound(
  after: BitRows,
  before: BitRows,
  swept: [Wire],
  start: BitRows,
  links: [Wire],
) {
  require is_sound(before, start, links), is_sound(after, before, swept)
  require every link in swept { is_wired(links, link.from, link.to) }
  claim is_sound(after, start, links)

  prove every row: Int {
    every source: Int {
      if after.is_on(row, source) { arrives(start, links, row, source) }
    }
  } by {
    prove every link in links {
      if arrives(start, links, link.from, source) { arrives(start, links, link.to, source) }
    } by {
      arrives_along(start, links, link)
    }

    holds_on_arrival(before, swept, row, source, other => arrives(start, links, other, source))
  }
}
