// Lemmas about what sweeps can bring to a row.
part of sweep

proof fn start_is_sound(start: BitRows, links: [Wire]) {
  claim is_sound(start, start, links)

  prove every row: Int { flows(links, row, row) } by { hearing.flows_to_itself(links, row) }
}

proof fn arrives_along(start: BitRows, links: [Wire], link: Wire) {
  require links.has(link)
  claim every source: Int {
    if arrives(start, links, link.from, source) { arrives(start, links, link.to, source) }
  }

  prove every first in 0..start.rows {
    if flows(links, first, link.from) { flows(links, first, link.to) }
  } by {
    hearing.flows_along(links, first, link.from, link.to)
  }
}
