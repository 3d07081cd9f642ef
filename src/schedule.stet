// Chooses an order of the links in which a single sweep of the closure settles every bus.
//
// Buses that all reach each other form a group, and end up with the same sources. The order gathers
// a group's sources in one bus, its root, and then spreads them to the rest, before it goes on
// downstream. The groups are found by Kosaraju's algorithm.
//
// A poor order would only make the closure slower, since that sweeps on until nothing changes.
import ./fans { Fans }
import ./matrix { Wire, is_wired }
import ./sweep { is_downstream }

// Whether links need no other order, because none goes into a bus that an earlier one has left.
// That's usual, since a line or a feed tends to be wired up as it's declared.
pub fn runs_downstream(links: [Wire], bus_count: Size) -> Bool {
  claim result == is_downstream(links)

  var has_sent = List.filled(bus_count, false)
  for link in links {
    if has_sent[link.to] { return false }
    has_sent[link.from] = true
  }

  true
}

// Each link appears once or twice.
pub fn sweep_order(links: [Wire], bus_count: Size) -> List<Wire> {
  claim every link in result { is_wired(links, link.from, link.to) }

  inputs = Fans.of(links, 0, bus_count)
  outputs = Fans.of(links.map(link => link.reversed()), 0, bus_count)
  var order = List<Wire>()
  for bus in bus_order(inputs, outputs, bus_count) {
    for input in inputs.into(bus) { order.push(Wire(input, bus)) }
  }

  order
}

// The order in which the buses take in what their inputs carry.
fn bus_order(inputs: Fans, outputs: Fans, bus_count: Size) -> List<Size> {
  var order = List<Size>(), group = List<Size>()
  var is_grouped = List.filled(bus_count, false)

  // The order is built from its end. So when a root is met, the groups downstream of it have been
  // found, and all else that it reaches is its own group.
  for bus in reverse inputs_first(inputs, bus_count) {
    if not is_grouped[bus] {
      find_group(edit group, edit is_grouped, outputs, bus)
      for member in reverse group[1..] { order.push(member) }
    }

    order.push(bus)
  }

  order.reverse()
  order
}

// A bus whose inputs are being searched, and the position of the next one.
data Visit { bus: Size, next_input: Size = 0 }

// Lists each bus after its inputs, except where a loop prevents it. A group's root is its last bus.
// The search keeps its own stack, because lines can nest to any depth.
fn inputs_first(links: Fans, bus_count: Size) -> List<Size> {
  var finished = List<Size>(), stack = List<Visit>()
  var is_seen = List.filled(bus_count, false)
  for start in 0..is_seen.size {
    if is_seen[start] { continue }

    is_seen[start] = true
    stack.push(Visit { bus: start })
    while stack.pop() is some(visit) {
      inputs = links.into(visit.bus)
      if inputs[visit.next_input..].find_where(input => not is_seen[input]) is some(skipped) {
        at = visit.next_input + skipped
        is_seen[inputs[at]] = true
        stack.push(Visit { bus: visit.bus, next_input: at + 1 })
        stack.push(Visit { bus: inputs[at] })
      } else {
        finished.push(visit.bus)
      }
    }
  }

  finished
}

// Fills `group` with a root and the ungrouped buses that it reaches, each after one of its inputs.
fn find_group(edit group: List<Size>, edit is_grouped: [Bool], outputs: Fans, root: Size) {
  claim every bus in group { bus < is_grouped.size }

  group.clear()
  group.push(root)
  is_grouped[root] = true
  var next = 0
  while next < group.size {
    for bus in outputs.into(group[next]) {
      if not is_grouped[bus] {
        is_grouped[bus] = true
        group.push(bus)
      }
    }

    next += 1
  }
}
