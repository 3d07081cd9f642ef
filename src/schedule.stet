// Chooses an order of the links in which a single sweep of the closure settles every group. The
// links are between the groups of buses that groups.stet makes.
//
// Groups that all reach each other form a strongly connected component, and end up with the same
// sources. The order gathers a component's sources in one group, its root, and then spreads them to
// the rest, before it goes on downstream. The components are found by Kosaraju's algorithm.
//
// A poor order would only make the closure slower, since that sweeps on until nothing changes.
import ./fans { Fans }
import ./matrix { Wire, is_wired }
import ./sweep { is_downstream }

// Whether links need no other order, because none goes into a group that an earlier one has left.
// That's usual, since a line or a feed tends to be wired up as it's declared.
pub fn runs_downstream(links: [Wire], group_count: Size) -> Bool {
  claim result == is_downstream(links)

  var has_sent = List.filled(group_count, false)
  for link in links {
    if has_sent[link.to] { return false }
    has_sent[link.from] = true
  }

  true
}

// Each link appears once or twice.
pub fn sweep_order(links: [Wire], group_count: Size) -> List<Wire> {
  claim every link in result { is_wired(links, link.from, link.to) }

  inputs = Fans.of(links, 0, group_count)
  outputs = Fans.of(links.map(link => link.reversed()), 0, group_count)
  var order = List<Wire>()
  for group in group_order(inputs, outputs, group_count) {
    for input in inputs.into(group) { order.push(Wire(input, group)) }
  }

  order
}

// The order in which the groups take in what their inputs carry.
fn group_order(inputs: Fans, outputs: Fans, group_count: Size) -> List<Size> {
  var order = List<Size>(), component = List<Size>()
  var is_placed = List.filled(group_count, false)

  // The order is built from its end. So when a root is met, the components downstream of it have
  // been found, and all else that it reaches is its own component.
  for group in reverse inputs_first(inputs, group_count) {
    if not is_placed[group] {
      find_component(edit component, edit is_placed, outputs, group)
      for member in reverse component[1..] { order.push(member) }
    }

    order.push(group)
  }

  order.reverse()
  order
}

// A group whose inputs are being searched, and the position of the next one.
data Visit { group: Size, next_input: Size = 0 }

// Lists each group after its inputs, except where a loop prevents it. A component's root is its
// last group. The search keeps its own stack, because lines can nest to any depth.
fn inputs_first(links: Fans, group_count: Size) -> List<Size> {
  var finished = List<Size>(), stack = List<Visit>()
  var is_seen = List.filled(group_count, false)
  for start in 0..is_seen.size {
    if is_seen[start] { continue }

    is_seen[start] = true
    stack.push(Visit { group: start })
    while stack.pop() is some(visit) {
      inputs = links.into(visit.group)
      if inputs[visit.next_input..].find_where(input => not is_seen[input]) is some(skipped) {
        at = visit.next_input + skipped
        is_seen[inputs[at]] = true
        stack.push(Visit { group: visit.group, next_input: at + 1 })
        stack.push(Visit { group: inputs[at] })
      } else {
        finished.push(visit.group)
      }
    }
  }

  finished
}

// Fills `component` with a root and the groups that it reaches that aren't in a component yet, each
// after one of its inputs.
fn find_component(edit component: List<Size>, edit is_placed: [Bool], outputs: Fans, root: Size) {
  claim every group in component { group < is_placed.size }

  component.clear()
  component.push(root)
  is_placed[root] = true
  var next = 0
  while next < component.size {
    for group in outputs.into(component[next]) {
      if not is_placed[group] {
        is_placed[group] = true
        component.push(group)
      }
    }

    next += 1
  }
}
