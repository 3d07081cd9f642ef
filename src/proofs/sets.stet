// Why each port's chain has just its keys. The key at position n stands for wire n - 1.
part of sets

// Whether a position is that of the last wire to a port before `end`, or is 0 if there's none.
spec fn is_latest(wires: [Wire], position: Int, port: Int, end: Int) -> Bool {
  0 <= position <= end <= wires.size
    and (position == 0 or wires[position - 1].to == port)
    and every at in position..end { wires[at].to != port }
}

// Whether the key of each wire before `end` leads to the one before it that goes to the same port.
spec fn are_chained(keys: [Key], wires: [Wire], end: Int) -> Bool {
  0 <= end <= wires.size < keys.size and every at in 1..end + 1 {
    keys[at].source == wires[at - 1].from
      and is_latest(wires, keys[at].next, wires[at - 1].to, at - 1)
  }
}

proof fn chain_has_the_wires(
  keys: [Key],
  wires: [Wire],
  at: Int,
  port: Int,
  end: Int,
  source: Int,
) {
  require are_chained(keys, wires, wires.size), is_latest(wires, at, port, end)
  decreases at
  claim is_in_chain(keys, at, source) == is_wired(wires[..end], source, port)

  if at > 0 {
    chain_has_the_wires(keys, wires, keys[at].next, port, at - 1, source)
  }
}
