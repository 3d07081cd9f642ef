// Why the changes that an edit makes are found where `Rehearsal.apply` looks for them.
part of live

proof fn a_direct_key_changes_one_level(
  before: Wiring,
  after: Wiring,
  rewiring: Rewiring,
  keyed: Size,
  talker: Size,
) {
  require before.can_apply(rewiring), after.differs_only_by(before, rewiring)
  require rewiring.tie() == Tie { how: :key, first: :port(talker), second: :port(keyed) }
  claim every listener: Size {
    every source: Size {
      bus_level(before, listener, source) == bus_level(after, listener, source)
        and (level_of(before, listener, source) == level_of(after, listener, source)
          or (listener == keyed and source == talker))
    }
  } by {
    levels.same_buses_give_same_levels(before, after, listener, source)

    // Before and after alike, a level is that of a direct key, or else that of the buses.
    levels.level_is_by_key_or_bus(before, listener, source)
    levels.level_is_by_key_or_bus(after, listener, source)
    prove before.matrix.has_wire(:port(source), :port(listener))
        == after.matrix.has_wire(:port(source), :port(listener))
      or (listener == keyed and source == talker)
  }
}

proof fn other_edits_change_bus_levels(before: Wiring, after: Wiring, rewiring: Rewiring) {
  require before.can_apply(rewiring), after.differs_only_by(before, rewiring)
  require rewiring.tie().second is :bus(_)
  claim every listener: Size {
    every source: Size {
      if after.matrix.has_wire(:port(source), :port(listener)) {
        level_of(before, listener, source) == level_of(after, listener, source)
      } else {
        level_of(before, listener, source) == bus_level(before, listener, source)
          and level_of(after, listener, source) == bus_level(after, listener, source)
      }
    }
  } by {
    // The direct keys are the same before and after, and hide any change through the buses.
    levels.level_is_by_key_or_bus(before, listener, source)
    levels.level_is_by_key_or_bus(after, listener, source)
  }
}

proof fn edits_go_one_way(before: Wiring, after: Wiring, rewiring: Rewiring) {
  require after.differs_only_by(before, rewiring), rewiring is not :move(_, _)
  claim if rewiring is :add(_) {
    hearing.loses_no_source(before.matrix, after.matrix)
  } else {
    hearing.loses_no_source(after.matrix, before.matrix)
  }

  // Taking wires away is adding them, seen backward.
  if rewiring is :add(_) {
    hearing.growing_loses_no_source(before.matrix, after.matrix)
  } else {
    hearing.growing_loses_no_source(after.matrix, before.matrix)
  }
}

proof fn differences_add_up(
  changes: [Change],
  more: [Change],
  before: Wiring,
  after: Wiring,
  listeners: [u32],
  at: Size,
) {
  require at < listeners.size, not listeners[..at].has(listeners[at])
  require are_differences(changes, before, after, listeners[..at])
  require are_differences(more, before, after, [listeners[at]])
  claim are_differences(changes + more, before, after, listeners[..at + 1])
}
