// How well each port hears each source through lines and feeds, and how two such states differ.
//
// Keys from port to port are left out. Each concerns just one listener and one source, and a long
// run can hold any number of them without making this slower.
part proofs/levels

import ./bit_rows { BitRows }
import ./closure
import ./hearing { Route, hears, is_dimmed_route, is_path, level_of }
import ./matrix { Matrix, Node, is_wired }
import ./sets { Sets }
import ./wiring { Wiring }

pub type Level = silent | dimmed | full

pub data Change { listener: u32, source: u32, was: Level, now: Level }

pub type Levels { heard: Sets, at_full_level: Sets }
  claim every listener: Size {
    every source: Size {
      if @at_full_level.has(listener, source) { @heard.has(listener, source) }
    }
  }

// One listener's part of those.
type Row { heard: BitRows, at_full_level: BitRows }

// Whether a source has a path through at least one bus, or is a listener with loopback.
spec fn arrives(wiring: Wiring, listener: Size, source: Size, may_be_dimmed: Bool) -> Bool {
  opaque
  if source == listener { return hears(wiring.matrix, listener, source) }

  any route: Route {
    route.buses.size > 0
      and is_path(wiring.matrix, source, route, listener)
      and (may_be_dimmed or not is_dimmed_route(wiring, source, route))
  }
}

// The level that a source would have if no port had keyed another.
pub spec fn bus_level(wiring: Wiring, listener: Size, source: Size) -> Level {
  opaque
  if arrives(wiring, listener, source, may_be_dimmed: false) { return :full }
  if arrives(wiring, listener, source, may_be_dimmed: true) { :dimmed } else { :silent }
}

pub spec fn Levels.level(self, listener: Size, source: Size) -> Level {
  opaque
  if @at_full_level.has(listener, source) { return :full }
  if @heard.has(listener, source) { :dimmed } else { :silent }
}

// A source is at full level if it's still heard without the dimmed wires.
pub fn Levels.of(wiring: Wiring) -> Levels {
  claim every listener: Size {
    every source: Size {
      result.level(listener, source) == bus_level(wiring, listener, source)
    }
  }

  whole = wiring.matrix.through_buses((_, _) => true)
  undimmed = wiring.matrix.through_buses((from, bus) => not wiring.is_dimmed(from, bus))
  proof hearing_is_arriving(wiring, whole, may_be_dimmed: true)
  proof hearing_is_arriving(wiring, undimmed, may_be_dimmed: false)
  Levels { heard: closure.audible_sets(whole), at_full_level: closure.audible_sets(undimmed) }
}

pub fn Levels.get(self, listener: Size, source: Size) -> Level {
  claim result == @level(listener, source)

  @row(listener).level(source)
}

// What has changed for one listener, in the order of the sources.
pub fn Levels.changes_since(self, before: Levels, listener: u32) -> List<Change> {
  claim every change in result {
    change.listener == listener
      and change.was == before.level(listener, change.source)
      and change.now == @level(listener, change.source)
      and change.was != change.now
  }

  claim every source: Size {
    if before.level(listener, source) != @level(listener, source) {
      any change in result { change.source == source }
    }
  }

  claim every j in 0..result.size {
    every i in 0..j { result[i].source < result[j].source }
  }

  (was, now) = (before.row(listener), @row(listener))
  var differing = BitRows.new(1, now.heard.width())
  differing.add_differences(was.heard, now.heard)
  differing.add_differences(was.at_full_level, now.at_full_level)
  differing.members(0).map(source => {
    Change { listener, source: u32(source), was: was.level(source), now: now.level(source) }
  })
}

fn Levels.row(self, listener: Size) -> Row {
  Row { heard: @heard.row(listener), at_full_level: @at_full_level.row(listener) }
}

fn Row.level(self, source: Size) -> Level {
  if @at_full_level.has(0, source) {
    :full
  } else if @heard.has(0, source) {
    :dimmed
  } else {
    :silent
  }
}
