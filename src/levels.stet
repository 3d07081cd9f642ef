// How well each port hears each source through lines and feeds, and how two such states differ.
//
// Keys from port to port are left out. Each concerns just one listener and one source, and a long
// run can hold any number of them without making this slower.
import ./bit_rows { BitRows }
import ./closure
import ./sets { Sets }
import ./wiring { Wiring }

pub type Level = silent | dimmed | full

pub data Change { listener: u32, source: u32, was: Level, now: Level }

pub type Levels { heard: Sets, at_full_level: Sets }

// One listener's part of those.
type Row { heard: BitRows, at_full_level: BitRows }

// A source is at full level if it's still heard when every dimmed wire is cut.
pub fn Levels.of(wiring: Wiring) -> Levels {
  Levels {
    heard: closure.audible_sets(wiring.matrix.through_buses((_, _) => true)),
    at_full_level: closure.audible_sets(
      wiring.matrix.through_buses((from, bus) => not wiring.is_dimmed(from, bus))
    ),
  }
}

pub fn Levels.get(self, listener: Size, source: Size) -> Level { @row(listener).level(source) }

// What has changed for one listener, in the order of the sources.
pub fn Levels.changes_since(self, before: Levels, listener: u32) -> List<Change> {
  (was, now) = (before.row(listener), @row(listener))
  var differing = BitRows.new(1, now.heard.width())
  differing.add_differences(was.heard, now.heard)
  differing.add_differences(was.at_full_level, now.at_full_level)
  differing.members(0).map(source => {
    Change { listener, source: u32(source), was: was.level(source), now: now.level(source) }
  })
}

fn Levels.row(self, listener: Size) -> Row {
  Row { heard: @heard.row(listener), at_full_level: @at_full_level.row(listener) }
}

fn Row.level(self, source: Size) -> Level {
  if @at_full_level.has(0, source) {
    :full
  } else if @heard.has(0, source) {
    :dimmed
  } else {
    :silent
  }
}
