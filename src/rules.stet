// The spec's rules, stated of the walk, of the closure, and of any entry in a report. What `show`
// writes is proved to be made of such entries, by `listing.describe`.
import ./closure
import ./hearing { Entry, Route, is_dimmed_route, is_path, level_of }
import ./levels
import ./matrix { Matrix, Node }
import ./walk
import ./wiring { Description, Wiring }

// This is the comparison that `bench` makes.
pub proof fn methods_agree(matrix: Matrix) {
  claim if closure.audible_sets(matrix) returns fast and walk.audible_sets(matrix) returns plain {
    if fast.matches(plain) returns are_identical { are_identical }
  }
}

pub proof fn show_agrees_with_both_methods(matrix: Matrix, entry: Entry, source: Size) {
  require entry.has_right_set(matrix)

  spec is_shown = entry.sources.has(source)
  claim if walk.audible_sets(matrix) returns sets { sets.is_on(entry.listener, source) == is_shown }
  claim if closure.audible_sets(matrix) returns sets {
    sets.has(entry.listener, source) == is_shown
  }
}

pub proof fn a_port_hears_itself_only_by_loopback(matrix: Matrix, port: Size, entry: Entry) {
  require port < matrix.ports.size

  spec has_loopback = matrix.ports[port].has_loopback
  claim if walk.audible_sets(matrix) returns sets { sets.is_on(port, port) == has_loopback }
  claim if closure.audible_sets(matrix) returns sets { sets.has(port, port) == has_loopback }
  claim if entry.has_right_set(matrix) and entry.listener == port {
    entry.sources.has(port) == has_loopback
  }
}

pub proof fn nobody_else_hears_a_listen_only_port(
  matrix: Matrix,
  port: Size,
  other: Size,
  entry: Entry,
) {
  require port < matrix.ports.size, matrix.ports[port].is_listen_only, other != port
  claim if walk.audible_sets(matrix) returns sets { not sets.is_on(other, port) }
  claim if closure.audible_sets(matrix) returns sets { not sets.has(other, port) }
  claim if entry.has_right_set(matrix) and entry.listener == other { not entry.sources.has(port) }
}

// Unless its own statement says listen-only, a port is heard where it talks, and its key cuts in.
pub proof fn every_other_port_can_talk(
  description: Description,
  studio: Wiring,
  talker: Size,
  bus: Size,
  entry: Entry,
) {
  spec (statements, matrix) = (description.statements, studio.matrix)
  spec (name, bus_name) = (studio.name_of(:port(talker)), studio.name_of(:bus(bus)))

  require studio.is_described_by(statements), entry.has_right_set(matrix)
  require talker < matrix.ports.size
  require not any words in statements { wiring.says_listen_only(words, name) }

  spec is_another = entry.listener < matrix.ports.size and entry.listener != talker
  spec has_keyed = bus < matrix.bus_count and statements.has(["key", name, bus_name])
  spec has_joined = bus < matrix.bus_count and statements.has(["join", name, bus_name])
  claim if is_another and statements.has(["key", name, studio.name_of(:port(entry.listener))]) {
    entry.sources.has(talker)
  }

  claim if is_another
      and (has_keyed or has_joined)
      and matrix.has_wire(:bus(bus), :port(entry.listener)) {
    entry.sources.has(talker)
  }

  claim if has_keyed and studio.is_feed(:bus(bus)) { studio.is_interrupted(bus) }

  wiring.a_talker_is_wired(studio, statements, talker, :port(entry.listener))
  wiring.a_talker_is_wired(studio, statements, talker, :bus(bus))
  if matrix.has_wire(:port(talker), :bus(bus)) { hearing.carries_its_talkers(matrix, bus, talker) }
}

// A private word stays private. A port that talks into no line or feed is heard only by the ports
// that it has keyed, however those are wired.
pub proof fn a_direct_key_is_private(matrix: Matrix, talker: Size, other: Size, entry: Entry) {
  require every wire in matrix.talks { wire.from != talker }
  require not matrix.has_wire(:port(talker), :port(other)), other != talker
  claim if walk.audible_sets(matrix) returns sets { not sets.is_on(other, talker) }
  claim if closure.audible_sets(matrix) returns sets { not sets.has(other, talker) }
  claim if entry.has_right_set(matrix) and entry.listener == other { not entry.sources.has(talker) }
}

// Whatever is added to a description, whether keys, joins or other statements, each port still
// hears all that it did, and its entry still has those sources, under the same names.
pub proof fn more_statements_take_no_source_away(
  description: Description,
  more: Description,
  before: Wiring,
  after: Wiring,
  was: Entry,
  now: Entry,
) {
  require before.is_described_by(description.statements)
  require after.is_described_by(description.statements + more.statements)
  claim hearing.loses_no_source(before.matrix, after.matrix)
  claim if was.has_right_set(before.matrix)
      and now.has_right_set(after.matrix)
      and was.listener == now.listener {
    every source in was.sources { now.sources.has(source) }
  }

  claim before.port_names.list().is_prefix_of(after.port_names.list())

  wiring.more_statements_keep_the_matrix(before, after, description.statements, more.statements)
  hearing.growing_loses_no_source(before.matrix, after.matrix)
}

// A report puts "(dimmed)" after a bus just where `is_dimmed` is true of what comes before it.
pub proof fn only_an_interrupted_programme_is_dimmed(
  description: Description,
  studio: Wiring,
  from: Node,
  bus: Size,
) {
  require studio.is_described_by(description.statements)
  require studio.matrix.has(from), bus < studio.matrix.bus_count
  claim studio.is_dimmed(from, bus)
    == studio.is_interrupted_programme(description.statements, from, bus)

  wiring.dimming_follows_the_statements(studio, description.statements, from, bus)
}

// An engineer takes "(dimmed)" to mean that the interrupt works, so no other way may get round it.
pub proof fn a_source_is_dimmed_only_if_every_path_is(studio: Wiring, entry: Entry, at: Size) {
  require entry.is_right(studio), at < entry.sources.size, entry.sources[at] != entry.listener

  spec source = entry.sources[at]
  claim is_dimmed_route(studio, source, entry.routes[at]) == every route: Route {
    if is_path(studio.matrix, source, route, entry.listener) {
      is_dimmed_route(studio, source, route)
    }
  }
}

// `live` is proved to list the differences in `level_of`. That's what a report's entry says.
pub proof fn levels_are_what_show_prints(studio: Wiring, entry: Entry, source: Size) {
  require entry.is_right(studio)

  spec level = level_of(studio, entry.listener, source)
  claim (level != :silent) == entry.sources.has(source)
  claim every at, listed in entry.sources {
    if listed == source {
      (level == :dimmed) == is_dimmed_route(studio, source, entry.routes[at])
    }
  }
}

// So a wiring that events have edited has the levels of one that's read from the edited file.
pub proof fn levels_depend_only_on_the_statements(
  description: Description,
  edited: Wiring,
  reread: Wiring,
  listener: Size,
  source: Size,
) {
  require edited.is_described_by(description.statements),
    reread.is_described_by(description.statements)
  claim level_of(edited, listener, source) == level_of(reread, listener, source)
  claim edited.port_names.list() == reread.port_names.list()

  wiring.more_statements_keep_the_matrix(edited, reread, description.statements, [])
  wiring.more_statements_keep_the_matrix(reread, edited, description.statements, [])
  wiring.dimming_is_the_same(edited, reread, description.statements)
  levels.same_buses_give_same_levels(edited, reread, listener, source)

  // That leaves the direct keys, which are the same in both.
  levels.level_is_by_key_or_bus(edited, listener, source)
  levels.level_is_by_key_or_bus(reread, listener, source)
  prove edited.matrix.has_wire(:port(source), :port(listener))
    == reread.matrix.has_wire(:port(source), :port(listener))
}

// A move finds nothing to leave when its `leave` would, and leaves the description that its two
// events would. By the rule above, every port then hears the same sources at the same levels.
pub proof fn a_move_is_its_two_events(
  description: Description,
  member: List<u8>,
  from: List<u8>,
  to: List<u8>,
) {
  spec statements = description.statements
  spec (move, leave) = (["move", member, from, to], ["leave", member, from])
  claim wiring.finds_nothing(move, statements) == wiring.finds_nothing(leave, statements)
  claim wiring.edited(statements, move) == wiring.edited(
    wiring.edited(statements, leave),
    if statements.has(["join", member, from]) {
      ["join", member, to]
    } else {
      ["listen", member, to]
    },
  )

  prove statements.filter(words => not wiring.takes_away(move, words))
    == wiring.edited(statements, leave)
}

// Turning the selector there and back leaves everyone hearing what they did.
pub proof fn a_move_is_undone_by_moving_back(
  description: Description,
  member: List<u8>,
  from: List<u8>,
  to: List<u8>,
  before: Wiring,
  between: Wiring,
  after: Wiring,
  listener: Size,
  source: Size,
) {
  spec (there, back) = (["move", member, from, to], ["move", member, to, from])
  spec moved = wiring.edited(description.statements, there)

  require before.is_described_by(description.statements),
    before.accepts(there, description.statements)
  require between.is_described_by(moved), after.is_described_by(wiring.edited(moved, back))

  claim between.accepts(back, moved)
  claim level_of(after, listener, source) == level_of(before, listener, source)
  claim after.port_names.list() == before.port_names.list()

  wiring.moving_back_is_accepted(before, between, description.statements, member, from, to)
  wiring.moving_back_asks_for_the_same(before, after, description.statements, member, from, to)
  levels_depend_only_on_the_statements(description, after, before, listener, source)
}
