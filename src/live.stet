// Carries out the events of `live`, and words their answers.
part proofs/live

import ./hearing { are_differences, level_of }
import ./levels { Change, Level, Levels, bus_level }
import ./listing
import ./refusals { Refusal }
import ./wiring {
  LiveWiring, Rewiring, Tie, Wiring, edited, is_addition, is_move, is_removal, is_ruled_out,
  moves_a_listener, words_in,
}
import ./words { has_words, split_line }

pub type Rehearsal {
  studio: LiveWiring,
  levels: Levels,

  // The ports whose changes are listed, in that order.
  listeners: List<u32>,
}
  // The levels are never out of date.
  claim every listener: Size {
    every source: Size {
      @levels.level(listener, source) == bus_level(@studio.wiring, listener, source)
    }
  }

  claim every j in 0..@listeners.size {
    every i in 0..j { @listeners[i] != @listeners[j] }
  }

// A listener that's given twice counts once.
pub fn Rehearsal.new(take studio: LiveWiring, listeners: [u32]) -> Rehearsal {
  claim identical(result.studio, studio)
  claim every port: u32 { result.listeners.has(port) == listeners.has(port) }

  levels = Levels.of(studio.wiring)
  Rehearsal { studio, levels, listeners: Set.of(listeners).keys() }
}

// Fails with a Refusal, and writes nothing, if the event is refused.
pub fn Rehearsal.answer<E>(edit self, line: [u8], has_end: Bool, write: fn([u8]) fails E) {
  spec event_words = words_in(line)
  claim if succeeds {
    @studio.statements == edited(old @studio.statements, event_words)
  }

  spec is_good = (has_end or event_words.is_empty())
    and (old @studio).wiring.accepts(event_words, old @studio.statements)
  claim if succeeds { is_good }
  claim if is_good and every byte in line { byte is ' '..='~' | '\t' } { never fails Refusal(_) }

  // A refused event changes no later answer.
  claim if fails Refusal(_) { identical(self, old self) }

  // A move never puts a listener on air.
  claim if succeeds and moves_a_listener(event_words, old @studio.statements) {
    @studio.wiring.puts_nothing_new_on((old @studio).wiring, event_words[3])
  }

  // What's worded is just what has changed, or the entry of the port that was named.
  claim if succeeds
      and (is_addition(event_words) or is_removal(event_words) or is_move(event_words)) {
    write_changes returned _
  }

  claim before write_changes(after, _, changes, _) {
    after.is_described_by(edited(old @studio.statements, event_words))
      and are_differences(changes, (old @studio).wiring, after, old @listeners)
      and (is_move(event_words) or every change in changes {
        (if is_addition(event_words) { change.now } else { change.was }) != :silent
      })
  }

  claim if succeeds and event_words.size == 2 { listing.describe returned _ }
  claim before listing.describe(shown, ports, _) {
    identical(shown, (old @studio).wiring)
      and ports.size == 1
      and event_words == ["show", shown.name_of(:port(ports[0]))]
  }

  // What's left of an event that was cut short may be another event.
  if not has_end and has_words(line) { fail Refusal.no_line_end }

  words = split_line(line) catch mistake { fail Refusal.mistake(mistake) }
  if words.is_empty() { return }

  match @studio.wiring.event_in(words) {
    :show(port) => _ = listing.describe(@studio.wiring, [u32(port)], write)
    :rewire(rewiring) => {
      changes = @apply(rewiring)
      write_changes(@studio.wiring, words, changes, write)
    }
  }
}

fn Rehearsal.apply(edit self, rewiring: Rewiring) -> List<Change> {
  proved require @studio.wiring.can_apply(rewiring)
  spec event_words = (old @studio).wiring.spells(rewiring)
  claim fails == is_ruled_out(event_words, old @studio.statements)
  claim if fails { identical(self, old self) }
  claim if succeeds {
    @studio.statements == edited(old @studio.statements, event_words)
  }

  claim if succeeds {
    are_differences(result, (old @studio).wiring, @studio.wiring, @listeners)
  }

  claim if succeeds and moves_a_listener(event_words, old @studio.statements) {
    @studio.wiring.puts_nothing_new_on((old @studio).wiring, event_words[3])
  }

  // Adding never reports a loss, and taking away never reports a gain. A move does both.
  claim if succeeds and rewiring is not :move(_, _) {
    every change in result {
      (if rewiring is :add(_) { change.now } else { change.was }) != :silent
    }
  } by {
    edits_go_one_way((old @studio).wiring, @studio.wiring, rewiring)
  }

  // A key from port to port changes at most what the one hears of the other.
  if rewiring.tie() is Tie { how: :key, first: :port(source), second: :port(listener) } {
    was = @level(listener, source)
    @studio.apply(rewiring)
    proof a_direct_key_changes_one_level(
      (old @studio).wiring,
      @studio.wiring,
      rewiring,
      listener,
      source,
    )
    now = @level(listener, source)
    if was == now or not @listeners.has(u32(listener)) { return [] }
    return [Change { listener: u32(listener), source: u32(source), was, now }]
  }

  @studio.apply(rewiring)
  before = replace(edit @levels, Levels.of(@studio.wiring))
  proof other_edits_change_bus_levels((old @studio).wiring, @studio.wiring, rewiring)
  var changes = List<Change>()
  for at, listener in @listeners {
    invariant are_differences(changes, (old @studio).wiring, @studio.wiring, @listeners[..at])

    var more = @levels.changes_since(before, listener)
    more.retain(change => not @studio.is_keyed(change.source, listener))
    prove are_differences(more, (old @studio).wiring, @studio.wiring, [listener])
    proof differences_add_up(changes, more, (old @studio).wiring, @studio.wiring, @listeners, at)
    changes.append(more)
  }

  changes
}

fn Rehearsal.level(self, listener: Size, source: Size) -> Level {
  claim result == level_of(@studio.wiring, listener, source)

  proof levels.level_is_by_key_or_bus(@studio.wiring, listener, source)
  if source != listener and @studio.is_keyed(source, listener) { return :full }
  @levels.get(listener, source)
}

fn write_changes<E>(wiring: Wiring, words: [Str], changes: [Change], write: fn([u8]) fails E) {
  count = if changes.is_empty() { "no change" } else { changes.size.with_noun("change", "changes") }
  write("{words.join(" ")}: {count}\n")
  var line = List<u8>()
  for change in changes {
    (verb, ending) = wording(change.was, change.now)
    line.clear()
    line.extend("  ")
    line.extend(wiring.port_names.get(change.listener))
    line.extend(verb)
    line.extend(wiring.port_names.get(change.source))
    line.extend(ending)
    write(line)
  }
}

// What comes before the source's name, and what comes after it.
table wording(was: Level, now: Level) -> (Str, Str) {
  _       | :silent => (" loses ", "\n")
  :silent | :full   => (" gains ", "\n")
  :silent | :dimmed => (" gains ", " (dimmed)\n")
  _       | :full   => (" now hears ", " at full level\n")
  _       | :dimmed => (" now hears ", " dimmed\n")
}
