// Carries out the events of `live`, and words their answers.
import ./levels { Change, Level, Levels }
import ./listing
import ./wiring { Edit, LiveWiring, Tie, Wiring, split_line }

pub type Rehearsal {
  studio: LiveWiring,
  levels: Levels,

  // The ports whose changes are listed, in that order.
  listeners: List<u32>,
}

pub fn Rehearsal.new(take studio: LiveWiring, take listeners: List<u32>) -> Rehearsal {
  levels = Levels.of(studio.wiring)
  Rehearsal { studio, levels, listeners }
}

// Fails with a Mistake, and writes nothing, if the event is refused.
pub fn Rehearsal.answer<E>(edit self, line: [u8], write: fn([u8]) fails E) {
  words = split_line(line)
  if words.is_empty() { return }

  match @studio.wiring.event_in(words) {
    :show(port) => _ = listing.describe(@studio.wiring, [u32(port)], write)
    :change(event) => {
      changes = @apply(event)
      write_changes(@studio.wiring, words, changes, write)
    }
  }
}

fn Rehearsal.apply(edit self, event: Edit) -> List<Change> {
  proved require @studio.wiring.can_tie(event.tie())

  // A key from port to port changes at most what the one hears of the other.
  if event.tie() is Tie { how: :key, first: :port(source), second: :port(listener) } {
    was = @level(listener, source)
    @studio.apply(event)
    now = @level(listener, source)
    if was == now or not @listeners.has(u32(listener)) { return [] }
    return [Change { listener: u32(listener), source: u32(source), was, now }]
  }

  @studio.apply(event)
  before = replace(edit @levels, Levels.of(@studio.wiring))
  var changes = List<Change>()
  for listener in @listeners {
    for change in @levels.changes_since(before, listener) {
      if not @studio.is_keyed(change.source, listener) { changes.push(change) }
    }
  }

  changes
}

fn Rehearsal.level(self, listener: Size, source: Size) -> Level {
  if source != listener and @studio.is_keyed(source, listener) { return :full }
  @levels.get(listener, source)
}

fn write_changes<E>(wiring: Wiring, words: [Str], changes: [Change], write: fn([u8]) fails E) {
  count = if changes.is_empty() { "no change" } else { changes.size.with_noun("change", "changes") }
  write("{words.join(" ")}: {count}\n")
  var line = List<u8>()
  for change in changes {
    (verb, ending) = wording(change.was, change.now)
    line.clear()
    line.extend("  ")
    line.extend(wiring.port_names.get(change.listener))
    line.extend(verb)
    line.extend(wiring.port_names.get(change.source))
    line.extend(ending)
    write(line)
  }
}

// What comes before the source's name, and what comes after it.
table wording(was: Level, now: Level) -> (Str, Str) {
  _       | :silent => (" loses ", "\n")
  :silent | :full   => (" gains ", "\n")
  :silent | :dimmed => (" gains ", " (dimmed)\n")
  _       | :full   => (" now hears ", " at full level\n")
  _       | :dimmed => (" now hears ", " dimmed\n")
}
