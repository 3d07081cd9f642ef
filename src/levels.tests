import random
import ./descriptions { Author, text_of, wiring_of }
import ./plain

// For each listener and source, the level in the plain version's report, without the direct keys.
fn plain_levels(statements: [List<Text>]) -> List<List<Level>> {
  ports = statements.filter(words => words[0] == "port").map(words => words[1])
  kept = statements.filter(words => not (words is ["key", _, target] and ports.has(target)))
  entries = plain.read_back(plain.show(text_of(kept)))
  ports.map(listener => ports.map(source => match entries[listener].get(source) {
    none => Level.silent
    some(is_dimmed) => if is_dimmed { :dimmed } else { :full }
  }))
}

test "levels and their changes are those of the plain version's reports" (seed: Int) {
  var author = Author(seed), rng = random.stream(seed, 1)
  statements = author.statements(if seed % 8 == 0 { 600 } else { 60 })
  fewer = statements.filter(words => words[0] is "port" | "line" | "feed" or rng.chance(0.7))
  before = Levels.of(wiring_of(text_of(statements)))
  after = Levels.of(wiring_of(text_of(fewer)))
  (was, now) = (plain_levels(statements), plain_levels(fewer))
  for listener, row in now {
    var changes = List<Change>()
    for source, level in row {
      expect after.get(listener, source) == level
      change = Change {
        listener: u32(listener),
        source: u32(source),
        was: was[listener][source],
        now: level,
      }

      if change.was != change.now { changes.push(change) }
    }

    expect after.changes_since(before, u32(listener)) == changes
  }
}
