// Which sources `show` marks as dimmed, and which path it then prints.
import random
import server/scenarios
import ./descriptions { Author, text_of }
import ./scenes { expect_report, shown_entries, with_wiring }

// The same statements in another order, in which each name is still declared before it's used.
fn shuffled(take statements: List<List<Text>>, edit rng: random.Rng) -> Text {
  feeds = statements.filter(words => words[0] == "feed").map(words => words[1])
  rng.shuffle(edit statements)
  statements.sort_by(words => match words {
    ["port" | "line", ..] => 0
    ["key", _, target] if feeds.has(target) => 2
    else => 1
  })

  text_of(statements)
}

// The description that results if each feed that's cut into has silence for its programme.
fn with_programmes_silenced(statements: [List<Text>]) -> Text {
  mute = statements.filter(words => words.has("listen-only")).map(words => words[1])
  keyed = statements.filter_map(words => {
    if words is ["key", talker, target] and not mute.has(talker) { target } else { none }
  })

  var edited = copy statements
  for edit words in edited {
    if words[0] == "feed" and keyed.has(words[1]) { words[3] = "silence" }
  }

  "line silence\n{text_of(edited)}"
}

test "a source that also arrives at full level isn't called dimmed" with scenarios {
  parts = "port guest\nport director\nport anna\nline pgm\nline green\nkey guest pgm\n"
  (feed, listens) = ("feed ear from pgm to anna\n", "listen green pgm\nlisten anna green\n")
  entries = """
    anna hears 2 sources: guest, director
      guest -> pgm -> green -> anna
      director -> ear -> anna

    """
  wires = each(feed + listens, listens + feed)
  expect_report("{parts}{wires}key director ear\n", entries, ["anna"])
}

test "a longer path at full level is preferred, for each port and source apart" with scenarios {
  description = """
    port guest
    port music
    port director
    port anna
    port ben
    line pgm
    line green
    line floor
    line stage
    key guest pgm
    key music pgm
    feed ear from pgm to anna ben
    key director ear
    key guest green
    join green floor
    join floor stage
    listen anna stage

    """
  entries = """
    anna hears 3 sources: guest, music, director
      guest -> green -> floor -> stage -> anna
      music -> pgm -> ear (dimmed) -> anna
      director -> ear -> anna
    ben hears 3 sources: guest, music, director
      guest -> pgm -> ear (dimmed) -> ben
      music -> pgm -> ear (dimmed) -> ben
      director -> ear -> ben

    """
  expect_report(description, entries, ["anna", "ben"])
}

test "a feed that only a listen-only port keys is at full level" with scenarios {
  description = """
    port guest
    port director
    port monitor listen-only
    port anna
    line pgm
    line delay
    key guest pgm
    listen delay pgm
    feed left from pgm to anna
    feed right from delay to anna
    key director left
    key monitor right

    """
  entries = """
    anna hears 2 sources: guest, director
      guest -> pgm -> delay -> right -> anna
      director -> left -> anna

    """
  expect_report(description, entries, ["anna"])
}

test "a source whose paths are all dimmed has the shortest of them" with scenarios {
  description = """
    port guest
    port director
    port producer
    port anna
    line pgm
    line delay
    key guest pgm
    listen delay pgm
    feed right from delay to anna
    feed left from pgm to anna
    key director left
    key producer right
    key producer pgm

    """
  entries = """
    anna hears 3 sources: guest, director, producer
      guest -> pgm -> left (dimmed) -> anna
      director -> left -> anna
      producer -> right -> anna

    """
  expect_report(description, entries, ["anna"])
}

test "a port that's a feed's programme is dimmed only if it has no other way" with scenarios {
  feed = "port guest\nport desk\nport anna\nline a\nline b\nfeed ear from guest to anna\n"
  (more, path) = each(
    ("", "ear (dimmed)"),
    ("key guest a\njoin a b\nlisten anna b\n", "a -> b"),
    ("key guest ear\n", "ear"),
    ("key guest a\nfeed other from a to anna\nkey desk other\n", "ear (dimmed)"),
  )

  entries = "anna hears 2 sources: guest, desk\n  guest -> {path} -> anna\n  desk -> ear -> anna\n"
  expect_report("{feed}key desk ear\n{more}", entries, ["anna"])
}

// This needs no search for paths, and so shares no mistake with the plain version's.
test "a source is dimmed just if silencing the programme would take it away" (seed: Int)
    with scenarios {
  var author = Author(seed), rng = random.stream(seed, 1)
  statements = author.statements(rng.below(80))
  description = shuffled(statements, edit rng)
  with_wiring(description, () => {
    at_full_level = shown_entries(with_programmes_silenced(statements))
    for listener, sources in shown_entries(description) {
      for source, is_dimmed in sources {
        expect is_dimmed == not at_full_level[listener].has(source)
      }
    }
  })
}
