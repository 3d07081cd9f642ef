// These tests run the real main on a simulated machine.
import random
import server/scenarios { CommandResult, run_command }
import ./descriptions { Author, any_description, text_of }
import ./scenes { expect_mistake, expect_plain_answer, expect_report, shown_entries, with_wiring }
import ./studios { example_studio }

test "show prints each port's set and paths" with scenarios {
  expected = """
    director hears 3 sources: camera-1, camera-2, anna
      camera-1 -> cameras -> production -> director
      camera-2 -> cameras -> production -> director
      anna -> director
    camera-1 hears 2 sources: director, camera-2
      director -> production -> cameras -> camera-1
      camera-2 -> cameras -> camera-1
    camera-2 hears 2 sources: director, camera-1
      director -> production -> cameras -> camera-2
      camera-1 -> cameras -> camera-2
    anna hears 2 sources: director, guest
      director -> anna-ear -> anna
      guest -> programme -> anna-ear (dimmed) -> anna
    guest hears 1 source: guest
      guest -> guest (loopback)
    green-room hears 2 sources: anna, guest
      anna -> programme -> green-room
      guest -> programme -> green-room

    """
  with_wiring(example_studio, () => {
    expect run_command("show w") == CommandResult { stdout: expected }
  })
}

test "show reads standard input, and can pick ports" with scenarios {
  with_wiring(example_studio, () => {
    expect run_command("show - -p c --port a", input: "port a\r\nport b\r\nport c\r\nkey b c")
      == CommandResult { stdout: "c hears 1 source: b\n  b -> c\na hears no sources\n" }
    expect run_command("show -", input: "") == CommandResult {}
  })
}

test "show prints nothing but the reason when it can't answer" with scenarios {
  expect_mistake("port a\n\nkey a b\n", `line 3: "b" hasn't been declared`)
  with_wiring(example_studio, () => {
    expect run_command("show w -p anna -p cameras") == CommandResult {
      exit_code: 2,
      stderr: "reach: --port: \"cameras\" is a line, not a port\n",
    }

    expect run_command("show w --port=")
      == CommandResult { exit_code: 2, stderr: "reach: --port: \"\" hasn't been declared\n" }
    expect run_command("show x")
      == CommandResult { exit_code: 2, stderr: "reach: \"x\": no such file or folder\n" }
  })
}

test "show matches the plain version on the studio" with scenarios {
  expect_plain_answer(example_studio)
}

test "show matches the plain version on any description" (seed: Int) with scenarios {
  expect_plain_answer(any_description(seed))
}

test "show matches the plain version on some ports of a description" (seed: Int) with scenarios {
  var author = Author(seed)
  description = author.description(if seed % 3 == 0 { 1500 } else { 100 })
  expect_plain_answer(description, author.some_ports())
}

test "one more key or join takes no source out of the report" (seed: Int) with scenarios {
  var author = Author(seed)
  description = author.description(120)
  words = author.key_or_join() else return
  with_wiring(description, () => {
    before = shown_entries(description)
    after = shown_entries(description + text_of([words]))
    expect after.keys() == before.keys()
    for listener, sources in before {
      expect sources.all((source, _) => after[listener].has(source))
    }

    // A key to a port adds at most its talker, and only to that port's set.
    if words is ["key", talker, target] and before.has(target) {
      for listener, sources in after {
        gained = sources.keys().filter(source => not before[listener].has(source))
        expect gained.all(source => source == talker and listener == target)
      }
    }
  })
}

test "a source that also arrives at full level isn't called dimmed" with scenarios {
  parts = "port guest\nport director\nport anna\nline pgm\nline green\nkey guest pgm\n"
  (feed, listens) = ("feed ear from pgm to anna\n", "listen green pgm\nlisten anna green\n")
  entries = """
    anna hears 2 sources: guest, director
      guest -> pgm -> green -> anna
      director -> ear -> anna

    """
  wires = each(feed + listens, listens + feed)
  expect_report("{parts}{wires}key director ear\n", entries, ["anna"])
}

test "a longer path at full level is preferred, for each port and source apart" with scenarios {
  description = """
    port guest
    port music
    port director
    port anna
    port ben
    line pgm
    line green
    line floor
    line stage
    key guest pgm
    key music pgm
    feed ear from pgm to anna ben
    key director ear
    key guest green
    join green floor
    join floor stage
    listen anna stage

    """
  entries = """
    anna hears 3 sources: guest, music, director
      guest -> green -> floor -> stage -> anna
      music -> pgm -> ear (dimmed) -> anna
      director -> ear -> anna
    ben hears 3 sources: guest, music, director
      guest -> pgm -> ear (dimmed) -> ben
      music -> pgm -> ear (dimmed) -> ben
      director -> ear -> ben

    """
  expect_report(description, entries, ["anna", "ben"])
}

test "a feed that only a listen-only port keys is at full level" with scenarios {
  description = """
    port guest
    port director
    port monitor listen-only
    port anna
    line pgm
    line delay
    key guest pgm
    listen delay pgm
    feed left from pgm to anna
    feed right from delay to anna
    key director left
    key monitor right

    """
  entries = """
    anna hears 2 sources: guest, director
      guest -> pgm -> delay -> right -> anna
      director -> left -> anna

    """
  expect_report(description, entries, ["anna"])
}

test "a source whose paths are all dimmed has the shortest of them" with scenarios {
  description = """
    port guest
    port director
    port producer
    port anna
    line pgm
    line delay
    key guest pgm
    listen delay pgm
    feed right from delay to anna
    feed left from pgm to anna
    key director left
    key producer right
    key producer pgm

    """
  entries = """
    anna hears 3 sources: guest, director, producer
      guest -> pgm -> left (dimmed) -> anna
      director -> left -> anna
      producer -> right -> anna

    """
  expect_report(description, entries, ["anna"])
}

test "a port that's a feed's programme is dimmed only if it has no other way" with scenarios {
  feed = "port guest\nport desk\nport anna\nline a\nline b\nfeed ear from guest to anna\n"
  (more, path) = each(
    ("", "ear (dimmed)"),
    ("key guest a\njoin a b\nlisten anna b\n", "a -> b"),
    ("key guest ear\n", "ear"),
    ("key guest a\nfeed other from a to anna\nkey desk other\n", "ear (dimmed)"),
  )

  entries = "anna hears 2 sources: guest, desk\n  guest -> {path} -> anna\n  desk -> ear -> anna\n"
  expect_report("{feed}key desk ear\n{more}", entries, ["anna"])
}

// The same statements in another order, in which each name is still declared before it's used.
fn shuffled(take statements: List<List<Text>>, edit rng: random.Rng) -> Text {
  feeds = statements.filter(words => words[0] == "feed").map(words => words[1])
  rng.shuffle(edit statements)
  statements.sort_by(words => match words {
    ["port" | "line", ..] => 0
    ["key", _, target] if feeds.has(target) => 2
    else => 1
  })

  text_of(statements)
}

// The description that results if each feed that's cut into has silence for its programme.
fn with_programmes_cut(statements: [List<Text>]) -> Text {
  mute = statements.filter(words => words.has("listen-only")).map(words => words[1])
  keyed = statements.filter_map(words => {
    if words is ["key", talker, target] and not mute.has(talker) { target } else { none }
  })

  var edited = copy statements
  for edit words in edited {
    if words[0] == "feed" and keyed.has(words[1]) { words[3] = "silence" }
  }

  "line silence\n{text_of(edited)}"
}

// This needs no search for paths, and so shares no mistake with the plain version's.
test "a source is dimmed just if cutting the programme would silence it" (seed: Int)
    with scenarios {
  var author = Author(seed), rng = random.stream(seed, 1)
  statements = author.statements(rng.below(80))
  description = shuffled(statements, edit rng)
  with_wiring(description, () => {
    at_full_level = shown_entries(with_programmes_cut(statements))
    for listener, sources in shown_entries(description) {
      for source, is_dimmed in sources {
        expect is_dimmed == not at_full_level[listener].has(source)
      }
    }
  })
}
