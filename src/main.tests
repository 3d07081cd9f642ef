// These tests run the real main on a simulated machine.
import random
import server/scenarios { CommandResult, run_command }
import ./descriptions { Author, any_description, text_of }
import ./plain
import ./scenes { expect_mistake, expect_report, port_options, stopped_by, with_wiring }

const studio: [u8] = embed "../examples/studio.wiring"

test "show prints each port's set and paths" with scenarios {
  expected = """
    director hears 3 sources: camera-1, camera-2, anna
      camera-1 -> cameras -> production -> director
      camera-2 -> cameras -> production -> director
      anna -> director
    camera-1 hears 2 sources: director, camera-2
      director -> production -> cameras -> camera-1
      camera-2 -> cameras -> camera-1
    camera-2 hears 2 sources: director, camera-1
      director -> production -> cameras -> camera-2
      camera-1 -> cameras -> camera-2
    anna hears 2 sources: director, guest
      director -> anna-ear -> anna
      guest -> programme -> anna-ear (dimmed) -> anna
    guest hears 1 source: guest
      guest -> guest (loopback)
    green-room hears 2 sources: anna, guest
      anna -> programme -> green-room
      guest -> programme -> green-room

    """
  with_wiring(studio, () => {
    expect run_command("show w") == CommandResult { stdout: expected }
  })
}

test "show reads standard input, and can pick ports" with scenarios {
  with_wiring(studio, () => {
    expect run_command("show - -p c --port a", input: "port a\r\nport b\r\nport c\r\nkey b c")
      == CommandResult { stdout: "c hears 1 source: b\n  b -> c\na hears no sources\n" }
    expect run_command("show -", input: "") == CommandResult {}
  })
}

test "show prints nothing but the reason when it can't answer" with scenarios {
  expect_mistake("port a\n\nkey a b\n", `line 3: "b" hasn't been declared`)
  with_wiring(studio, () => {
    expect run_command("show w -p anna -p cameras") == CommandResult {
      exit_code: 2,
      stderr: "reach: --port: \"cameras\" is a line, not a port\n",
    }

    expect run_command("show w --port=")
      == CommandResult { exit_code: 2, stderr: "reach: --port: \"\" hasn't been declared\n" }
    expect run_command("show x")
      == CommandResult { exit_code: 2, stderr: "reach: \"x\": no such file or folder\n" }
  })
}

fn expect_plain_answer(description: [u8], ports: [Text] = []) {
  answer = plain.show(description, ports)
  with_wiring(description, () => {
    expect run_command("show w{port_options(ports)}")
      == if answer.starts_with("line ") {
        stopped_by(answer)
      } else {
        CommandResult { stdout: answer }
      }
  })
}

test "show matches the plain version on the studio" with scenarios { expect_plain_answer(studio) }

test "show matches the plain version on any description" (seed: Int) with scenarios {
  expect_plain_answer(any_description(seed))
}

test "show matches the plain version on some ports of a description" (seed: Int) with scenarios {
  var author = Author(seed)
  description = author.description(if seed % 3 == 0 { 1500 } else { 100 })
  expect_plain_answer(description, author.some_ports())
}

fn shown_entries(description: Str) -> Map<Text, Map<Text, Bool>> {
  run = run_command("show -", input: description)
  expect run.exit_code == 0
  plain.read_back(run.stdout)
}

test "one more key or join takes no source out of the report" (seed: Int) with scenarios {
  var author = Author(seed)
  description = author.description(120)
  words = author.key_or_join() else return
  with_wiring(description, () => {
    before = shown_entries(description)
    after = shown_entries(description + text_of([words]))
    expect after.keys() == before.keys()
    for listener, sources in before {
      expect sources.all((source, _) => after[listener].has(source))
    }

    // A key to a port adds at most its talker, and only to that port's set.
    if words is ["key", talker, target] and before.has(target) {
      for listener, sources in after {
        gained = sources.keys().filter(source => not before[listener].has(source))
        expect gained.all(source => source == talker and listener == target)
      }
    }
  })
}

test "lines are put together across reads, however long they are" with scenarios {
  var text = "port a\n# {"long ".repeat(5000)}\n"
  for at in 0..300 { text.add("port port-{at}\nkey port-{at} a\n") }
  expect_plain_answer(text + each("", "key a port-0", "key a nobody\n"))
}

test "a byte-order mark is dropped only at the start" with scenarios {
  expect_plain_answer(each("\u{feff}", "\u{feff}port a", "\u{feff}\u{feff}", "\n\u{feff}port a"))
}

test "an invisible character doesn't pass as part of a word" with scenarios {
  (description, code) = each(
    ("port anna\nport guest\u{a0}listen-only\n", "U+00A0"),
    ("\u{feff}port anna\n\u{feff}port guest\n", "U+FEFF"),
  )

  expect_mistake(description, "line 2: the line has an invisible character, {code}")
}

test "a comment doesn't swallow the lines after a lone carriage return" with scenarios {
  description = each(studio.replace("\n", "\r"), concat(["port a # first\rport b\nkey a a\n"]))
  expect_mistake(description, "line 1: the line has a break in it that isn't LF or CR LF")
}

// These are all the other breaks that Unicode has. An editor may show each as the end of a line.
test "no statement is quietly lost to the way that a line ends" (seed: Int) with scenarios {
  other_end = each("\r", "\u{b}", "\u{c}", "\u{85}", "\u{2028}", "\u{2029}")
  var author = Author(seed), rng = random.stream(seed, 1), retyped = ""
  description = author.description(40)
  lines = description.lines()
  if lines.is_empty() { return }

  (chosen, is_throughout) = (rng.below(lines.size), rng.chance(0.2))
  for at, line in lines {
    retyped.add(if rng.chance(0.7) { "{line} # so" } else { "{line}" })
    retyped.add(if is_throughout or at == chosen { other_end } else { "\n" })
  }

  with_wiring(retyped, () => {
    run = run_command("show -", input: retyped)
    if run.exit_code == 1 {
      expect run.stdout == "" and run.stderr.starts_with("reach: line ")
    } else {
      expect run == CommandResult { stdout: plain.show(description) }
    }
  })
}

test "a # inside a name doesn't cut its statement short" with scenarios {
  description = "port host#1\nport guest\nport pgm\nfeed ear from pgm to host#1 guest\n"
  expected = """
    host#1 hears 1 source: pgm
      pgm -> ear -> host#1
    guest hears 1 source: pgm
      pgm -> ear -> guest
    pgm hears no sources

    """
  expect_report(description, expected)
}

test "names that differ only from a # on are different names" with scenarios {
  description = """
    #port mic#2
    port mic
    port mic#1 listen-only #spare
    port mic#2 loopback\t# née mic#3
    line pl#
      #join mic pl#
    join mic#1 pl#
    join mic#2 pl#
    feed ear#1 from pl# to mic #mic#1

    """
  expected = """
    mic#2 hears 1 source: mic#2
      mic#2 -> mic#2 (loopback)
    mic hears 1 source: mic#2
      mic#2 -> pl# -> ear#1 -> mic
    mic#1 hears 1 source: mic#2
      mic#2 -> pl# -> mic#1

    """
  with_wiring(description, () => {
    expect run_command("show w --port mic#2 --port mic --port mic#1")
      == CommandResult { stdout: expected }
  })
}

test "a # inside a word or at its end doesn't hide a mistake" with scenarios {
  (description, message) = each(
    ("port desk\nport cam#1\nkey desk cam#2\n", `line 3: "cam#2" hasn't been declared`),
    ("port a\nport b\nkey a b# now\n", `line 3: expected "key PORT TARGET"`),
    ("port a loopback#x\n", `line 1: expected "port NAME [listen-only] [loopback]"`),
    ("port #1\n", `line 1: expected "port NAME [listen-only] [loopback]"`),
  )

  expect_mistake(description, message)
}

test "a name can't pass for the report's punctuation" with scenarios {
  (description, message) = each(
    (
      "port a\nport b\nline (dimmed)\njoin a (dimmed)\njoin b (dimmed)\n",
      `line 3: "(dimmed)" can't be a name`,
    ),
    (
      "port anna,\nport ben\nport dir\nkey anna, dir\nkey ben dir\n",
      `line 1: "anna," can't be a name`,
    ),
  )

  expect_mistake(description, message)
}

test "a name may have the report's punctuation in it" with scenarios {
  description = """
    port a->b loopback
    port a,b
    port pgm
    line (spare)
    join a,b (spare)
    listen a->b (spare)
    feed --> from pgm to a,b
    key a->b -->

    """
  expected = """
    a->b hears 2 sources: a->b, a,b
      a->b -> a->b (loopback)
      a,b -> (spare) -> a->b
    a,b hears 2 sources: a->b, pgm
      a->b -> --> -> a,b
      pgm -> --> (dimmed) -> a,b
    pgm hears no sources

    """
  expect_report(description, expected)
}

// The words of a report that a reader takes for punctuation, and "word" for each of the others.
fn punctuation(report: Str) -> List<Str> {
  report.words().map(word => {
    if word is "->" | "(dimmed)" | "(loopback)" {
      word
    } else if word.ends_with(",") {
      ","
    } else {
      "word"
    }
  })
}

test "a name is refused just if it would change a report's punctuation" with scenarios {
  pieces = ["", "a", ",", "-", "->", "(dimmed)", "(loopback)", "a-name-that-is-long"]
  statements = each(
    "port NAME loopback\nkey NAME a1\n",
    "line NAME\njoin a1 NAME\njoin a2 NAME\n",
    "feed NAME from a1 to a2\n",
    "feed NAME from a1 to a1 a2\n",
  )

  // With enough after it, a line is first tried by the reader of blocks.
  description = "port a1\nport a2\n{statements}{"\n".repeat(each(0, 100))}"
  report = plain.show(description)
  with_wiring(description, () => {
    for name in pieces.flat_map(first => pieces[1..].map(second => "{first}{second}")) {
      expected = report.replace("NAME", name)
      expect run_command("show -", input: description.replace("NAME", name))
        == if punctuation(expected) == punctuation(report) {
          CommandResult { stdout: expected }
        } else {
          stopped_by("line 3: \"{name}\" can't be a name")
        }
    }
  })
}

// A sign that another format might give a meaning is just one more letter of a name.
test "no sign in a name changes what a description means" (seed: Int) with scenarios {
  sign = each("#", "##", ";", "//", "\\", "\"", ",;", "=")
  var with_letter = Author(seed, "Z"), with_sign = Author(seed, sign)
  expected = plain.show(with_letter.description(40)).replace("Z", sign)
  description = with_sign.description(40)
  expect_report(description, expected)
}

test "a source that also arrives at full level isn't called dimmed" with scenarios {
  parts = "port guest\nport director\nport anna\nline pgm\nline green\nkey guest pgm\n"
  (feed, listens) = ("feed ear from pgm to anna\n", "listen green pgm\nlisten anna green\n")
  entries = """
    anna hears 2 sources: guest, director
      guest -> pgm -> green -> anna
      director -> ear -> anna

    """
  wires = each(feed + listens, listens + feed)
  expect_report("{parts}{wires}key director ear\n", entries, ["anna"])
}

test "a longer path at full level is preferred, for each port and source apart" with scenarios {
  description = """
    port guest
    port music
    port director
    port anna
    port ben
    line pgm
    line green
    line floor
    line stage
    key guest pgm
    key music pgm
    feed ear from pgm to anna ben
    key director ear
    key guest green
    join green floor
    join floor stage
    listen anna stage

    """
  entries = """
    anna hears 3 sources: guest, music, director
      guest -> green -> floor -> stage -> anna
      music -> pgm -> ear (dimmed) -> anna
      director -> ear -> anna
    ben hears 3 sources: guest, music, director
      guest -> pgm -> ear (dimmed) -> ben
      music -> pgm -> ear (dimmed) -> ben
      director -> ear -> ben

    """
  expect_report(description, entries, ["anna", "ben"])
}

test "a feed that only a listen-only port keys is at full level" with scenarios {
  description = """
    port guest
    port director
    port monitor listen-only
    port anna
    line pgm
    line delay
    key guest pgm
    listen delay pgm
    feed left from pgm to anna
    feed right from delay to anna
    key director left
    key monitor right

    """
  entries = """
    anna hears 2 sources: guest, director
      guest -> pgm -> delay -> right -> anna
      director -> left -> anna

    """
  expect_report(description, entries, ["anna"])
}

test "a source whose paths are all dimmed has the shortest of them" with scenarios {
  description = """
    port guest
    port director
    port producer
    port anna
    line pgm
    line delay
    key guest pgm
    listen delay pgm
    feed right from delay to anna
    feed left from pgm to anna
    key director left
    key producer right
    key producer pgm

    """
  entries = """
    anna hears 3 sources: guest, director, producer
      guest -> pgm -> left (dimmed) -> anna
      director -> left -> anna
      producer -> right -> anna

    """
  expect_report(description, entries, ["anna"])
}

test "a port that's a feed's programme is dimmed only if it has no other way" with scenarios {
  feed = "port guest\nport desk\nport anna\nline a\nline b\nfeed ear from guest to anna\n"
  (more, path) = each(
    ("", "ear (dimmed)"),
    ("key guest a\njoin a b\nlisten anna b\n", "a -> b"),
    ("key guest ear\n", "ear"),
    ("key guest a\nfeed other from a to anna\nkey desk other\n", "ear (dimmed)"),
  )

  entries = "anna hears 2 sources: guest, desk\n  guest -> {path} -> anna\n  desk -> ear -> anna\n"
  expect_report("{feed}key desk ear\n{more}", entries, ["anna"])
}

// The same statements in another order, in which each name is still declared before it's used.
fn shuffled(take statements: List<List<Text>>, edit rng: random.Rng) -> Text {
  feeds = statements.filter(words => words[0] == "feed").map(words => words[1])
  rng.shuffle(edit statements)
  statements.sort_by(words => match words {
    ["port" | "line", ..] => 0
    ["key", _, target] if feeds.has(target) => 2
    else => 1
  })

  text_of(statements)
}

// The description that results if each feed that's cut into has silence for its programme.
fn with_programmes_cut(statements: [List<Text>]) -> Text {
  mute = statements.filter(words => words.has("listen-only")).map(words => words[1])
  keyed = statements.filter_map(words => {
    if words is ["key", talker, target] and not mute.has(talker) { target } else { none }
  })

  var edited = copy statements
  for edit words in edited {
    if words[0] == "feed" and keyed.has(words[1]) { words[3] = "silence" }
  }

  "line silence\n{text_of(edited)}"
}

// This needs no search for paths, and so shares no mistake with the plain version's.
test "a source is dimmed just if cutting the programme would silence it" (seed: Int)
    with scenarios {
  var author = Author(seed), rng = random.stream(seed, 1)
  statements = author.statements(rng.below(80))
  description = shuffled(statements, edit rng)
  with_wiring(description, () => {
    at_full_level = shown_entries(with_programmes_cut(statements))
    for listener, sources in shown_entries(description) {
      for source, is_dimmed in sources {
        expect is_dimmed == not at_full_level[listener].has(source)
      }
    }
  })
}
