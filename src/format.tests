// How a description's text is read: its line ends, invisible characters, comments and names.
import random
import server/scenarios { CommandResult, run_command }
import ./descriptions { Author, invisible, text_of }
import ./plain
import ./scenes { expect_mistake, expect_plain_answer, expect_report, stopped_by, with_wiring }
import ./studios { example_studio }

// The words of a report that a reader takes for punctuation, and "word" for each of the others.
fn punctuation(report: Str) -> List<Str> {
  report.words().map(word => {
    if word is "->" | "(dimmed)" | "(loopback)" {
      word
    } else if word.ends_with(",") {
      ","
    } else {
      "word"
    }
  })
}

test "lines are put together across reads, however long they are" with scenarios {
  var text = "port a\n# {"long ".repeat(5000)}\n"
  for at in 0..300 { text.add("port port-{at}\nkey port-{at} a\n") }
  expect_plain_answer(text + each("", "key a port-0", "key a nobody\n"))
}

test "a comment doesn't swallow the lines after a lone carriage return" with scenarios {
  description =
    each(example_studio.replace("\n", "\r"), concat(["port a # first\rport b\nkey a a\n"]))
  expect_mistake(description, "line 1: the line has a break in it that isn't LF or CR LF")
}

test "a lone carriage return is a mistake on a later line too" with scenarios {
  description = "port a\nport b # spare\rkey a b\n"
  expect_mistake(description, "line 2: the line has a break in it that isn't LF or CR LF")
}

// These are all the other breaks that Unicode has. An editor may show each as the end of a line.
test "no statement is quietly lost to the way that a line ends" (seed: Int) with scenarios {
  other_end = each("\r", "\u{b}", "\u{c}", "\u{85}", "\u{2028}", "\u{2029}")
  var author = Author(seed), rng = random.stream(seed, 1), retyped = ""
  description = author.description(40)
  lines = description.lines()
  if lines.is_empty() { return }

  (chosen, is_throughout) = (rng.below(lines.size), rng.chance(0.2))
  for at, line in lines {
    retyped.add(if rng.chance(0.7) { "{line} # so" } else { "{line}" })
    retyped.add(if is_throughout or at == chosen { other_end } else { "\n" })
  }

  with_wiring(retyped, () => {
    run = run_command("show -", input: retyped)
    if run.exit_code == 1 {
      expect run.stdout == "" and run.stderr.starts_with("reach: line ")
    } else {
      expect run == CommandResult { stdout: plain.show(description) }
    }
  })
}

test "a byte-order mark is dropped only at the start" with scenarios {
  expect_plain_answer(each("\u{feff}", "\u{feff}port a", "\u{feff}\u{feff}", "\n\u{feff}port a"))
}

test "an invisible character doesn't pass as part of a word" with scenarios {
  (description, code) = each(
    ("port anna\nport guest\u{a0}listen-only\n", "U+00A0"),
    ("\u{feff}port anna\n\u{feff}port guest\n", "U+FEFF"),
  )

  expect_mistake(description, "line 2: the line has an invisible character, {code}")
}

test "an invisible character is refused anywhere in a line but its comment" (seed: Int)
    with scenarios {
  var author = Author(seed), rng = random.stream(seed, 1)
  start = text_of(author.statements(20))
  code = "{author.statement().join(" ")} "
  chars = "{code}# so".char_list()
  (at, char) = (rng.below(chars.size + 1), rng.choice(invisible.char_list()) else return)
  line = (chars[..at] + [char] + chars[at..]).map(each_char => "{each_char}").join("")
  reason = "the line has an invisible character, U+{Int(char).hex(4).upper_ascii()}"

  // With enough after it, a line is first tried by the reader of blocks.
  with_wiring("{start}{line}{"\n".repeat(100)}", () => {
    if at > code.char_count() {
      expect run_command("show w") == CommandResult { stdout: plain.show(start + code) }
      return
    }

    for command in ["show w", "live w"] {
      expect run_command(command) == stopped_by("line 21: {reason}")
    }

    scenarios.write_file("start", start)
    expect run_command("live start", input: "\n{line}\n")
      == CommandResult { exit_code: 1, stdout: "line 2 refused: {reason}\n" }
  })
}

test "a # inside a name doesn't cut its statement short" with scenarios {
  description = "port host#1\nport guest\nport pgm\nfeed ear from pgm to host#1 guest\n"
  expected = """
    host#1 hears 1 source: pgm
      pgm -> ear -> host#1
    guest hears 1 source: pgm
      pgm -> ear -> guest
    pgm hears no sources

    """
  expect_report(description, expected)
}

test "names that differ only from a # on are different names" with scenarios {
  description = """
    #port mic#2
    port mic
    port mic#1 listen-only #spare
    port mic#2 loopback\t# née mic#3
    line pl#
      #join mic pl#
    join mic#1 pl#
    join mic#2 pl#
    feed ear#1 from pl# to mic #mic#1

    """
  expected = """
    mic#2 hears 1 source: mic#2
      mic#2 -> mic#2 (loopback)
    mic hears 1 source: mic#2
      mic#2 -> pl# -> ear#1 -> mic
    mic#1 hears 1 source: mic#2
      mic#2 -> pl# -> mic#1

    """
  with_wiring(description, () => {
    expect run_command("show w --port mic#2 --port mic --port mic#1")
      == CommandResult { stdout: expected }
  })
}

test "a # inside a word or at its end doesn't hide a mistake" with scenarios {
  (description, message) = each(
    ("port desk\nport cam#1\nkey desk cam#2\n", `line 3: "cam#2" hasn't been declared`),
    ("port a\nport b\nkey a b# now\n", `line 3: expected "key PORT TARGET"`),
    ("port a loopback#x\n", `line 1: expected "port NAME [listen-only] [loopback]"`),
    ("port #1\n", `line 1: expected "port NAME [listen-only] [loopback]"`),
  )

  expect_mistake(description, message)
}

// A sign that another format might give a meaning is just one more letter of a name.
test "no sign in a name changes what a description means" (seed: Int) with scenarios {
  sign = each("#", "##", ";", "//", "\\", "\"", ",;", "=")
  var with_letter = Author(seed, "Z"), with_sign = Author(seed, sign)
  expected = plain.show(with_letter.description(40)).replace("Z", sign)
  description = with_sign.description(40)
  expect_report(description, expected)
}

test "names around a block's size that differ only at their end are different" with scenarios {
  description = """
    port camera-studio-1
    port camera-studio-12
    port camera-studio-13
    port camera-studio-123
    line production-north
    line production-north2
    join camera-studio-1 production-north
    join camera-studio-12 production-north
    listen production-north2 production-north
    join camera-studio-123 production-north2
    key camera-studio-13 camera-studio-123
    # These names have 15, 16 and 17 bytes.
    # Each differs from another only at its end, and they're all different names.

    """
  expected = """
    camera-studio-1 hears 1 source: camera-studio-12
      camera-studio-12 -> production-north -> camera-studio-1
    camera-studio-12 hears 1 source: camera-studio-1
      camera-studio-1 -> production-north -> camera-studio-12
    camera-studio-13 hears no sources
    camera-studio-123 hears 3 sources: camera-studio-1, camera-studio-12, camera-studio-13
      camera-studio-1 -> production-north -> production-north2 -> camera-studio-123
      camera-studio-12 -> production-north -> production-north2 -> camera-studio-123
      camera-studio-13 -> camera-studio-123

    """
  with_wiring(description, () => {
    expect run_command("show w") == CommandResult { stdout: expected }
  })
}

test "a feed can't have a line's name" with scenarios {
  description = "port anna\nline crew\nfeed crew from anna to anna\n"
  expect_mistake(description, `line 3: "crew" is already declared`)
}

test "a name can't pass for the report's punctuation" with scenarios {
  (description, message) = each(
    (
      "port a\nport b\nline (dimmed)\njoin a (dimmed)\njoin b (dimmed)\n",
      `line 3: "(dimmed)" can't be a name`,
    ),
    (
      "port anna,\nport ben\nport dir\nkey anna, dir\nkey ben dir\n",
      `line 1: "anna," can't be a name`,
    ),
  )

  expect_mistake(description, message)
}

test "a name may have the report's punctuation in it" with scenarios {
  description = """
    port a->b loopback
    port a,b
    port pgm
    line (spare)
    join a,b (spare)
    listen a->b (spare)
    feed --> from pgm to a,b
    key a->b -->

    """
  expected = """
    a->b hears 2 sources: a->b, a,b
      a->b -> a->b (loopback)
      a,b -> (spare) -> a->b
    a,b hears 2 sources: a->b, pgm
      a->b -> --> -> a,b
      pgm -> --> (dimmed) -> a,b
    pgm hears no sources

    """
  expect_report(description, expected)
}

test "a name is refused just if it would change a report's punctuation" with scenarios {
  pieces = ["", "a", ",", "-", "->", "(dimmed)", "(loopback)", "a-name-that-is-long"]
  statements = each(
    "port NAME loopback\nkey NAME a1\n",
    "line NAME\njoin a1 NAME\njoin a2 NAME\n",
    "feed NAME from a1 to a2\n",
    "feed NAME from a1 to a1 a2\n",
  )

  // With enough after it, a line is first tried by the reader of blocks.
  description = "port a1\nport a2\n{statements}{"\n".repeat(each(0, 100))}"
  report = plain.show(description)
  with_wiring(description, () => {
    for name in pieces.flat_map(first => pieces[1..].map(second => "{first}{second}")) {
      expected = report.replace("NAME", name)
      expect run_command("show -", input: description.replace("NAME", name))
        == if punctuation(expected) == punctuation(report) {
          CommandResult { stdout: expected }
        } else {
          stopped_by("line 3: \"{name}\" can't be a name")
        }
    }
  })
}
