// The events that `live` refuses: bad ones, moves that can't be made, and those that are cut short.
import server/scenarios { CommandResult, run_command }
import ./descriptions { Author, text_of }
import ./scenes { expect_answers, with_wiring }
import ./studios { air_and_crew, cam_in_both, earpiece, studio, two_studios }

// The answers to the events that were accepted.
fn obeyed(events: [u8]) -> Text {
  run = run_command("live w", input: events)
  run.stdout.lines().filter(line => not line.starts_with("line ")).map(line => "{line}\n").join("")
}

test "a bad event is refused, and reading goes on" with scenarios {
  events =
    "\u{feff}# rehearsal\n\nshow ana\nshow\nshow pgm\nshow \u{1b}\n# a\rb\n show\tguest #\r\n"
  answers = """
    line 3 refused: "ana" hasn't been declared
    line 4 refused: expected "show PORT"
    line 5 refused: "pgm" is a line, not a port
    line 6 refused: the line has a control character
    line 7 refused: the line has a break in it that isn't LF or CR LF
    guest hears 1 source: guest
      guest -> guest (loopback)
    """
  expect_answers(studio, events, answers, exit_code: 1)
}

test "each refusal gives its line and its reason" with scenarios {
  events = "# rehearsal\n\nkey director ana\nport extra\nrelease director\n"
    + "leave anna ear\nshow pgm\nleave anna pgm\n  key\tdirector   anna # cue\r\nshow extra"
  answers = """
    line 3 refused: "ana" hasn't been declared
    line 4 refused: "port" isn't one of key, release, join, listen, leave, move, show
    line 5 refused: expected "release PORT TARGET"
    line 6 refused: "ear" is a feed, not a line
    line 7 refused: "pgm" is a line, not a port
    line 8 refused: nothing to leave
    key director anna: 1 change
      anna gains director
    line 10 refused: the line has no line end
    """
  expect_answers(studio, events, answers, exit_code: 1)
}

test "an event's words are counted, and then its names checked from the left" with scenarios {
  events = """
    key nobody crew now
    key crew nobody
    listen crew
    listen ear nobody
    listen anna ear
    join nobody guest
    join anna guest
    release crew anna
    key anna \u{1b}

    """
  answers = """
    line 1 refused: expected "key PORT TARGET"
    line 2 refused: "crew" is a line, not a port
    line 3 refused: expected "listen LISTENER LINE"
    line 4 refused: "ear" is a feed, not a port or a line
    line 5 refused: "ear" is a feed, not a line
    line 6 refused: "nobody" hasn't been declared
    line 7 refused: "guest" is a port, not a line
    line 8 refused: "crew" is a line, not a port
    line 9 refused: the line has a control character
    """
  expect_answers(earpiece, events, answers, exit_code: 1)
}

test "an event with an invisible character in a word is refused" with scenarios {
  events = "\u{feff}key a b # a\u{a0}cue\nrelease a\u{a0}b\u{200b}\n\u{feff}release a b\n"
    + "show b\u{200b}\nshow b\n# the end"
  answers = """
    key a b: 1 change
      b gains a
    line 2 refused: the line has an invisible character, U+00A0
    line 3 refused: the line has an invisible character, U+FEFF
    line 4 refused: the line has an invisible character, U+200B
    b hears 1 source: a
      a -> b
    """
  expect_answers("port a\nport b\n", events, answers, exit_code: 1)
}

test "a refused event changes no later answer" (seed: Int) with scenarios {
  var author = Author(seed), others = ""
  description = author.description(60)
  var events = List.filled_by(100, _ => author.event())
  with_wiring(description, () => {
    for line in run_command("live w", input: text_of(events)).stdout.lines() {
      if line.words().list() is ["line", number, "refused:", ..] and number.to_int() is some(n) {
        events[n - 1] = []
      } else {
        others.add("{line}\n")
      }
    }

    expect run_command("live w", input: text_of(events)) == CommandResult { stdout: others }
  })
}

test "a move is refused for its words, its names or nothing to leave" with scenarios {
  description = two_studios + "join cam studio-a\nfeed ear from studio-a to dir-b\n"
  events = """
    move cam studio-b
    move cma studio-a studio-b
    move cam ear studio-b
    move ear studio-a studio-b
    move cam studio-b studio-a
    mvoe cam studio-a studio-b

    """
  answers = """
    line 1 refused: expected "move MEMBER FROM TO"
    line 2 refused: "cma" hasn't been declared
    line 3 refused: "ear" is a feed, not a line
    line 4 refused: "ear" is a feed, not a port or a line
    line 5 refused: nothing to leave
    line 6 refused: "mvoe" isn't one of key, release, join, listen, leave, move, show
    """
  expect_answers(description, events, answers, exit_code: 1)
}

test "a move to a bad name leaves the member where it was" with scenarios {
  events = """
    move cam studio-a nowhere
    move cam studio-b dir-b
    move cam dir-a nowhere
    leave cam studio-a

    """
  answers = """
    line 1 refused: "nowhere" hasn't been declared
    line 2 refused: "dir-b" is a port, not a line
    line 3 refused: "dir-a" is a port, not a line
    leave cam studio-a: 2 changes
      dir-a loses cam
      cam loses dir-a
    """
  expect_answers(two_studios + "join cam studio-a\n", events, answers, exit_code: 1)
}

test "a move onto a line that the member is on is refused" with scenarios {
  events = """
    move cam air crew
    move cam crew air
    show host
    show cam
    move cam spare crew
    move cam air air

    """
  answers = """
    line 1 refused: "cam" is already on "crew"
    line 2 refused: "cam" is already on "air"
    host hears no sources
    cam hears 2 sources: host, dir
      host -> air -> cam
      dir -> crew -> cam
    line 5 refused: nothing to leave
    move cam air air: no change
    """
  expect_answers(air_and_crew + "join cam crew\n", events, answers, exit_code: 1)
}

test "a member that has joined both lines isn't moved from one to the other" with scenarios {
  events = "move cam studio-a studio-b\nshow dir-a\nleave cam studio-b\n"
  answers = """
    line 1 refused: "cam" is already on "studio-b"
    dir-a hears 1 source: cam
      cam -> studio-a -> dir-a
    leave cam studio-b: 2 changes
      dir-b loses cam
      cam loses dir-b
    """
  expect_answers(two_studios + cam_in_both, events, answers, exit_code: 1)
}

test "an event that's cut short isn't obeyed" with scenarios {
  description =
    "port cam\nport a\nport b\nline studio-1\nline studio-12\njoin a studio-1\njoin b studio-12"
  answers = """
    key cam studio-12: 1 change
      b gains cam
    release cam studio-12: 1 change
      b loses cam
    line 3 refused: the line has no line end
    """
  events = "key cam studio-12\nrelease cam studio-12\nkey cam studio-1"
  expect_answers(description, events, answers, exit_code: 1)
}

test "a last line with no end is refused for that, unless it has no words" with scenarios {
  (last, reason) = each(
    ("show a", "the line has no line end"),
    ("show a\r", "the line has no line end"),
    ("show a # cue", "the line has no line end"),
    ("show extra", "the line has no line end"),
    ("show \u{1b}", "the line has no line end"),
    ("# a\rshow a", "the line has a break in it that isn't LF or CR LF"),
    (" \t\r", ""),
    (" # show a", ""),
  )

  with_wiring("port a", () => {
    run = run_command("live w", input: "{each("", "\u{feff}")}{last}")
    expect run
      == if reason.is_empty() {
        CommandResult {}
      } else {
        CommandResult { exit_code: 1, stdout: "line 1 refused: {reason}\n" }
      }

    expect run_command("live w", input: "show é".bytes[..6]).stdout
      == "line 1 refused: the line has no line end\n"
  })
}

test "events that are cut at any byte are obeyed only as far as their last LF" (seed: Int)
    with scenarios {
  set_time_limit(120s)
  var author = Author(seed), ended = ""
  description = author.description(25)
  events = List.filled_by(3, _ => author.laid_out(author.event())).join("")
  with_wiring(description, () => {
    whole = obeyed(events)
    for at, byte in events.bytes {
      part = obeyed(events.bytes[..=at])
      if byte == '\n' { ended = part }
      expect part == ended and whole.starts_with(part)
    }
  })
}
