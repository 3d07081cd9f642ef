// How `live` reads its file, words its answers, and adds and takes away keys and memberships.
// moves.tests and refusals.tests have the rest.
import server/scenarios { CommandResult, becomes_true, run_command, start_command }
import ./descriptions { Author, any_description, text_of }
import ./plain
import ./scenes { expect_answers, port_options, stopped_by, with_wiring }
import ./studios { earpiece, studio, two_studios }

test "live reads any description as show does" (seed: Int) with scenarios {
  with_wiring(any_description(seed), () => {
    shown = run_command("show w")
    ports = shown.stdout.lines().filter(line => not line.starts_with(" "))
    events = ports.map(line => "show {line.cut(' ').0}\n").join("")
    expect run_command("live w", input: events) == shown
  })
}

test "no event is read if FILE can't be used" with scenarios {
  with_wiring("port a\nport b\nkey a b\nrelease a b\n", () => {
    expect run_command("live w", input: "key b a\n")
      == stopped_by("line 4: \"release\" isn't one of port, line, feed, join, listen, key")

    expect run_command("live x", input: "show a\n") == run_command("show x")
    dash = run_command(each("live -", "live -- -"), input: "port a\n")
    expect dash.exit_code == 2 and dash.stdout == ""
  })
}

test "no event is read if FILE has a feed listen to a line" with scenarios {
  with_wiring("{earpiece}listen ear crew\n", () => {
    expect run_command("live w", input: "show anna\n")
      == stopped_by(`line 5: "ear" is a feed, not a port or a line`)
  })
}

test "no event is read if --port names a line" with scenarios {
  with_wiring("port anna\nline crew\n", () => {
    expect run_command("live w --port crew", input: "show anna\n")
      == CommandResult { exit_code: 2, stderr: "reach: --port: \"crew\" is a line, not a port\n" }
  })
}

test "move isn't a statement" with scenarios {
  with_wiring(two_studios + "join cam studio-a\nmove cam studio-a studio-b\n", () => {
    expect run_command(each("live w", "show w"), input: "show cam\n")
      == stopped_by("line 9: \"move\" isn't one of port, line, feed, join, listen, key")
  })
}

test "each answer is written before the program waits for more" with scenarios {
  with_wiring("port a\n", () => {
    panel = start_command("live w")
    panel.type_text("x\n")
    expect becomes_true(1s, () => panel.stdout().starts_with("line 1 refused: "))
    panel.type_text("show a\n\nshow")
    expect becomes_true(1s, () => panel.stdout().ends_with("\na hears no sources\n"))
    panel.close_input()
    expect panel.wait_for_exit(1s) == 1
    expect panel.stdout().ends_with("sources\nline 4 refused: the line has no line end\n")
  })
}

test "--port picks whose changes are listed, and in what order" with scenarios {
  answers = """
    join director pgm: 2 changes
      green gains director
      anna gains director
    key anna guest: no change
    director hears 2 sources: anna, guest
      anna -> pgm -> director
      guest -> pgm -> director

    """
  with_wiring(studio, () => {
    events = "join director pgm\nkey anna guest\nshow director\n"
    expect run_command("live w --port green --port anna --port green", input: events)
      == CommandResult { stdout: answers }

    bad = each("pgm", "nobody")
    expect run_command("live w -p anna -p {bad}", input: events) == run_command("show w -p {bad}")
  })
}

test "a large count has commas" with scenarios {
  ports = List.filled_by(1204, at => "p{at}")
  description = "port a\nline l\n{ports.map(port => "port {port}\nlisten {port} l\n").join("")}"
  changes = ports.map(port => "\n  {port} gains a").join("")
  expect_answers(description, "key a l\n", "key a l: 1,204 changes{changes}")
}

test "sound that another statement brings stays" with scenarios {
  description = "port a\nport b\nline l\njoin a l\njoin b l\nkey a b\nkey a b\n"
  events = """
    key a l
    release a l
    release a b
    show b
    key a l
    listen a l
    leave a l
    release a l
    release a b

    """
  answers = """
    key a l: no change
    release a l: no change
    release a b: no change
    b hears 1 source: a
      a -> l -> b
    key a l: no change
    listen a l: no change
    leave a l: 1 change
      a loses b
    release a l: 1 change
      b loses a
    line 9 refused: nothing to release
    """
  expect_answers(description, events, answers, exit_code: 1)
}

test "lines that nest in a loop are left one statement at a time" with scenarios {
  description = """
    port a
    port b
    port c loopback
    line x
    line y
    line z
    join a x
    join b y
    join c z
    join x y
    join y z
    """
  events = "join z x\nleave x y\nleave z y\nleave y z\nlisten y x\nkey c c\n"
  answers = """
    join z x: no change
    leave x y: no change
    line 3 refused: nothing to leave
    leave y z: 4 changes
      a loses b
      b loses a
      b loses c
      c loses b
    listen y x: 2 changes
      b gains a
      b gains c
    key c c: no change
    """
  expect_answers(description, events, answers, exit_code: 1)
}

test "after a leave, show picks the path that it would for the edited file" with scenarios {
  parts = "port a\nport b\nline x\nline y\nline z\nline out\nkey a x\nkey a z\nlisten b out\n"
  others = each("listen out x\nlisten out z\n", "listen out z\njoin out x\n")
  with_wiring("{parts}join x out\n{others}", () => {
    expect run_command("live w", input: "leave x out\nshow b\n").stdout
      == "leave x out: no change\n{plain.show(parts + others, ["b"])}"
  })
}

test "an interrupt dims the programme until it's released" with scenarios {
  events = "key director ear\nshow anna\nrelease guest pgm\nkey guest pgm\nrelease director ear\n"
  answers = """
    key director ear: 2 changes
      anna gains director
      anna now hears guest dimmed
    anna hears 2 sources: director, guest
      director -> ear -> anna
      guest -> pgm -> ear (dimmed) -> anna
    release guest pgm: 2 changes
      anna loses guest
      green loses guest
    key guest pgm: 2 changes
      anna gains guest (dimmed)
      green gains guest
    release director ear: 2 changes
      anna loses director
      anna now hears guest at full level
    """
  expect_answers(studio, events, answers)
}

test "a feed is dimmed while anyone but its programme cuts in" with scenarios {
  description = """
    port pgm
    port director
    port producer
    port anna
    port booth listen-only
    feed ear from pgm to anna
    key booth ear
    """
  events = """
    key director ear
    key producer ear
    release director ear
    key pgm ear
    release pgm ear
    release producer ear
    release booth ear

    """
  answers = """
    key director ear: 2 changes
      anna now hears pgm dimmed
      anna gains director
    key producer ear: 1 change
      anna gains producer
    release director ear: 1 change
      anna loses director
    key pgm ear: 1 change
      anna now hears pgm at full level
    release pgm ear: 1 change
      anna now hears pgm dimmed
    release producer ear: 2 changes
      anna now hears pgm at full level
      anna loses producer
    release booth ear: no change
    """
  expect_answers(description, events, answers)
}

test "a presenter's own key dims her feed, and only a key can be released" with scenarios {
  events = """
    key anna ear
    show anna
    release guest ear
    release guest crew
    release anna anna
    release anna anna
    release anna ear

    """
  answers = """
    key anna ear: 1 change
      anna now hears guest dimmed
    anna hears 1 source: guest
      guest -> ear (dimmed) -> anna
    line 3 refused: nothing to release
    line 4 refused: nothing to release
    release anna anna: no change
    line 6 refused: nothing to release
    release anna ear: 1 change
      anna now hears guest at full level
    """
  expect_answers(earpiece + "join guest crew\nkey anna anna\n", events, answers, exit_code: 1)
}

test "a source that also arrives at full level isn't dimmed by an interrupt" with scenarios {
  events = "listen anna pgm\nrelease director ear\nkey director ear\nleave anna pgm\n"
  answers = """
    listen anna pgm: 1 change
      anna now hears guest at full level
    release director ear: 1 change
      anna loses director
    key director ear: 1 change
      anna gains director
    leave anna pgm: 1 change
      anna now hears guest dimmed
    """
  expect_answers(studio + "key director ear\n", events, answers)
}

// These two rules are checked on the answers alone, and so share no mistake with the plain version.
test "adding loses nothing, and taking away gains nothing" (seed: Int) with scenarios {
  var author = Author(seed), verb = ""
  description = author.description(60)
  events = text_of(List.filled_by(100, _ => author.event()))
  with_wiring(description, () => {
    for line in run_command("live w", input: events).stdout.lines() {
      words = line.words().list()
      if not line.starts_with(" ") { verb = words[0] }
      if words[1] == "loses" { expect verb is "release" | "leave" | "move" }
      if words[1] == "gains" { expect verb is "key" | "join" | "listen" | "move" }
    }
  })
}

test "live matches the plain version on any events" (seed: Int) with scenarios {
  var author = Author(seed)
  description = author.description(if seed % 3 == 0 { 60 } else { 25 })
  var events = List.filled_by(40, _ => author.laid_out(author.event())).join("")
  if seed % 7 == 0 { events = events.first_bytes(events.size - 1) }
  ports = if seed % 5 == 0 { author.some_ports() } else { [] }
  (answers, has_refused) = plain.live(description, events, ports)
  with_wiring(description, () => {
    expect run_command("live w{port_options(ports)}", input: events)
      == CommandResult { exit_code: Int(has_refused), stdout: answers }
  })
}
