// These tests run the real main on a simulated machine.
import random
import server/scenarios { CommandResult, becomes_true, run_command, start_command }
import ./descriptions { Author, any_description, invisible, text_of }
import ./plain
import ./scenes { expect_answers, port_options, stopped_by, with_wiring }
import ./studios { air_and_crew, cam_in_both, studio, two_studios }

test "no event is read if FILE can't be used" with scenarios {
  with_wiring("port a\nport b\nkey a b\nrelease a b\n", () => {
    expect run_command("live w", input: "key b a\n")
      == stopped_by("line 4: \"release\" isn't one of port, line, feed, join, listen, key")

    expect run_command("live x", input: "show a\n") == run_command("show x")
    dash = run_command(each("live -", "live -- -"), input: "port a\n")
    expect dash.exit_code == 2 and dash.stdout == ""
  })
}

test "live reads any description as show does" (seed: Int) with scenarios {
  with_wiring(any_description(seed), () => {
    shown = run_command("show w")
    ports = shown.stdout.lines().filter(line => not line.starts_with(" "))
    events = ports.map(line => "show {line.cut(' ').0}\n").join("")
    expect run_command("live w", input: events) == shown
  })
}

test "each answer is written before the program waits for more" with scenarios {
  with_wiring("port a\n", () => {
    panel = start_command("live w")
    panel.type_text("x\n")
    expect becomes_true(1s, () => panel.stdout().starts_with("line 1 refused: "))
    panel.type_text("show a\n\nshow")
    expect becomes_true(1s, () => panel.stdout().ends_with("\na hears no sources\n"))
    panel.close_input()
    expect panel.wait_for_exit(1s) == 1
    expect panel.stdout().ends_with("sources\nline 4 refused: the line has no line end\n")
  })
}

test "--port picks whose changes are listed, and in what order" with scenarios {
  answers = """
    join director pgm: 2 changes
      green gains director
      anna gains director
    key anna guest: no change
    director hears 2 sources: anna, guest
      anna -> pgm -> director
      guest -> pgm -> director

    """
  with_wiring(studio, () => {
    events = "join director pgm\nkey anna guest\nshow director\n"
    expect run_command("live w --port green --port anna --port green", input: events)
      == CommandResult { stdout: answers }

    bad = each("pgm", "nobody")
    expect run_command("live w -p anna -p {bad}", input: events) == run_command("show w -p {bad}")
  })
}

test "a large count has commas" with scenarios {
  ports = List.filled_by(1204, at => "p{at}")
  description = "port a\nline l\n{ports.map(port => "port {port}\nlisten {port} l\n").join("")}"
  changes = ports.map(port => "\n  {port} gains a").join("")
  expect_answers(description, "key a l\n", "key a l: 1,204 changes{changes}")
}

test "live matches the plain version on any events" (seed: Int) with scenarios {
  var author = Author(seed)
  description = author.description(if seed % 3 == 0 { 60 } else { 25 })
  var events = List.filled_by(40, _ => author.laid_out(author.event())).join("")
  if seed % 7 == 0 { events = events.first_bytes(events.size - 1) }
  ports = if seed % 5 == 0 { author.some_ports() } else { [] }
  (answers, has_refused) = plain.live(description, events, ports)
  with_wiring(description, () => {
    expect run_command("live w{port_options(ports)}", input: events)
      == CommandResult { exit_code: Int(has_refused), stdout: answers }
  })
}

test "an interrupt dims the programme until it's released" with scenarios {
  events = "key director ear\nshow anna\nrelease guest pgm\nkey guest pgm\nrelease director ear\n"
  answers = """
    key director ear: 2 changes
      anna gains director
      anna now hears guest dimmed
    anna hears 2 sources: director, guest
      director -> ear -> anna
      guest -> pgm -> ear (dimmed) -> anna
    release guest pgm: 2 changes
      anna loses guest
      green loses guest
    key guest pgm: 2 changes
      anna gains guest (dimmed)
      green gains guest
    release director ear: 2 changes
      anna loses director
      anna now hears guest at full level
    """
  expect_answers(studio, events, answers)
}

test "sound that another statement brings stays" with scenarios {
  description = "port a\nport b\nline l\njoin a l\njoin b l\nkey a b\nkey a b\n"
  events = """
    key a l
    release a l
    release a b
    show b
    key a l
    listen a l
    leave a l
    release a l
    release a b

    """
  answers = """
    key a l: no change
    release a l: no change
    release a b: no change
    b hears 1 source: a
      a -> l -> b
    key a l: no change
    listen a l: no change
    leave a l: 1 change
      a loses b
    release a l: 1 change
      b loses a
    line 9 refused: nothing to release
    """
  expect_answers(description, events, answers, exit_code: 1)
}

test "a feed is dimmed while anyone but its programme cuts in" with scenarios {
  description = """
    port pgm
    port director
    port producer
    port anna
    port booth listen-only
    feed ear from pgm to anna
    key booth ear
    """
  events = """
    key director ear
    key producer ear
    release director ear
    key pgm ear
    release pgm ear
    release producer ear
    release booth ear

    """
  answers = """
    key director ear: 2 changes
      anna now hears pgm dimmed
      anna gains director
    key producer ear: 1 change
      anna gains producer
    release director ear: 1 change
      anna loses director
    key pgm ear: 1 change
      anna now hears pgm at full level
    release pgm ear: 1 change
      anna now hears pgm dimmed
    release producer ear: 2 changes
      anna now hears pgm at full level
      anna loses producer
    release booth ear: no change
    """
  expect_answers(description, events, answers)
}

test "lines that nest in a loop are left one statement at a time" with scenarios {
  description = """
    port a
    port b
    port c loopback
    line x
    line y
    line z
    join a x
    join b y
    join c z
    join x y
    join y z
    """
  events = "join z x\nleave x y\nleave z y\nleave y z\nlisten y x\nkey c c\n"
  answers = """
    join z x: no change
    leave x y: no change
    line 3 refused: nothing to leave
    leave y z: 4 changes
      a loses b
      b loses a
      b loses c
      c loses b
    listen y x: 2 changes
      b gains a
      b gains c
    key c c: no change
    """
  expect_answers(description, events, answers, exit_code: 1)
}

test "a source that also arrives at full level isn't dimmed by an interrupt" with scenarios {
  events = "listen anna pgm\nrelease director ear\nkey director ear\nleave anna pgm\n"
  answers = """
    listen anna pgm: 1 change
      anna now hears guest at full level
    release director ear: 1 change
      anna loses director
    key director ear: 1 change
      anna gains director
    leave anna pgm: 1 change
      anna now hears guest dimmed
    """
  expect_answers(studio + "key director ear\n", events, answers)
}

test "after a leave, show picks the path that it would for the edited file" with scenarios {
  parts = "port a\nport b\nline x\nline y\nline z\nline out\nkey a x\nkey a z\nlisten b out\n"
  others = each("listen out x\nlisten out z\n", "listen out z\njoin out x\n")
  with_wiring("{parts}join x out\n{others}", () => {
    expect run_command("live w", input: "leave x out\nshow b\n").stdout
      == "leave x out: no change\n{plain.show(parts + others, ["b"])}"
  })
}

test "a move takes a port from one line to another, with one answer" with scenarios {
  events = "move cam studio-a studio-b\nshow cam\n  move\tcam  studio-b studio-a # back\r\n"
  answers = """
    move cam studio-a studio-b: 4 changes
      dir-a loses cam
      dir-b gains cam
      cam loses dir-a
      cam gains dir-b
    cam hears 1 source: dir-b
      dir-b -> studio-b -> cam
    move cam studio-b studio-a: 4 changes
      dir-a gains cam
      dir-b loses cam
      cam gains dir-a
      cam loses dir-b
    """
  expect_answers(two_studios + "join cam studio-a\n", events, answers)
}

test "a listener is moved as a listener, until it joins" with scenarios {
  events = "move cam studio-a studio-b\nshow dir-b\njoin cam studio-b\nmove cam studio-b studio-a\n"
  answers = """
    move cam studio-a studio-b: 2 changes
      cam loses dir-a
      cam gains dir-b
    dir-b hears no sources
    join cam studio-b: 1 change
      dir-b gains cam
    move cam studio-b studio-a: 4 changes
      dir-a gains cam
      dir-b loses cam
      cam gains dir-a
      cam loses dir-b
    """
  expect_answers(two_studios + "listen cam studio-a\n", events, answers)
}

test "a line is moved with all its members" with scenarios {
  description = two_studios
    + "port jib\nline cameras\njoin cam cameras\njoin jib cameras\njoin cameras studio-a\n"
  events = "move cameras studio-a studio-b\nshow jib\n"
  answers = """
    move cameras studio-a studio-b: 8 changes
      dir-a loses cam
      dir-a loses jib
      dir-b gains cam
      dir-b gains jib
      cam loses dir-a
      cam gains dir-b
      jib loses dir-a
      jib gains dir-b
    jib hears 2 sources: dir-b, cam
      dir-b -> studio-b -> cameras -> jib
      cam -> cameras -> jib
    """
  expect_answers(description, events, answers)
}

test "a move reaches feeds through their programme" with scenarios {
  description = """
    port director
    port anna
    port guest
    line green-room
    line pgm
    line empty
    join guest green-room
    feed ear from pgm to anna
    key director ear
    """
  events = """
    move guest green-room empty
    move guest empty pgm
    show anna
    move guest pgm green-room

    """
  answers = """
    move guest green-room empty: no change
    move guest empty pgm: 1 change
      anna gains guest (dimmed)
    anna hears 2 sources: director, guest
      director -> ear -> anna
      guest -> pgm -> ear (dimmed) -> anna
    move guest pgm green-room: 1 change
      anna loses guest
    """
  expect_answers(description, events, answers)
}

test "a move leaves a member's keys and other lines as they are" with scenarios {
  events = "move cam studio-a spare\nshow dir-a\nleave cam studio-b\n"
  answers = """
    move cam studio-a spare: 1 change
      cam loses dir-a
    dir-a hears 1 source: cam
      cam -> studio-a -> dir-a
    leave cam studio-b: 2 changes
      dir-b loses cam
      cam loses dir-b
    """
  expect_answers(two_studios + cam_in_both + "line spare\n", events, answers)
}

test "--port limits and orders a move's changes" with scenarios {
  answers = """
    move cam studio-a studio-b: 3 changes
      cam loses dir-a
      cam gains dir-b
      dir-a loses cam
    """
  description = two_studios + "join cam studio-a\n"
  expect_answers(description, "move cam studio-a studio-b\n", answers, ports: ["cam", "dir-a"])
}

test "move isn't a statement" with scenarios {
  with_wiring(two_studios + "join cam studio-a\nmove cam studio-a studio-b\n", () => {
    expect run_command(each("live w", "show w"), input: "show cam\n")
      == stopped_by("line 9: \"move\" isn't one of port, line, feed, join, listen, key")
  })
}

test "a move doesn't list a loss that its second step makes good" with scenarios {
  description = two_studios + "join cam studio-a\njoin dir-a studio-b\n"
  answers = """
    move cam studio-a studio-a: no change
    move cam studio-a studio-b: 2 changes
      dir-b gains cam
      cam gains dir-b
    """
  expect_answers(description, "move cam studio-a studio-a\nmove cam studio-a studio-b\n", answers)
}

test "a source that a move brings back at another level is one change" with scenarios {
  description = two_studios + "join cam studio-a\nfeed ear from studio-b to dir-a\nkey dir-b ear\n"
  answers = """
    move cam studio-a studio-b: 4 changes
      dir-a now hears cam dimmed
      dir-b gains cam
      cam loses dir-a
      cam gains dir-b
    move cam studio-b studio-a: 4 changes
      dir-a now hears cam at full level
      dir-b loses cam
      cam gains dir-a
      cam loses dir-b
    """
  expect_answers(description, "move cam studio-a studio-b\nmove cam studio-b studio-a\n", answers)
}

test "a listener stays one, though it has keyed its line or that has joined it" with scenarios {
  crew = "line crew\njoin cam crew\nlisten crew studio-a\njoin studio-a crew\n"
  description = two_studios + crew + "listen cam studio-a\nkey cam studio-a\n"
  move = "move {each("cam", "crew")} studio-a studio-b"
  expect_answers(description, "{move}\n", "{move}: no change", ports: ["dir-b"])
}

test "a key to a line, or a join the other way round, doesn't stop a move there" with scenarios {
  events = """
    move cam air crew
    move cam crew air
    join spare air
    join crew spare
    move spare air crew
    move spare crew air

    """
  answers = """
    move cam air crew: 2 changes
      cam loses host
      cam gains dir
    move cam crew air: 2 changes
      cam gains host
      cam loses dir
    join spare air: no change
    join crew spare: 4 changes
      cam gains dir
      host gains cam
      host gains dir
      dir gains host
    move spare air crew: 4 changes
      cam loses dir
      host loses cam
      host loses dir
      dir loses host
    move spare crew air: 4 changes
      cam gains dir
      host gains cam
      host gains dir
      dir gains host
    """
  expect_answers(air_and_crew + "key cam crew\n", events, answers)
}

// These two rules are checked on the answers alone, and so share no mistake with the plain version.
test "adding loses nothing, and taking away gains nothing" (seed: Int) with scenarios {
  var author = Author(seed), verb = ""
  description = author.description(60)
  events = text_of(List.filled_by(100, _ => author.event()))
  with_wiring(description, () => {
    for line in run_command("live w", input: events).stdout.lines() {
      words = line.words().list()
      if not line.starts_with(" ") { verb = words[0] }
      if words[1] == "loses" { expect verb is "release" | "leave" | "move" }
      if words[1] == "gains" { expect verb is "key" | "join" | "listen" | "move" }
    }
  })
}

// A drawn description, and its joins and listens.
fn with_memberships(seed: Int) -> (Text, List<List<Text>>) {
  var author = Author(seed)
  statements = author.statements(40)
  (text_of(statements), statements.filter(words => words[0] is "join" | "listen"))
}

test "after a move, every port hears what it would after the two events" (seed: Int)
    with scenarios {
  (description, memberships) = with_memberships(seed)
  [[_, member, from], .., [_, _, to]] = memberships else return
  verb = if memberships.has(["join", member, from]) { "join" } else { "listen" }
  shows = plain.read_back(plain.show(description)).keys().map(port => "show {port}\n").join("")
  with_wiring(description, () => {
    moved = run_command("live w", input: "move {member} {from} {to}\n{shows}")
    if to != from and memberships.any(words => words[1] == member and words[2] == to) {
      refusal = "line 1 refused: \"{member}\" is already on \"{to}\"\n"
      expect moved == CommandResult { exit_code: 1, stdout: refusal + plain.show(description) }
      return
    }

    stepped = run_command("live w", input: "leave {member} {from}\n{verb} {member} {to}\n{shows}")
    expect moved.exit_code == 0 and stepped.exit_code == 0
    expect after_answers(moved.stdout, 1) == after_answers(stepped.stdout, 2)
  })
}

fn after_answers(output: Str, count: Size) -> List<Str> {
  var seen = 0
  output.lines().filter(line => {
    if not line.starts_with(" ") { seen += 1 }
    seen > count
  })
}

test "moving a listener puts nothing new on the line that it goes to" (seed: Int) with scenarios {
  (description, memberships) = with_memberships(seed)
  [_, _, to] = memberships.last() else return
  listens = memberships.filter(words => not memberships.has(["join", words[1], words[2]]))
  var events = ""
  var refusals = 0
  var arrived = Set.of(memberships.filter(words => words[2] == to).map(words => words[1]))
  for (member, from) in Set.of(listens.map(words => (words[1], words[2]))) {
    events.add("move {member} {from} {to}\n")
    if from != to and not arrived.add(member) { refusals += 1 }
  }

  with_wiring("{description}port monitor\nlisten monitor {to}\n", () => {
    moved = run_command("live w --port monitor", input: events)
    expect moved.exit_code == Int(refusals > 0) and not moved.stdout.contains(" gains ")
    expect moved.stdout.count(" refused: ") == refusals
  })
}

test "a move is undone by moving straight back" (seed: Int) with scenarios {
  (description, memberships) = with_memberships(seed)
  [_, member, from] = memberships.last() else return
  before = plain.read_back(plain.show(description))
  shows = before.keys().map(port => "show {port}\n").join("")
  with_wiring(description, () => {
    for to in Set.of(memberships.map(words => words[2])) {
      run = run_command(
        "live w",
        input: "move {member} {from} {to}\nmove {member} {to} {from}\n{shows}",
      )
      if run.stdout.starts_with("line 1 refused: ") { continue }

      expect run.exit_code == 0
      expect plain.read_back(after_answers(run.stdout, 2).join("\n")) == before
    }
  })
}

test "an invisible character is refused anywhere in a line but its comment" (seed: Int)
    with scenarios {
  var author = Author(seed), rng = random.stream(seed, 1)
  start = text_of(author.statements(20))
  code = "{author.statement().join(" ")} "
  chars = "{code}# so".char_list()
  (at, char) = (rng.below(chars.size + 1), rng.choice(invisible.char_list()) else return)
  line = (chars[..at] + [char] + chars[at..]).map(each_char => "{each_char}").join("")
  reason = "the line has an invisible character, U+{Int(char).hex(4).upper_ascii()}"

  // With enough after it, a line is first tried by the reader of blocks.
  with_wiring("{start}{line}{"\n".repeat(100)}", () => {
    if at > code.char_count() {
      expect run_command("show w") == CommandResult { stdout: plain.show(start + code) }
      return
    }

    for command in ["show w", "live w"] {
      expect run_command(command) == stopped_by("line 21: {reason}")
    }

    scenarios.write_file("start", start)
    expect run_command("live start", input: "\n{line}\n")
      == CommandResult { exit_code: 1, stdout: "line 2 refused: {reason}\n" }
  })
}
