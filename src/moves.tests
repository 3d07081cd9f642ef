// What a `move` does, and how it's answered. Those that are refused are in refusals.tests.
import server/scenarios { CommandResult, run_command }
import ./descriptions { Author, text_of }
import ./plain
import ./scenes { expect_answers, with_wiring }
import ./studios { air_and_crew, cam_in_both, two_studios }

// A drawn description, and its joins and listens.
fn drawn_memberships(seed: Int) -> (Text, List<List<Text>>) {
  var author = Author(seed)
  statements = author.statements(40)
  (text_of(statements), statements.filter(words => words[0] is "join" | "listen"))
}

// The lines that follow the first `count` answers.
fn after_answers(output: Str, count: Size) -> List<Str> {
  var seen = 0
  output.lines().filter(line => {
    if not line.starts_with(" ") { seen += 1 }
    seen > count
  })
}

test "a move takes a port from one line to another, with one answer" with scenarios {
  events = "move cam studio-a studio-b\nshow cam\n  move\tcam  studio-b studio-a # back\r\n"
  answers = """
    move cam studio-a studio-b: 4 changes
      dir-a loses cam
      dir-b gains cam
      cam loses dir-a
      cam gains dir-b
    cam hears 1 source: dir-b
      dir-b -> studio-b -> cam
    move cam studio-b studio-a: 4 changes
      dir-a gains cam
      dir-b loses cam
      cam gains dir-a
      cam loses dir-b
    """
  expect_answers(two_studios + "join cam studio-a\n", events, answers)
}

test "a line is moved with all its members" with scenarios {
  description = two_studios
    + "port jib\nline cameras\njoin cam cameras\njoin jib cameras\njoin cameras studio-a\n"
  events = "move cameras studio-a studio-b\nshow jib\n"
  answers = """
    move cameras studio-a studio-b: 8 changes
      dir-a loses cam
      dir-a loses jib
      dir-b gains cam
      dir-b gains jib
      cam loses dir-a
      cam gains dir-b
      jib loses dir-a
      jib gains dir-b
    jib hears 2 sources: dir-b, cam
      dir-b -> studio-b -> cameras -> jib
      cam -> cameras -> jib
    """
  expect_answers(description, events, answers)
}

test "a move reaches feeds through their programme" with scenarios {
  description = """
    port director
    port anna
    port guest
    line green-room
    line pgm
    line empty
    join guest green-room
    feed ear from pgm to anna
    key director ear
    """
  events = """
    move guest green-room empty
    move guest empty pgm
    show anna
    move guest pgm green-room

    """
  answers = """
    move guest green-room empty: no change
    move guest empty pgm: 1 change
      anna gains guest (dimmed)
    anna hears 2 sources: director, guest
      director -> ear -> anna
      guest -> pgm -> ear (dimmed) -> anna
    move guest pgm green-room: 1 change
      anna loses guest
    """
  expect_answers(description, events, answers)
}

test "a move leaves a member's keys and other lines as they are" with scenarios {
  events = "move cam studio-a spare\nshow dir-a\nleave cam studio-b\n"
  answers = """
    move cam studio-a spare: 1 change
      cam loses dir-a
    dir-a hears 1 source: cam
      cam -> studio-a -> dir-a
    leave cam studio-b: 2 changes
      dir-b loses cam
      cam loses dir-b
    """
  expect_answers(two_studios + cam_in_both + "line spare\n", events, answers)
}

test "a key to a line, or a join the other way round, doesn't stop a move there" with scenarios {
  events = """
    move cam air crew
    move cam crew air
    join spare air
    join crew spare
    move spare air crew
    move spare crew air

    """
  answers = """
    move cam air crew: 2 changes
      cam loses host
      cam gains dir
    move cam crew air: 2 changes
      cam gains host
      cam loses dir
    join spare air: no change
    join crew spare: 4 changes
      cam gains dir
      host gains cam
      host gains dir
      dir gains host
    move spare air crew: 4 changes
      cam loses dir
      host loses cam
      host loses dir
      dir loses host
    move spare crew air: 4 changes
      cam gains dir
      host gains cam
      host gains dir
      dir gains host
    """
  expect_answers(air_and_crew + "key cam crew\n", events, answers)
}

test "a listener is moved as a listener, until it joins" with scenarios {
  events = "move cam studio-a studio-b\nshow dir-b\njoin cam studio-b\nmove cam studio-b studio-a\n"
  answers = """
    move cam studio-a studio-b: 2 changes
      cam loses dir-a
      cam gains dir-b
    dir-b hears no sources
    join cam studio-b: 1 change
      dir-b gains cam
    move cam studio-b studio-a: 4 changes
      dir-a gains cam
      dir-b loses cam
      cam gains dir-a
      cam loses dir-b
    """
  expect_answers(two_studios + "listen cam studio-a\n", events, answers)
}

test "a listener stays one, though it has keyed its line or that has joined it" with scenarios {
  crew = "line crew\njoin cam crew\nlisten crew studio-a\njoin studio-a crew\n"
  description = two_studios + crew + "listen cam studio-a\nkey cam studio-a\n"
  move = "move {each("cam", "crew")} studio-a studio-b"
  expect_answers(description, "{move}\n", "{move}: no change", ports: ["dir-b"])
}

test "moving a listener puts nothing new on the line that it goes to" (seed: Int) with scenarios {
  (description, memberships) = drawn_memberships(seed)
  [_, _, to] = memberships.last() else return
  listens = memberships.filter(words => not memberships.has(["join", words[1], words[2]]))
  var events = ""
  var refusals = 0
  var arrived = Set.of(memberships.filter(words => words[2] == to).map(words => words[1]))
  for (member, from) in Set.of(listens.map(words => (words[1], words[2]))) {
    events.add("move {member} {from} {to}\n")
    if from != to and not arrived.add(member) { refusals += 1 }
  }

  with_wiring("{description}port monitor\nlisten monitor {to}\n", () => {
    moved = run_command("live w --port monitor", input: events)
    expect moved.exit_code == Int(refusals > 0) and not moved.stdout.contains(" gains ")
    expect moved.stdout.count(" refused: ") == refusals
  })
}

test "a move doesn't list a loss that its second step makes good" with scenarios {
  description = two_studios + "join cam studio-a\njoin dir-a studio-b\n"
  answers = """
    move cam studio-a studio-a: no change
    move cam studio-a studio-b: 2 changes
      dir-b gains cam
      cam gains dir-b
    """
  expect_answers(description, "move cam studio-a studio-a\nmove cam studio-a studio-b\n", answers)
}

test "a source that a move brings back at another level is one change" with scenarios {
  description = two_studios + "join cam studio-a\nfeed ear from studio-b to dir-a\nkey dir-b ear\n"
  answers = """
    move cam studio-a studio-b: 4 changes
      dir-a now hears cam dimmed
      dir-b gains cam
      cam loses dir-a
      cam gains dir-b
    move cam studio-b studio-a: 4 changes
      dir-a now hears cam at full level
      dir-b loses cam
      cam gains dir-a
      cam loses dir-b
    """
  expect_answers(description, "move cam studio-a studio-b\nmove cam studio-b studio-a\n", answers)
}

test "--port limits and orders a move's changes" with scenarios {
  answers = """
    move cam studio-a studio-b: 3 changes
      cam loses dir-a
      cam gains dir-b
      dir-a loses cam
    """
  description = two_studios + "join cam studio-a\n"
  expect_answers(description, "move cam studio-a studio-b\n", answers, ports: ["cam", "dir-a"])
}

test "after a move, every port hears what it would after the two events" (seed: Int)
    with scenarios {
  (description, memberships) = drawn_memberships(seed)
  [[_, member, from], .., [_, _, to]] = memberships else return
  verb = if memberships.has(["join", member, from]) { "join" } else { "listen" }
  shows = plain.read_back(plain.show(description)).keys().map(port => "show {port}\n").join("")
  with_wiring(description, () => {
    moved = run_command("live w", input: "move {member} {from} {to}\n{shows}")
    if to != from and memberships.any(words => words[1] == member and words[2] == to) {
      refusal = "line 1 refused: \"{member}\" is already on \"{to}\"\n"
      expect moved == CommandResult { exit_code: 1, stdout: refusal + plain.show(description) }
      return
    }

    stepped = run_command("live w", input: "leave {member} {from}\n{verb} {member} {to}\n{shows}")
    expect moved.exit_code == 0 and stepped.exit_code == 0
    expect after_answers(moved.stdout, 1) == after_answers(stepped.stdout, 2)
  })
}

test "a move is undone by moving straight back" (seed: Int) with scenarios {
  (description, memberships) = drawn_memberships(seed)
  [_, member, from] = memberships.last() else return
  before = plain.read_back(plain.show(description))
  shows = before.keys().map(port => "show {port}\n").join("")
  with_wiring(description, () => {
    for to in Set.of(memberships.map(words => words[2])) {
      run = run_command(
        "live w",
        input: "move {member} {from} {to}\nmove {member} {to} {from}\n{shows}",
      )
      if run.stdout.starts_with("line 1 refused: ") { continue }

      expect run.exit_code == 0
      expect plain.read_back(after_answers(run.stdout, 2).join("\n")) == before
    }
  })
}
