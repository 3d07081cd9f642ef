// These tests run the real main on a simulated machine.
import server/scenarios { CommandResult, becomes_true, run_command, start_command }
import ./descriptions { Author, any_description }
import ./main
import ./plain

const studio = """
  port director
  port anna
  port guest loopback
  port green listen-only
  line pgm
  key anna pgm
  key guest pgm
  listen green pgm
  feed ear from pgm to anna

  """

// Runs a scene in which the file `w` has this description, and must still have it afterward.
fn with_wiring(description: [u8], scene: fn()) {
  scenarios.run(main.main, autostart: false, () => {
    scenarios.write_file("w", description)
    scene()
    expect scenarios.read_file_bytes("w") == description
  })
}

fn expect_answers(description: Str, events: Str, answers: Str, exit_code: Int = 0) {
  with_wiring(description, () => {
    expect run_command("live w", input: events)
      == CommandResult { exit_code, stdout: "{answers}\n" }
  })
}

test "a bad event is refused, and reading goes on" with scenarios {
  events =
    "\u{feff}# rehearsal\n\nshow ana\nshow\nshow pgm\nshow \u{1b}\n# a\rb\n show\tguest #\r\n"
  answers = """
    line 3 refused: "ana" hasn't been declared
    line 4 refused: expected "show PORT"
    line 5 refused: "pgm" is a line, not a port
    line 6 refused: the line has a control character
    line 7 refused: the line has a break in it that isn't LF or CR LF
    guest hears 1 source: guest
      guest -> guest (loopback)
    """
  expect_answers(studio, events, answers, exit_code: 1)
}

test "no event is read if FILE can't be used" with scenarios {
  with_wiring("port a\nport b\nkey a b\nrelease a b\n", () => {
    expect run_command("live w", input: "key b a\n") == CommandResult {
      exit_code: 1,
      stderr: "reach: line 4: \"release\" isn't one of port, line, feed, join, listen, key\n",
    }

    expect run_command("live x", input: "show a\n") == run_command("show x")
    dash = run_command(each("live -", "live -- -"), input: "port a\n")
    expect dash.exit_code == 2 and dash.stdout == ""
  })
}

test "live reads any description as show does" (seed: Int) with scenarios {
  with_wiring(any_description(seed), () => {
    shown = run_command("show w")
    ports = shown.stdout.lines().filter(line => not line.starts_with(" "))
    events = ports.map(line => "show {line.cut(' ').0}\n").join("")
    expect run_command("live w", input: events) == shown
  })
}

test "each answer is written before the program waits for more" with scenarios {
  with_wiring("port a\n", () => {
    panel = start_command("live w")
    panel.type_text("x\n")
    expect becomes_true(1s, () => panel.stdout().starts_with("line 1 refused: "))
    panel.type_text("show a\n\nshow")
    expect becomes_true(1s, () => panel.stdout().ends_with("\na hears no sources\n"))
    panel.close_input()
    expect panel.wait_for_exit(1s) == 1
    expect panel.stdout().ends_with("sources\nline 4 refused: expected \"show PORT\"\n")
  })
}

test "--port picks whose changes are listed, and in what order" with scenarios {
  answers = """
    join director pgm: 2 changes
      green gains director
      anna gains director
    key anna guest: no change
    director hears 2 sources: anna, guest
      anna -> pgm -> director
      guest -> pgm -> director

    """
  with_wiring(studio, () => {
    events = "join director pgm\nkey anna guest\nshow director\n"
    expect run_command("live w --port green --port anna --port green", input: events)
      == CommandResult { stdout: answers }

    bad = each("pgm", "nobody")
    expect run_command("live w -p anna -p {bad}", input: events) == run_command("show w -p {bad}")
  })
}

test "a large count has commas" with scenarios {
  ports = List.filled_by(1204, at => "p{at}")
  description = "port a\nline l\n{ports.map(port => "port {port}\nlisten {port} l\n").join("")}"
  changes = ports.map(port => "\n  {port} gains a").join("")
  expect_answers(description, "key a l", "key a l: 1,204 changes{changes}")
}

test "live matches the plain version on any events" (seed: Int) with scenarios {
  var author = Author(seed)
  description = author.description(if seed % 3 == 0 { 60 } else { 25 })
  events = List.filled_by(40, _ => author.laid_out(author.event())).join("")
  ports = if seed % 5 == 0 { author.some_ports() } else { [] }
  (answers, has_refused) = plain.live(description, events, ports)
  with_wiring(description, () => {
    expect run_command("live w{ports.map(name => " --port {name}").join("")}", input: events)
      == CommandResult { exit_code: Int(has_refused), stdout: answers }
  })
}
