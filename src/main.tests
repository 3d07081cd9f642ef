// What `show` prints. Dimming is in dimming.tests, and the description's format in format.tests.
import server/scenarios { CommandResult, run_command }
import ./descriptions { Author, any_description, text_of }
import ./scenes { expect_mistake, expect_plain_answer, expect_report, shown_entries, with_wiring }
import ./studios { example_studio }

test "show prints each port's set and paths" with scenarios {
  expected = """
    director hears 3 sources: camera-1, camera-2, anna
      camera-1 -> cameras -> production -> director
      camera-2 -> cameras -> production -> director
      anna -> director
    camera-1 hears 2 sources: director, camera-2
      director -> production -> cameras -> camera-1
      camera-2 -> cameras -> camera-1
    camera-2 hears 2 sources: director, camera-1
      director -> production -> cameras -> camera-2
      camera-1 -> cameras -> camera-2
    anna hears 2 sources: director, guest
      director -> anna-ear -> anna
      guest -> programme -> anna-ear (dimmed) -> anna
    guest hears 1 source: guest
      guest -> guest (loopback)
    green-room hears 2 sources: anna, guest
      anna -> programme -> green-room
      guest -> programme -> green-room

    """
  with_wiring(example_studio, () => {
    expect run_command("show w") == CommandResult { stdout: expected }
  })
}

test "show reads standard input, and can pick ports" with scenarios {
  with_wiring(example_studio, () => {
    expect run_command("show - -p c --port a", input: "port a\r\nport b\r\nport c\r\nkey b c")
      == CommandResult { stdout: "c hears 1 source: b\n  b -> c\na hears no sources\n" }
    expect run_command("show -", input: "") == CommandResult {}
  })
}

test "repeats and wires to oneself change no set, but --port may repeat" with scenarios {
  description = "\u{feff}port anna\r\nport Anna\r\nport booth loopback listen-only\r\nline pl\r\n"
    + "join pl pl\r\njoin anna pl\r\njoin anna pl\r\njoin booth pl\r\n"
    + "key anna anna\r\nkey booth Anna\r\nkey Anna anna"
  expected = """
    booth hears 2 sources: anna, booth
      anna -> pl -> booth
      booth -> booth (loopback)
    Anna hears no sources
    anna hears 1 source: Anna
      Anna -> anna
    booth hears 2 sources: anna, booth
      anna -> pl -> booth
      booth -> booth (loopback)

    """
  expect_report(description, expected, ["booth", "Anna", "anna", "booth"])
}

test "show prints nothing but the reason when it can't answer" with scenarios {
  expect_mistake("port a\n\nkey a b\n", `line 3: "b" hasn't been declared`)
  with_wiring(example_studio, () => {
    expect run_command("show w -p anna -p cameras") == CommandResult {
      exit_code: 2,
      stderr: "reach: --port: \"cameras\" is a line, not a port\n",
    }

    expect run_command("show w --port=")
      == CommandResult { exit_code: 2, stderr: "reach: --port: \"\" hasn't been declared\n" }
    expect run_command("show x")
      == CommandResult { exit_code: 2, stderr: "reach: \"x\": no such file or folder\n" }
  })
}

test "show matches the plain version on the studio" with scenarios {
  expect_plain_answer(example_studio)
}

test "show matches the plain version on any description" (seed: Int) with scenarios {
  expect_plain_answer(any_description(seed))
}

test "show matches the plain version on some ports of a description" (seed: Int) with scenarios {
  var author = Author(seed)
  description = author.description(if seed % 3 == 0 { 1500 } else { 100 })
  expect_plain_answer(description, author.some_ports())
}

test "one more key or join takes no source out of the report" (seed: Int) with scenarios {
  var author = Author(seed)
  description = author.description(120)
  words = author.key_or_join() else return
  with_wiring(description, () => {
    before = shown_entries(description)
    after = shown_entries(description + text_of([words]))
    expect after.keys() == before.keys()
    for listener, sources in before {
      expect sources.all((source, _) => after[listener].has(source))
    }

    // A key to a port adds at most its talker, and only to that port's set.
    if words is ["key", talker, target] and before.has(target) {
      for listener, sources in after {
        gained = sources.keys().filter(source => not before[listener].has(source))
        expect gained.all(source => source == talker and listener == target)
      }
    }
  })
}
