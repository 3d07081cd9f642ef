// Runs the real main on a simulated machine, for the tests of the commands.
import server/scenarios { CommandResult, run_command }
import ./main
import ./plain

// Runs a scene in which the file `w` has this description, and must still have it afterward.
pub fn with_wiring(description: [u8], scene: fn()) {
  scenarios.run(main.main, autostart: false, () => {
    scenarios.write_file("w", description)
    scene()
    expect scenarios.read_file_bytes("w") == description
  })
}

// How a run ends if its description has a mistake.
pub fn stopped_by(message: Str) -> CommandResult {
  CommandResult { exit_code: 1, stderr: "reach: {message}\n" }
}

pub fn port_options(ports: [Text]) -> Text { ports.map(name => " --port {name}").join("") }

// This and the next give the description to `show` on its standard input.
pub fn expect_report(description: [u8], report: Str, ports: [Text] = []) {
  with_wiring(description, () => {
    expect run_command("show -{port_options(ports)}", input: description)
      == CommandResult { stdout: report }
  })
}

pub fn expect_mistake(description: [u8], message: Str) {
  with_wiring(description, () => {
    expect run_command("show -", input: description) == stopped_by(message)
  })
}

pub fn expect_plain_answer(description: [u8], ports: [Text] = []) {
  answer = plain.show(description, ports)
  with_wiring(description, () => {
    expect run_command("show w{port_options(ports)}")
      == if answer.starts_with("line ") {
        stopped_by(answer)
      } else {
        CommandResult { stdout: answer }
      }
  })
}

// Call this inside a scene.
pub fn shown_entries(description: Str) -> Map<Text, Map<Text, Bool>> {
  run = run_command("show -", input: description)
  expect run.exit_code == 0
  plain.read_back(run.stdout)
}

// `answers` leaves out the last LF.
pub fn expect_answers(
  description: Str,
  events: Str,
  answers: Str,
  exit_code: Int = 0,
  ports: [Text] = [],
) {
  with_wiring(description, () => {
    expect run_command("live w{port_options(ports)}", input: events)
      == CommandResult { exit_code, stdout: "{answers}\n" }
  })
}
