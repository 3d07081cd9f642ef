import cli
import io
import system
import ./closure
import ./listing
import ./wiring { Mistake, Wiring }

// Works out which sources each port of an intercom matrix hears.
data Options { command: Command }

type Command =
  | show(file: cli.FileOrDash, Show)  // print what each port hears, and by which paths

data Show {
  ports: List<Text>,  // print only this port (may be repeated)
}

Options is cli.Cli { command as "COMMAND" }
Show is cli.Cli { ports as "-p --port NAME" }

// Why a run stopped. The code is 1 for a mistake in the wiring, 2 for an argument that can't be
// used, and 3 for lost output.
data Failure { exit_code: u8, message: Text }

fn read_wiring(file: cli.FileOrDash) -> Wiring {
  var wiring = Wiring.new(), line_number = 0
  io.reader_or_stdin(file.path()).each_line(line => {
    line_number += 1
    wiring.read_line(line)
  }) catch e {
    fail match e {
      Mistake(mistake) => Failure {
        exit_code: 1,
        message: "line {line_number}: {mistake.message()}",
      }
      io.Error(reason) => Failure { exit_code: 2, message: "{reason}" }
    }
  }

  wiring
}

fn show(file: cli.FileOrDash, options: Show) {
  wiring = read_wiring(file)
  listeners = if options.ports.is_empty() {
    List.filled_by(wiring.port_names.size, port => Size(port))
  } else {
    options.ports.map(name => wiring.port_named(name)) catch mistake {
      fail Failure { exit_code: 2, message: "--port: {mistake.message()}" }
    }
  }

  sets = closure.audible_sets(wiring.matrix)
  io.with_stdout(add => {
    for listener in listeners {
      add(listing.describe(wiring, listener, sets.members(listener)))
    }
  }) catch e {
    fail Failure { exit_code: 3, message: "the output is incomplete: {e}" }
  }
}

fn main() -> u8 {
  options = cli.read<Options>("reach") catch e { return cli.report(e) }
  match options.command {
    :show(file, show_options) => show(file, show_options)
  } catch failure {
    return io.report(failure.exit_code, "reach: {system.unquoted_line(failure.message)}")
  }

  0
}
