import cli
import io
import system
import ./bench
import ./event_lines { each_event_line }
import ./listing
import ./live { Rehearsal }
import ./mistakes { Mistake }
import ./refusals { Refusal }
import ./wiring { LiveWiring, Wiring, statements_in, without_mark }

// Works out which sources each port of an intercom matrix hears.
data Options { command: Command }

type Command =
  | show(file: cli.FileOrDash, Show)  // print what each port hears, and by which paths
  | live(file: cli.File, Live)        // press and release keys, and print who gains and loses what
  | bench(Bench)                      // time the closure against the walk, on generated matrices

data Show {
  ports: List<Text>,  // print only this port
}

data Live {
  ports: List<Text>,  // list only this port's changes
}

data Bench {
  sizes: List<bench.PortCount>,  // time N ports, and not 64, 256, 1024 and 4096
  seed: Int = 1,                 // chooses the matrices
  time: Duration = 500ms,        // how long to time each method at each size
}

Options is cli.Cli { command as "COMMAND" }
Show is cli.Cli { ports as "-p --port NAME" }
Live is cli.Cli { ports as "-p --port NAME" }
Bench is cli.Cli { sizes as "-n --ports N" }

// Why a run stopped. The code is 1 for a mistake in the wiring, 2 for an argument that can't be
// used, 3 for lost output, and 4 if the two methods differ.
data Failure { exit_code: u8, message: Text }

// Gives `read` a line number to count up, and turns what stops it into a Failure.
fn read_description<T>(read: fn(edit Int) -> T fails Mistake | io.Error) -> T {
  var line_number = 0
  read(edit line_number) catch e {
    fail match e {
      Mistake(mistake) => Failure {
        exit_code: 1,
        message: "line {line_number}: {mistake.message()}",
      }
      io.Error(reason) => unreadable(reason)
    }
  }
}

fn read_wiring(file: cli.FileOrDash) -> Wiring {
  // The wiring is the one that the file describes, if nothing changes that while it's being read.
  claim never uses files except [files.read]
  claim if succeeds {
    any io.reader_or_stdin(path) returned input {
      path == file.path() and every contents: List<u8> {
        if io.holds(input.name, contents) {
          result.is_described_by(statements_in(without_mark(contents)))
        }
      }
    }
  }

  read_description((edit line_number) => {
    Wiring.read_all(edit line_number, io.reader_or_stdin(file.path()))
  })
}

// Whether these are the ports that are named, in that order, or every port if none is.
spec fn are_asked_for(listeners: [u32], wiring: Wiring, names: [Text]) -> Bool {
  if names.is_empty() { return listeners == range_list(0, wiring.matrix.ports.size) }

  listeners.size == names.size and every at, port in listeners {
    port < wiring.matrix.ports.size and wiring.name_of(:port(port)) == names[at]
  }
}

fn ports_asked_for(wiring: Wiring, names: [Text]) -> List<u32> {
  claim if succeeds { are_asked_for(result, wiring, names) }

  if names.is_empty() {
    return List.filled_by(wiring.port_names.count(), port => u32(port))
  }

  names.map(name => u32(wiring.port_named(name))) catch mistake {
    fail Failure { exit_code: 2, message: "--port: {mistake.message()}" }
  }
}

fn show(file: cli.FileOrDash, options: Show) {
  // It writes one report, of the wiring that it read and the ports that were asked for.
  claim listing.describe.calls.size <= 1
  claim if succeeds { listing.describe returned _ }
  claim before listing.describe(wiring, listeners, _) {
    last read_wiring(file) returned read_in
      and identical(read_in, wiring)
      and are_asked_for(listeners, wiring, options.ports)
  }

  wiring = read_wiring(file)
  listeners = ports_asked_for(wiring, options.ports)
  io.with_stdout(add => _ = listing.describe(wiring, listeners, add)) catch e {
    fail lost_output(e)
  }
}

// A line at a time, and only once, since the file may be a pipe.
fn read_live_wiring(file: cli.File) -> LiveWiring {
  var studio = LiveWiring.new()
  read_description((edit line_number) => io.reader(file.path()).each_line(line => {
    line_number += 1
    studio.read_line(line)
  }))

  studio
}

// Returns whether every event was accepted.
fn run_live(file: cli.File, options: Live) -> Bool {
  studio = read_live_wiring(file)
  listeners = ports_asked_for(studio.wiring, options.ports)
  var rehearsal = Rehearsal(studio, listeners), line_number = 0, is_all_accepted = true
  each_event_line((line, has_end) => {
    line_number += 1

    // Each answer is written out by itself, so that a panel can wait for it.
    io.with_stdout(add => rehearsal.answer(line, has_end, add) catch Refusal(refusal) {
      is_all_accepted = false
      add("line {line_number} refused: {refusal.message()}\n")
    }) catch e {
      fail lost_output(e)
    }
  }) catch io.Error(reason) {
    fail unreadable(reason)
  }

  is_all_accepted
}

fn run_bench(options: Bench) {
  sizes: List<bench.PortCount> = if options.sizes.is_empty() {
    [64, 256, 1024, 4096]
  } else {
    options.sizes
  }

  measurements = sizes.map(ports => bench.measure(ports, options.seed, options.time)) catch e {
    fail Failure { exit_code: 4, message: "the two methods differ at {e.ports} ports" }
  }

  io.with_stdout(add => add(bench.summary(measurements))) catch e { fail lost_output(e) }
}

fn unreadable(error: io.Error) -> Failure { Failure { exit_code: 2, message: "{error}" } }

fn lost_output(error: io.Error) -> Failure {
  Failure { exit_code: 3, message: "the output is incomplete: {error}" }
}

fn main() -> u8 {
  options = cli.read<Options>("reach") catch e { return cli.report(e) }
  match options.command {
    :show(file, show_options) => show(file, show_options)
    :live(file, live_options) => if not run_live(file, live_options) { return 1 }
    :bench(bench_options) => run_bench(bench_options)
  } catch failure {
    return io.report(failure.exit_code, "reach: {system.unquoted_line(failure.message)}")
  }

  0
}
