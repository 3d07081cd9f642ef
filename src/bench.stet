// Times the closure against the walk.
import unicode
import extra/timing
import ./closure
import ./generate
import ./matrix { Matrix }
import ./sets { Sets }
import ./walk

// The spec asks for up to a few thousand ports.
pub type PortCount = Int where 1 <= it <= 10_000

// Several matrices take turns, so that the processor can't learn one by heart.
const matrices_per_size = 4

// The counts are means over the matrices of one size, and the times are for one whole matrix.
pub data Measurement { ports: Int, buses: Int, set_size: Int, closure_ns: F64, walk_ns: F64 }

pub data MethodsDiffer { ports: Int }

// Times both methods, once they have given identical sets for every matrix.
pub fn measure(ports: PortCount, seed: Int, time_per_method: Duration) -> Measurement {
  // The summary says that the sets were identical, so there's no time without those comparisons.
  claim if succeeds {
    Sets.matches.calls.size == matrices_per_size
      and every Sets.matches returned are_identical { are_identical }
  }

  matrices = List.filled_by(matrices_per_size, at => generate.broadcast_centre(ports, seed +% at))
  var buses = 0, sources = 0
  for matrix in matrices {
    sets = closure.audible_sets(matrix)
    if not sets.matches(walk.audible_sets(matrix)) { fail MethodsDiffer { ports } }
    buses += matrix.bus_count
    for listener in 0..ports { sources += sets.members(listener).size }
  }

  inputs = timing.inputs<Matrix>(matrices)
  report = timing.run(
    timing.Options { time_per_case: time_per_method, rounds: 15 },
    (edit bench) => {
      bench.time("closure", inputs, matrix => closure.audible_sets(matrix))
      bench.time("walk", inputs, matrix => walk.audible_sets(matrix))
    },
  )

  Measurement {
    ports,
    buses: buses / matrices.size,
    set_size: sources / (matrices.size * ports),
    closure_ns: median_ns(report, "closure"),
    walk_ns: median_ns(report, "walk"),
  }
}

fn median_ns(report: timing.Report, name: Str) -> F64 {
  (report.get(name) else panic("both methods were timed")).median()
}

pub fn summary(measurements: [Measurement]) -> Text {
  var rows: List<List<Text>> = [["ports", "buses", "mean set", "closure", "walk", "speed-up"]]
  for row in measurements {
    rows.push([
      "{row.ports}",
      "{row.buses}",
      "{row.set_size}",
      microseconds(row.closure_ns),
      microseconds(row.walk_ns),
      "{(row.walk_ns / row.closure_ns).to_fixed(1)}x",
    ])
  }

  unicode.format_table(rows, List.filled(rows[0].size, unicode.Align.right))
    + "Both methods gave identical sets for every port.\n"
}

fn microseconds(nanoseconds: F64) -> Text { "{(nanoseconds / 1000.0).to_fixed(1)} us" }
