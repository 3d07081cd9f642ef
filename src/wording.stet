// The words of a report, byte for byte. None of this runs: `listing.describe` is proved against it.
import ./hearing { Entry }
import ./matrix { Node }
import ./wiring { Wiring }

pub spec data Report { entries: List<Entry> }

// Whether this text has a right entry for each listener, in order, and nothing else.
pub spec fn is_report(text: [u8], wiring: Wiring, listeners: [u32]) -> Bool {
  any report: Report {
    report.is_right(wiring, listeners) and text == report.text(wiring)
  }
}

pub spec fn Report.is_right(self, wiring: Wiring, listeners: [u32]) -> Bool {
  @entries.size == listeners.size
    and every at, entry in @entries { entry.listener == listeners[at] and entry.is_right(wiring) }
}

pub spec fn Report.text(self, wiring: Wiring) -> [u8] {
  @entries.flat_map(
    entry => set_line(wiring, entry) + path_lines(wiring, entry, entry.sources.size)
  )
}

// As in "anna hears 2 sources: director, guest".
pub spec fn set_line(wiring: Wiring, entry: Entry) -> [u8] {
  opaque
  names = entry.sources.map(source => wiring.name_of(:port(source)))
  wiring.name_of(:port(entry.listener)) + hears_count(names.size) + names.join(", ") + "\n"
}

pub spec fn hears_count(count: Int) -> [u8] {
  if count <= 0 { return " hears no sources" }
  " hears ".bytes + decimal_with_commas(count) + if count == 1 { " source: " } else { " sources: " }
}

// A line for each of the first sources, as in "  guest -> programme -> anna-ear (dimmed) -> anna".
pub spec fn path_lines(wiring: Wiring, entry: Entry, count: Int) -> [u8] {
  decreases count

  if not (0 < count <= min(entry.sources.size, entry.routes.size)) { return [] }
  source = Node.port(entry.sources[count - 1])
  path_lines(wiring, entry, count - 1)
    + "  "
    + wiring.name_of(source)
    + onward(wiring, source, entry.routes[count - 1].buses, entry.listener)
}

// The rest of a path's line, from a port or a bus on.
pub spec fn onward(wiring: Wiring, from: Node, buses: [Int], listener: Size) -> [u8] {
  decreases buses.size

  if buses.size == 0 or not (0 <= buses[0] < wiring.matrix.bus_count) {
    ending = if from == :port(listener) { " (loopback)\n" } else { "\n" }
    return " -> ".bytes + wiring.name_of(:port(listener)) + ending
  }

  bus = Size(buses[0])
  mark = if wiring.is_dimmed(from, bus) { " (dimmed)" } else { "" }
  " -> ".bytes + wiring.name_of(:bus(bus)) + mark + onward(wiring, :bus(bus), buses[1..], listener)
}
