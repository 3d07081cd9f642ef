// Words what a port hears.
import ./graph { Graph }
import ./matrix { Node }
import ./paths { Paths }
import ./wiring { Wiring }

// A line with the port's set, and then a line with the path of each source in it.
pub fn describe(wiring: Wiring, graph: Graph, listener: Size, sources: [Size]) -> Text {
  name = wiring.port_names.get(listener).utf8_lossy()
  if sources.is_empty() { return "{name} hears no sources\n" }

  source_names = sources.map(source => wiring.port_names.get(source).utf8_lossy()).join(", ")
  var text = "{name} hears {sources.size.with_noun("source", "sources")}: {source_names}\n"
  paths = Paths.to(wiring.matrix, graph, listener)
  for source in sources {
    if source == listener {
      text.add("  {name} -> {name} (loopback)\n")
      continue
    }

    text.add("  {wiring.port_names.get(source).utf8_lossy()}")
    var from = Node.port(source)
    for bus in paths.buses_from(source) {
      text.add(" -> {wiring.bus_names.get(bus).utf8_lossy()}")
      if wiring.is_dimmed(from, bus) { text.add(" (dimmed)") }
      from = :bus(bus)
    }

    text.add(" -> {name}\n")
  }

  text
}
