// The routing graph: for each port and bus, a plain list of what is wired into it.
import ./matrix { Matrix, Wire, is_wired }

pub data Graph {
  keys: List<List<Size>>,
  talks: List<List<Size>>,
  links: List<List<Size>>,
  listens: List<List<Size>>,
}

pub spec fn Graph.is_of(self, matrix: Matrix) -> Bool {
  are_inputs(@keys, matrix.keys, matrix.ports.size)
    and are_inputs(@talks, matrix.talks, matrix.bus_count)
    and are_inputs(@links, matrix.links, matrix.bus_count)
    and are_inputs(@listens, matrix.listens, matrix.ports.size)
}

pub spec fn are_inputs(inputs: [List<Size>], wires: [Wire], count: Int) -> Bool {
  inputs.size == count
    and (every wire in wires { wire.to < count and inputs[wire.to].has(wire.from) })
    and every to in 0..count {
      every from in inputs[to] { is_wired(wires, from, to) }
    }
}

pub fn Graph.of(matrix: Matrix) -> Graph {
  claim result.is_of(matrix)

  Graph {
    keys: inputs_of(matrix.keys, matrix.ports.size),
    talks: inputs_of(matrix.talks, matrix.bus_count),
    links: inputs_of(matrix.links, matrix.bus_count),
    listens: inputs_of(matrix.listens, matrix.ports.size),
  }
}

fn inputs_of(wires: [Wire], count: Size) -> List<List<Size>> {
  claim are_inputs(result, wires, count)

  var inputs = List.filled(count, List<Size>())
  for wire in wires { inputs[wire.to].push(wire.from) }

  inputs
}
