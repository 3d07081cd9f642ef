import ./bit_rows { BitRows }
import ./hearing { talks_among }
import ./matrix { Inputs, Matrix }

// Adds the ports among these inputs to a row, apart from those that are listen-only.
pub fn add_talkers(edit sets: BitRows, row: Size, matrix: Matrix, inputs: Inputs) {
  claim sets.matches_outside(old sets, row)
  claim every source: Int {
    sets.is_on(row, source)
      == ((old sets).is_on(row, source) or talks_among(matrix, source, inputs.ports))
  }

  for source in inputs.ports {
    if not matrix.ports[source].is_listen_only { sets.set(row, source, true) }
  }
}
