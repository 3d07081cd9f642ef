// One sweep of the closure: each bus in turn takes in what its input buses carry.
//
// `plain_sweep` says what a sweep does and has the claims. `sweep` is the one that runs.
import ./bit_rows { BitRows }
import ./hearing { carries }
import ./matrix { Matrix }

// Whether each bus's row has only sources that the bus really carries.
pub spec fn is_sound(carried: BitRows, matrix: Matrix) -> Bool {
  every bus: Int {
    every source: Int {
      if carried.is_on(bus, source) { carries(matrix, bus, source) }
    }
  }
}

// Whether a bus's row has all that's in its inputs' rows.
pub spec fn is_settled(carried: BitRows, matrix: Matrix, bus: Size) -> Bool {
  bus < matrix.bus_inputs.size and every input in matrix.bus_inputs[bus].buses {
    every source: Int {
      if carried.is_on(input, source) { carried.is_on(bus, source) }
    }
  }
}

// Follows one wire at a time, for one source at a time. Returns whether any bus gained a source.
pub fn plain_sweep(edit carried: BitRows, matrix: Matrix, order: [Size]) -> Bool {
  require carried.rows == matrix.bus_inputs.size, every bus in order { bus < carried.rows }
  claim never panics
  claim carried.includes(old carried)
  claim if is_sound(old carried, matrix) { is_sound(carried, matrix) }
  claim if not result {
    every bus in order { is_settled(carried, matrix, bus) }
  }

  var has_gained = false
  for at, bus in order {
    invariant carried.includes(old carried)
    invariant if is_sound(old carried, matrix) { is_sound(carried, matrix) }

    inputs = matrix.bus_inputs[bus].buses
    for wire, input in inputs {
      invariant if is_sound(old carried, matrix) { is_sound(carried, matrix) }
      invariant if not has_gained {
        carried == old carried and every i in 0..at { is_settled(carried, matrix, order[i]) }
      }

      invariant if not has_gained {
        every i in 0..wire {
          every source: Int {
            if carried.is_on(inputs[i], source) { carried.is_on(bus, source) }
          }
        }
      }

      prove every source: Int {
        if carries(matrix, input, source) { carries(matrix, bus, source) }
      } by {
        hearing.carries_along(matrix, input, bus, source)
      }

      if pass_each_source(edit carried, bus, input) { has_gained = true }
    }
  }

  has_gained
}

fn pass_each_source(edit carried: BitRows, into: Size, from: Size) -> Bool {
  require into < carried.rows, from < carried.rows
  claim never panics
  claim carried.is_union(old carried, into, old carried, from)
  claim result == (carried != old carried)

  var has_gained = false
  for source in 0..carried.width() {
    invariant every r: Int {
      every c: Int {
        carried.is_on(r, c)
          == ((old carried).is_on(r, c)
            or (r == into and c < source and (old carried).is_on(from, c)))
      }
    }

    if carried.has(from, source) and not carried.has(into, source) {
      carried.set(into, source, true)
      has_gained = true
    }
  }

  has_gained
}

// Passes 64 sources with each word, and several words with each vector instruction.
pub simd fn sweep(edit carried: BitRows, matrix: Matrix, order: [Size]) -> Bool {
  require carried.rows == matrix.bus_inputs.size, every bus in order { bus < carried.rows }
  claim same as plain_sweep

  var has_gained = false
  for at, bus in order {
    // After each wire, the rows are just what the plain sweep has after that wire.
    invariant carried == plain_sweep.after(at).carried
      and has_gained == plain_sweep.after(at).has_gained

    for wire, input in matrix.bus_inputs[bus].buses {
      invariant carried == plain_sweep.after(at, wire).carried
        and has_gained == plain_sweep.after(at, wire).has_gained

      if carried.merge(bus, input) { has_gained = true }
      proof bit_rows.same_bits_are_equal(carried, plain_sweep.after(at, wire + 1).carried)
    }
  }

  has_gained
}
