test "sets match a table only if every bit does" {
  var matrix = Matrix.new()
  for has_loopback in [true, false, false] { _ = matrix.add_port(Port { has_loopback }) }
  matrix.connect(:port(0), :port(2))

  var rows = BitRows.new(1, 3), plain = BitRows.new(3, 3)
  rows.set(0, 1, true)
  sets = Sets.new(matrix, rows, [0, 0, 0])
  for (listener, source) in [(0, 0), (0, 1), (2, 0), (2, 1)] { plain.set(listener, source, true) }
  expect sets.matches(plain)
  expect not sets.matches(BitRows.new(0, 3))

  (row, column) = (each(0..3), each(0..3))
  plain.set(row, column, not plain.has(row, column))
  expect not sets.matches(plain)
}
