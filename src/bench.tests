test "the summary has a row for each size" {
  expect summary([
    Measurement { ports: 64, buses: 11, set_size: 20, closure_ns: 1500.0, walk_ns: 6000.0 },
    Measurement { ports: 4096, buses: 700, set_size: 900, closure_ns: 2.0e5, walk_ns: 2.5e7 },
  ]) == """
    ports  buses  mean set   closure        walk  speed-up
       64     11        20    1.5 us      6.0 us      4.0x
     4096    700       900  200.0 us  25000.0 us    125.0x
    Both methods gave identical sets for every port.

    """
}
