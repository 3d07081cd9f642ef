// Small descriptions that the tests of the commands start from.

pub const example_studio: [u8] = embed "../examples/studio.wiring"

pub const studio = """
  port director
  port anna
  port guest loopback
  port green listen-only
  line pgm
  key anna pgm
  key guest pgm
  listen green pgm
  feed ear from pgm to anna

  """

pub const earpiece = "port guest\nport anna\nline crew\nfeed ear from guest to anna\n"

pub const two_studios = """
  port dir-a
  port dir-b
  port cam
  line studio-a
  line studio-b
  join dir-a studio-a
  join dir-b studio-b

  """

// This goes after `two_studios`.
pub const cam_in_both = "join cam studio-a\nkey cam studio-a\njoin cam studio-b\n"

pub const air_and_crew = """
  port cam
  port host
  port dir
  line air
  line crew
  line spare
  join host air
  join dir crew
  listen cam air

  """
