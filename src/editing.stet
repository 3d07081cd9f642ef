// A wiring that's changed by events. A wire doesn't say which statements asked for it, and a
// listen-only port's key makes none, so the keys, joins and listens are kept too.
part of wiring

pub type LiveWiring {
  pub readonly wiring: Wiring = Wiring.new(),
  keys: Set<Tie> = Set(),

  // The joins and listens, in the order that they were made.
  memberships: Set<Tie> = Set(),
}

pub fn LiveWiring.new() -> LiveWiring { LiveWiring {} }

// Reads a line of the description.
pub fn LiveWiring.read_line(edit self, line: [u8]) {
  @wiring.read_line(line)
  if split_line(line) is [keyword, first, second] and How.from_name(keyword) is some(how) {
    tie = @wiring.tie_named(how, first, second)
    _ = if how is :key { @keys.add(tie) } else { @memberships.add(tie) }
  }
}

pub fn LiveWiring.apply(edit self, change: Edit) {
  match change {
    :add(tie) => @add(tie)
  }
}

// Whether there's a wire from one port to another.
pub fn LiveWiring.is_keyed(self, talker: Size, listener: Size) -> Bool {
  @keys.has(Tie { how: :key, first: :port(talker), second: :port(listener) })
    and @wiring.matrix.can_send(:port(talker))
}

// A repeat makes no more wires, or they would pile up in a long run.
fn LiveWiring.add(edit self, tie: Tie) {
  is_new = if tie.how is :key { @keys.add(tie) } else { @memberships.add(tie) }
  if is_new { @wiring.add(tie) }
}

fn Wiring.add(edit self, tie: Tie) {
  match (tie.how, tie.first, tie.second) {
    (:key, :port(talker), target) => @press(talker, target)
    (:join, member, :bus(line)) => @matrix.join(member, line)
    (:listen, listener, line) => @matrix.connect(line, listener)
    else => panic("a tie's names were checked as it was read")
  }
}
