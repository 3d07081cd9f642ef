// A wiring that's changed by events. A wire doesn't say which statements asked for it, and a
// listen-only port's key makes none, so the keys, joins and listens are kept too.
part of wiring

pub type LiveWiring {
  pub readonly wiring: Wiring = Wiring.new(),
  keys: Set<Tie> = Set(),

  // The joins and listens, in the order that they were made.
  memberships: Set<Tie> = Set(),
}

pub fn LiveWiring.new() -> LiveWiring { LiveWiring {} }

// Reads a line of the description.
pub fn LiveWiring.read_line(edit self, line: [u8]) {
  @wiring.read_line(line)
  if split_line(line) is [keyword, first, second] and How.from_name(keyword) is some(how) {
    tie = @wiring.tie_named(how, first, second)
    _ = if how is :key { @keys.add(tie) } else { @memberships.add(tie) }
  }
}

pub fn LiveWiring.apply(edit self, change: Edit) {
  match change {
    :add(tie) => @add(tie)
    :remove(tie) => if tie.how is :key { @release(tie) } else { @leave(tie) }
  }
}

// Whether there's a wire from one port to another.
pub fn LiveWiring.is_keyed(self, talker: Size, listener: Size) -> Bool {
  @keys.has(Tie { how: :key, first: :port(talker), second: :port(listener) })
    and @wiring.matrix.can_send(:port(talker))
}

// A repeat makes no more wires, or they would pile up in a long run.
fn LiveWiring.add(edit self, tie: Tie) {
  is_new = if tie.how is :key { @keys.add(tie) } else { @memberships.add(tie) }
  if is_new { @wiring.add(tie) }
}

fn LiveWiring.release(edit self, key: Tie) {
  if not @keys.swap_remove(key) { fail Mistake.nothing_to(:release) }

  @wiring.stop_talking(key.first, key.second, @memberships.has(Tie { ..key, how: :join }))
}

fn LiveWiring.leave(edit self, join: Tie) {
  listen = Tie { ..join, how: :listen }
  if not @memberships.has(join) and not @memberships.has(listen) { fail Mistake.nothing_to(:leave) }

  @memberships.retain(tie => tie != join and tie != listen)
  if join.first is :port(_) {
    @wiring.stop_listening(join.first, join.second)
    @wiring.stop_talking(join.first, join.second, @keys.has(Tie { ..join, how: :key }))
  } else {
    @wiring.nest_again(@memberships)
  }
}

fn Wiring.stop_listening(edit self, port: Node, line: Node) { @matrix.disconnect(line, port) }

// A feed's programme keeps its wire, and so does a port that another statement has talking there.
fn Wiring.stop_talking(edit self, port: Node, target: Node, is_still_tied: Bool) {
  @matrix.disconnect(port, target)
  if is_still_tied { @matrix.connect(port, target) }
  if target is :bus(bus) and edit @buses[bus] is :feed(feed) {
    if feed.programme == port {
      feed.is_keyed_by_programme = false
      @matrix.connect(port, target)
    }

    feed.is_interrupted = feed.is_keyed_by_programme
      or @matrix.talks.any(wire => wire.to == bus and feed.programme != :port(wire.from))
  }
}

// Makes all the links between lines afresh. Several statements can ask for the same link, and the
// first of them decides which of two equally good paths is printed.
fn Wiring.nest_again(edit self, memberships: Set<Tie>) {
  @matrix.retain_links(link => @buses[link.to] is :feed(_))
  for tie in memberships {
    if tie.first is :bus(_) { @add(tie) }
  }
}

fn Wiring.add(edit self, tie: Tie) {
  match (tie.how, tie.first, tie.second) {
    (:key, :port(talker), target) => @press(talker, target)
    (:join, member, :bus(line)) => @matrix.join(member, line)
    (:listen, listener, line) => @matrix.connect(line, listener)
    else => panic("a tie's names were checked as it was read")
  }
}
