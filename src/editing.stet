// A wiring that's changed by events. A wire doesn't say which statements asked for it, and a
// listen-only port's key makes none, so the keys, joins and listens are kept too.
part of wiring

pub type LiveWiring {
  pub readonly wiring: Wiring,
  keys: Set<Tie> = Set(),

  // The joins and listens, in the order that they were made.
  memberships: Set<Tie> = Set(),

  // The description as it would now be, if each event had been an edit of the file.
  pub readonly statements: ProofOnly<List<List<List<u8>>>> = proof_only([]),
}
  claim @wiring.is_described_by(@statements)
  claim @wiring.has_ties_of(@statements, @keys, @memberships)

// Whether an edit has added and taken away only the wires that it may.
pub spec fn Wiring.differs_only_by(self, before: Wiring, rewiring: Rewiring) -> Bool {
  tie = rewiring.tie()
  @has_same_parts(before)
    and (@buses == before.buses or tie.second is :bus(_))
    and every from: Node {
      every to: Node {
        if @matrix.has_wire(from, to) != before.matrix.has_wire(from, to) {
          if @matrix.has_wire(from, to) {
            match rewiring {
              :add(_) => tie.spans(from, to)
              :remove(_) => false
              :move(_, line) => Tie { ..tie, second: line }.spans(from, to)
            }
          } else {
            rewiring is not :add(_) and tie.spans(from, to)
          }
        }
      }
    }
}

spec fn Tie.spans(self, from: Node, to: Node) -> Bool {
  (from, to) == (@first, @second) or (@how is not :key and (to, from) == (@first, @second))
}

pub fn LiveWiring.new() -> LiveWiring {
  claim result.statements == []

  LiveWiring { wiring: Wiring.new() }
}

// Reads a line of the description.
pub fn LiveWiring.read_line(edit self, line: [u8]) {
  claim if succeeds { @statements == old @statements + [words_in(line)] }

  tie = @wiring.carry_out(split_line(line))
  if tie is some(new) { _ = hold(edit @keys, edit @memberships, new) }
  proof one_more_is_tied(@wiring, old self, words_in(line), tie, @keys, @memberships)
  @statements = proof_only(@statements + [words_in(line)])
}

pub fn LiveWiring.apply(edit self, rewiring: Rewiring) {
  proved require @wiring.can_apply(rewiring)
  spec event_words = (old @wiring).spells(rewiring)
  claim fails == is_ruled_out(event_words, old @statements)
  claim if succeeds {
    @statements == edited(old @statements, event_words)
  } else {
    identical(self, old self)
  }

  claim @wiring.differs_only_by(old @wiring, rewiring)
  claim if moves_a_listener(event_words, old @statements) {
    @wiring.puts_nothing_new_on(old @wiring, event_words[3])
  }

  match rewiring {
    :add(tie) => @add(tie)
    :remove(tie) => if tie.how is :key { @release(tie) } else { @leave(tie) }
    :move(tie, to) => @move(tie, to)
  }
}

// Whether there's a wire from one port to another.
pub fn LiveWiring.is_keyed(self, talker: Size, listener: Size) -> Bool {
  claim result == @wiring.matrix.has_wire(:port(talker), :port(listener))

  proof described_is_tied(self)
  @keys.has(Tie { how: :key, first: :port(talker), second: :port(listener) })
    and @wiring.matrix.can_send(:port(talker))
}

// Whether a member has joined a line, or listens to it.
fn LiveWiring.is_on(self, member: Node, line: Node) -> Bool {
  @memberships.has(Tie { how: :join, first: member, second: line })
    or @memberships.has(Tie { how: :listen, first: member, second: line })
}

// Returns false if it's held already.
fn hold(edit keys: Set<Tie>, edit memberships: Set<Tie>, tie: Tie) -> Bool {
  if tie.how is :key { keys.add(tie) } else { memberships.add(tie) }
}

// A repeat makes no more wires, or they would pile up in a long run.
fn LiveWiring.add(edit self, tie: Tie) {
  proved require @wiring.can_tie(tie)
  spec words = (old @wiring).spells(:add(tie))
  claim @statements == old @statements + [words]
  claim @wiring.differs_only_by(old @wiring, :add(tie))
  claim every from: Node {
    every to: Node {
      if @wiring.matrix.has_wire(from, to) {
        (old @wiring).matrix.has_wire(from, to) or tie.wires(from, to)
      }
    }
  }

  if hold(edit @keys, edit @memberships, tie) {
    @wiring.add_tie(tie)
  } else {
    proof a_repeat_changes_nothing(old self, tie)
  }

  proof one_more_is_tied(@wiring, old self, words, tie, @keys, @memberships)
  @statements = proof_only(@statements + [words])
}

fn LiveWiring.release(edit self, key: Tie) {
  proved require @wiring.can_tie(key), key.how is :key
  spec event_words = (old @wiring).spells(:remove(key))
  claim fails == finds_nothing(event_words, old @statements)
  claim if succeeds {
    @statements == edited(old @statements, event_words)
  } else {
    identical(self, old self)
  }

  claim @wiring.differs_only_by(old @wiring, :remove(key))

  proof described_is_tied(self)
  proof ties_are_found(self, key)
  if not @keys.swap_remove(key) { fail Refusal.nothing_to(:release) }

  @wiring.unwire_port(key, @memberships.has(Tie { ..key, how: :join }))
  proof unwired_port_is_tied(@wiring, old self, key, @keys, @memberships)
  proof the_rest_are_described(@wiring, old self, key, @keys, @memberships)
  @statements = proof_only(edited(@statements, event_words))
}

fn LiveWiring.leave(edit self, tie: Tie) {
  proved require @wiring.can_tie(tie), tie.how is not :key
  spec event_words = (old @wiring).spells(:remove(tie))
  claim fails == finds_nothing(event_words, old @statements)
  claim if succeeds {
    @statements == edited(old @statements, event_words)
  } else {
    identical(self, old self)
  }

  claim @wiring.differs_only_by(old @wiring, :remove(tie))

  proof described_is_tied(self)
  proof ties_are_found(self, tie)
  if not @is_on(tie.first, tie.second) { fail Refusal.nothing_to(:leave) }

  (join, listen) = (Tie { ..tie, how: :join }, Tie { ..tie, how: :listen })
  @memberships.retain(other => other != join and other != listen)
  if tie.first is :port(_) {
    @wiring.unwire_port(tie, @keys.has(Tie { ..tie, how: :key }))
    proof unwired_port_is_tied(@wiring, old self, tie, @keys, @memberships)
  } else {
    @wiring.nest_again(@memberships)
    proof nested_again_is_tied(@wiring, old self, tie, @keys, @memberships)
  }

  proof the_rest_are_described(@wiring, old self, tie, @keys, @memberships)
  @statements = proof_only(edited(@statements, event_words))
}

// Nothing is refused once the member has left, so a move is never left half done.
fn LiveWiring.move(edit self, join: Tie, to: Node) {
  proved require @wiring.can_apply(:move(join, to))
  spec event_words = (old @wiring).spells(:move(join, to))
  claim fails == is_ruled_out(event_words, old @statements)
  claim if succeeds {
    @statements == edited(old @statements, event_words)
  } else {
    identical(self, old self)
  }

  claim @wiring.differs_only_by(old @wiring, :move(join, to))
  claim if moves_a_listener(event_words, old @statements) {
    @wiring.puts_nothing_new_on(old @wiring, event_words[3])
  }

  // Two memberships would merge into one, and moving back couldn't part them again.
  (member, from) = (join.first, join.second)
  proof ties_are_found(self, join)
  proof ties_are_found(self, Tie { ..join, second: to })
  if to != from and @is_on(member, from) and @is_on(member, to) {
    fail Refusal.already_on(@wiring.name_text(member), @wiring.name_text(to))
  }

  how: How = if @memberships.has(join) { :join } else { :listen }
  prove (how is :listen) == moves_a_listener(event_words, @statements)
  @leave(join)
  prove @statements == (old @statements).filter(words => not takes_away(event_words, words))
  prove every node: Node { @wiring.name_of(node) == (old @wiring).name_of(node) }
  @add(Tie { how, first: member, second: to })
  proof if how is :listen { listening_puts_nothing_on(old @wiring, @wiring, to) }
}

// Takes away the wires of a port's key or join. It goes on talking if another statement has it talk
// there, or if it's the programme of that feed.
fn Wiring.unwire_port(edit self, tie: Tie, is_still_talking: Bool) {
  proved require @can_tie(tie), tie.first is :port(_)
  claim @has_port_unwired(old self, tie, is_still_talking)

  (port, target) = (tie.first, tie.second)
  if tie.how is not :key { @matrix.disconnect(target, port) }
  @matrix.disconnect(port, target)
  if is_still_talking { @matrix.connect(port, target) }
  if target is :bus(bus) and edit @buses[bus] is :feed(feed) {
    if feed.programme == port {
      feed.is_keyed_by_programme = false
      @matrix.connect(port, target)
    }

    prove every wire in @matrix.talks {
      @matrix.has(:port(wire.from)) and @matrix.has_wire(:port(wire.from), :bus(wire.to))
    }

    feed.is_interrupted = feed.is_keyed_by_programme
      or @matrix.talks.any(wire => wire.to == bus and feed.programme != :port(wire.from))
  }
}

// Makes all the links between lines afresh. Several statements can ask for the same link, and the
// first of them decides which of two equally good paths is printed.
fn Wiring.nest_again(edit self, memberships: Set<Tie>) {
  proved require every tie in memberships { @can_tie(tie) and tie.how is not :key }
  claim @is_nested_by(old self, memberships)

  @matrix.retain_links(link => @buses[link.to] is :feed(_))
  for tie in memberships {
    invariant @has_same_parts(old self) and @buses == old @buses
    invariant every from: Node {
      every to: Node {
        @matrix.has_wire(from, to)
          == if (old self).are_lines(from, to) {
            any done in memberships { not _rest.has(done) and done.wires(from, to) }
          } else {
            (old @matrix).has_wire(from, to)
          }
      }
    }

    if tie.first is :bus(_) { @add_tie(tie) }
  }
}
