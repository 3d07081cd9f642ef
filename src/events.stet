// Turns an event's words into what it asks for. Its names are found as a statement's are.
part of wiring

pub table Verb | form: Str {
  key          | Statement.key.form
  release      | "release PORT TARGET"
  join         | Statement.join.form
  listen       | Statement.listen.form
  leave        | "leave MEMBER LINE"
  move         | "move MEMBER FROM TO"
  show         | "show PORT"
}

// An edit of the wiring. A `leave` is known by its join, and takes away the listen of the same
// names too. A `move` is known by the join that it leaves, and the line that it goes to.
pub type Rewiring = add(Tie) | remove(Tie) | move(Tie, to: Node)

pub type Event = rewire(Rewiring) | show(Size)

pub spec fn Wiring.can_apply(self, rewiring: Rewiring) -> Bool {
  @can_tie(rewiring.tie())
    and if rewiring is :move(tie, to) { tie.how is :join and @can_tie(Tie { ..tie, second: to }) }
}

pub spec fn Wiring.spells(self, rewiring: Rewiring) -> List<List<u8>> {
  (first, second) = (@name_of(rewiring.tie().first), @name_of(rewiring.tie().second))
  match rewiring {
    :add(tie) => [keyword_of(tie.how), first, second]
    :remove(tie) => [if tie.how is :key { "release" } else { "leave" }, first, second]
    :move(_, to) => ["move", first, second, @name_of(to)]
  }
}

pub fn Wiring.event_in(self, words: [Str]) -> Event {
  require not words.is_empty()
  spec said = words.map(word => word.bytes)
  claim succeeds == @allows_event(said)
  claim if succeeds {
    match result {
      :rewire(rewiring) => @can_apply(rewiring) and said == @spells(rewiring)
      :show(port) => port < @matrix.ports.size and said == ["show", @name_of(:port(port))]
    }
  }

  verb = Verb.from_name(words[0]) else fail Refusal.unknown_verb(words[0])
  match (verb, words[1..]) {
    (:key, [talker, target]) => :rewire(:add(@tie_named(:key, talker, target)))
    (:release, [talker, target]) => :rewire(:remove(@tie_named(:key, talker, target)))
    (:join, [member, line]) => :rewire(:add(@tie_named(:join, member, line)))
    (:listen, [listener, line]) => :rewire(:add(@tie_named(:listen, listener, line)))
    (:leave, [member, line]) => :rewire(:remove(@tie_named(:join, member, line)))
    (:move, [member, from, to]) =>
      :rewire(:move(@tie_named(:join, member, from), @find(to, [:line]).node()))
    (:show, [port]) => :show(@port_named(port))
    else => fail Refusal.malformed(verb)
  } catch Mistake(mistake) {
    fail Refusal.mistake(mistake)
  }
}

pub fn Rewiring.tie(self) -> Tie {
  match self {
    :add(tie) | :remove(tie) | :move(tie, _) => tie
  }
}
