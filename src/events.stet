// Reads the events that `live` is given. They have a description's words, names and mistakes.
part of wiring

pub table Verb | form: Str {
  key          | Statement.key.form
  release      | "release PORT TARGET"
  join         | Statement.join.form
  listen       | Statement.listen.form
  leave        | "leave MEMBER LINE"
  move         | "move MEMBER FROM TO"
  show         | "show PORT"
}

// A `leave` is known by its join, and takes away the listen of the same names too. A `move` is
// known by the join that it leaves, and the line that it goes to.
pub type Edit = add(Tie) | remove(Tie) | move(Tie, to: Node)

pub type Event = change(Edit) | show(Size)

pub spec fn Wiring.can_apply(self, change: Edit) -> Bool {
  @can_tie(change.tie())
    and if change is :move(tie, to) { tie.how is :join and @can_tie(Tie { ..tie, second: to }) }
}

pub spec fn Wiring.spells(self, change: Edit) -> List<List<u8>> {
  (first, second) = (@name_of(change.tie().first), @name_of(change.tie().second))
  match change {
    :add(tie) => [keyword_of(tie.how), first, second]
    :remove(tie) => [if tie.how is :key { "release" } else { "leave" }, first, second]
    :move(_, to) => ["move", first, second, @name_of(to)]
  }
}

pub fn Wiring.event_in(self, words: [Str]) -> Event {
  require not words.is_empty()
  spec said = words.map(word => word.bytes)
  claim succeeds == @allows_event(said)
  claim if succeeds {
    match result {
      :change(change) => @can_apply(change) and said == @spells(change)
      :show(port) => port < @matrix.ports.size and said == ["show", @name_of(:port(port))]
    }
  }

  verb = Verb.from_name(words[0]) else fail Refusal.unknown_verb(words[0])
  match (verb, words[1..]) {
    (:key, [talker, target]) => :change(:add(@tie_named(:key, talker, target)))
    (:release, [talker, target]) => :change(:remove(@tie_named(:key, talker, target)))
    (:join, [member, line]) => :change(:add(@tie_named(:join, member, line)))
    (:listen, [listener, line]) => :change(:add(@tie_named(:listen, listener, line)))
    (:leave, [member, line]) => :change(:remove(@tie_named(:join, member, line)))
    (:move, [member, from, to]) =>
      :change(:move(@tie_named(:join, member, from), @find(to, [:line]).node()))
    (:show, [port]) => :show(@port_named(port))
    else => fail Refusal.malformed(verb)
  } catch Mistake(mistake) {
    fail Refusal.mistake(mistake)
  }
}

pub fn Edit.tie(self) -> Tie {
  match self {
    :add(tie) | :remove(tie) | :move(tie, _) => tie
  }
}
