// Reads the events that `live` is given. They have a description's words, names and mistakes.
part of wiring

pub table Verb | form: Str {
  key          | Statement.key.form
  release      | "release PORT TARGET"
  join         | Statement.join.form
  listen       | Statement.listen.form
  leave        | "leave MEMBER LINE"
  show         | "show PORT"
}

// A statement that only makes wires, with the two parts that it names.
pub data Tie { how: How, first: Node, second: Node }
pub type How = key | join | listen

// A `leave` is known by its join, and takes away the listen of the same names too.
pub type Edit = add(Tie) | remove(Tie)

pub type Event = change(Edit) | show(Size)

pub fn Wiring.event_in(self, words: [Str]) -> Event {
  require not words.is_empty()

  verb = Verb.from_name(words[0]) else fail Mistake.unknown_event(words[0])
  match (verb, words[1..]) {
    (:key, [talker, target]) => :change(:add(@tie_named(:key, talker, target)))
    (:release, [talker, target]) => :change(:remove(@tie_named(:key, talker, target)))
    (:join, [member, line]) => :change(:add(@tie_named(:join, member, line)))
    (:listen, [listener, line]) => :change(:add(@tie_named(:listen, listener, line)))
    (:leave, [member, line]) => :change(:remove(@tie_named(:join, member, line)))
    (:show, [port]) => :show(@port_named(port))
    else => fail Mistake.malformed_event(verb)
  }
}

fn Wiring.tie_named(self, how: How, first: Str, second: Str) -> Tie {
  if how is :key {
    Tie { how, first: @find(first, [:port]).node(), second: @find(second, Kind.all).node() }
  } else {
    Tie { how, first: @find(first, [:port, :line]).node(), second: @find(second, [:line]).node() }
  }
}

pub fn Edit.tie(self) -> Tie {
  match self {
    :add(tie) | :remove(tie) => tie
  }
}
