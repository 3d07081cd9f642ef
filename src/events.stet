// Reads the events that `live` is given. They have a description's words, names and mistakes.
part of wiring

pub table Verb | form: Str {
  show         | "show PORT"
}

pub type Event = show(Size)

pub fn Wiring.event_in(self, words: [Str]) -> Event {
  require not words.is_empty()

  verb = Verb.from_name(words[0]) else fail Mistake.unknown_event(words[0])
  match (verb, words[1..]) {
    (:show, [port]) => :show(@port_named(port))
    else => fail Mistake.malformed_event(verb)
  }
}
