// Why `live` refuses an event, and how that's worded.
import ./mistakes { Mistake }
import ./wiring { Verb }

pub type Refusal =
  | mistake(Mistake)  // in its characters or its names, as a statement could have
  | no_line_end
  | unknown_verb(Text)
  | malformed(Verb)
  | nothing_to(Verb)
  | already_on(member: Text, line: Text)

pub fn Refusal.message(self) -> Text {
  match self {
    :mistake(mistake) => mistake.message()
    :no_line_end => "the line has no line end"
    :unknown_verb(word) => "\"{word}\" isn't one of {Verb.all.map(verb => verb.name).join(", ")}"
    :malformed(verb) => "expected \"{verb.form}\""
    :nothing_to(verb) => "nothing to {verb.name}"
    :already_on(member, line) => "\"{member}\" is already on \"{line}\""
  }
}
