// What can be wrong with a line of a description, and how that's worded.
import ./wiring { Kind, Statement }

pub type Mistake =
  | not_utf8
  | unprintable
  | stray_break
  | invisible(Char)
  | unknown_statement(Text)
  | malformed(Statement)
  | not_a_name(Text)
  | declared_twice(Text)
  | undeclared(Text)
  | wrong_kind(name: Text, kind: Kind, allowed: List<Kind>)

pub fn Mistake.message(self) -> Text {
  match self {
    :not_utf8 => "the line isn't UTF-8"
    :unprintable => "the line has a control character"
    :stray_break => "the line has a break in it that isn't LF or CR LF"
    :invisible(char) => "the line has an invisible character, U+{Int(char).hex(4).upper_ascii()}"
    :unknown_statement(word) =>
      "\"{word}\" isn't one of {Statement.all.map(statement => statement.name).join(", ")}"
    :malformed(statement) => "expected \"{statement.form}\""
    :not_a_name(word) => "\"{word}\" can't be a name"
    :declared_twice(name) => "\"{name}\" is already declared"
    :undeclared(name) => "\"{name}\" hasn't been declared"
    :wrong_kind(name, kind, allowed) =>
      "\"{name}\" is a {kind.name}, not a {allowed.map(other => other.name).join(" or a ")}"
  }
}
