// The plain versions of `show` and `live`, which the tuned ones have to match byte for byte. They
// share nothing with the program but the wording of a description's mistakes.
import ./descriptions { invisible }
import ./mistakes { Mistake }
import ./wiring { Kind, Statement }

data Part {
  name: Text,
  kind: Kind,
  is_listen_only: Bool = false,
  has_loopback: Bool = false,
  inputs: List<Size> = [],
  interrupters: List<Size> = [],
}

type Studio { parts: List<Part> = [], positions: Map<Text, Size> = Map() }

// The report of the ports that are named, or of all if none is, or else the first mistake.
pub fn show(description: [u8], ports: [Text] = []) -> Text {
  var studio = Studio {}
  for at, line in (description.strip_prefix("\u{feff}") else description).lines() {
    studio.read_line(line) catch mistake { return "line {at + 1}: {mistake.message()}" }
  }

  if not ports.is_empty() {
    return ports.map(name => studio.describe(studio.positions[name])).join("")
  }

  var report = ""
  for listener, part in studio.parts {
    if part.kind is :port { report.add(studio.describe(listener)) }
  }

  report
}

fn words_of(line: [u8]) -> List<Str> {
  var words = List<Str>()
  for word in line.words() {
    if word.starts_with("#") { break }
    words.push(word.utf8() else fail Mistake.not_utf8)
  }

  if words.any(word => word.chars.any(char => char.is_unsafe_to_print())) {
    fail Mistake.unprintable
  }

  if line.trim().utf8_lossy().chars.any(char => Int(char) is 0x0a..=0x0d | 0x85 | 0x2028 | 0x2029) {
    fail Mistake.stray_break
  }

  for word in words {
    for char in word.chars {
      if invisible.contains("{char}") { fail Mistake.invisible(char) }
    }
  }

  words
}

fn Studio.read_line(edit self, line: [u8]) {
  words = words_of(line)
  keyword = words.first() else return
  statement = Statement.from_name(keyword) else fail Mistake.unknown_statement(keyword)
  match (statement, words[1..]) {
    (:port, [name, ..]) => {
      switches = words[2..]
      if not switches.all(word => word is "listen-only" | "loopback") {
        fail Mistake.malformed(:port)
      }

      is_listen_only = switches.has("listen-only")
      @declare(Part { name, kind: :port, is_listen_only, has_loopback: switches.has("loopback") })
    }
    (:line, [name]) => @declare(Part { name, kind: :line })
    (:feed, [name, "from", programme_name, "to", _, ..]) => {
      programme = @find(programme_name, [:port, :line])
      presenters = words[5..].map(presenter => @find(presenter, [:port]))
      @declare(Part { name, kind: :feed, inputs: [programme] })
      for presenter in presenters { @parts[presenter].inputs.push(@parts.size - 1) }
    }
    (:join | :listen, [member_name, line_name]) => {
      member = @find(member_name, [:port, :line])
      party_line = @find(line_name, [:line])
      if statement is :join { @parts[party_line].inputs.push(member) }
      @parts[member].inputs.push(party_line)
    }
    (:key, [talker_name, target_name]) => {
      talker = @find(talker_name, [:port])
      target = @find(target_name, Kind.all)
      @parts[target].inputs.push(talker)
      if @parts[target].kind is :feed and not @parts[talker].is_listen_only {
        @parts[target].interrupters.push(talker)
      }
    }
    else => fail Mistake.malformed(statement)
  }
}

fn Studio.declare(edit self, take part: Part) {
  if ["->", "(dimmed)", "(loopback)"].has(part.name) or part.name.bytes.last() == ',' {
    fail Mistake.not_a_name(part.name)
  }

  if @positions.has(part.name) { fail Mistake.declared_twice(part.name) }
  @positions[part.name] = @parts.size
  @parts.push(part)
}

fn Studio.find(self, name: Str, allowed: [Kind]) -> Size {
  at = @positions.get(name) else fail Mistake.undeclared(name)
  if not allowed.has(@parts[at].kind) { fail Mistake.wrong_kind(name, @parts[at].kind, allowed) }
  at
}

fn Part.dims(self, input: Size) -> Bool {
  not @interrupters.is_empty() and not @interrupters.has(input)
}

// Where the sound of each part that reaches a listener goes next. The nearest are met first.
fn Studio.next_hops(self, listener: Size, may_be_dimmed: Bool) -> Map<Size, Size> {
  var next_hops = Map<Size, Size>(), met: List<Size> = [listener], next = 0
  while next < met.size {
    to = met[next]
    for input in @parts[to].inputs {
      if next_hops.has(input) or (@parts[to].dims(input) and not may_be_dimmed) { continue }
      next_hops[input] = to
      if @parts[input].kind is not :port { met.push(input) }
    }

    next += 1
  }

  next_hops
}

fn Studio.describe(self, listener: Size) -> Text {
  name = @parts[listener].name
  at_full_level = @next_hops(listener, may_be_dimmed: false)
  at_any_level = @next_hops(listener, may_be_dimmed: true)
  var sources = List<Str>(), paths = ""
  for source, part in @parts {
    if source == listener {
      if not part.has_loopback { continue }
      paths.add("  {name} -> {name} (loopback)\n")
    } else {
      if part.kind is not :port or part.is_listen_only or not at_any_level.has(source) { continue }
      next_hops = if at_full_level.has(source) { at_full_level } else { at_any_level }
      paths.add("  {part.name}")
      var from = source
      while from != listener {
        to = @parts[next_hops[from]]
        paths.add(" -> {to.name}")
        if to.dims(from) { paths.add(" (dimmed)") }
        from = next_hops[from]
      }

      paths.add("\n")
    }

    sources.push(part.name)
  }

  if sources.is_empty() { return "{name} hears no sources\n" }
  "{name} hears {sources.size.with_noun("source", "sources")}: {sources.join(", ")}\n{paths}"
}

// For each port in a report, its sources, and whether each is marked as dimmed. The line that has a
// port's set must name just the sources whose paths follow it.
pub fn read_back(report: Str) -> Map<Text, Map<Text, Bool>> {
  var entries = Map<Text, Map<Text, Bool>>(), sets = Map<Text, Text>(), listener = ""
  for line in report.lines() {
    words = line.words().list()
    if line.starts_with(" ") {
      entries[listener][words[0]] = words.has("(dimmed)")
    } else {
      listener = words[0]
      entries[listener] = Map()
      sets[listener] = words[4..].join(" ")
    }
  }

  for port, set in sets { expect set == entries[port].keys().join(", ") }

  entries
}

type Refusal { reason: Text }

// What `live` prints, and whether it refused any event. The description has no mistake. Like its
// user before there was such a command, this edits the description and compares two reports.
pub fn live(description: Str, events: Str, ports: [Text] = []) -> (Text, Bool) {
  var lines = description.trim_prefix("\u{feff}").lines().map(line => words_of(line).join(" "))
  var answers = "", has_refused = false
  for at, event in events.lines() {
    is_cut_short = at == events.count("\n")
    if is_cut_short and event.words().first() is some(word) and not word.starts_with("#") {
      return ("{answers}line {at + 1} refused: the line has no line end\n", true)
    }

    answers.add(answer(edit lines, event, ports) catch e {
      has_refused = true
      reason = match e {
        Mistake(mistake) => mistake.message()
        Refusal(refusal) => refusal.reason
      }

      "line {at + 1} refused: {reason}\n"
    })
  }

  (answers, has_refused)
}

fn answer(edit lines: List<Text>, event: Str, ports: [Text]) -> Text {
  words = words_of(event)
  var studio = Studio {}
  for line in lines { studio.read_line(line) }

  before = show(lines.join("\n"))
  match words {
    [] => return ""
    ["show", port] => return studio.describe(studio.find(port, [:port]))
    ["show", ..] => fail Refusal { reason: `expected "show PORT"` }
    ["key" | "join" | "listen", ..] => {
      studio.read_line(event)
      lines.push(words.join(" "))
    }
    ["release", port, target] => {
      _ = (studio.find(port, [:port]), studio.find(target, Kind.all))
      take_away(edit lines, ["key {port} {target}"], "release")
    }
    ["release", ..] => fail Refusal { reason: `expected "release PORT TARGET"` }
    ["leave", member, line] => {
      _ = (studio.find(member, [:port, :line]), studio.find(line, [:line]))
      take_away(edit lines, ["join {member} {line}", "listen {member} {line}"], "leave")
    }
    ["leave", ..] => fail Refusal { reason: `expected "leave MEMBER LINE"` }
    ["move", member, from, to] => {
      _ = (
        studio.find(member, [:port, :line]),
        studio.find(from, [:line]),
        studio.find(to, [:line]),
      )
      verb = if lines.has("join {member} {from}") { "join" } else { "listen" }
      var moved = lines
      _ = answer(edit moved, "leave {member} {from}", ports)
      if to != from and (lines.has("join {member} {to}") or lines.has("listen {member} {to}")) {
        fail Refusal { reason: "\"{member}\" is already on \"{to}\"" }
      }

      _ = answer(edit moved, "{verb} {member} {to}", ports)
      lines = moved
    }
    ["move", ..] => fail Refusal { reason: `expected "move MEMBER FROM TO"` }
    else => fail Refusal {
      reason: "\"{words[0]}\" isn't one of key, release, join, listen, leave, move, show",
    }
  }

  changes = differences(before, show(lines.join("\n")), ports)
  count = match changes.size {
    0 => "no change"
    1 => "1 change"
    else => "{changes.size.with_commas()} changes"
  }

  "{words.join(" ")}: {count}\n{changes.join("")}"
}

fn take_away(edit lines: List<Text>, statements: [Text], verb: Str) {
  if not lines.any(line => statements.has(line)) { fail Refusal { reason: "nothing to {verb}" } }
  lines.retain(line => not statements.has(line))
}

fn differences(before: Str, after: Str, ports: [Text]) -> List<Text> {
  (was, now) = (read_back(before), read_back(after))
  var changes = List<Text>(), listeners = List<Text>()
  for port in if ports.is_empty() { now.keys() } else { copy ports } { listeners.push_unique(port) }
  for listener in listeners {
    for source in now.keys() {
      change = match (was[listener].get(source), now[listener].get(source)) {
        (none, some(false)) => "gains {source}"
        (none, some(true)) => "gains {source} (dimmed)"
        (some(_), none) => "loses {source}"
        (some(false), some(true)) => "now hears {source} dimmed"
        (some(true), some(false)) => "now hears {source} at full level"
        else => continue
      }

      changes.push("  {listener} {change}\n")
    }
  }

  changes
}
