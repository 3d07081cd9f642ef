# Notes

## Open questions about the spec
None.

## Rules that must always hold
1. A port hears exactly the sources that its wiring brings to it, however deep the lines nest.
2. The closure and the walk give every port the same set.
3. A port never hears itself unless its loopback is switched on.
4. A listen-only port is in no other port's set.
5. Pressing one more talk key or joining one more party line never takes a source away from anyone.
6. Every source in a set is printed with a path that's really wired, and no path at the same level
   is shorter. A path is at full level if it has no `(dimmed)` mark.
7. Every word of a statement, up to the first that begins with `#`, is read whole.
8. A source is marked `(dimmed)` exactly when every path from it to that port is dimmed, whatever
   the order of the statements.
9. Without `--port`, an answer of `live` lists exactly the differences, in sources and dimming,
   between what `show` would print for the wiring before the event and after it.
10. `key`, `join` and `listen` never report a loss, and `release` and `leave` never report a gain.
11. A refused event changes no later answer.
12. After an accepted `move MEMBER FROM TO`, every port hears the same sources at the same levels as
    it would after `leave MEMBER FROM` and then `join MEMBER TO`, if the wiring had
    `join MEMBER FROM`, or otherwise `listen MEMBER TO`.
13. A member that only listened to FROM never comes to talk on TO by a move.
14. After an accepted move, moving straight back is accepted, and every port then hears the same
    sources at the same levels as before both.
15. Cutting the events short, at any byte, never gets an event obeyed that the whole input doesn't
    have.

## Other rules that a user would notice
- An interrupt dims the programme, and never silences it.
- A nested line carries sound both ways.
- Ports, and the sources in a set, are printed in the order they were declared. With `--port`, ports
  are printed in the order asked for.
- Among a source's equally good paths, any one may be printed.
- Ports, lines and feeds share one set of names. Case matters, and control characters are refused.
- A listen-only port may have keys and join lines, but sends nothing and dims nothing. With loopback
  it still hears itself.
- A port that's a feed's programme and also keys that feed counts as cutting in, and isn't dimmed,
  even while another port cuts in.
- A presenter who keys her own feed counts as cutting in. That dims her programme, though she hears
  nobody cut in.
- Lines may nest in a loop. A repeated key or join, a key from a port to itself and a line that joins
  itself are accepted, and change no set.
- Reading stops at the first mistake, and then no sets are printed.
- A file that shrinks while it's read is refused. One that grows, or is replaced by a rename, is read
  as it was. One that's overwritten in place may be read as part old and part new, with no warning.
- Ports and buses are numbered in 32 bits, so a wiring can have about 1.6 billion of each.
- `live` reads FILE once, and never writes it. A mistake in FILE or a bad `--port` ends it before
  any event is read.
- Events from a file are read as it was at the start. A log that's still growing needs a pipe.
- An event's words are counted first, then its names are checked from the left, and only then can
  there be nothing to release or leave. `release` takes the names that `key` does, and `leave` those
  of `join`. A `move` has all three of its names checked, then that it's on FROM, and last that it
  isn't already on TO.
- `release` takes away only keys. It doesn't take a port off a line that it has joined, or out of a
  feed whose programme it is.
- Only `join MEMBER FROM`, with the names in that order, makes a `move` join. A key to FROM doesn't,
  and nor does `join FROM MEMBER`.
- A move's answer is the net difference. A loss that its second step makes good isn't listed, and a
  source that comes back at another level gets one line.
- A key stays on the old line after a move, so those on that line still hear the member.
- A `move` from a line to the same line is accepted if the member is on it, and changes no set.
- A statement that carries no sound, such as a port's key to itself, can still be taken away once.
- A line's characters are judged before its words: bad UTF-8 first, then a control character, a stray
  line break, and last an invisible character.
- A byte-order mark is dropped at the start of the events, as it is in a description.
- On a wiring of the centre's size, with 4,000 ports, a key, a release or a port's move averages under
  5 ms, however many events came before it. More memberships slow an event, as keys that are still
  held do.
