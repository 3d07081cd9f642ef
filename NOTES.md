# Notes

## Rules that must always hold
1. A port hears exactly the sources that its wiring brings to it, however deep the lines nest, and
   the closure and the walk both give that set.
2. A port never hears itself unless its loopback is switched on.
3. A listen-only port is in no other port's set.
4. One more key, join or listen never takes a source away from anyone, and a `release` or a `leave`
   never gives anyone a source. No answer of `live` says otherwise.
5. Every source in a set is printed with a path that's really wired, and no path at the same level
   is shorter. A path is at full level if it has no `(dimmed)` mark.
6. A source is marked `(dimmed)` exactly when every path from it to that port is dimmed, whatever
   the order of the statements.
7. Every word of a statement, up to the first that begins with `#`, is read whole.
8. Without `--port`, an answer of `live` lists exactly the differences, in sources and dimming,
   between what `show` would print for the wiring before the event and after it.
9. A refused event changes no later answer.
10. Cutting the events short, at any byte, never gets an event obeyed that the whole input doesn't
    have.
11. After an accepted `move MEMBER FROM TO`, every port hears the same sources at the same levels as
    it would after `leave MEMBER FROM` and then `join MEMBER TO`, if the wiring had
    `join MEMBER FROM`, or otherwise `listen MEMBER TO`. So a member that only listened to FROM
    never comes to talk on TO by a move.
12. After an accepted move, moving straight back is accepted, and every port then hears the same
    sources at the same levels as before both.

## Other rules that a user would notice
- Among a source's equally good paths, any one may be printed.
- Ports, lines and feeds share one set of names, and case matters.
- A listen-only port may have keys and join lines. With loopback it still hears itself.
- A feed's own programme or presenter cuts in by keying it, as any port does. A programme that does
  so isn't dimmed, even while another port cuts in. A presenter who does so dims her programme,
  though she hears nobody cut in.
- Lines may nest in a loop. A repeated key or join, a key from a port to itself and a line that joins
  itself are accepted, and change no set. A statement that carries no sound can still be taken away
  once.
- A `move` from a line to the same line is accepted if the member is on it, and changes no set.
- After a mistake in the description, or a bad `--port`, no sets are printed and no event is read.
- A line's characters are judged before its words: bad UTF-8 first, then a control character, a stray
  line break, and last an invisible character.
- An event's words are counted first, and then all its names are checked from the left. Only then can
  there be nothing to release or leave, and last of all a member that's already on TO. `release`
  takes the names that `key` does, and `leave` those of `join`.
- A file that shrinks while it's read is refused. One that grows, or is replaced by a rename, is read
  as it was, so a log of events that's still growing needs a pipe. One that's overwritten in place
  may be read as part old and part new, with no warning.
- Ports and buses are numbered in 32 bits, so a wiring can have about 1.6 billion of each.
- On a wiring of the centre's size, with 4,000 ports, a key, a release or a port's move averages under
  5 ms, however many events came before it.
