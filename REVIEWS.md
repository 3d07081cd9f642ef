# Reviews

## 2027-01-07, of e15e552

**No bug was found.**

### What was tried
- About 21,700 random wirings, each with 50 events, against a model written from README.md. It
  checked every set, path, dimming mark and answer, with and without `--port`, and that `live`'s
  `show` gives the bytes that the command does for the edited file. Names included keywords, `#`,
  commas and non-ASCII text, with mixed line ends and comments.
- Empty files, wirings with no ports, byte-order marks, UTF-16, stray breaks, names of up to 400 KB,
  a line of 60 MB, the order of `move`'s refusals, and the limits of `bench`'s options.
- A file that shrinks, grows or is replaced while it's read, a link, closed and non-blocking streams,
  events that come a byte at a time, and the program's output as its input.
- Speed. With 4,000 ports on 4,000 lines in chains, rings and random loops, an event took 2 to 4 ms.
  On the centre, 600,000 keys and releases between ports took 0.6 s. The slowest run was `show` with
  each of 4,000 ports on all of 500 lines, at 18 s.

### For the owner to decide
None of these breaks a written rule, but each could hurt a user.

1. **Turning the selector there and back can put a listener on air.** With `listen cam air`,
   `join cam crew` and `join host air`, send `move cam air crew` and then `move cam crew air`. The
   second answers `host gains cam`: cam, which only listened to `air`, now talks on it, and is off
   `crew`. Each move does as the ticket says, since the first merges into the join that cam had.
2. **Input that's cut short in its last line is obeyed.** With lines `studio-1` and `studio-12`, a
   panel that dies a byte before the end of `key cam studio-12` keys `studio-1`, and the exit code
   is 0. A description that's cut there is read in the same way. Requiring a line end would catch
   it, but would refuse files that lack their last one.
3. **A file that's overwritten in place while it's read can give an answer that fits neither
   version,** as NOTES.md says. Swapping `key a b` at the top for `key c b` at the end gave
   `b hears 2 sources: a, c`, with exit code 0. It took a file of 100 MB to hit the moment.
4. **A key stays on the old line after a move,** as the ticket asks. After `key cam air` and
   `move cam air crew`, those on `air` still hear cam, but cam no longer hears them.
5. **A programme that keys its own feed defeats the interrupt,** as NOTES.md says. With
   `feed ear from guest to anna` and `key dir ear`, the event `key guest ear` brings guest back to
   full level while dir is still cutting in.

NOTES.md's open question about `move` is still open, and the program does as it says there.

### A gap in the proofs
The claims take "which ports can talk" from `Matrix.can_send`, which the code uses too. In a copy
where it also silenced every port with loopback, `stet prove` passed, and anna no longer heard guest
in examples/studio.wiring. The committed function is right, and 19 tests failed on that copy.
