# Reviews

The owner has decided all ten cases below. Cases 1, 2, 7 and 10 and the gap in the proofs are mended.
The others, and the question about `move`, are now rules in NOTES.md.

## 2027-01-07, of e15e552

**No bug was found.**

### What was tried
- About 21,700 random wirings, each with 50 events, against a model written from README.md. It
  checked every set, path, dimming mark and answer, with and without `--port`, and that `live`'s
  `show` gives the bytes that the command does for the edited file. Names included keywords, `#`,
  commas and non-ASCII text, with mixed line ends and comments.
- Empty files, wirings with no ports, byte-order marks, UTF-16, stray breaks, names of up to 400 KB,
  a line of 60 MB, the order of `move`'s refusals, and the limits of `bench`'s options.
- A file that shrinks, grows or is replaced while it's read, a link, closed and non-blocking streams,
  events that come a byte at a time, and the program's output as its input.
- Speed. With 4,000 ports on 4,000 lines in chains, rings and random loops, an event took 2 to 4 ms.
  On the centre, 600,000 keys and releases between ports took 0.6 s. The slowest run was `show` with
  each of 4,000 ports on all of 500 lines, at 18 s.

### For the owner to decide
None of these breaks a written rule, but each could hurt a user.

1. **Turning the selector there and back can put a listener on air.** With `listen cam air`,
   `join cam crew` and `join host air`, send `move cam air crew` and then `move cam crew air`. The
   second answers `host gains cam`: cam, which only listened to `air`, now talks on it, and is off
   `crew`. Each move does as the ticket says, since the first merges into the join that cam had.
2. **Input that's cut short in its last line is obeyed.** With lines `studio-1` and `studio-12`, a
   panel that dies a byte before the end of `key cam studio-12` keys `studio-1`, and the exit code
   is 0. A description that's cut there is read in the same way. Requiring a line end would catch
   it, but would refuse files that lack their last one.
3. **A file that's overwritten in place while it's read can give an answer that fits neither
   version,** as NOTES.md says. Swapping `key a b` at the top for `key c b` at the end gave
   `b hears 2 sources: a, c`, with exit code 0. It took a file of 100 MB to hit the moment.
4. **A key stays on the old line after a move,** as the ticket asks. After `key cam air` and
   `move cam air crew`, those on `air` still hear cam, but cam no longer hears them.
5. **A programme that keys its own feed defeats the interrupt,** as NOTES.md says. With
   `feed ear from guest to anna` and `key dir ear`, the event `key guest ear` brings guest back to
   full level while dir is still cutting in.

NOTES.md's open question about `move` is still open, and the program does as it says there.

### A gap in the proofs
The claims take "which ports can talk" from `Matrix.can_send`, which the code uses too. In a copy
where it also silenced every port with loopback, `stet prove` passed, and anna no longer heard guest
in examples/studio.wiring. The committed function is right, and 19 tests failed on that copy.

## 2027-01-07, of 3ce17c6

**No bug was found.** The code is as it was in the review above, so this one looked elsewhere.

### What was tried
- Running at a terminal, with Ctrl-D in and after a line, signals and a hang-up. Also sockets, a
  connection that's reset in mid-line, a partly read standard input, a limit on the output file's
  size, and stopping and resuming in the middle of the 464 MB report.
- Waits of 11 minutes: an idle panel, a reader that stalls, and a wiring that comes late or pauses.
- About 11,100 wirings of up to 900 ports, with names of up to 250 bytes, most with one damaged line.
  `show FILE`, `show -` in uneven pieces, and `live` gave the same output, message and exit code.
- 168,000 keys, releases, moves and shows in one run on the centre. Memory stayed under 4.5 MB, and
  keys and moves still averaged under 2 ms.
- Port and file names that look like options, 16,000 `--port`s, invisible characters in names,
  `bench` at every size up to 700, and the centre under valgrind, which found no memory error.
- The given cases. All pass, except the one that turns.jsonl replaces.

### For the owner to decide
The five cases above still stand. These are new.

6. **Memberships slow `live` too, and only held keys are said to.** NOTES.md promises a move or a key
   in under 5 ms on the centre, "however many events came before it". After `listen` events that put
   each of its ports on 20 more lines, a move averaged 5 to 8 ms, where it had been about 1. With 40
   more, a move took 10 to 16 ms and a key 6 to 9. With 10 more, both were within the limit. It isn't
   counted as a bug, since that wiring is far larger than the centre, and you accepted the same of keys.
7. **Turning the selector there and back can take away a line that the port listened to.** This is
   case 1 in the other order. With `join cam crew`, `listen cam air` and `join host air`, send
   `move cam crew air` and then `move cam air crew`. Cam is back on `crew`, but no longer hears host.
   Each move does as the ticket says, since `leave` takes away both the join and the listen.
8. **Events that are added to a file while `live` reads it are never answered.** With
   `reach live FILE < log`, an event that was appended while earlier ones were being answered got no
   answer, and the exit code was 0. NOTES.md says that a file that grows is read as it was, but a
   panel's author may take that to mean only the wiring. A pipe has no such limit.
9. **A presenter who keys her own feed dims her programme, and hears nobody cut in.** With
   `feed ear from guest to anna`, the event `key anna ear` answers only `anna now hears guest dimmed`.
   README.md counts any port's key as cutting in.
10. **Joining two files that have byte-order marks gives a baffling message.** The second mark is
    refused, but it's invisible, so the message reads `"port" isn't one of port, line, feed, …`.
