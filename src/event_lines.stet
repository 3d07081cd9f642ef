// Reads the lines of events as they arrive.
import io

// Passes on each line of standard input, and whether its LF came, which `each_line` doesn't tell.
pub fn each_event_line<E>(handle: fn([u8], Bool) fails E) {
  var input = io.stdin()
  loop {
    has_end = wait_for_line_end(edit input)
    line = input.read_line() else return
    handle(line, has_end)
  }
}

// Returns false if the input ends first.
fn wait_for_line_end(edit input: io.Reader) -> Bool {
  var searched: Size = 0
  while input.fill(searched + 1) > searched {
    if input.buffered()[searched..].has('\n') { return true }
    searched = input.buffered().size
  }

  false
}
