// Carries out the events of `live`, and words their answers.
import ./listing
import ./wiring { Wiring, split_line }

pub type Rehearsal { wiring: Wiring }

pub fn Rehearsal.new(take wiring: Wiring) -> Rehearsal { Rehearsal { wiring } }

// Fails with a Mistake, and writes nothing, if the event is refused.
pub fn Rehearsal.answer<E>(edit self, line: [u8], write: fn([u8]) fails E) {
  words = split_line(line)
  if words.is_empty() { return }

  match @wiring.event_in(words) {
    :show(port) => _ = listing.describe(@wiring, [u32(port)], write)
  }
}
