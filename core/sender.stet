// The keyboard's end of the link.

import ./events { Event }
import ./packet { Header, Sequence }

pub type Sender { latest: Sequence = 0 }

pub fn Sender.new() -> Sender { Sender {} }

// Replaces what's in `out` with the next packet, which has the events that were played at `now`.
// A list that's passed again keeps its memory.
pub fn Sender.send(edit self, played: [Event], now: Moment, edit out: List<u8>) {
  @latest += 1
  packet.write(Header { sequence: @latest, sent_at: now }, played, edit out)
}
