// The keyboard's end of the link.

import ./events { Event }
import ./journal { Journal }
import ./packet { Header, Sequence }

pub type Sender { latest: Sequence = 0, journal: Journal = Journal {} }

pub fn Sender.new() -> Sender { Sender {} }

// Replaces what's in `out` with the next packet, which has the events that were played at `now`.
// A list that's passed again keeps its memory.
pub fn Sender.send(edit self, played: [Event], now: Moment, edit out: List<u8>) {
  @latest += 1
  header = Header { sequence: @latest, sent_at: now }
  packet.write(header, played, @journal, edit out)
  for event in played { @journal.record(event, header) }
}
