// The keyboard's end of the link.

import ./confirmation { Confirmation }
import ./events { Event }
import ./frame { Damaged }
import ./history { History }
import ./packet { Header, Sequence, Session }

pub type Sender {
  session: Session,
  latest: Sequence = 0,
  // The last packet that had events.
  last_played: Sequence = 0,
  // Heartbeats are needed until a packet after this one is confirmed. Even the first packet has
  // news, since it ends the notes of the session before.
  news_after: Sequence = 0,
  history: History = History(),
}
  claim @history.checkpoint <= @latest

// A confirmation named a packet that this sender hasn't sent. Its session was probably used before.
pub data NeverSent { sequence: Sequence }

pub NeverSent is Shown {
  fn text(self) -> Text { "packet {@sequence} was confirmed, but it hasn't been sent" }
}

// `session` has to be greater than that of any earlier sender to the same receiver. A count of the
// keyboard's starts will do, and so will the time in seconds.
pub fn Sender.new(session: Session) -> Sender { Sender { session } }

// Replaces what's in `out` with the next packet, which has the events that were played at `now`.
// A list that's passed again keeps its memory. A packet with no events is a heartbeat.
pub fn Sender.send(edit self, played: [Event], now: Moment, edit out: List<u8>) {
  @latest += 1
  header = Header {
    session: @session,
    sequence: @latest,
    checkpoint: @history.checkpoint,
    sent_at: now,
  }

  packet.write(header, played, @history.journal, edit out)
  for event in played { @history.record(event, header) }
  if not played.is_empty() {
    @last_played = @latest
    @news_after = @latest - 1
  }
}

// A loss is only repaired by a later packet. So while this is true, send a heartbeat whenever
// nothing has been played for a few milliseconds, or the last release of a song could be lost.
pub fn Sender.needs_heartbeat(self) -> Bool { @history.checkpoint <= @news_after }

// Takes what `Receiver.write_confirmation` wrote. Confirmations may be lost, repeated or reordered.
pub fn Sender.confirm(edit self, message: [u8]) fails Damaged | NeverSent {
  claim never panics
  claim if fails { identical(self, old self) }

  Confirmation { session, sequence } = confirmation.read(message)
  if sequence == 0 {
    @history.rewind()
    @news_after = @latest
    return
  }

  if session > @session { return }
  if session == @session and sequence > @latest { fail NeverSent { sequence } }

  // The receiver seems to have lost changes that it had confirmed. Usually this confirmation was
  // just overtaken. But a receiver that has restarted can't tell an old packet from a new one, and
  // may be holding its notes, so it has to be heard from again.
  has_gone_back = session < @session or sequence < min(@history.checkpoint, @last_played)
  if has_gone_back { @news_after = @latest } else { @history.trim(sequence) }
}
