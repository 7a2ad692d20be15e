// The keyboard's end of the link.

import ./confirmation { Confirmation }
import ./events { Event }
import ./frame { Damaged }
import ./history { History }
import ./packet { Contents, Header, Sequence, Session }
import ./score { Bar }

pub type Sender {
  session: Session,
  latest: Sequence = 0,
  // The last packet that had events.
  last_played: Sequence = 0,
  // Heartbeats are needed until a packet after this one is confirmed. Even the first packet has
  // news, since it ends the notes of the session before.
  news_after: Sequence = 0,
  history: History = History(),
  // Everything that `send` has been given. It's only for proofs, and takes no memory.
  bars: ProofOnly<List<Bar>> = proof_only([]),
}
  claim @history.checkpoint <= @latest
  claim @bars.size == @latest and @history.remembers(@bars)

// A confirmation named a packet that this sender hasn't sent. Its session was probably used before.
pub data NeverSent { sequence: Sequence }

pub NeverSent is Shown {
  fn text(self) -> Text { "packet {@sequence} was confirmed, but it hasn't been sent" }
}

// `session` has to be greater than that of any earlier sender to the same receiver. A count of the
// keyboard's starts will do, and so will the time in seconds.
pub fn Sender.new(session: Session) -> Sender {
  claim result.session == session and result.bars == []

  Sender { session }
}

// Replaces what's in `out` with the next packet, which has the events that were played at `now`.
// A list that's passed again keeps its memory. A packet with no events is a heartbeat.
pub fn Sender.send(edit self, played: [Event], now: Moment, edit out: List<u8>) {
  // The packet has these events and a true journal, including the time of each press.
  spec sent = next_packet(old self, played, now)
  claim @bars == old @bars + [Bar { played, at: now }]
  claim out == sent.bytes() and sent.ends(@bars)
  claim @session == old @session

  @latest += 1
  header = Header {
    session: @session,
    sequence: @latest,
    checkpoint: @history.checkpoint,
    sent_at: now,
  }

  proof history.journal_is_true(@history, @bars, header)
  packet.write(header, played, @history.journal, edit out)
  @bars = proof_only(@bars + [Bar { played, at: now }])
  @history.record(played, header)
  if not played.is_empty() {
    @last_played = @latest
    @news_after = @latest - 1
  }
}

// A loss is only repaired by a later packet. So while this is true, send a heartbeat whenever
// nothing has been played for a few milliseconds, or the last release of a song could be lost.
pub fn Sender.needs_heartbeat(self) -> Bool { @history.checkpoint <= @news_after }

// Takes what `Receiver.write_confirmation` wrote. Confirmations may be lost, repeated or reordered.
pub fn Sender.confirm(edit self, message: [u8]) fails Damaged | NeverSent {
  claim never panics
  claim if fails { identical(self, old self) }

  Confirmation { session, sequence } = confirmation.read(message)
  if sequence == 0 {
    @history.rewind()
    @news_after = @latest
    return
  }

  if session > @session { return }
  if session == @session and sequence > @latest { fail NeverSent { sequence } }

  // The receiver seems to have lost changes that it had confirmed. Usually this confirmation was
  // just overtaken. But a receiver that has restarted can't tell an old packet from a new one, and
  // may be holding its notes, so it has to be heard from again.
  has_gone_back = session < @session or sequence < min(@history.checkpoint, @last_played)
  if has_gone_back { @news_after = @latest } else { @history.trim(sequence) }
}

// ## For proofs
// These aren't methods, so that they stay out of the package's interface.

pub spec fn session_of(sender: Sender) -> Session { sender.session }
pub spec fn score_of(sender: Sender) -> List<Bar> { sender.bars }

pub spec fn next_packet(sender: Sender, played: List<Event>, now: Moment) -> Contents {
  require sender.latest < Size.largest()

  header = Header {
    session: sender.session,
    sequence: sender.latest + 1,
    checkpoint: sender.history.checkpoint,
    sent_at: now,
  }

  Contents { header, played, journal: sender.history.journal }
}
