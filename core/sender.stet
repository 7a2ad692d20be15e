// The keyboard's end of the link.

import ./confirmation { Confirmation }
import ./events { Channel, Event }
import ./frame { Damaged }
import ./given {
  Given, accounts_for, all_shifted, cuts_no_note, is_steady, only_on, without_releases,
}
import ./histories { Histories }
import ./journals { journal_of }
import ./packet { Contents, Header, Sequence, Session }
import ./score { Bar, is_at_rest, is_quiet_after }
import ./transposer { Shift, Transposer, knows_holders, shifts_in }

const keep_alive_interval = 100ms

pub type Sender {
  session: Session,
  last_sent: Sequence = 0,
  last_sent_at: Moment = Moment.epoch(),
  // The last packet that had events.
  last_with_events: Sequence = 0,
  // Heartbeats are needed until a packet after this one is confirmed. Even the first packet has
  // news, since it ends the notes of the session before.
  news_after: Sequence = 0,
  history: Histories = Histories(),
  // There's none until a shift is set, so a session without one sends its events as they are.
  transposer: Transposer? = none,
  // What the transposer last gave, which is only kept for its memory.
  moved: List<Event> = [],
  // Everything that `send` has been given, and the events that it sent for those. They're only for
  // proofs, and take no memory.
  calls: ProofOnly<List<Given>> = proof_only([]),
  bars: ProofOnly<List<Bar>> = proof_only([]),
}
  claim @history.checkpoint <= @last_sent and @news_after <= @last_sent
  claim @bars.size == @last_sent and @history.remembers(@bars)
  claim if @bars.last() is some(last) { last.at == @last_sent_at }
  claim @last_with_events <= min(@last_sent, @news_after + 1)
    and is_quiet_after(@last_with_events, @bars)
  claim knows_holders(@transposer, @calls, @bars)

// A confirmation named a packet that this sender hasn't sent. Its session was probably used before.
pub data NeverSent { sequence: Sequence }

pub NeverSent is Shown {
  fn text(self) -> Text { "packet {@sequence} was confirmed, but it hasn't been sent" }
}

// A confirmation came from a receiver that has heard this later session, so it drops every packet
// of this sender's. Only a sender with a greater number than this will be heard.
pub data LaterSession { session: Session }

pub LaterSession is Shown {
  fn text(self) -> Text {
    "the receiver has heard session {@session}, and ignores earlier ones"
  }
}

// `session` has to be greater than that of any earlier sender to the same receiver. Use a count of
// the keyboard's starts, saved before the first packet. The time in seconds won't do if the
// keyboard can start twice in a second, or its clock can be reset.
pub fn Sender.new(session: Session) -> Sender {
  claim result.session == session and result.bars == [] and result.needs_heartbeat()
  claim result.calls == [] and result.transposer is none
  claim every channel: Channel { result.shift(channel) == 0 }

  Sender { session }
}

// How many semitones `send` adds to the channel's keys. It's 0 in a new sender.
pub fn Sender.shift(self, channel: Channel) -> Shift {
  claim result == shifts_in(@transposer)[channel - 1]

  if @transposer is some(moving) { moving.shifts[channel - 1] } else { 0 }
}

// Replaces the channel's shift, from the next packet. It sends nothing, and calls for no heartbeat.
// A key that's down keeps its note, and its release ends that note.
pub fn Sender.set_shift(edit self, channel: Channel, shift: Shift) {
  claim never panics
  claim every other: Channel {
    @shift(other) == if other == channel { shift } else { (old self).shift(other) }
  }

  claim identical(self, Sender { ..old self, transposer: @transposer })

  proof histories.knows_what_is_held(@history, @bars)
  if @transposer is none { @transposer = Transposer(@history) }
  if edit @transposer is some(moving) { moving.shifts[channel - 1] = shift }
}

// Replaces what's in `out` with the next packet, which has the events that were played at `now`.
// Their keys are shifted, and those that land outside 0 to 127 are left out, as is a release that
// lands on another key's note. A list that's passed again keeps its memory. A packet with no events
// is a heartbeat.
pub fn Sender.send(edit self, played: [Event], now: Moment, edit out: List<u8>) {
  claim never panics except [run_out_of_numbers]

  // All but the releases are shifted as asked, in order. So are those, on any channel with no key
  // down from another shift.
  spec plain = all_shifted(played, shifts_in(old @transposer))
  claim without_releases(last_events_of(self)) == without_releases(plain)
  claim every channel: Channel {
    if is_steady(old @calls, channel, (old self).shift(channel)) {
      only_on(channel, last_events_of(self)) == only_on(channel, plain)
    }
  }

  claim if (every channel: Channel { is_steady(old @calls, channel, (old self).shift(channel)) }) {
    last_events_of(self) == plain
  }

  // Until a shift is set, the events are sent just as they're given.
  claim if old @transposer is none { @transposer is none and last_events_of(self) == played }
  claim shifts_in(@transposer) == shifts_in(old @transposer)

  // No note is left held once its key has been let go, whatever the shifts were.
  claim @calls == old @calls + [Given { played, shifts: shifts_in(@transposer) }]
  claim accounts_for(@calls, @bars)

  // Nor is a note ended while a key holds it.
  claim cuts_no_note(@calls, @bars)

  // The packet has the shifted events and a true journal, including the time of each press.
  claim @bars == old @bars + [Bar { played: last_events_of(self), at: now }]
  claim out == next_packet(old self, last_events_of(self), now).bytes()
  claim next_packet(old self, last_events_of(self), now).ends(@bars)
  claim @session == old @session and @history.checkpoint == old @history.checkpoint

  // Each of them calls for heartbeats, and sending never ends those. Confirming this packet would.
  claim @needs_heartbeat() == (not last_events_of(self).is_empty() or (old self).needs_heartbeat())
  claim @news_after < @last_sent

  spec before = self
  @last_sent = Sequence.of(@last_sent + 1) else run_out_of_numbers()
  @last_sent_at = now
  header = Header {
    session: @session,
    sequence: @last_sent,
    checkpoint: @history.checkpoint,
    sent_at: now,
  }

  if edit @transposer is some(moving) { moving.transpose(played, edit @moved) }
  shifted = if @transposer is none { played } else { @moved[..] }

  // Every change in the journal was in an earlier packet, which is why writing it can't panic.
  proof histories.journals_fit(@history, @bars, header)
  packet.write(header, shifted, @history.channels, edit out)
  @calls = proof_only(@calls + [Given { played, shifts: shifts_in(before.transposer) }])
  @bars = proof_only(@bars + [Bar { played: shifted, at: now }])
  @history.record(shifted, header)
  if not shifted.is_empty() {
    @last_with_events = @last_sent
    @news_after = @last_sent - 1
  }

  spec sent = Bar { played: shifted, at: now }
  proof transposer.holders_stay_known(
    before.transposer, before.calls, before.bars, played, sent, @transposer,
  )
  proof transposer.holders_account_for_notes(@transposer, @calls, @bars)
  proof transposer.holders_account_for_notes(before.transposer, before.calls, before.bars)
}

fn run_out_of_numbers() -> never { panic("a session has at most 2^56 packets") }

// A loss is only repaired by a later packet. So while this is true, send a heartbeat whenever
// nothing has been played for a few milliseconds, or the last release of a song could be lost.
pub fn Sender.needs_heartbeat(self) -> Bool {
  // It's true until a packet has been confirmed, and nothing has been played after that one.
  claim result or @history.checkpoint > 0 and is_quiet_after(@history.checkpoint, @bars)

  @history.checkpoint <= @news_after
}

// While a key or pedal is down, or there's any bend or pressure, the receiver takes a long silence
// for a dead keyboard. So whenever this is true, send a heartbeat.
pub fn Sender.needs_keep_alive(self, now: Moment) -> Bool {
  claim result
    == ((any channel: Channel { not is_at_rest(@bars, channel) })
      and @bars.last() is some(last)
      and (now - last.at >= 100ms or last.at > now))

  proof histories.knows_what_is_down(@history, @bars)

  // If the clock has been set back, there's no telling how long it has been.
  @history.has_any_down() and (now - @last_sent_at >= keep_alive_interval or now < @last_sent_at)
}

// Takes what `Receiver.write_confirmation` wrote. Confirmations may be lost, repeated or reordered.
pub fn Sender.confirm(edit self, message: [u8]) fails Damaged | NeverSent | LaterSession {
  claim never panics
  claim if fails { identical(self, old self) }
  claim @session == old @session and @bars == old @bars
  claim @calls == old @calls and identical(@transposer, old @transposer)

  // A confirmation moves the checkpoint, and the journal is left with just the changes after that.
  claim every sent: Confirmation {
    if message == sent.bytes() and sent.session == @session and 1 <= sent.sequence <= @last_sent {
      succeeds and @history.checkpoint == max(old @history.checkpoint, sent.sequence)
    }
  }

  claim every channel: Channel {
    journal_of(@history.journals(), channel).sums_up(@bars, channel, @history.checkpoint)
  } by {
    histories.journals_are_true(@history, @bars)
  }

  // Nothing else shrinks the journal, or ends the heartbeats.
  claim if @history.checkpoint > old @history.checkpoint {
    confirmation.read(message) == Confirmation { session: @session, sequence: @history.checkpoint }
  }

  claim if (old self).needs_heartbeat() and not @needs_heartbeat() {
    @history.checkpoint > old @history.checkpoint
  }

  // A receiver that lacks any change gets heartbeats, even if they had stopped.
  claim every sent: Confirmation {
    if message == sent.bytes() and succeeds and not @needs_heartbeat() {
      sent.session == @session and sent.sequence > 0 and is_quiet_after(sent.sequence, @bars)
    }
  }

  // They stop when the newest packet is confirmed, if it was sent after they were called for.
  claim if message == Confirmation { session: @session, sequence: @last_sent }.bytes()
      and old @news_after < @last_sent {
    not @needs_heartbeat()
  }

  // A later session's confirmation is always refused, and no other is taken for one.
  claim every sent: Confirmation {
    if message == sent.bytes() {
      if sent.session > @session {
        fails LaterSession { session } and session == sent.session
      } else {
        never fails LaterSession
      }
    }
  }

  // Any other request for the whole state is granted, and an earlier session's is never refused.
  claim every sent: Confirmation {
    if message == sent.bytes() and sent.session <= @session {
      (if sent.sequence == 0 { succeeds and @history.checkpoint == 0 })
        and if sent.session != @session { succeeds }
    }
  }

  Confirmation { session, sequence } = confirmation.read(message)
  if session > @session { fail LaterSession { session } }
  if sequence == 0 {
    @history.rewind()
    @news_after = @last_sent
    return
  }

  if session == @session and sequence > @last_sent { fail NeverSent { sequence } }

  // The receiver seems to have lost changes that it had confirmed. Usually this confirmation was
  // just overtaken. But a receiver that has restarted can't tell an old packet from a new one, and
  // may be holding its notes, so it has to be heard from again.
  has_gone_back = session < @session or sequence < min(@history.checkpoint, @last_with_events)
  if has_gone_back { @news_after = @last_sent } else { @history.trim(sequence) }
}

// ## For proofs
// These aren't methods, so that they stay out of the package's interface.

pub spec fn session_of(sender: Sender) -> Session { sender.session }
pub spec fn checkpoint_of(sender: Sender) -> Sequence { sender.history.checkpoint }
pub spec fn score_of(sender: Sender) -> List<Bar> { sender.bars }

pub spec fn calls_of(sender: Sender) -> List<Given> { sender.calls }

pub spec fn last_events_of(sender: Sender) -> List<Event> {
  if sender.bars.last() is some(bar) { bar.played } else { [] }
}

pub spec fn next_packet(sender: Sender, played: List<Event>, now: Moment) -> Contents {
  require sender.last_sent < Size.largest()

  header = Header {
    session: sender.session,
    sequence: sender.last_sent + 1,
    checkpoint: sender.history.checkpoint,
    sent_at: now,
  }

  Contents { header, played, journals: sender.history.journals() }
}
