// The synthesizer's end of the link.

import ./confirmation { Confirmation }
import ./events { Event, Knob, Level, Note, Pedal }
import ./frame { Damaged }
import ./packet { Header, Sequence, Session }
import ./panel { Panel }
import ./repair { Gap }

pub type Outcome =
  // The packet was the next one, and its events were played.
  | in_order
  // Packets were missed. Any corrections were played, and then this one's events.
  | repaired
  // It was a duplicate, or a newer one had overtaken it. Nothing was played.
  | stale
  // It's from a sender that a later session has replaced. Nothing was played.
  | earlier_session
  // This receiver is new or has been silenced, and needs more than the packet's journal has.
  // Nothing was played. Its next confirmation asks the sender for the rest.
  | needs_whole_state

pub type Receiver {
  lateness_limit: Duration,
  // These two name the newest packet that has been processed.
  session: Session = 0,
  latest: Sequence = 0,
  needs_whole_state: Bool = false,
  panel: Panel = Panel(),
}

// A missed note is started only if it was pressed at most `lateness_limit` ago.
pub fn Receiver.new(lateness_limit: Duration = 40ms) -> Receiver { Receiver { lateness_limit } }

pub fn Receiver.is_held(self, note: Note) -> Bool { @panel.held.has(note) }
pub fn Receiver.pedal(self, pedal: Pedal) -> Level { @panel.pedal(pedal) }

// Returns none until the knob has been turned.
pub fn Receiver.knob(self, knob: Knob) -> Level? { @panel.knob(knob) }

// Replaces what's in `sounds` with the events to give the synthesizer, in order. A list that's
// passed again keeps its memory. `now` has to be on the same clock as the sender's times.
pub fn Receiver.receive(edit self, message: [u8], now: Moment, edit sounds: List<Event>) -> Outcome
    fails Damaged {
  claim never panics

  // A damaged packet, a duplicate and one that was overtaken make no sound, and change nothing.
  claim if fails or result is :stale | :earlier_session {
    sounds.is_empty() and identical(self, old self)
  }

  claim if succeeds {
    (result is :stale | :earlier_session) == (old self).has_passed(packet.read(message).header)
  }

  // A note is only started if it's one of the packet's own events, or is in time.
  claim if succeeds {
    every sound in sounds {
      if sound is :press(note, _) and not packet.read(message).has_event(sound) {
        result is :repaired
          and now - packet.read(message).journal().strikes[note].at <= @lateness_limit
      }
    }
  }

  // A packet that has been played counts as a duplicate from then on.
  claim if succeeds and result is :in_order | :repaired { @has_passed(packet.read(message).header) }
  claim if succeeds and result is :needs_whole_state { sounds.is_empty() }
  claim every header: Header {
    if (old self).has_passed(header) { @has_passed(header) }
  }

  // The sounds bring the synthesizer to just the state that's recorded here.
  claim @panel.follows(old @panel, sounds)

  sounds.clear()
  arrived = packet.read(message)
  header = arrived.header
  if header.session < @session { return :earlier_session }
  is_new_session = header.session > @session
  last_seen = if is_new_session { 0 } else { @latest }
  if header.sequence <= last_seen { return :stale }

  if header.checkpoint > (if @needs_whole_state { 0 } else { last_seen }) {
    @needs_whole_state = true
    return :needs_whole_state
  }

  is_next = header.sequence == last_seen + 1 and not @needs_whole_state
  if is_next {
    if is_new_session { @panel.silence(edit sounds) }
  } else {
    // A journal that's malformed has to be found before anything changes.
    journal = arrived.journal()
    if is_new_session { @panel.silence(edit sounds) }
    gap = Gap {
      last_seen,
      superseded: arrived.keys(),
      // A packet can't arrive before it's sent, so a slow clock here mustn't make notes younger.
      now: max(now, header.sent_at),
      lateness_limit: @lateness_limit,
    }

    repair.repair(edit @panel, journal, gap, edit sounds)
  }

  for i in 0..arrived.event_count() { @panel.play(arrived.event(i), edit sounds) }
  @session = header.session
  @latest = header.sequence
  @needs_whole_state = false
  if is_next { :in_order } else { :repaired }
}

// Replaces what's in `out` with a message for `Sender.confirm`. Send one after each packet, even a
// stale one, or less often in return for larger journals. Also send one every 100 ms or so while
// nothing arrives: a sender that has gone quiet has no other way to learn of a restart here.
pub fn Receiver.write_confirmation(self, edit out: List<u8>) {
  sequence = if @needs_whole_state { 0 } else { @latest }
  Confirmation { session: @session, sequence }.write(edit out)
}

// Replaces what's in `sounds` with the events that release every key and lift every pedal. It's for
// a link that has gone dead, where no packet will come to do that. If the link comes back, the
// pedals are restored, but the notes that this ended stay ended.
pub fn Receiver.silence(edit self, edit sounds: List<Event>) {
  claim @panel.follows(old @panel, sounds)

  sounds.clear()
  @panel.silence(edit sounds)
  @needs_whole_state = true
}

// Whether this packet, or one that was sent after it, has been processed.
spec fn Receiver.has_passed(self, header: Header) -> Bool {
  header.session < @session or header.session == @session and header.sequence <= @latest
}
