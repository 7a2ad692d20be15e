// The synthesizer's end of the link.

import ./confirmation { Confirmation }
import ./events { Event, Knob, Level, Note, Pedal }
import ./frame { Damaged }
import ./packet { Sequence }
import ./panel { Panel }
import ./repair { Gap }

pub type Outcome =
  // The packet was the next one, and its events were played.
  | in_order
  // Packets were missed. Any corrections were played, and then this one's events.
  | repaired
  // It was a duplicate, or a newer one had overtaken it. Nothing was played.
  | stale

pub type Receiver { lateness_limit: Duration, latest: Sequence = 0, panel: Panel = Panel() }

// A missed note is started only if it was pressed at most `lateness_limit` ago.
pub fn Receiver.new(lateness_limit: Duration = 40ms) -> Receiver { Receiver { lateness_limit } }

pub fn Receiver.is_held(self, note: Note) -> Bool { @panel.held.has(note) }
pub fn Receiver.pedal(self, pedal: Pedal) -> Level { @panel.pedal(pedal) }

// Returns none until the knob has been turned.
pub fn Receiver.knob(self, knob: Knob) -> Level? { @panel.knob(knob) }

// Replaces what's in `sounds` with the events to give the synthesizer, in order. A list that's
// passed again keeps its memory. `now` has to be on the same clock as the sender's times.
pub fn Receiver.receive(edit self, message: [u8], now: Moment, edit sounds: List<Event>) -> Outcome
    fails Damaged {
  sounds.clear()
  arrived = packet.read(message)
  header = arrived.header
  if header.sequence <= @latest { return :stale }

  is_next = header.sequence == @latest + 1
  if not is_next {
    gap = Gap {
      last_seen: @latest,
      superseded: arrived.keys(),
      // A packet can't arrive before it's sent, so a slow clock here mustn't make notes younger.
      now: max(now, header.sent_at),
      lateness_limit: @lateness_limit,
    }

    repair.repair(edit @panel, arrived.journal(), gap, edit sounds)
  }

  for i in 0..arrived.event_count() { @panel.play(arrived.event(i), edit sounds) }
  @latest = header.sequence
  if is_next { :in_order } else { :repaired }
}

// Replaces what's in `out` with a message for `Sender.confirm`. Send one after each packet, even a
// stale one, or less often in return for larger journals.
pub fn Receiver.write_confirmation(self, edit out: List<u8>) {
  Confirmation { sequence: @latest }.write(edit out)
}
