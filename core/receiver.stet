// The synthesizer's end of the link.

import ./events { Event, Knob, Level, Note, Pedal }
import ./frame { Damaged }
import ./packet { Sequence }
import ./panel { Panel }

pub type Outcome =
  // The packet was the next one, and its events were played.
  | in_order
  // Packets were missed before this one.
  | after_gap
  // It was a duplicate, or a newer one had overtaken it. Nothing was played.
  | stale

pub type Receiver { latest: Sequence = 0, panel: Panel = Panel() }

pub fn Receiver.new() -> Receiver { Receiver {} }

pub fn Receiver.is_held(self, note: Note) -> Bool { @panel.held.has(note) }
pub fn Receiver.pedal(self, pedal: Pedal) -> Level { @panel.pedal(pedal) }

// Returns none until the knob has been turned.
pub fn Receiver.knob(self, knob: Knob) -> Level? { @panel.knob(knob) }

// Replaces what's in `sounds` with the events to give the synthesizer, in order. A list that's
// passed again keeps its memory.
pub fn Receiver.receive(edit self, message: [u8], edit sounds: List<Event>) -> Outcome
    fails Damaged {
  sounds.clear()
  arrived = packet.read(message)
  sequence = arrived.header.sequence
  if sequence <= @latest { return :stale }

  is_next = sequence == @latest + 1
  for i in 0..arrived.event_count() { @panel.play(arrived.event(i), edit sounds) }
  @latest = sequence
  if is_next { :in_order } else { :after_gap }
}
