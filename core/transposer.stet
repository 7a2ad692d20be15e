// Moves each channel's keys up or down, before the sender puts them in a packet.

import ./events { Channel, Event, Note, channel_count }

// How far a channel's keys are moved, in semitones.
pub type Shift = Int where -48 <= it <= 48

pub type Transposer { shifts: [Shift; channel_count] = [0; channel_count] }

pub fn Transposer.new() -> Transposer { Transposer {} }

pub fn Transposer.shift(self, channel: Channel) -> Shift { @shifts[channel - 1] }

pub fn Transposer.set_shift(edit self, channel: Channel, shift: Shift) {
  @shifts[channel - 1] = shift
}

// Replaces what's in `moved` with the events to send for these.
pub fn Transposer.transpose(self, played: [Event], edit moved: List<Event>) {
  moved.clear()
  for event in played { play(event, @shift(event.channel), edit moved) }
}

fn play(event: Event, shift: Shift, edit moved: List<Event>) {
  match event.action {
    :press(key, velocity) => {
      note = Note.of(key + shift) else return
      moved.push(Event(event.channel, :press(note, velocity)))
    }
    :release(key) => {
      note = Note.of(key + shift) else return
      moved.push(Event(event.channel, :release(note)))
    }
    else => moved.push(event)
  }
}
