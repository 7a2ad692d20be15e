// Moves each channel's keys up or down, before the sender puts them in a packet. Here a key is what
// the player presses, and a note is what's sent for it.

import ./bitmap { Bitmap }
import ./events { Channel, Event, Note, channel_count }
import ./histories { Histories }

// How far a channel's keys are moved, in semitones.
pub type Shift = Int where -48 <= it <= 48

pub type Transposer { keyboards: List<Keyboard> } where keyboards.size == channel_count

// It carries on from a history that had no shifts.
pub fn Transposer.new(history: Histories) -> Transposer {
  Transposer { keyboards: List.filled_by(channel_count, i => Keyboard(history.held(u8(i + 1)))) }
}

pub fn Transposer.shift(self, channel: Channel) -> Shift { @keyboards[channel - 1].shift }

pub fn Transposer.set_shift(edit self, channel: Channel, shift: Shift) {
  @keyboards[channel - 1].shift = shift
}

// Replaces what's in `moved` with the events to send for these.
pub fn Transposer.transpose(edit self, played: [Event], edit moved: List<Event>) {
  moved.clear()
  for event in played { @keyboards[event.channel - 1].play(event, edit moved) }
}

// One channel's keys. The shift may change while one is down, so it has to remember its note.
type Keyboard {
  shift: Shift = 0,
  // The note that each key last started, which may have ended since.
  last_notes: [Note; 128],
  // The key that's holding each note.
  holders: [Note?; 128],
}

fn Keyboard.new(held: Bitmap) -> Keyboard {
  var keyboard = Keyboard { last_notes: [0; 128], holders: [none; 128] }
  for note in copy held { keyboard.hold(note, note) }
  keyboard
}

fn Keyboard.hold(edit self, key: Note, note: Note) {
  @last_notes[key] = note
  @holders[note] = key
}

fn Keyboard.note_held_by(self, key: Note) -> Note? {
  if @holders[@last_notes[key]] == key { @last_notes[key] } else { none }
}

fn Keyboard.play(edit self, event: Event, edit moved: List<Event>) {
  match event.action {
    :press(key, velocity) => {
      note = Note.of(key + @shift) else return

      // A key only holds one note, since it will only be released once.
      if @note_held_by(key) is some(earlier) and earlier != note {
        @holders[earlier] = none
        moved.push(Event(event.channel, :release(earlier)))
      }

      @hold(key, note)
      moved.push(Event(event.channel, :press(note, velocity)))
    }
    :release(key) => {
      note = (@note_held_by(key) else Note.of(key + @shift)) else return
      @holders[note] = none
      moved.push(Event(event.channel, :release(note)))
    }
    else => moved.push(event)
  }
}
