// What a player does, with MIDI's ranges.

// A key's number. Middle C is 60.
pub type Note = u8 where it <= 127
pub type Velocity = u8 where 1 <= it <= 127

pub table Pedal | holds_notes: Bool {
  sustain       | true
  sostenuto     | true
  soft          | false
}

pub type Knob = u8 where it <= 127

// The position of a pedal or a knob.
pub type Level = u8 where it <= 127

// As in MIDI, a pedal counts as down from half way.
pub fn is_down(level: Level) -> Bool { level >= 64 }

pub type Event = press(Note, Velocity) | release(Note) | pedal(Pedal, Level) | knob(Knob, Level)

// An event takes two bytes, whose top bits say what kind it is:
//
//   press    0 note    0 velocity
//   release  0 note    0 zero
//   knob     1 knob    0 level
//   pedal    1 pedal   1 level
pub fn encode(event: Event) -> (u8, u8) {
  claim decode(result.0, result.1) == event

  match event {
    :press(note, velocity) => (note, velocity)
    :release(note) => (note, 0)
    :knob(knob, level) => (128 + knob, level)
    :pedal(pedal, level) => (128 + u8(Int(pedal)), 128 + level)
  }
}

pub fn decode(first: u8, second: u8) -> Event? {
  if first < 128 {
    if second >= 128 { return none }
    return if second == 0 { :release(first) } else { :press(first, second) }
  }

  if second < 128 { return :knob(first - 128, second) }
  :pedal(try Pedal.all.get(first - 128), second - 128)
}
