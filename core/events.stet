// What a player does, with MIDI's ranges.

pub const channel_count = 16

// Each channel has its own keys and controls.
pub type Channel = u8 where 1 <= it <= channel_count

// A key's number. Middle C is 60.
pub type Note = u8 where it <= 127
pub type Velocity = u8 where 1 <= it <= 127

pub table Pedal | holds_notes: Bool {
  sustain       | true
  sostenuto     | true
  soft          | false
}

pub type Knob = u8 where it <= 127

// The position of a pedal or a knob, or how hard the keys are leaned on.
pub type Level = u8 where it <= 127

// As in MIDI, a pedal takes effect from half way. It counts as down, and so has to be put at rest,
// at any level above 0.
pub fn is_engaged(level: Level) -> Bool { level >= 64 }

// The position of the pitch wheel.
pub type Bend = u16 where it <= 16_383

pub const center: Bend = 8192

// The number of a sound in its bank.
pub type Program = u8 where it <= 127

pub type Action =
  | press(Note, Velocity)
  | release(Note)
  | pedal(Pedal, Level)
  | knob(Knob, Level)
  | bend(Bend)
  | pressure(Level)
  | program(Program)

pub data Event { channel: Channel, action: Action }

pub fn Event.new(channel: Channel, action: Action) -> Event { Event { channel, action } }

// An event takes a label and two bytes. The label's low four bits are the channel, less 1:
//
//             label  first          second
//   press     0x00   0 note         0 velocity
//   release   0x00   0 note         0 zero
//   knob      0x00   1 knob         0 level
//   pedal     0x00   1 pedal        1 level
//   bend      0x10   0 low 7 bits   0 high 7 bits
//   pressure  0x20   0 level        0 zero
//   program   0x30   0 program      0 zero
pub fn encode(event: Event) -> (u8, u8) {
  claim decode(label_of(event), result.0, result.1) == event

  match event.action {
    :press(note, velocity) => (note, velocity)
    :release(note) => (note, 0)
    :knob(knob, level) => (128 + knob, level)
    :pedal(pedal, level) => (128 + u8(Int(pedal)), 128 + level)
    :bend(bend) => (u8(bend % 128), u8(bend / 128))
    :pressure(level) => (level, 0)
    :program(program) => (program, 0)
  }
}

pub fn label_of(event: Event) -> u8 {
  kind: u8 = match event.action {
    :press(_, _) | :release(_) | :knob(_, _) | :pedal(_, _) => 0x00
    :bend(_) => 0x10
    :pressure(_) => 0x20
    :program(_) => 0x30
  }

  kind + (event.channel - 1)
}

pub fn decode(label: u8, first: u8, second: u8) -> Event? {
  Event(label % 16 + 1, try decode_action(label - label % 16, first, second))
}

fn decode_action(kind: u8, first: u8, second: u8) -> Action? {
  match kind {
    0x00 if first < 128 => {
      if second >= 128 { return none }
      if second == 0 { :release(first) } else { :press(first, second) }
    }
    0x00 if second < 128 => :knob(first - 128, second)
    0x00 => :pedal(try Pedal.all.get(first - 128), second - 128)
    0x10 if first < 128 and second < 128 => :bend(u16(second) * 128 + first)
    0x20 if first < 128 and second == 0 => :pressure(first)
    0x30 if first < 128 and second == 0 => :program(first)
    else => none
  }
}
