// Turns events into the MIDI bytes that a synthesizer takes.

import ./events { Event, Knob, Pedal }

// The high four bits of a status byte. The low four are the channel, less 1.
const note_off: u8 = 0x80
const note_on: u8 = 0x90
const control_change: u8 = 0xb0
const program_change: u8 = 0xc0
const channel_pressure: u8 = 0xd0
const pitch_bend: u8 = 0xe0

const release_velocity: u8 = 64

pub fn write(sounds: [Event], edit out: List<u8>) {
  out.clear()
  for event in sounds { write_event(event, edit out) }
}

fn write_event(event: Event, edit out: List<u8>) {
  low = event.channel - 1
  match event.action {
    :press(note, velocity) => out.extend([note_on + low, note, velocity])
    :release(note) => out.extend([note_off + low, note, release_velocity])
    :pedal(pedal, level) => out.extend([control_change + low, controller_of(pedal), level])
    :knob(knob, level) => if is_knob(knob) { out.extend([control_change + low, knob, level]) }
    :bend(bend) => out.extend([pitch_bend + low, u8(bend % 128), u8(bend / 128)])
    :pressure(level) => out.extend([channel_pressure + low, level])
    :program(program) => out.extend([program_change + low, program])
  }
}

fn is_knob(controller: Knob) -> Bool { controller < 120 and pedal_of(controller) is none }

table pedal_of(controller: Knob) -> Pedal? {
  64   => :sustain
  66   => :sostenuto
  67   => :soft
  else => none
}

table controller_of(pedal: Pedal) -> Knob {
  :sustain   => 64
  :sostenuto => 66
  :soft      => 67
}

claim every pedal: Pedal { pedal_of(controller_of(pedal)) == pedal }
