// Plays the same MIDI to two instruments, one on a cable and one behind a good link, which have to
// stay alike. The instrument follows MIDI's own rules, and shares no code with the reader.

import random
import ./rig { Rig, written }

const sensing: u8 = 0xfe
const clock: u8 = 0xf8
const pedals: List<u8> = [64, 66, 67]

// Modulation and expression.
const knob_defaults: List<(u8, u8)> = [(1, 0), (11, 127)]

data Part {
  keys: Set<u8> = Set(),
  // Those that are above 0.
  pedals: Map<u8, u8> = Map(),
  bend: (u8, u8) = (0, 64),
  pressure: u8 = 0,
  knobs: Map<u8, u8> = Map.of_pairs(knob_defaults),
}

fn Part.control(edit self, controller: u8, level: u8) {
  match controller {
    64 | 66 | 67 if level > 0 => @pedals[controller] = level
    64 | 66 | 67 => _ = @pedals.swap_remove(controller)
    0..=119 => @knobs[controller] = level
    120 => self = Part { knobs: @knobs }
    121 => {
      self = Part { keys: @keys, knobs: @knobs }
      for (knob, start) in knob_defaults { @knobs[knob] = start }
    }
    123..=127 => @keys = Set()
    else => {}
  }
}

data Instrument {
  parts: List<Part> = List.filled(16, Part {}),
  expects_sensing: Bool = false,
  quiet_ms: Int = 0,
}

// Each message has to be whole, with its status byte.
fn Instrument.hear(edit self, bytes: [u8]) {
  for at, status in bytes {
    @quiet_ms = 0
    if status == sensing { @expects_sensing = true }
    edit own = @parts[status % 16]
    match status / 16 {
      0x8 => _ = own.keys.swap_remove(bytes[at + 1])
      0x9 => own.keys.add(bytes[at + 1])
      0xb => own.control(bytes[at + 1], bytes[at + 2])
      0xd => own.pressure = bytes[at + 1]
      0xe => own.bend = (bytes[at + 1], bytes[at + 2])
      else => {}
    }
  }
}

fn Instrument.wait(edit self, ms: Int) {
  @quiet_ms += ms
  if @expects_sensing and @quiet_ms > 330 {
    for edit own in @parts { own.control(120, 0) }
    @expects_sensing = false
  }
}

fn pick(edit rng: random.Rng, choices: [u8]) -> u8 { choices[rng.below(choices.size)] }

fn random_message(edit rng: random.Rng) -> List<u8> {
  low = pick(edit rng, [0, 1, 15])
  key = pick(edit rng, [0, 63, 64, 127])
  level = pick(edit rng, [0, 1, 64, 127])
  match rng.below(12) {
    0 | 1 => [0x90 + low, key, 100]
    2 => [0x80 + low, key, level]
    3 | 4 => [0xb0 + low, pick(edit rng, pedals), level]
    5 => [0xb0 + low, u8(120 + rng.below(8)), level]
    6 => [0xd0 + low, level]
    7 => [0xe0 + low, 0, level]
    8 => [pick(edit rng, [sensing, clock])]
    9 => [0xb0 + low, u8(rng.below(128)), level]
    10 => [0xb0 + low, pick(edit rng, [1, 7, 11]), level]
    else => []
  }
}

test "an instrument behind the link does what one on a cable does" (seed: u64) {
  var rig = Rig {}, rng = random.new(seed), ms = 0
  var on_cable = Instrument {}, behind_link = Instrument {}
  for _ in 0..300 {
    if rng.chance(0.8) {
      message = random_message(edit rng)
      on_cable.hear(message)
      behind_link.hear(rig.deliver_midi_and_confirm(message))
    } else {
      pause = [1, 165, 330, 331][rng.below(4)]
      ms += pause
      on_cable.wait(pause)
      rig.now = Moment.from_ms(ms)
      behind_link.hear(written(rig.tick_and_confirm()))
    }

    for i in 0..16 { expect behind_link.parts[i] == on_cable.parts[i] }
  }
}
