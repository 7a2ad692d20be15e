import codec
import notewire { Event, write_midi }
import ./rig { on }

fn hex(text: Str) -> List<u8> {
  codec.from_hex(text.replace(" ", "")) else panic("it isn't hex")
}

fn written(events: [Event]) -> List<u8> {
  var bytes: List<u8> = [0xff]  // This has to be replaced.
  write_midi(events, edit bytes)
  bytes
}

test "each event is written with its status byte" {
  events = on(1, [:press(60, 100), :release(60)])
    + on(2, [:pedal(:soft, 127), :knob(64, 127)])
    + on(16, [:bend(16_383)])
    + on(10, [:program(5), :pressure(32)])
  expect written(events) == hex("90 3C 64 80 3C 40 B1 43 7F EF 7F 7F C9 05 D9 20")
  expect written(on(1, [:pedal(:sustain, 1), :pedal(:sostenuto, 2), :bend(8193)]))
    == hex("B0 40 01 B0 42 02 E0 01 40")
}

test "a knob is left out if a synthesizer would take it for something else" {
  knob = u8(each(0..128))
  bytes = written(on(3, [:knob(knob, 9)]))
  if knob is 64 | 66 | 67 | 120..=127 {
    expect bytes == []
  } else {
    expect bytes == [0xb2, knob, 9]
  }
}
