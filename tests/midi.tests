import notewire { Action, Event, MidiReader }
import ./rig { Rig, hex, on, written }

test "each event is written with its status byte" {
  events = on(1, [:press(60, 100), :release(60)])
    + on(2, [:pedal(:soft, 127), :knob(64, 127)])
    + on(16, [:bend(16_383)])
    + on(10, [:program(5), :pressure(32)])
  expect written(events) == hex("90 3C 64 80 3C 40 B1 43 7F EF 7F 7F C9 05 D9 20")
  expect written(on(1, [:pedal(:sustain, 1), :pedal(:sostenuto, 2), :bend(8193)]))
    == hex("B0 40 01 B0 42 02 E0 01 40")
}

test "a knob is left out if a synthesizer would take it for something else" {
  knob = u8(each(0..128))
  bytes = written(on(3, [:knob(knob, 9)]))
  if knob is 64 | 66 | 67 | 120..=127 {
    expect bytes == []
  } else {
    expect bytes == [0xb2, knob, 9]
  }
}

fn read(edit reader: MidiReader, bytes: [u8]) -> List<Event> {
  var played = on(1, [:program(0)])  // This has to be replaced.
  reader.read(bytes, edit played)
  played
}

// Reads them whole, and checks that reading a byte at a time would have done the same.
fn feed(edit reader: MidiReader, bytes: [u8]) -> List<Event> {
  var slow = copy reader, one_by_one = List<Event>()
  for byte in bytes { one_by_one.append(read(edit slow, [byte])) }
  played = read(edit reader, bytes)
  expect played == one_by_one and reader == slow
  played
}

fn events_in(bytes: [u8]) -> List<Event> {
  var reader = MidiReader()
  feed(edit reader, bytes)
}

test "each kind of message is read, with running status" {
  expect events_in(hex("3C 40 90 3C F8 64 3E 50 3C 00 B1 40 7F 07 5A E1 01 40 C1 05 06 D1 20"))
    == on(1, [:press(60, 100), :press(62, 80), :release(60)])
      + on(2, [:pedal(:sustain, 127), :knob(7, 90), :bend(8193)])
      + on(2, [:program(5), :program(6), :pressure(32)])
}

test "system messages, a key's pressure and a message that's cut short are dropped" {
  expect events_in(hex("90 3C 64 F0 7E 01 F7 3E 50 A0 3C 10 90 40 80 3C 7F"))
    == on(1, [:press(60, 100), :release(60)])
  expect events_in(hex("9F 3C 9F 3E 50")) == on(16, [:press(62, 80)])
}

test "F8 to FF are skipped inside a message, and F0 to F7 end it" {
  byte = u8(each(0xf0..0x100))
  expect events_in([0x90, 60, byte, 100, 62, 80])
    == if byte >= 0xf8 { on(1, [:press(60, 100), :press(62, 80)]) } else { [] }
}

test "a second press and a needless release are read as they come" {
  expect events_in(hex("80 3C 00 90 3C 64 3C 50"))
    == on(1, [:release(60), :press(60, 100), :press(60, 80)])
}

test "each controller is a pedal, a knob or a command" {
  controller = u8(each(0..128))
  expected: List<Action> = match controller {
    64 => [:pedal(:sustain, 9)]
    66 => [:pedal(:sostenuto, 9)]
    67 => [:pedal(:soft, 9)]
    120..=127 => []
    else => [:knob(controller, 9)]
  }

  expect events_in([0xb2, controller, 9]) == on(3, expected)
}

test "the panic button puts its own channel at rest, once" {
  var reader = MidiReader()
  expect feed(edit reader, hex("90 40 64 3C 64 91 3C 64 B0 40 7F E0 00 00"))
    == on(1, [:press(64, 100), :press(60, 100)])
      + on(2, [:press(60, 100)])
      + on(1, [:pedal(:sustain, 127), :bend(0)])

  keys = on(1, [:release(60), :release(64)])
  controls = on(1, [:pedal(:sustain, 0), :bend(8192)])
  (command, expected) = each(
    ("B0 7B 00", keys),
    ("B0 7E 01", keys),
    ("B0 78 7F", keys + controls),
    ("B0 79 00", controls),
    ("B0 7A 00", List<Event>()),
  )
  expect feed(edit reader, hex(command)) == expected
  expect feed(edit reader, hex(command)) == []
  expect feed(edit reader, hex("D1 05 B1 78 00"))
    == on(2, [:pressure(5), :release(60), :pressure(0)])
}

test "any bytes give the same events however they're split" (pieces: List<List<u8>>) {
  var reader = MidiReader(), played = List<Event>()
  for piece in pieces { played.append(read(edit reader, piece)) }
  expect played == events_in(pieces.flat_map(piece => piece))
}

test "what's written is read back" (events: List<Event>) {
  expect events_in(written(events))
    == events.filter(event => event.action is not :knob(64 | 66 | 67 | 120..=127, _))
}

test "a panic that's lost on the link still reaches the synthesizer" {
  var rig = Rig {}, reader = MidiReader()
  chord = read(edit reader, hex("92 3C 64 40 64 E2 00 50"))
  expect written(rig.deliver_events(chord)) == hex("92 3C 64 92 40 64 E2 00 50")
  rig.lose_events(read(edit reader, hex("B2 78 00")))
  expect written(rig.deliver_events([])) == hex("82 3C 40 82 40 40 E2 00 40")
}

test "all notes off leaves the pedal down" {
  var rig = Rig {}
  _ = rig.deliver_midi_and_confirm(hex("B0 40 7F 90 3C 64"))
  expect rig.deliver_midi_and_confirm(hex("80 3C 40 B0 7B 00")) == hex("80 3C 40")
}

test "controllers 123 to 127 only release the keys, and 120 lets go of the rest" {
  var rig = Rig {}
  _ = rig.deliver_midi_and_confirm(hex("B0 40 7F E0 00 60 90 3C 64"))
  expect rig.deliver_midi_and_confirm([0xb0, u8(each(123..128)), 0]) == hex("80 3C 40")
  expect rig.deliver_midi_and_confirm(hex("B0 78 00")) == hex("B0 40 00 E0 00 40")
}

test "reset all controllers puts modulation and expression back, once" {
  var rig = Rig {}
  _ = rig.deliver_midi_and_confirm(hex("B0 0B 00 B0 01 7F B0 07 5A B0 40 7F 90 3C 64"))
  expect rig.deliver_midi_and_confirm(hex("B0 79 00")) == hex("B0 40 00 B0 01 00 B0 0B 7F")
  expect rig.deliver_midi_and_confirm(hex("B0 79 00")) == []
    and rig.deliver_midi_and_confirm(hex("B1 79 00")) == []
}

test "reset all controllers only moves knobs that were left at another level on its own channel" {
  (before, expected) = each(
    ("BF 01 01", "BF 01 00"),
    ("BF 0B 7E", "BF 0B 7F"),
    ("BF 01 05 01 00 0B 05 0B 7F", ""),
    ("B0 01 05 0B 05", ""),
    ("BF 0B 05 01 05 DF 05", "DF 00 BF 01 00 BF 0B 7F"),
  )
  var rig = Rig {}
  _ = rig.deliver_midi_and_confirm(hex(before))
  expect rig.deliver_midi_and_confirm(hex("BF 79 00")) == hex(expected)
}
