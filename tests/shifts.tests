import notewire { Action, Event, Note, Sender, Shift }
import random
import ./rig { Rig, hex, on }

test "a shift moves presses and releases, and a new one replaces it" {
  var rig = Rig {}
  rig.sender.set_shift(1, 2)
  expect rig.deliver([:press(60, 90)]) == [:press(62, 90)]
  expect rig.receiver.is_held(1, 62) and not rig.receiver.is_held(1, 60)
  rig.now = Moment.from_ms(10)
  expect rig.deliver([:release(60)]) == [:release(62)]

  rig.sender.set_shift(1, -12)
  expect rig.sender.shift(1) == -12
  rig.now = Moment.from_ms(20)
  expect rig.deliver([:press(60, 100)]) == [:press(48, 100)]
}

test "a shift only moves keys, and only those of its own channel" {
  var rig = Rig {}
  rig.sender.set_shift(2, -12)
  others = on(10, [:press(36, 100)])
    + on(2, [:pedal(:sustain, 127), :knob(7, 90), :bend(9000), :program(5)])
  expect rig.deliver_events(on(2, [:press(60, 100)]) + others) == on(2, [:press(48, 100)]) + others
  expect rig.sender.shift(10) == 0
}

test "a key that lands outside 0 to 127 is left out" {
  var rig = Rig {}
  rig.sender.set_shift(1, 48)
  expect rig.deliver([:press(79, 100), :press(80, 100)]) == [:press(127, 100)]
  rig.now = Moment.from_ms(10)
  expect rig.deliver([:release(79), :release(80)]) == [:release(127)]

  rig.sender.set_shift(1, -48)
  rig.now = Moment.from_ms(20)
  expect rig.deliver([:press(47, 100), :press(48, 100)]) == [:press(0, 100)]
}

test "a shift is from -48 to 48" { expect Shift.of(-49) is none and Shift.of(49) is none }

test "neither a shift nor a key that's left out calls for a heartbeat" {
  var rig = Rig {}
  _ = rig.deliver([])
  rig.confirm()
  rig.sender.set_shift(1, 12)
  expect not rig.sender.needs_heartbeat()

  rig.now = Moment.from_ms(10)
  expect rig.deliver([:press(120, 100)]) == []
  expect not rig.sender.needs_heartbeat() and not rig.sender.needs_keep_alive(Moment.from_ms(200))
}

test "a repair has the shifted notes" {
  var rig = Rig {}
  rig.sender.set_shift(1, 5)
  expect rig.deliver([:press(60, 100)]) == [:press(65, 100)]
  rig.now = Moment.from_ms(10)
  rig.lose([:release(60), :press(64, 100)])

  (ms, count) = each((50, 2), (51, 1))
  rig.now = Moment.from_ms(ms)
  repair: List<Action> = [:release(65), :press(69, 100)]
  expect rig.deliver([]) == repair[..count]
}

test "the panic button ends a shifted note" {
  var rig = Rig {}
  rig.sender.set_shift(1, 7)
  expect rig.deliver_midi_and_confirm([0x90, 0x3c, 0x64]) == [0x90, 0x43, 0x64]
  rig.now = Moment.from_ms(10)
  expect rig.deliver_midi_and_confirm([0xb0, 0x7b, 0x00]) == [0x80, 0x43, 0x40]
}

test "a new sender has no shift" {
  var rig = Rig {}
  rig.sender.set_shift(16, 3)
  rig.sender = Sender(session: 2)
  expect rig.sender.shift(16) == 0
  expect rig.deliver_events(on(16, [:press(60, 100)])) == on(16, [:press(60, 100)])
}

// ## Keys that are down when the shift changes

test "after a change of shift, a release ends the note that its press started" {
  // The first is a sender that has never had a shift. At 48, the release would land above 127.
  (before, after) = each((0, 2), (0, 48), (5, 0), (-48, 48), (27, -48))
  channel = each(u8(1), 16)
  note = u8(100 + before)
  var rig = Rig {}
  if before != 0 { rig.sender.set_shift(channel, before) }
  expect rig.deliver_events(on(channel, [:press(100, 90)])) == on(channel, [:press(note, 90)])
  rig.confirm()

  rig.sender.set_shift(channel, after)
  expect not rig.sender.needs_heartbeat() and rig.deliver_events([]) == []
  expect rig.receiver.is_held(channel, note) and rig.sender.needs_keep_alive(rig.now + 100ms)

  release = rig.send_events(on(channel, [:release(100)]))
  is_lost = each(false, true)
  _ = rig.receive(if is_lost { rig.send([]) } else { release })
  expect rig.heard == on(channel, [:release(note)])
  expect not rig.sender.needs_keep_alive(rig.now + 100ms)
}

test "after a change of shift, a release doesn't end the note that its key would play now" {
  var rig = Rig {}
  _ = rig.deliver([:press(60, 100), :press(62, 100)])
  rig.sender.set_shift(1, 2)
  expect rig.deliver([:release(60)]) == [:release(60)]
  expect rig.deliver([:press(60, 100)]) == [:release(62), :press(62, 100)]
}

test "a key that was pressed before any channel had a shift is remembered" {
  var rig = Rig {}
  _ = rig.deliver([:press(60, 100), :press(64, 100)])
  rig.sender.set_shift(2, 12)
  expect rig.deliver([:release(64), :press(67, 100)]) == [:release(64), :press(67, 100)]
  rig.sender.set_shift(1, -1)
  expect rig.deliver([:release(60), :release(67)]) == [:release(60), :release(67)]
}

test "a second press ends its key's old note, unless it's left out" {
  var rig = Rig {}
  _ = rig.deliver([:press(100, 90)])
  rig.sender.set_shift(1, 2)
  expect rig.deliver([:press(100, 80)]) == [:release(100), :press(102, 80)]
  rig.sender.set_shift(1, 48)
  expect rig.deliver([:press(100, 70)]) == []
  expect rig.deliver([:release(100)]) == [:release(102)]
}

test "when two keys land on one note, it belongs to the later" {
  var rig = Rig {}
  _ = rig.deliver([:press(62, 90)])
  rig.sender.set_shift(1, 2)
  expect rig.deliver([:press(60, 80)]) == [:release(62), :press(62, 80)]
  if each(false, true) { expect rig.deliver([:release(62)]) == [] }
  expect rig.deliver([:release(60)]) == [:release(62)]
  expect not rig.sender.needs_keep_alive(rig.now + 100ms)
}

test "the release of a key that holds no note is shifted, unless it lands on a held note" {
  var rig = Rig {}, plain = Rig {}
  held = [Event(1, :press(64, 100)), Event(2, :press(62, 100))]
  expect rig.send_events(held) == plain.send_events(held)
  rig.sender.set_shift(1, 2)
  expect rig.send([:release(60), :release(62)]) == plain.send([:release(62)])
}

test "letting go of a key whose note was taken over leaves the other keys' notes" {
  var rig = Rig {}
  _ = rig.deliver_midi_and_confirm(hex("90 3E 64 90 40 64"))
  rig.sender.set_shift(1, 2)
  expect rig.deliver_midi_and_confirm(hex("90 3C 64")) == hex("80 3E 40 90 3E 64")
  expect rig.deliver_midi_and_confirm(hex("80 3E 40")) == []
  expect rig.deliver_midi_and_confirm(hex("80 40 40")) == hex("80 40 40")
  expect rig.deliver_midi_and_confirm(hex("80 3C 40")) == hex("80 3E 40")
}

test "letting go of a key whose press was left out leaves the other keys' notes" {
  var rig = Rig {}
  rig.sender.set_shift(1, 48)
  expect rig.deliver_midi_and_confirm(hex("90 64 64 90 34 64")) == hex("90 64 64")
  rig.sender.set_shift(1, 0)
  expect rig.deliver_midi_and_confirm(hex("80 64 40")) == []
  expect rig.deliver_midi_and_confirm(hex("80 34 40")) == hex("80 64 40")
}

test "the panic button ends notes from before and after a change of shift" {
  var rig = Rig {}
  _ = rig.deliver_midi_and_confirm([0x90, 60, 100])
  rig.sender.set_shift(1, 7)
  _ = rig.deliver_midi_and_confirm([0x90, 64, 100])
  rig.sender.set_shift(1, -12)
  expect rig.deliver_midi_and_confirm([0xb0, 123, 0]) == [0x80, 60, 64, 0x80, 71, 64]
}

// This doesn't ask which note a key plays, so it shares nothing with the rule for that.
test "however the shift changes, no more notes are held than keys are down" (seed: u64) {
  var rig = Rig {}, rng = random.new(seed), down = Set<Note>()
  lowest = each(0, 61, 122)
  for _ in 0..300 {
    if rng.chance(0.1) {
      rig.sender.set_shift(1, if rng.chance(0.2) { rng.below(97) - 48 } else { rng.below(7) - 3 })
    }

    var played = List<Action>()
    for _ in 0..rng.below(4) {
      key = u8(lowest + rng.below(6))
      is_press = rng.chance(0.4)
      if is_press { down.add(key) } else { down.retain(other => other != key) }
      played.push(if is_press { :press(key, 100) } else { :release(key) })
    }

    packet = rig.send(played)
    if rng.chance(0.3) { continue }
    _ = rig.receive(packet)
    if rng.chance(0.5) { rig.confirm() }
    expect held_count(rig) <= down.size
  }

  _ = rig.deliver(down.map(key => Action.release(key)))
  expect held_count(rig) == 0 and not rig.sender.needs_keep_alive(rig.now + 100ms)
}

fn held_count(rig: Rig) -> Int {
  List.filled_by(128, i => u8(i)).count(note => rig.receiver.is_held(1, note))
}

test "shifts of 0 change no packet" (before: List<Event>, after: List<Event>) {
  var plain = Rig {}, shifted = Rig {}
  expect shifted.send_events(before) == plain.send_events(before)
  shifted.sender.set_shift(1, 12)
  shifted.sender.set_shift(1, 0)
  expect shifted.send_events(after) == plain.send_events(after)
  expect shifted.send([]) == plain.send([])
}
