// Tests the bytes themselves, including those that no Sender would write.

import crc
import notewire { Action, Event, Pedal, Receiver }
import random
import ./rig { Rig, c, e, g, hex, on, written }

fn sealed(bytes: [u8]) -> List<u8> { concat([bytes, crc.crc32c(0, bytes).le_bytes()]) }

// The third packet of a session, with every chapter in its journal.
const third = concat([
  [0xf4, 1, 3, 2],  // A packet, of session 1, number 3, whose checkpoint is 2 packets ago.
  [100, 0, 0, 0, 0, 0, 0, 0],  // It was sent at 100 us.
  [2, 67, 70, 0x82, 0x85],  // It has two events: press G, and soft pedal to 5.
  [0b001_111],  // The journal has three chapters and the sustain pedal.
  [0x80, 0x00, 0x10],  // C is up.
  [0x00, 0x01, 0x01, 90, 1, 2 * 30],  // E went down with velocity 90, 1 packet and 30 us ago.
  [0x01, 0x00, 0x80, 99],  // Knob 7 is at 99.
  [128 + 120, 1],  // The sustain pedal is at 120, and was lifted 1 packet ago.
])

// Returns a rig that has confirmed the first packet of that session, and lost the second.
fn before_third() -> Rig {
  var rig = Rig {}
  _ = rig.deliver([:press(c, 80), :pedal(:sustain, 127)])
  rig.confirm()
  rig.now += 70us
  rig.lose([:release(c), :press(e, 90), :knob(7, 99), :pedal(:sustain, 0), :pedal(:sustain, 120)])
  rig.now += 30us
  rig
}

test "the format, worked by hand" {
  var rig = before_third()
  expect rig.send([:press(g, 70), :pedal(:soft, 5)]) == sealed(third)
  expect rig.receive(sealed(third)) == :repaired
  expect rig.sounds() == [
    :release(c),
    :knob(7, 99),
    :pedal(:sustain, 0),
    :pedal(:sustain, 120),
    :press(e, 90),
    :press(g, 70),
    :pedal(:soft, 5),
  ]

  expect rig.confirmation() == sealed([0xf5, 1, 3])
}

// Another third packet, with labels and other channels' journals.
const labeled = concat([
  [0xf6, 1, 3, 2],
  [100, 0, 0, 0, 0, 0, 0, 0],
  [4, 67, 70, 0x01, 0x40, 32, 0, 5, 0],  // Press G, bend 8,193, pressure 32 and program 5,
  [0x00, 0x1f, 0x21, 0x30],              // on channels 1, 16, 2 and 1.
  [0],                                   // Channel 1's journal is empty.
  [2, 0b10_000_100],                     // Channel 2's has knobs and a tone.
  [0x11, 0x00, 0x01, 0x01, 3, 2],        // Knob 0 is at 3, and knob 32 at 2.
  [0b11111, 0x28, 0x23, 30, 7, 1, 2],    // Bend 9,000, pressure 30, and program 7 of bank 1, 2.
  [16, 0b10_000_000, 0b00100, 9],        // Channel 16's has just program 9.
])

test "the format with channels, worked by hand" {
  var rig = Rig {}
  _ = rig.deliver([])
  rig.confirm()
  lost = on(2, [:knob(0, 1), :knob(32, 2), :program(7), :knob(0, 3), :bend(9000), :pressure(30)])
    + on(16, [:program(9)])
  rig.lose_events(lost)
  rig.now += 100us

  played: List<Event> = [
    Event(1, :press(g, 70)),
    Event(16, :bend(8193)),
    Event(2, :pressure(32)),
    Event(1, :program(5)),
  ]
  expect rig.send_events(played) == sealed(labeled)
  expect rig.receive(sealed(labeled)) == :repaired
  expect rig.heard == lost + played
}

// The sum was taken from the version that had only these events, and no channels.
test "a long session of keys, pedals and knobs keeps its bytes" {
  var rig = Rig {}, rng = random.new(1), sum = u32(0)
  for _ in 0..3000 {
    rig.now += rng.below(30_000) * 1us
    packet = rig.send(List.filled_by(rng.below(4), _ => match rng.below(4) {
      0 => Action.press(u8(rng.below(128)), u8(1 + rng.below(127)))
      1 => :release(u8(rng.below(128)))
      2 => :pedal(Pedal.all[rng.below(3)], u8(rng.below(128)))
      else => :knob(u8(rng.below(128)), u8(rng.below(128)))
    }))

    if rng.chance(0.5) { _ = rig.receive(packet) }
    if rng.chance(0.01) { rig.receiver = Receiver() }
    if rng.chance(0.2) { rig.confirm() }

    // A sum that took in a message's own checksum would hardly depend on the message.
    for message in [packet, rig.confirmation()] {
      sum = crc.crc32c(sum, message[..message.size - 4])
    }
  }

  expect sum == 2_053_050_580
}

fn expect_malformed(bytes: [u8]) {
  var rig = before_third()
  before = rig.receiver
  expect rig.receive(sealed(bytes)) fails :malformed
  expect rig.sounds().is_empty() and rig.receiver == before
}

test "a packet that ends early or late is refused whole" {
  for size in 1..third.size { expect_malformed(third[..size]) }
  expect_malformed(third + [0])

  // A packet may end after any channel's journal.
  for size in 1..labeled.size {
    if size is not 26 | 41 { expect_malformed(labeled[..size]) }
  }

  expect_malformed(labeled + [0])
}

test "a packet with an impossible field is refused whole" {
  for (at, byte) in [
    (2, 0),             // Packet 0.
    (3, 0),             // It's its own checkpoint.
    (3, 4),             // The checkpoint is before the start.
    (11, 0x7f),         // A time out of range.
    (14, 128),          // A velocity out of range.
    (15, 0x83),         // A fourth pedal.
    (17, 0b1_001_111),  // An unknown chapter.
    (24, 0),            // A press with no velocity.
    (25, 0),            // A press in this packet.
    (25, 2),            // A press that has been confirmed.
    (30, 128),          // A level out of range.
    (32, 2),            // A lift that has been confirmed.
  ] {
    var bytes = third
    bytes[at] = u8(byte)
    expect_malformed(bytes)
  }

  // The session is too large, and then E's age is.
  expect_malformed(concat([third[..1], [0xff, 0xff, 0xff, 0xff, 0x10], third[2..]]))
  expect_malformed(concat([third[..26], List.filled(9, u8(0xfe)), [1], third[27..]]))

  // E is both up and down.
  expect_malformed(concat([third[..18], [0x00, 0x01, 0x01], third[21..]]))
}

test "a packet with an impossible label, channel or tone is refused whole" {
  for (at, byte) in [
    (15, 128),       // Half of a bend out of range.
    (16, 128),       // Its other half.
    (17, 128),       // A pressure out of range.
    (18, 1),         // A pressure with a second value.
    (19, 128),       // A program out of range.
    (21, 0x40),      // An unknown label.
    (26, 1),         // A second journal for channel 1.
    (34, 0b111111),  // An unknown part of a tone.
    (36, 0x40),      // A bend out of range.
    (39, 128),       // A bank out of range.
    (41, 2),         // Channels out of order.
    (41, 17),        // A channel out of range.
    (43, 0b01000),   // A bank with no program.
  ] {
    var bytes = labeled
    bytes[at] = u8(byte)
    expect_malformed(bytes)
  }

  // Channel 1 isn't repaired either, if it's a later journal that's wrong.
  expect_malformed(concat([third, [2, 0b1_000_000]]))
}

test "a new session's packet with a malformed journal doesn't end the old session's notes" {
  // It's the third packet of session 2, and its journal has an unknown chapter.
  expect_malformed(concat([[0xf4, 2, 3, 3], third[4..17], [0b1_000_000]]))
}

test "a malformed confirmation is refused, and trims nothing" {
  var rig = Rig {}
  rig.lose([:press(c, 80)])
  size = rig.journal_size()
  expect rig.sender.confirm(sealed([0xf5, 1])) fails :malformed
  expect rig.sender.confirm(sealed([0xf5, 1, 1, 0])) fails :malformed

  // This session would be 1 if it were cut to 32 bits.
  expect rig.sender.confirm(sealed([0xf5, 0x81, 0x80, 0x80, 0x80, 0x10, 1])) fails :malformed
  expect rig.journal_size() == size
}

test "no bytes with a good checksum crash either end" (changes: List<(u8, u8)>, tail: List<u8>) {
  var rig = before_third(), bytes = each(third, labeled)
  for (at, byte) in changes { bytes[Int(at) % bytes.size] = byte }
  before = rig.receiver
  _ = rig.receive(sealed(bytes + tail)) catch _ {
    expect rig.sounds().is_empty() and rig.receiver == before
  }

  rig.sender.confirm(sealed(concat([[0xf5], tail]))) catch _ {}
}

test "a full journal fits in one datagram after an hour's outage, and is all repaired" {
  var rig = Rig { receiver: Receiver(lateness_limit: 1h) }
  knobs = List.filled_by(128, i => Action.knob(u8(i), u8(127 - i)))
  pedals = Pedal.all.map(pedal => Action.pedal(pedal, 127))
  presses = List.filled_by(128, i => Action.press(u8(i), u8(max(i, 1))))
  rig.lose(pedals + Pedal.all.map(pedal => Action.pedal(pedal, 0)) + knobs + pedals + presses)
  for _ in 0..20_000 { rig.lose([]) }
  rig.now += 1h

  packet = rig.send([])
  expect packet.size <= 1400
  expect rig.receive(packet) == :repaired
  expect rig.sounds() == knobs + pedals + presses
}

test "a full journal on every channel is all repaired" {
  var rig = Rig { receiver: Receiver(lateness_limit: 1h) }
  sound: List<Action> = [:knob(0, 1), :knob(32, 1), :program(5)]
  knobs = List.filled_by(128, i => Action.knob(u8(i), 127))
  pedals = Pedal.all.map(pedal => Action.pedal(pedal, 127))
  lifts = pedals + Pedal.all.map(pedal => Action.pedal(pedal, 0))
  presses = List.filled_by(128, i => Action.press(u8(i), 80))
  repair = sound + knobs + pedals + [:bend(0), :pressure(1)] + presses
  channels = List.filled_by(16, i => u8(i + 1))
  rig.lose_events(channels.flat_map(channel => on(channel, lifts + repair)))
  rig.now += 1h

  // Each press takes 7 bytes here, and the rest of a channel's journal takes 177.
  packet = rig.send([])
  expect packet.size == 17 + 16 * (128 * 7 + 177) + 15
  expect rig.receive(packet) == :repaired
  expect rig.heard == channels.flat_map(channel => on(channel, repair))
}

test "a malformed journal is only refused after a gap" {
  var rig = Rig {}
  rest = hex("00 00 00 00 00 00 00 00 01 3C 64 40")
  expect rig.receive(sealed(hex("F4 01 02 02") + rest)) fails :malformed
  expect rig.receive(sealed(hex("F4 01 01 01") + rest)) == :in_order
  expect written(rig.heard) == hex("90 3C 64")
}
