// What has changed on the keyboard after the last confirmed packet, and before the one that carries
// it. It has only the latest change to each key, pedal and knob, so it can't grow without limit.
//
// It's written as a byte of flags, and then the chapters that the flags name:
//
//   bit 0  a bitmap of the keys that are now up
//   bit 1  a bitmap of the keys that are now down, and for each of them, from the lowest:
//            1 byte         velocity
//            varint         how many packets ago it was pressed
//            zigzag varint  how many microseconds ago
//   bit 2  a bitmap of the knobs that were turned, and then a byte with each one's level
//   bits 3, 4 and 5, for the sustain, sostenuto and soft pedals:
//            1 byte         level, plus 128 if the pedal has been lifted
//            varint         if it has, how many packets ago it last was

import cursor { Cursor }
import leb128
import ./bitmap { Bitmap }
import ./events { Level, Pedal, Velocity }
import ./frame { Damaged }
import ./packet { Header, Sequence }

// The packet tells a receiver whether it has seen this press, which the key's being down doesn't:
// it may have been released and pressed again.
pub data Strike { velocity: Velocity = 1, packet: Sequence = 0, at: Moment = Moment.epoch() }

// A lift that was lost matters even if the pedal is down again, since it ended the notes that the
// pedal was holding.
pub data PedalMove { level: Level, lifted_in: Sequence? }

pub data Journal {
  released: Bitmap = Bitmap(),
  pressed: Bitmap = Bitmap(),
  // Only those of the pressed keys mean anything.
  strikes: [Strike; 128] = [Strike {}; 128],
  turned: Bitmap = Bitmap(),
  // Only those of the turned knobs mean anything.
  knobs: [Level; 128] = [0; 128],
  pedals: [PedalMove?; 3] = [none; 3],
}

const released_flag: u8 = 0b001
const pressed_flag: u8 = 0b010
const turned_flag: u8 = 0b100
const all_flags: u8 = 0b111_111

fn pedal_flag(pedal: Pedal) -> u8 { u8(0b1_000) << Int(pedal) }

pub fn Journal.write(self, header: Header, edit out: List<u8>) {
  var flags = u8(0)
  if not @released.is_empty() { flags |= released_flag }
  if not @pressed.is_empty() { flags |= pressed_flag }
  if not @turned.is_empty() { flags |= turned_flag }
  for pedal in Pedal.all {
    if @pedals[Int(pedal)] is not none { flags |= pedal_flag(pedal) }
  }

  out.push(flags)

  if flags & released_flag != 0 { @released.write(edit out) }
  if flags & pressed_flag != 0 { @pressed.write(edit out) }
  for note in copy @pressed {
    strike = @strikes[note]
    out.push(strike.velocity)
    write_earlier_packet(strike.packet, header, edit out)
    leb128.put_zigzag(edit out, (header.sent_at - strike.at).micros())
  }

  if flags & turned_flag != 0 { @turned.write(edit out) }
  for knob in copy @turned { out.push(@knobs[knob]) }

  for entry in @pedals {
    move = entry else continue
    out.push(if move.lifted_in is none { move.level } else { 128 + move.level })
    if move.lifted_in is some(lifted_in) { write_earlier_packet(lifted_in, header, edit out) }
  }
}

fn write_earlier_packet(earlier: Sequence, header: Header, edit out: List<u8>) {
  distance = u64.of(header.sequence - earlier) else panic("a journal only has earlier packets")
  leb128.put(edit out, distance)
}

pub fn read(bytes: [u8], header: Header) -> Journal fails Damaged {
  var input = cursor.new(bytes), journal = Journal {}
  journal.read_chapters(edit input, header) catch cursor.Error(_) { fail :malformed }
  if not input.is_at_end() { fail :malformed }
  journal
}

fn Journal.read_chapters(edit self, edit input: Cursor, header: Header) {
  flags = input.u8()
  if flags & ~all_flags != 0 { fail Damaged.malformed }

  if flags & released_flag != 0 { @released = bitmap.read(edit input) }
  if flags & pressed_flag != 0 { @pressed = bitmap.read(edit input) }
  if not @released.intersection(@pressed).is_empty() { fail Damaged.malformed }
  for note in copy @pressed { @strikes[note] = read_strike(edit input, header) }

  if flags & turned_flag != 0 { @turned = bitmap.read(edit input) }
  for knob in copy @turned {
    @knobs[knob] = Level.of(input.u8()) else fail Damaged.malformed
  }

  for pedal in Pedal.all {
    if flags & pedal_flag(pedal) != 0 { @pedals[Int(pedal)] = read_pedal_move(edit input, header) }
  }
}

fn read_strike(edit input: Cursor, header: Header) -> Strike {
  velocity = Velocity.of(input.u8()) else fail Damaged.malformed
  pressed_in = read_earlier_packet(edit input, header)
  age = Duration.checked_from_micros(input.zigzag_varint()) else fail Damaged.malformed
  Strike { velocity, packet: pressed_in, at: header.sent_at - age }
}

fn read_pedal_move(edit input: Cursor, header: Header) -> PedalMove {
  byte = input.u8()
  if byte < 128 { return PedalMove { level: byte, lifted_in: none } }
  PedalMove { level: byte - 128, lifted_in: read_earlier_packet(edit input, header) }
}

fn read_earlier_packet(edit input: Cursor, header: Header) -> Sequence {
  distance = input.varint_size()
  if not (1 <= distance < header.sequence - header.checkpoint) { fail Damaged.malformed }
  header.sequence - distance
}
