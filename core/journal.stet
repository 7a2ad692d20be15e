// What has changed on one channel after the last confirmed packet, and before the one that carries
// it. It has only the latest change to each control, so it can't grow without limit.
//
// It's written as a byte of flags, and then the chapters that the flags name:
//
//   bit 0  a bitmap of the keys that are now up
//   bit 1  a bitmap of the keys that are now down, and for each of them, from the lowest:
//            1 byte         velocity
//            varint         how many packets ago it was pressed
//            zigzag varint  how many microseconds ago
//   bit 2  a bitmap of the knobs that were turned, and then a byte with each one's level
//   bits 3, 4 and 5, for the sustain, sostenuto and soft pedals:
//            1 byte         level, plus 128 if the pedal has been lifted
//            varint         if it has, how many packets ago it last was
//   bit 6  always 0, or the journal is malformed
//   bit 7  the bend, the pressure and the patch (tone.stet)
//
// Bit 6 is simply spare. Moving the tone down to it would break the link with ends already in use.

import cursor { Cursor }
import leb128
import ./bitmap { Bitmap }
import ./events { Action, Channel, Knob, Level, Note, Pedal, Velocity }
import ./frame { Damaged }
import ./packet { Header, Sequence }
import ./score { Bar, Change, level_since }
import ./tone { Tone }

// The packet tells a receiver whether it has seen this press, which the key's being down doesn't:
// it may have been released and pressed again.
pub data Strike { velocity: Velocity = 1, packet: Sequence = 0, at: Moment = Moment.epoch() }

// A lift that was lost matters even if the pedal is down again, since it ended the notes that the
// pedal was holding.
pub data PedalMove { level: Level, lifted_in: Sequence? }

// The bitmaps say which entries of the two tables are part of the journal. The others are never
// written or read as part of it, but a sender's History keeps confirmed values there.
pub data Journal {
  released: Bitmap = Bitmap(),
  pressed: Bitmap = Bitmap(),
  // One for each key in `pressed`.
  strikes: [Strike; 128] = [Strike {}; 128],
  turned: Bitmap = Bitmap(),
  // One for each knob in `turned`.
  knobs: [Level; 128] = [0; 128],
  pedals: [PedalMove?; 3] = [none; 3],
  tone: Tone = Tone {},
}

pub fn Journal.is_empty(self) -> Bool {
  claim result == Journal {}.says_same_as(self)

  @flags() == 0
}

const released_flag: u8 = 0b001
const pressed_flag: u8 = 0b010
const turned_flag: u8 = 0b100
const tone_flag: u8 = 0b10_000_000
const all_flags: u8 = 0b10_111_111

fn pedal_flag(pedal: Pedal) -> u8 { u8(0b1_000) << Int(pedal) }

// Whether it has the last change to everything that has changed since the checkpoint, and nothing
// else. A press has its true velocity, packet and time.
pub spec fn Journal.sums_up(self, played: [Bar], channel: Channel, checkpoint: Int) -> Bool {
  opaque
  (every note: Note {
    @tells_of_key(note, score.change_after(checkpoint, played, channel, :key(note)))
  })
    and (every knob: Knob {
      change = score.change_after(checkpoint, played, channel, :knob(knob))
      change?.action == if @turned.has(knob) { some(Action.knob(knob, @knobs[knob])) } else { none }
    })
    and level_since(checkpoint, played, channel, :bend) == @tone.bend
    and level_since(checkpoint, played, channel, :pressure) == @tone.pressure
    and score.patch_since(checkpoint, played, channel) == @tone.patch
    and every pedal: Pedal {
      change = score.change_after(checkpoint, played, channel, :pedal(pedal))
      change?.action
        == if @pedals[Int(pedal)] is some(move) {
          some(Action.pedal(pedal, move.level))
        } else {
          none
        }
    }
}

spec fn Journal.tells_of_key(self, note: Note, last: Change?) -> Bool {
  change = last else return not @released.has(note) and not @pressed.has(note)
  :press(_, velocity) = change.action else return @released.has(note) and not @pressed.has(note)
  strike = @strikes[note]
  @pressed.has(note)
    and not @released.has(note)
    and strike.velocity == velocity
    and strike.packet == change.packet
    and strike.at == change.pressed_at
}

// Whether this packet can carry the journal: each change came between its checkpoint and itself.
pub spec fn Journal.fits(self, header: Header) -> Bool {
  (every note: Note {
    if @pressed.has(note) {
      not @released.has(note) and header.spans(@strikes[note].packet)
    }
  }) and every i in 0..3 { move_fits(@pedals[i], header) }
}

// Whether they're equal, but for the entries that their bitmaps leave out.
pub spec fn Journal.says_same_as(self, other: Journal) -> Bool {
  @released == other.released
    and @pressed == other.pressed
    and @turned == other.turned
    and (every note: Note {
      if @pressed.has(note) { @strikes[note] == other.strikes[note] }
    })
    and (every knob: Knob {
      if @turned.has(knob) { @knobs[knob] == other.knobs[knob] }
    })
    and @pedals == other.pedals
    and @tone == other.tone
}

// ## The whole journal
// Each part has a spec function that gives its bytes. Its writer claims to append those, and its
// reader claims that if they come next, it gives back what was written and moves past them.

pub spec fn Journal.bytes(self, header: Header) -> List<u8> {
  opaque
  [@flags()]
    + chapter_bytes(@released)
    + chapter_bytes(@pressed)
    + @strikes_bytes(@pressed, header)
    + chapter_bytes(@turned)
    + @knobs_bytes(@turned)
    + @pedals_bytes(header)
    + @tone.bytes()
}

pub fn Journal.write(self, header: Header, edit out: List<u8>) {
  proved require @fits(header)
  claim out == old out + @bytes(header)

  flags = @flags()
  out.push(flags)
  if flags == 0 { return }  // This is the usual case, on a good link.

  write_chapter(@released, edit out)
  write_chapter(@pressed, edit out)
  @write_strikes(header, edit out)
  write_chapter(@turned, edit out)
  @write_knobs(edit out)
  @write_pedals(header, edit out)
  @tone.write(edit out)
}

pub fn Journal.read(edit self, edit input: Cursor, header: Header) {
  claim every written: Journal {
    if written.fits(header) and (old input.rest).starts_with(written.bytes(header)) {
      succeeds and @says_same_as(written) and old input.rest == written.bytes(header) + input.rest
    }
  }

  flags = input.u8()
  if flags & ~all_flags != 0 { fail Damaged.malformed }

  @released = read_chapter(edit input, is_there: flags & released_flag != 0)
  @pressed = read_chapter(edit input, is_there: flags & pressed_flag != 0)
  if not @released.intersection(@pressed).is_empty() { fail Damaged.malformed }
  read_strikes(edit input, @pressed, header, edit @strikes)

  prove every written: Journal {
    if written.fits(header) and (old input.rest).starts_with(written.bytes(header)) {
      flags == written.flags()
        and input.rest
          == chapter_bytes(written.turned)
            + written.knobs_bytes(written.turned)
            + written.pedals_bytes(header)
            + written.tone.bytes()
            + (old input.rest)[written.bytes(header).size..]
    }
  }

  @turned = read_chapter(edit input, is_there: flags & turned_flag != 0)
  read_knobs(edit input, @turned, edit @knobs)
  @pedals = read_pedals(edit input, flags, header)
  @tone = tone.read(edit input, is_there: flags & tone_flag != 0)
}

fn Journal.flags(self) -> u8 {
  claim result & ~all_flags == 0
  claim (result & released_flag == 0) == @released.is_empty()
  claim (result & pressed_flag == 0) == @pressed.is_empty()
  claim (result & turned_flag == 0) == @turned.is_empty()
  claim (result & tone_flag == 0) == @tone.is_empty()
  claim every pedal: Pedal {
    (result & pedal_flag(pedal) == 0) == (@pedals[Int(pedal)] is none)
  }

  var flags = u8(0)
  if not @released.is_empty() { flags |= released_flag }
  if not @pressed.is_empty() { flags |= pressed_flag }
  if not @turned.is_empty() { flags |= turned_flag }
  for pedal in Pedal.all {
    if @pedals[Int(pedal)] is not none { flags |= pedal_flag(pedal) }
  }

  if not @tone.is_empty() { flags |= tone_flag }
  flags
}

// ## The bitmap that starts a chapter

spec fn chapter_bytes(members: Bitmap) -> List<u8> {
  opaque
  if members.is_empty() { [] } else { members.bytes() }
}

fn write_chapter(members: Bitmap, edit out: List<u8>) {
  claim out == old out + chapter_bytes(members)

  if not members.is_empty() { members.write(edit out) }
}

fn read_chapter(edit input: Cursor, is_there: Bool) -> Bitmap {
  claim every written: Bitmap {
    if is_there != written.is_empty() and (old input.rest).starts_with(chapter_bytes(written)) {
      succeeds and result == written and old input.rest == chapter_bytes(written) + input.rest
    }
  }

  if is_there { bitmap.read(edit input) } else { Bitmap() }
}

// ## Presses

spec fn Journal.strikes_bytes(self, keys: Bitmap, header: Header) -> List<u8> {
  opaque
  keys.remaining().flat_map(note => strike_bytes(@strikes[note], header))
}

fn Journal.write_strikes(self, header: Header, edit out: List<u8>) {
  proved require @fits(header)
  claim out == old out + @strikes_bytes(@pressed, header)

  for note in copy @pressed {
    invariant every other: Note {
      if _rest.has(other) { @pressed.has(other) }
    }

    invariant out + @strikes_bytes(_rest, header) == old out + @strikes_bytes(@pressed, header)

    write_strike(@strikes[note], header, edit out)
  }
}

fn read_strikes(edit input: Cursor, keys: Bitmap, header: Header, edit strikes: [Strike; 128]) {
  claim every written: Journal {
    if keys == written.pressed
        and written.fits(header)
        and (old input.rest).starts_with(written.strikes_bytes(keys, header)) {
      succeeds
        and old input.rest == written.strikes_bytes(keys, header) + input.rest
        and every note: Note {
          if keys.has(note) { strikes[note] == written.strikes[note] }
        }
    }
  }

  for note in copy keys {
    invariant every other: Note {
      if _rest.has(other) { keys.has(other) }
    }

    invariant every written: Journal {
      whole = written.strikes_bytes(keys, header)
      if keys == written.pressed and written.fits(header) and (old input.rest).starts_with(whole) {
        input.rest == written.strikes_bytes(_rest, header) + (old input.rest)[whole.size..]
          and every other: Note {
            if keys.has(other) and not _rest.has(other) { strikes[other] == written.strikes[other] }
          }
      }
    }

    strikes[note] = read_strike(edit input, header)
  }
}

spec fn strike_bytes(strike: Strike, header: Header) -> List<u8> {
  opaque
  age = header.sent_at - strike.at
  [strike.velocity]
    + earlier_packet_bytes(strike.packet, header)
    + leb128.encoding(leb128.zigzag(age.micros()))
}

fn write_strike(strike: Strike, header: Header, edit out: List<u8>) {
  proved require header.spans(strike.packet)
  claim out == old out + strike_bytes(strike, header)

  out.push(strike.velocity)
  write_earlier_packet(strike.packet, header, edit out)
  leb128.put_zigzag(edit out, (header.sent_at - strike.at).micros())
}

fn read_strike(edit input: Cursor, header: Header) -> Strike {
  claim every written: Strike {
    if header.spans(written.packet)
        and (old input.rest).starts_with(strike_bytes(written, header)) {
      succeeds
        and result == written
        and old input.rest == strike_bytes(written, header) + input.rest
    }
  }

  velocity = Velocity.of(input.u8()) else fail Damaged.malformed
  pressed_in = read_earlier_packet(edit input, header)
  age = Duration.checked_from_micros(input.zigzag_varint()) else fail Damaged.malformed
  Strike { velocity, packet: pressed_in, at: header.sent_at - age }
}

// ## Knobs

spec fn Journal.knobs_bytes(self, turned: Bitmap) -> List<u8> {
  opaque
  turned.remaining().map(knob => @knobs[knob])
}

fn Journal.write_knobs(self, edit out: List<u8>) {
  claim out == old out + @knobs_bytes(@turned)

  for knob in copy @turned {
    invariant out + @knobs_bytes(_rest) == old out + @knobs_bytes(@turned)

    out.push(@knobs[knob])
  }
}

fn read_knobs(edit input: Cursor, turned: Bitmap, edit knobs: [Level; 128]) {
  claim every written: Journal {
    if (old input.rest).starts_with(written.knobs_bytes(turned)) {
      succeeds and old input.rest == written.knobs_bytes(turned) + input.rest and every knob: Knob {
        if turned.has(knob) { knobs[knob] == written.knobs[knob] }
      }
    }
  }

  for knob in copy turned {
    invariant every written: Journal {
      whole = written.knobs_bytes(turned)
      if (old input.rest).starts_with(whole) {
        input.rest == written.knobs_bytes(_rest) + (old input.rest)[whole.size..]
          and every other: Knob {
            if turned.has(other) and not _rest.has(other) { knobs[other] == written.knobs[other] }
          }
      }
    }

    knobs[knob] = Level.of(input.u8()) else fail Damaged.malformed
  }
}

// ## Pedals

spec fn Journal.pedals_bytes(self, header: Header) -> List<u8> {
  opaque
  move_bytes(@pedals[0], header) + move_bytes(@pedals[1], header) + move_bytes(@pedals[2], header)
}

fn Journal.write_pedals(self, header: Header, edit out: List<u8>) {
  proved require @fits(header)
  claim out == old out + @pedals_bytes(header)

  for move in @pedals { write_move(move, header, edit out) }
}

fn read_pedals(edit input: Cursor, flags: u8, header: Header) -> [PedalMove?; 3] {
  claim every written: Journal {
    if flags == written.flags()
        and written.fits(header)
        and (old input.rest).starts_with(written.pedals_bytes(header)) {
      succeeds
        and result == written.pedals
        and old input.rest == written.pedals_bytes(header) + input.rest
    }
  }

  [
    read_move(edit input, header, is_there: flags & pedal_flag(:sustain) != 0),
    read_move(edit input, header, is_there: flags & pedal_flag(:sostenuto) != 0),
    read_move(edit input, header, is_there: flags & pedal_flag(:soft) != 0),
  ]
}

spec fn move_fits(move: PedalMove?, header: Header) -> Bool {
  if move is some(moved) and moved.lifted_in is some(lifted_in) { header.spans(lifted_in) }
}

spec fn move_bytes(entry: PedalMove?, header: Header) -> List<u8> {
  opaque
  move = entry else return []
  lifted_in = move.lifted_in else return [move.level]
  [128 + move.level] + earlier_packet_bytes(lifted_in, header)
}

fn write_move(entry: PedalMove?, header: Header, edit out: List<u8>) {
  proved require move_fits(entry, header)
  claim out == old out + move_bytes(entry, header)

  move = entry else return
  out.push(if move.lifted_in is none { move.level } else { 128 + move.level })
  if move.lifted_in is some(lifted_in) { write_earlier_packet(lifted_in, header, edit out) }
}

fn read_move(edit input: Cursor, header: Header, is_there: Bool) -> PedalMove? {
  claim every written: PedalMove? {
    if is_there == (written is not none)
        and move_fits(written, header)
        and (old input.rest).starts_with(move_bytes(written, header)) {
      succeeds and result == written and old input.rest == move_bytes(written, header) + input.rest
    }
  }

  if not is_there { return none }
  byte = input.u8()
  if byte < 128 { return PedalMove { level: byte, lifted_in: none } }
  PedalMove { level: byte - 128, lifted_in: read_earlier_packet(edit input, header) }
}

// ## The number of an earlier packet

spec fn earlier_packet_bytes(earlier: Sequence, header: Header) -> List<u8> {
  opaque
  leb128.encoding(max(header.sequence - earlier, 0))
}

fn write_earlier_packet(earlier: Sequence, header: Header, edit out: List<u8>) {
  proved require header.spans(earlier)
  claim out == old out + earlier_packet_bytes(earlier, header)

  distance = u64.of(header.sequence - earlier) else panic("a journal only has earlier packets")
  leb128.put(edit out, distance)
}

fn read_earlier_packet(edit input: Cursor, header: Header) -> Sequence {
  claim every written: Sequence {
    if header.spans(written)
        and (old input.rest).starts_with(earlier_packet_bytes(written, header)) {
      succeeds
        and result == written
        and old input.rest == earlier_packet_bytes(written, header) + input.rest
    }
  }

  distance = input.varint_size()
  if not (1 <= distance < header.sequence - header.checkpoint) { fail Damaged.malformed }
  header.sequence - distance
}
