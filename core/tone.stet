// The last chapter of a journal, with what shapes every note at once. It's left out if none of that
// has changed. Otherwise it's a byte of flags, and then the parts that they name:
//
//   bit 0  2 bytes  the bend, lowest byte first
//   bit 1  1 byte   the pressure

import cursor { Cursor }
import ./events { Bend, Level }
import ./frame { Damaged }

// A part is none if it hasn't changed.
pub data Tone { bend: Bend? = none, pressure: Level? = none }

const bend_flag: u8 = 0b01
const pressure_flag: u8 = 0b10

pub fn Tone.is_empty(self) -> Bool { @bend is none and @pressure is none }

pub spec fn Tone.bytes(self) -> List<u8> {
  opaque
  if @is_empty() { return [] }
  [@flags()] + bend_bytes(@bend) + level_bytes(@pressure)
}

pub fn Tone.write(self, edit out: List<u8>) {
  claim out == old out + @bytes()

  if @is_empty() { return }
  out.push(@flags())
  write_bend(@bend, edit out)
  write_level(@pressure, edit out)
}

pub fn read(edit input: Cursor, is_there: Bool) -> Tone {
  claim every written: Tone {
    if is_there != written.is_empty() and (old input.rest).starts_with(written.bytes()) {
      succeeds and result == written and old input.rest == written.bytes() + input.rest
    }
  }

  if not is_there { return Tone {} }
  flags = input.u8()
  bend = read_bend(edit input, is_there: flags & bend_flag != 0)
  pressure = read_level(edit input, is_there: flags & pressure_flag != 0)
  tone = Tone { bend, pressure }
  if flags != tone.flags() { fail Damaged.malformed }
  tone
}

fn Tone.flags(self) -> u8 {
  claim (result & bend_flag == 0) == (@bend is none)
  claim (result & pressure_flag == 0) == (@pressure is none)

  var flags = u8(0)
  if @bend is not none { flags |= bend_flag }
  if @pressure is not none { flags |= pressure_flag }
  flags
}

// ## A bend

spec fn bend_bytes(entry: Bend?) -> List<u8> {
  opaque
  if entry is some(bend) { [u8.wrap(bend), u8.wrap(bend >> 8)] } else { [] }
}

fn write_bend(entry: Bend?, edit out: List<u8>) {
  claim out == old out + bend_bytes(entry)

  if entry is some(bend) { out.put_le16(bend) }
}

fn read_bend(edit input: Cursor, is_there: Bool) -> Bend? {
  claim every written: Bend? {
    if is_there == (written is not none) and (old input.rest).starts_with(bend_bytes(written)) {
      succeeds and result == written and old input.rest == bend_bytes(written) + input.rest
    }
  }

  if not is_there { return none }
  Bend.of(input.le16()) else fail Damaged.malformed
}

// ## A part of one byte

spec fn level_bytes(entry: Level?) -> List<u8> {
  opaque
  if entry is some(level) { [level] } else { [] }
}

fn write_level(entry: Level?, edit out: List<u8>) {
  claim out == old out + level_bytes(entry)

  if entry is some(level) { out.push(level) }
}

fn read_level(edit input: Cursor, is_there: Bool) -> Level? {
  claim every written: Level? {
    if is_there == (written is not none) and (old input.rest).starts_with(level_bytes(written)) {
      succeeds and result == written and old input.rest == level_bytes(written) + input.rest
    }
  }

  if not is_there { return none }
  Level.of(input.u8()) else fail Damaged.malformed
}
