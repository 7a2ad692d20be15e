// The last chapter of a journal, with what shapes every note at once. It's left out if none of that
// has changed. Otherwise it's a byte of flags, and then the parts that they name:
//
//   bit 0  2 bytes  the bend, lowest byte first
//   bit 1  1 byte   the pressure
//   bit 2  1 byte   the program
//   bit 3  1 byte   knob 0's level when that program was chosen
//   bit 4  1 byte   knob 32's

import cursor { Cursor }
import ./events { Bend, Level }
import ./frame { Damaged }
import ./patch { Bank, Patch }

// A part is none if it hasn't changed.
pub data Tone { bend: Bend? = none, pressure: Level? = none, patch: Patch? = none }

const bend_flag: u8 = 0b00001
const pressure_flag: u8 = 0b00010
const program_flag: u8 = 0b00100
const coarse_flag: u8 = 0b01000
const fine_flag: u8 = 0b10000

pub fn Tone.is_empty(self) -> Bool { @bend is none and @pressure is none and @patch is none }

fn Tone.bank(self) -> Bank { @patch?.bank else Bank {} }

pub spec fn Tone.bytes(self) -> List<u8> {
  opaque
  if @is_empty() { return [] }
  [@flags()]
    + bend_bytes(@bend)
    + level_bytes(@pressure)
    + level_bytes(@patch?.program)
    + level_bytes(@bank().coarse)
    + level_bytes(@bank().fine)
}

pub fn Tone.write(self, edit out: List<u8>) {
  claim out == old out + @bytes()

  if @is_empty() { return }
  out.push(@flags())
  write_bend(@bend, edit out)
  write_level(@pressure, edit out)
  write_level(@patch?.program, edit out)
  write_level(@bank().coarse, edit out)
  write_level(@bank().fine, edit out)
}

pub fn read(edit input: Cursor, is_there: Bool) -> Tone {
  claim every written: Tone {
    if is_there != written.is_empty() and (old input.rest).starts_with(written.bytes()) {
      succeeds and result == written and old input.rest == written.bytes() + input.rest
    }
  }

  if not is_there { return Tone {} }
  flags = input.u8()
  bend = read_bend(edit input, is_there: flags & bend_flag != 0)
  pressure = read_level(edit input, is_there: flags & pressure_flag != 0)
  program = read_level(edit input, is_there: flags & program_flag != 0)
  coarse = read_level(edit input, is_there: flags & coarse_flag != 0)
  fine = read_level(edit input, is_there: flags & fine_flag != 0)
  chosen = program.map(number => Patch { program: number, bank: Bank { coarse, fine } })
  tone = Tone { bend, pressure, patch: chosen }

  // This refuses an unknown flag, and a bank with no program.
  if flags != tone.flags() { fail Damaged.malformed }
  tone
}

fn Tone.flags(self) -> u8 {
  claim (result & bend_flag == 0) == (@bend is none)
  claim (result & pressure_flag == 0) == (@pressure is none)
  claim (result & program_flag == 0) == (@patch is none)
  claim (result & coarse_flag == 0) == (@bank().coarse is none)
  claim (result & fine_flag == 0) == (@bank().fine is none)

  var flags = u8(0)
  if @bend is not none { flags |= bend_flag }
  if @pressure is not none { flags |= pressure_flag }
  if @patch is not none { flags |= program_flag }
  if @bank().coarse is not none { flags |= coarse_flag }
  if @bank().fine is not none { flags |= fine_flag }
  flags
}

// ## A bend

spec fn bend_bytes(entry: Bend?) -> List<u8> {
  opaque
  if entry is some(bend) { [u8.wrap(bend), u8.wrap(bend >> 8)] } else { [] }
}

fn write_bend(entry: Bend?, edit out: List<u8>) {
  claim out == old out + bend_bytes(entry)

  if entry is some(bend) { out.put_le16(bend) }
}

fn read_bend(edit input: Cursor, is_there: Bool) -> Bend? {
  claim every written: Bend? {
    if is_there == (written is not none) and (old input.rest).starts_with(bend_bytes(written)) {
      succeeds and result == written and old input.rest == bend_bytes(written) + input.rest
    }
  }

  if not is_there { return none }
  Bend.of(input.le16()) else fail Damaged.malformed
}

// ## A part of one byte

spec fn level_bytes(entry: Level?) -> List<u8> {
  opaque
  if entry is some(level) { [level] } else { [] }
}

fn write_level(entry: Level?, edit out: List<u8>) {
  claim out == old out + level_bytes(entry)

  if entry is some(level) { out.push(level) }
}

fn read_level(edit input: Cursor, is_there: Bool) -> Level? {
  claim every written: Level? {
    if is_there == (written is not none) and (old input.rest).starts_with(level_bytes(written)) {
      succeeds and result == written and old input.rest == level_bytes(written) + input.rest
    }
  }

  if not is_there { return none }
  Level.of(input.u8()) else fail Damaged.malformed
}
