// A set of the numbers from 0 to 127, such as keys or knobs.
//
// In a packet, its 16 bytes are mostly zeros, so it's written as a 16-bit mask of the bytes that
// aren't, and then just those. A chord takes three or four bytes.

import cursor { Cursor }

pub type Member = u8 where it <= 127

pub type Bitmap { low: u64 = 0, high: u64 = 0 }

pub fn Bitmap.new() -> Bitmap {
  claim every member: Member { not result.has(member) }

  Bitmap {}
}

pub fn Bitmap.full() -> Bitmap {
  claim every member: Member { result.has(member) }

  Bitmap { low: u64.max_value(), high: u64.max_value() }
}

pub fn Bitmap.is_empty(self) -> Bool { @low | @high == 0 }

pub fn Bitmap.has(self, member: Member) -> Bool {
  if member < 64 { (@low >> member) & 1 == 1 } else { (@high >> (member - 64)) & 1 == 1 }
}

pub fn Bitmap.add(edit self, member: Member) {
  claim every other: Member { @has(other) == ((old self).has(other) or other == member) }

  if member < 64 { @low |= u64(1) << member } else { @high |= u64(1) << (member - 64) }
}

pub fn Bitmap.remove(edit self, member: Member) {
  claim every other: Member { @has(other) == ((old self).has(other) and other != member) }

  if member < 64 { @low &= ~(u64(1) << member) } else { @high &= ~(u64(1) << (member - 64)) }
}

pub fn Bitmap.intersection(self, other: Bitmap) -> Bitmap {
  Bitmap { low: @low & other.low, high: @high & other.high }
}

pub fn Bitmap.difference(self, other: Bitmap) -> Bitmap {
  claim every member: Member {
    result.has(member) == (@has(member) and not other.has(member))
  }

  Bitmap { low: @low & ~other.low, high: @high & ~other.high }
}

// A loop over a bitmap visits its members from the lowest up.
pub Bitmap is Iterator {
  fn next(edit self) -> Member? {
    claim if result is some(member) { (old self).has(member) }
    claim every other: Member { @has(other) == ((old self).has(other) and result != other) }
    claim if result is none {
      every member: Member { not (old self).has(member) }
    }

    if @is_empty() { return none }
    lowest = u8(if @low != 0 { @low.trailing_zeros() } else { 64 + @high.trailing_zeros() })
    @remove(lowest)
    lowest
  }
}

pub fn Bitmap.write(self, edit out: List<u8>) {
  mask_at = out.size
  out.put_le16(0)
  var mask = u16(0)
  for i in 0..16 {
    byte = u8.wrap(if i < 8 { @low >> (8 * i) } else { @high >> (8 * (i - 8)) })
    if byte != 0 {
      mask |= u16(1) << i
      out.push(byte)
    }
  }

  out.store_le16(mask_at, mask)
}

pub fn read(edit input: Cursor) -> Bitmap {
  mask = input.le16()
  var bitmap = Bitmap {}
  for i in 0..16 {
    if (mask >> i) & 1 == 0 { continue }
    byte = u64(input.u8())
    if i < 8 { bitmap.low |= byte << (8 * i) } else { bitmap.high |= byte << (8 * (i - 8)) }
  }

  bitmap
}
