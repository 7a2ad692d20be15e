// A set of the numbers from 0 to 127, such as keys or knobs.
//
// In a packet, its 16 bytes are mostly zeros, so it's written as a 16-bit mask of the bytes that
// aren't, and then just those. A chord takes three or four bytes.

import cursor { Cursor }

pub type Member = u8 where it <= 127

pub type Bitmap { low: u64 = 0, high: u64 = 0 }

pub fn Bitmap.new() -> Bitmap {
  claim every member: Member { not result.has(member) }

  Bitmap {}
}

pub fn Bitmap.full() -> Bitmap {
  claim every member: Member { result.has(member) }

  Bitmap { low: u64.max_value(), high: u64.max_value() }
}

pub fn Bitmap.is_empty(self) -> Bool {
  claim result == (self == Bitmap())
  claim result or @has(@lowest())

  @low | @high == 0
}

pub fn Bitmap.has(self, member: Member) -> Bool {
  if member < 64 { (@low >> member) & 1 == 1 } else { (@high >> (member - 64)) & 1 == 1 }
}

pub fn Bitmap.add(edit self, member: Member) {
  claim every other: Member { @has(other) == ((old self).has(other) or other == member) }

  if member < 64 { @low |= u64(1) << member } else { @high |= u64(1) << (member - 64) }
}

pub fn Bitmap.remove(edit self, member: Member) {
  claim every other: Member { @has(other) == ((old self).has(other) and other != member) }

  if member < 64 { @low &= ~(u64(1) << member) } else { @high &= ~(u64(1) << (member - 64)) }
}

pub fn Bitmap.intersection(self, other: Bitmap) -> Bitmap {
  claim every member: Member { result.has(member) == (@has(member) and other.has(member)) }

  Bitmap { low: @low & other.low, high: @high & other.high }
}

pub fn Bitmap.difference(self, other: Bitmap) -> Bitmap {
  claim every member: Member {
    result.has(member) == (@has(member) and not other.has(member))
  }

  Bitmap { low: @low & ~other.low, high: @high & ~other.high }
}

// A loop over a bitmap visits its members from the lowest up.
pub Bitmap is Iterator {
  fn next(edit self) -> Member? {
    claim if result is some(member) { (old self).has(member) }
    claim every other: Member { @has(other) == ((old self).has(other) and result != other) }
    claim if result is none {
      every member: Member { not (old self).has(member) }
    }

    claim (old self).remaining()
      == if result is some(member) { [member] + @remaining() } else { [] }

    if @is_empty() { return none }
    lowest = @lowest()
    if @low != 0 { @low &= @low - 1 } else { @high &= @high - 1 }
    lowest
  }
}

fn Bitmap.lowest(self) -> Member {
  require @low != 0 or @high != 0

  u8(if @low != 0 { @low.trailing_zeros() } else { 64 + @high.trailing_zeros() })
}

// The members that a loop would visit, in order.
pub spec fn Bitmap.remaining(self) -> List<Member> {
  decreases @low + @high
  claim if @is_empty() { result == [] }

  if @is_empty() { [] } else { [@lowest()] + @without(@lowest()).remaining() }
}

fn Bitmap.without(take self, member: Member) -> Bitmap {
  @remove(member)
  self
}

pub fn Bitmap.write(self, edit out: List<u8>) {
  claim out == old out + @bytes()

  mask_at = out.size
  out.put_le16(0)
  var mask = u16(0)
  for i in 0..16 {
    // What's written and what's still to write make up the whole, with the mask left blank.
    invariant out + @bytes_from(i) == old out + [0, 0] + @bytes_from(0)
    invariant mask == @mask_below(i)

    byte = @byte(i)
    if byte != 0 {
      mask |= u16(1) << i
      out.push(byte)
    }
  }

  out.store_le16(mask_at, mask)
}

pub fn read(edit input: Cursor) -> Bitmap {
  claim every written: Bitmap {
    if (old input.rest).starts_with(written.bytes()) {
      succeeds and result == written and old input.rest == written.bytes() + input.rest
    }
  }

  mask = input.le16()
  var bitmap = Bitmap {}
  for i in 0..16 {
    invariant every written: Bitmap {
      if (old input.rest).starts_with(written.bytes()) {
        mask == written.mask_below(16)
          and bitmap == written.first_bytes(i)
          and input.rest == written.bytes_from(i) + (old input.rest)[written.bytes().size..]
      }
    }

    if (mask >> i) & 1 == 0 { continue }
    byte = u64(input.u8())
    if i < 8 { bitmap.low |= byte << (8 * i) } else { bitmap.high |= byte << (8 * (i - 8)) }
  }

  bitmap
}

fn Bitmap.byte(self, i: Int) -> u8 {
  require 0 <= i < 16

  u8.wrap(if i < 8 { @low >> (8 * i) } else { @high >> (8 * (i - 8)) })
}

pub spec fn Bitmap.bytes(self) -> List<u8> {
  opaque
  mask = @mask_below(16)
  [u8.wrap(mask), u8.wrap(mask >> 8)] + @bytes_from(0)
}

spec fn Bitmap.bytes_from(self, i: Int) -> List<u8> {
  decreases 16 - i

  if not (0 <= i < 16) { return [] }
  if @byte(i) == 0 { @bytes_from(i + 1) } else { [@byte(i)] + @bytes_from(i + 1) }
}

spec fn Bitmap.mask_below(self, end: Int) -> u16 {
  require 0 <= end <= 16
  claim every i in 0..16 { ((result >> i) & 1 == 1) == (i < end and @byte(i) != 0) }

  if end == 0 { return 0 }
  last = end - 1
  if @byte(last) == 0 { @mask_below(last) } else { @mask_below(last) | u16(1) << last }
}

// The members that are in the first `count` bytes.
spec fn Bitmap.first_bytes(self, count: Int) -> Bitmap {
  Bitmap { low: low_bytes(@low, count), high: low_bytes(@high, count - 8) }
}

spec fn low_bytes(word: u64, count: Int) -> u64 {
  opaque
  if count <= 0 { return 0 }
  if count >= 8 { word } else { word & ~(u64.max_value() <<% (8 * count)) }
}

proof fn one_more_byte(bitmap: Bitmap, i: Int) {
  about bitmap.first_bytes(i), bitmap.byte(i)

  require 0 <= i < 16

  spec before = bitmap.first_bytes(i)
  spec after = bitmap.first_bytes(i + 1)
  spec byte = u64(bitmap.byte(i))
  claim if byte == 0 { after == before }
  claim if i < 8 {
    after.low == before.low | byte << (8 * i) and after.high == before.high
  }

  claim if i >= 8 {
    after.high == before.high | byte << (8 * (i - 8)) and after.low == before.low
  }
}
