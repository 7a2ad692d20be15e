// A set of the numbers from 0 to 127, such as keys or knobs.

pub type Member = u8 where it <= 127

pub type Bitmap { low: u64 = 0, high: u64 = 0 }

pub fn Bitmap.new() -> Bitmap { Bitmap {} }

pub fn Bitmap.has(self, member: Member) -> Bool {
  if member < 64 { (@low >> member) & 1 == 1 } else { (@high >> (member - 64)) & 1 == 1 }
}

pub fn Bitmap.add(edit self, member: Member) {
  if member < 64 { @low |= u64(1) << member } else { @high |= u64(1) << (member - 64) }
}

pub fn Bitmap.remove(edit self, member: Member) {
  if member < 64 { @low &= ~(u64(1) << member) } else { @high &= ~(u64(1) << (member - 64)) }
}
