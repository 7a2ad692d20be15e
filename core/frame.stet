// The envelope of everything on the link: a byte that says what it is, a body, and a CRC-32C of
// both, lowest byte first. Without the checksum, one flipped bit in a sequence number could make
// every later packet look old.

import crc

pub type Damaged = bad_checksum | wrong_kind | malformed

pub Damaged is Shown {
  fn text(self) -> Text {
    match self {
      :bad_checksum => "the message was changed or cut short on its way"
      :wrong_kind => "the message isn't of the kind that this end reads"
      :malformed => "the message has a good checksum, but doesn't follow the format"
    }
  }
}

pub table Kind | tag: u8 {
  packet       | 0xf4
  confirmation | 0xf5
}

const checksum_size = 4

// Replaces what's in the list with the start of a message.
pub fn begin(kind: Kind, edit message: List<u8>) {
  message.clear()
  message.push(kind.tag)
}

pub fn seal(edit message: List<u8>) { message.put_le32(crc.crc32c(0, message)) }

pub fn body(kind: Kind, message: [u8]) -> [u8] fails Damaged {
  end = message.size - checksum_size
  if end < 1 or message.load_le32(end) != crc.crc32c(0, message[..end]) { fail :bad_checksum }
  if message[0] != kind.tag { fail :wrong_kind }
  message[1..end]
}
