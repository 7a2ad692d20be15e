// The envelope of everything on the link: a byte that says what it is, a body, and a CRC-32C of
// both, lowest byte first. Without the checksum, one flipped bit in a sequence number could make
// every later packet look old.

import crc

pub type Damaged = bad_checksum | wrong_kind | malformed

pub Damaged is Shown {
  fn text(self) -> Text {
    match self {
      :bad_checksum => "the message was changed or cut short on its way"
      :wrong_kind => "the message isn't of the kind that this end reads"
      :malformed => "the message has a good checksum, but doesn't follow the format"
    }
  }
}

pub table Kind   | tag: u8 {
  packet         | 0xf4
  confirmation   | 0xf5
  labeled_packet | 0xf6
}

const checksum_size = 4

pub spec fn bytes(kind: Kind, contents: [u8]) -> List<u8> {
  opaque
  sum = crc.crc32c_of(0, [kind.tag] + contents)
  [kind.tag] + contents + [u8.wrap(sum), u8.wrap(sum >> 8), u8.wrap(sum >> 16), u8.wrap(sum >> 24)]
}

// Replaces what's in the list with the start of a message.
pub fn begin(kind: Kind, edit message: List<u8>) {
  claim message == [kind.tag]

  message.clear()
  message.push(kind.tag)
}

pub fn seal(edit message: List<u8>) {
  claim every kind: Kind {
    if (old message).first() == kind.tag { message == bytes(kind, (old message)[1..]) }
  }

  message.put_le32(crc.crc32c(0, message))
}

pub fn body(kind: Kind, message: [u8]) -> [u8] fails Damaged {
  claim every written: List<u8> {
    if message == bytes(kind, written) { succeeds and result == written }
  }

  // Nothing with a wrong checksum or tag gets through.
  claim if succeeds { message == bytes(kind, result) }

  end = message.size - checksum_size
  if end < 1 or message.load_le32(end) != crc.crc32c(0, message[..end]) { fail :bad_checksum }
  if message[0] != kind.tag { fail :wrong_kind }
  message[1..end]
}
