// What a receiver sends back. Its body is:
//
//   varint   the session of the newest packet that has arrived
//   varint   its sequence number, or 0 to ask for the keyboard's whole state

import cursor
import leb128
import ./frame { Damaged }
import ./packet { Sequence, Session }

pub data Confirmation { session: Session, sequence: Sequence }

pub spec fn Confirmation.bytes(self) -> List<u8> {
  opaque
  frame.bytes(:confirmation, @body())
}

spec fn Confirmation.body(self) -> List<u8> {
  leb128.encoding(@session) + leb128.encoding(@sequence)
}

pub fn Confirmation.write(self, edit out: List<u8>) {
  claim out == @bytes()

  frame.begin(:confirmation, edit out)
  leb128.put(edit out, @session)
  leb128.put(edit out, u64(@sequence))
  frame.seal(edit out)
}

pub fn read(message: [u8]) -> Confirmation fails Damaged {
  claim every written: Confirmation {
    if message == written.bytes() { succeeds and result == written }
  }

  read_fields(frame.body(:confirmation, message)) catch cursor.Error(_) { fail :malformed }
}

fn read_fields(body: [u8]) -> Confirmation {
  claim every written: Confirmation {
    if body == written.body() { succeeds and result == written }
  }

  var input = cursor.new(body)
  session = u32.of(input.varint()) else fail Damaged.malformed
  sequence = input.varint_size()
  if not input.is_at_end() { fail Damaged.malformed }
  Confirmation { session, sequence }
}
