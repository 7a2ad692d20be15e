// The body of a packet. Fixed-width numbers have their lowest byte first, and varints are LEB128.
//
//   varint    session
//   varint    sequence number, from 1
//   varint    how many packets ago the checkpoint was
//   8 bytes   time of sending, in microseconds since 1970, signed
//   varint    number of events
//   2 each    the events (events.stet)
//   the rest  the journal (journal.stet)

import cursor
import leb128
import ./bitmap { Bitmap }
import ./events { Event }
import ./frame { Damaged }
import ./journal { Journal }

// Packets are numbered from 1, so 0 stands for none. At a million a second, the numbers last for
// 2,000 years, so they don't wrap.
pub type Sequence = Size

// Tells one run of a keyboard from the next, since each numbers its packets from 1.
pub type Session = u32

// The journal has the changes after the checkpoint, so with a checkpoint of 0 it has them all.
pub data Header { session: Session, sequence: Sequence, checkpoint: Sequence, sent_at: Moment }
  where checkpoint < sequence

// Whether the changes in that packet belong in this one's journal.
pub spec fn Header.spans(self, earlier: Sequence) -> Bool { @checkpoint < earlier < @sequence }

// A packet whose header and events have been checked. It borrows the bytes that it was read from.
// The journal is only needed after a gap, so it isn't decoded until it's asked for.
pub type Packet { pub readonly header: Header, event_bytes: [u8], journal_bytes: [u8] }

pub fn write(header: Header, played: [Event], changes: Journal, edit out: List<u8>) {
  frame.begin(:packet, edit out)
  leb128.put(edit out, header.session)
  leb128.put(edit out, u64(header.sequence))
  leb128.put(edit out, u64(header.sequence - header.checkpoint))
  out.put_le64(u64.wrap(header.sent_at.micros()))

  leb128.put(edit out, u64(played.size))
  for event in played {
    (first, second) = events.encode(event)
    out.extend([first, second])
  }

  changes.write(header, edit out)
  frame.seal(edit out)
}

pub fn read(message: [u8]) -> Packet fails Damaged {
  packet = read_fields(frame.body(:packet, message)) catch cursor.Error(_) { fail :malformed }
  for i in 0..packet.event_count() {
    if packet.try_event(i) is none { fail :malformed }
  }

  packet
}

fn read_fields(body: [u8]) -> Packet {
  var input = cursor.new(body)
  session = u32.of(input.varint()) else fail Damaged.malformed
  sequence = input.varint_size()
  distance = input.varint_size()
  if not (1 <= distance <= sequence) { fail Damaged.malformed }
  sent_at = Moment.checked_from_micros(Int.wrap(input.le64())) else fail Damaged.malformed
  event_bytes = input.bytes(2 * input.varint_size())
  header = Header { session, sequence, checkpoint: sequence - distance, sent_at }
  Packet { header, event_bytes, journal_bytes: input.rest }
}

pub fn Packet.journal(self) -> Journal fails Damaged { journal.read(@journal_bytes, @header) }

pub fn Packet.event_count(self) -> Size { @event_bytes.size / 2 }

pub fn Packet.event(self, i: Size) -> Event {
  require i < @event_count()

  @try_event(i) else panic("read has checked every event")
}

fn Packet.try_event(self, i: Size) -> Event? {
  require i < @event_count()

  events.decode(@event_bytes[2 * i], @event_bytes[2 * i + 1])
}

// Returns the keys that the packet's own events press or release.
pub fn Packet.keys(self) -> Bitmap {
  var keys = Bitmap()
  for i in 0..@event_count() {
    if @event(i) is :press(note, _) | :release(note) { keys.add(note) }
  }

  keys
}

pub spec fn Packet.has_event(self, event: Event) -> Bool {
  any i in 0..@event_count() { @try_event(i) == event }
}
