// The body of a packet. Fixed-width numbers have their lowest byte first, and varints are LEB128.
//
//   varint    session
//   varint    sequence number, from 1
//   varint    how many packets ago the checkpoint was
//   8 bytes   time of sending, in microseconds since 1970, signed
//   varint    number of events
//   2 each    the events (events.stet)
//   1 each    their labels, if its kind is `labeled_packet`
//   the rest  the journals (journals.stet)
//
// If every label is 0, they're left out, and its kind is `packet`.

import cursor { Cursor }
import leb128
import ./bitmap { Bitmap }
import ./events { Channel, Event, Note, channel_count }
import ./frame { Damaged, Kind }
import ./history { History }
import ./journal { Journal }
import ./journals { Journals, journal_of }
import ./score { Bar, last_action }

// Packets are numbered from 1, so 0 stands for none. At a million a second, the numbers last for
// 2,000 years, so they don't wrap.
pub type Sequence = Size

// Tells one run of a keyboard from the next, since each numbers its packets from 1.
pub type Session = u32

// The journal has the changes after the checkpoint, so with a checkpoint of 0 it has them all.
pub data Header { session: Session, sequence: Sequence, checkpoint: Sequence, sent_at: Moment }
  where checkpoint < sequence

// Whether the changes in that packet belong in this one's journal.
pub spec fn Header.spans(self, earlier: Sequence) -> Bool { @checkpoint < earlier < @sequence }

// A packet whose header and events have been checked. It borrows the bytes that it was read from.
// The journal is only needed after a gap, so it isn't decoded until it's asked for.
pub type Packet {
  pub readonly header: Header,
  event_bytes: [u8],
  labels: [u8],
  journal_bytes: [u8],
}

// What a sender puts in a packet.
pub data Contents { header: Header, played: List<Event>, journals: List<Journal> }

// Whether it has the score's last events, and true journals of those before them.
pub spec fn Contents.ends(self, score: [Bar]) -> Bool {
  @header.sequence == score.size
    and score.last() == Bar { played: @played, at: @header.sent_at }
    and (every channel: Channel {
      journal_of(@journals, channel).sums_up(score[..score.size - 1], channel, @header.checkpoint)
    })
    and journals.fit(@journals, @header)
}

pub spec fn Contents.is_written_in(self, message: [u8]) -> Bool {
  message == @bytes() and journals.fit(@journals, @header)
}

pub spec fn Contents.bytes(self) -> List<u8> {
  opaque
  frame.bytes(kind_for(needs_labels(@played)), @body())
}

spec fn Contents.body(self) -> List<u8> {
  @header.bytes()
    + events_bytes(@played)
    + labels_bytes(@played)
    + journals.bytes(@journals, @header)
}

// Whether this is what was written.
pub spec fn Packet.has(self, written: Contents) -> Bool {
  @header == written.header
    and @event_bytes == written.played.flat_map(event_bytes)
    and @labels == labels_bytes(written.played)
    and @journal_bytes == journals.bytes(written.journals, @header)
}

// It takes whole histories so that their journals aren't copied (see `journals.write`).
pub inline fn write(header: Header, played: [Event], histories: [History], edit out: List<u8>) {
  spec changes = histories.map(each => each.journal)
  proved require 1 <= histories.size <= channel_count and journals.fit(changes, header)
  claim out == Contents { header, played, journals: changes }.bytes()

  is_labeled = played.any(event => events.label_of(event) != 0)
  frame.begin(kind_for(is_labeled), edit out)
  header.write(edit out)
  write_events(played, edit out)
  if is_labeled { write_labels(played, edit out) }
  journals.write(histories, header, edit out)
  frame.seal(edit out)
}

pub fn read(message: [u8]) -> Packet fails Damaged {
  claim every written: Contents {
    if message == written.bytes() { succeeds and result.has(written) }
  }

  claim if succeeds {
    every i in 0..result.event_count() { result.try_event(i) is not none }
  }

  is_labeled = message.first() == Kind.labeled_packet.tag
  body = frame.body(kind_for(is_labeled), message)
  packet = read_fields(body, is_labeled) catch cursor.Error(_) { fail :malformed }
  for i in 0..packet.event_count() {
    if packet.try_event(i) is none { fail :malformed }
  }

  packet
}

fn kind_for(is_labeled: Bool) -> Kind {
  if is_labeled { :labeled_packet } else { :packet }
}

fn read_fields(body: [u8], is_labeled: Bool) -> Packet {
  claim every written: Contents {
    if body == written.body() and is_labeled == needs_labels(written.played) {
      succeeds and result.has(written)
    }
  }

  var input = cursor.new(body)
  header = read_header(edit input)
  event_bytes = read_event_bytes(edit input)
  labels = input.bytes(if is_labeled { event_bytes.size / 2 } else { 0 })
  Packet { header, event_bytes, labels, journal_bytes: input.rest }
}

pub fn Packet.journals(self) -> Journals fails Damaged {
  claim every written: Contents {
    if @has(written) and journals.fit(written.journals, @header) {
      succeeds and result.say_same_as(written.journals)
    }
  }

  journals.read(@journal_bytes, @header)
}

// ## The header

spec fn Header.bytes(self) -> List<u8> {
  opaque
  leb128.encoding(@session)
    + leb128.encoding(@sequence)
    + leb128.encoding(@sequence - @checkpoint)
    + time_bytes(@sent_at)
}

inline fn Header.write(self, edit out: List<u8>) {
  claim out == old out + @bytes()

  leb128.put(edit out, @session)
  leb128.put(edit out, u64(@sequence))
  leb128.put(edit out, u64(@sequence - @checkpoint))
  out.put_le64(u64.wrap(@sent_at.micros()))
}

fn read_header(edit input: Cursor) -> Header {
  claim every written: Header {
    if (old input.rest).starts_with(written.bytes()) {
      succeeds and result == written and old input.rest == written.bytes() + input.rest
    }
  }

  session = u32.of(input.varint()) else fail Damaged.malformed
  sequence = input.varint_size()
  distance = input.varint_size()
  if not (1 <= distance <= sequence) { fail Damaged.malformed }
  Header { session, sequence, checkpoint: sequence - distance, sent_at: read_time(edit input) }
}

spec fn time_bytes(time: Moment) -> List<u8> { u64.wrap(time.micros()).le_bytes()[..] }

fn read_time(edit input: Cursor) -> Moment {
  claim every written: Moment {
    if (old input.rest).starts_with(time_bytes(written)) {
      succeeds and result == written and old input.rest == time_bytes(written) + input.rest
    }
  }

  Moment.checked_from_micros(Int.wrap(input.le64())) else fail Damaged.malformed
}

// ## The events

spec fn events_bytes(played: [Event]) -> List<u8> {
  opaque

  leb128.encoding(played.size) + played.flat_map(event_bytes)
}

spec fn event_bytes(event: Event) -> List<u8> {
  (first, second) = events.encode(event)
  [first, second]
}

proof fn each_event_has_two_bytes(played: [Event]) {
  spec bytes = played.flat_map(event_bytes)
  claim bytes.size == 2 * played.size
  claim every i, event in played {
    events.decode(events.label_of(event), bytes[2 * i], bytes[2 * i + 1]) == event
  }
}

pub proof fn has_its_events(packet: Packet, written: Contents) {
  about packet.has(written)
  claim if packet.has(written) {
    packet.event_count() == written.played.size
      and every i, event in written.played { packet.try_event(i) == event }
  }

  each_event_has_two_bytes(written.played)
}

fn write_events(played: [Event], edit out: List<u8>) {
  claim out == old out + events_bytes(played)

  leb128.put(edit out, u64(played.size))
  for i, event in played {
    invariant out == old out + leb128.encoding(played.size) + played[..i].flat_map(event_bytes)

    (first, second) = events.encode(event)
    out.extend([first, second])
  }
}

fn read_event_bytes(edit input: Cursor) -> [u8] {
  claim every written: List<Event> {
    if (old input.rest).starts_with(events_bytes(written)) {
      succeeds
        and result == written.flat_map(event_bytes)
        and old input.rest == events_bytes(written) + input.rest
    }
  }

  count = input.varint_size()
  prove every written: List<Event> {
    if (old input.rest).starts_with(events_bytes(written)) {
      count == written.size
        and old input.rest == leb128.encoding(count) + input.rest
        and written.flat_map(event_bytes).size == 2 * count
        and input.rest.size >= 2 * count
    }
  } by {
    each_event_has_two_bytes(written)
  }

  input.bytes(2 * count)
}

spec fn needs_labels(played: [Event]) -> Bool {
  any event in played { events.label_of(event) != 0 }
}

spec fn labels_bytes(played: [Event]) -> List<u8> {
  if needs_labels(played) { played.map(events.label_of) } else { [] }
}

fn write_labels(played: [Event], edit out: List<u8>) {
  claim out == old out + played.map(events.label_of)

  for event in played { out.push(events.label_of(event)) }
}

pub fn Packet.event_count(self) -> Size { @event_bytes.size / 2 }

pub fn Packet.event(self, i: Size) -> Event {
  require i < @event_count()

  @try_event(i) else panic("read has checked every event")
}

fn Packet.try_event(self, i: Size) -> Event? {
  require i < @event_count()

  events.decode(@labels.get(i) else 0, @event_bytes[2 * i], @event_bytes[2 * i + 1])
}

// Returns the channel's keys that the packet's own events press or release.
pub fn Packet.keys(self, channel: Channel) -> Bitmap {
  claim every written: Contents {
    if @has(written) {
      every note: Note {
        result.has(note) == (last_action(written.played, channel, :key(note)) is not none)
      }
    }
  }

  var keys = Bitmap()
  for i in 0..@event_count() {
    invariant every written: Contents {
      if @has(written) {
        every note: Note {
          keys.has(note) == (last_action(written.played[..i], channel, :key(note)) is not none)
        }
      }
    }

    event = @event(i)
    if event.channel == channel and event.action is :press(note, _) | :release(note) {
      keys.add(note)
    }
  }

  keys
}

pub spec fn Packet.has_event(self, event: Event) -> Bool {
  any i in 0..@event_count() { @try_event(i) == event }
}
