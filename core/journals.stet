// The journals that end a packet. Channel 1's comes first, even if it's empty. Then, for each other
// channel that has changes, from the lowest:
//
//   1 byte    its number
//   the rest  its journal (journal.stet)

import cursor { Cursor }
import ./events { Channel, channel_count }
import ./frame { Damaged }
import ./history { History }
import ./journal { Journal }
import ./packet { Header }

// What a receiver reads. It stops at the last channel that has changes, and channel 1's is kept
// apart, so that a repair of that alone allocates nothing.
pub data Journals { first: Journal = Journal {}, others: List<Journal> = [] }
  where others.size < channel_count

pub fn Journals.count(self) -> Size { 1 + @others.size }

pub fn Journals.on(self, channel: Channel) -> read Journal {
  require channel <= @count()

  if channel == 1 { @first } else { @others[channel - 2] }
}

pub spec fn Journals.of(self, channel: Channel) -> Journal {
  if channel == 1 { @first } else { journal_of(@others, channel - 1) }
}

pub spec fn Journals.say_same_as(self, written: [Journal]) -> Bool {
  every channel: Channel { @of(channel).says_same_as(journal_of(written, channel)) }
}

// A sender's list of journals may stop short, and the rest are then empty.
pub spec fn journal_of(journals: [Journal], channel: Int) -> Journal {
  journals.get(channel - 1) else Journal {}
}

pub spec fn fit(journals: [Journal], header: Header) -> Bool {
  every channel: Channel { journal_of(journals, channel).fits(header) }
}

pub spec fn bytes(journals: [Journal], header: Header) -> List<u8> {
  opaque
  journal_of(journals, 1).bytes(header) + bytes_from(2, journals, header)
}

spec fn bytes_from(channel: Int, journals: [Journal], header: Header) -> List<u8> {
  decreases channel_count + 1 - channel
  claim if result.first() is some(next) { next >= channel }

  if not (2 <= channel <= channel_count) { return [] }
  changes = journal_of(journals, channel)
  later = bytes_from(channel + 1, journals, header)
  if changes.is_empty() { later } else { [u8(channel)] + changes.bytes(header) + later }
}

// It only uses each history's journal. It takes the histories for speed, since a list of their
// journals would copy 3 KB a channel for every packet, which nearly doubles a packet's time.
pub inline fn write(histories: [History], header: Header, edit out: List<u8>) {
  spec journals = histories.map(each => each.journal)
  proved require 1 <= histories.size <= channel_count and fit(journals, header)
  claim out == old out + bytes(journals, header)

  histories[0].journal.write(header, edit out)
  for i in 1..histories.size {
    invariant out + bytes_from(i + 1, journals, header) == old out + bytes(journals, header)

    if histories[i].journal.is_empty() { continue }
    out.push(u8(i + 1))
    histories[i].journal.write(header, edit out)
  }

  proof nothing_follows(histories.size + 1, journals, header)
}

pub fn read(encoded: [u8], header: Header) -> Journals fails Damaged {
  claim every written: List<Journal> {
    if fit(written, header) and encoded == bytes(written, header) {
      succeeds and result.say_same_as(written)
    }
  }

  var input = cursor.new(encoded), found = Journals {}
  {
    found.first.read(edit input, header)
    if not input.is_at_end() { found.others = read_others(edit input, header) }
  } catch cursor.Error(_) {
    fail :malformed
  }

  prove every written: List<Journal> {
    if fit(written, header) and encoded == bytes(written, header) { found.say_same_as(written) }
  } by {
    the_rest_are_empty(found.count() + 1, written, header)
  }

  found
}

fn read_others(edit input: Cursor, header: Header) -> List<Journal> {
  claim if succeeds { result.size < channel_count }
  claim every written: List<Journal> {
    if fit(written, header) and old input.rest == bytes_from(2, written, header) {
      succeeds and are_same(result, written) and bytes_from(result.size + 2, written, header) == []
    }
  }

  var others = List<Journal>()
  while not input.is_at_end() {
    invariant every written: List<Journal> {
      if fit(written, header) and old input.rest == bytes_from(2, written, header) {
        are_same(others, written) and input.rest == bytes_from(others.size + 2, written, header)
      }
    }

    channel = others.size + 2
    if channel > channel_count { fail Damaged.malformed }
    others.push(read_other(edit input, u8(channel), header))
  }

  others
}

// Returns an empty journal if this channel's isn't next.
fn read_other(edit input: Cursor, channel: Channel, header: Header) -> Journal {
  require channel >= 2
  claim every written: List<Journal> {
    if fit(written, header) and old input.rest == bytes_from(channel, written, header) {
      succeeds
        and result.says_same_as(journal_of(written, channel))
        and input.rest == bytes_from(channel + 1, written, header)
    }
  }

  var changes = Journal {}
  if input.rest.first() == channel {
    _ = input.u8()
    changes.read(edit input, header)
  }

  changes
}

spec fn are_same(others: [Journal], written: [Journal]) -> Bool {
  every i, each in others { each.says_same_as(journal_of(written, i + 2)) }
}

proof fn the_rest_are_empty(from: Int, written: [Journal], header: Header) {
  require from >= 2
  decreases channel_count + 1 - from
  claim every channel: Channel {
    if channel >= from and bytes_from(from, written, header) == [] {
      Journal {}.says_same_as(journal_of(written, channel))
    }
  }

  if from <= channel_count { the_rest_are_empty(from + 1, written, header) }
}

proof fn nothing_follows(from: Int, journals: [Journal], header: Header) {
  require from > journals.size
  decreases channel_count + 1 - from
  claim bytes_from(from, journals, header) == []

  if from <= channel_count { nothing_follows(from + 1, journals, header) }
}
