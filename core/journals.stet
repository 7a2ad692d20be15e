// The journals that end a packet. Channel 1's comes first, even if it's empty. Then, for each other
// channel that has changes, from the lowest:
//
//   1 byte    its number
//   the rest  its journal (journal.stet)

import cursor { Cursor }
import ./events { Channel, channel_count }
import ./frame { Damaged }
import ./history { History }
import ./journal { Journal }
import ./packet { Header }

pub type Journals = [Journal?; channel_count]

// A sender's list of journals may stop short, and the rest are then empty.
pub spec fn journal_of(journals: [Journal], channel: Int) -> Journal {
  journals.get(channel - 1) else Journal {}
}

pub spec fn fit(journals: [Journal], header: Header) -> Bool {
  every channel: Channel { journal_of(journals, channel).fits(header) }
}

pub spec fn bytes(journals: [Journal], header: Header) -> List<u8> {
  opaque
  journal_of(journals, 1).bytes(header) + bytes_from(2, journals, header)
}

spec fn bytes_from(channel: Int, journals: [Journal], header: Header) -> List<u8> {
  decreases channel_count + 1 - channel

  if not (2 <= channel <= channel_count) { return [] }
  changes = journal_of(journals, channel)
  later = bytes_from(channel + 1, journals, header)
  if changes.is_empty() { later } else { [u8(channel)] + changes.bytes(header) + later }
}

pub fn write(histories: [History], header: Header, edit out: List<u8>) {
  spec journals = histories.map(each => each.journal)
  proved require 1 <= histories.size <= channel_count and fit(journals, header)
  claim out == old out + bytes(journals, header)

  histories[0].journal.write(header, edit out)
  for i in 1..histories.size {
    if histories[i].journal.is_empty() { continue }
    out.push(u8(i + 1))
    histories[i].journal.write(header, edit out)
  }
}

pub fn read(encoded: [u8], header: Header) -> Journals fails Damaged {
  var input = cursor.new(encoded), found: Journals = [none; channel_count]
  found[0] = journal.read(edit input, header)
  for i in 1..channel_count {
    if input.rest.first() != u8(i + 1) { continue }
    _ = input.u8() catch _ { fail :malformed }
    found[i] = journal.read(edit input, header)
  }

  if not input.is_at_end() { fail :malformed }
  found
}
