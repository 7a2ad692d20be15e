// What's promised of a MidiReader.

import ../core/events { Event }
import ../core/midi { MidiReader, Reading, panels_of, reading, watches_from }
import ../core/panels { Panels }
import ./synthesizer { has_nothing_down, sounds_are_heard }

// However MIDI bytes are split up, the events are the same, and so is the reader afterward.
pub fn reads_pieces_as_one(start: MidiReader, pieces: [List<u8>], whole: [u8]) -> Bool {
  proved require whole == pieces.flat_map(piece => piece)
  claim result

  var reader = start, played = List<Event>(), latest = List<Event>()
  for i, piece in pieces {
    invariant Reading { reader, played } == reading(start, pieces[..i].flat_map(each => each))

    proof midi.readings_add_up(start, pieces[..i].flat_map(each => each), piece)
    reader.read(piece, edit latest)
    played.extend(latest)
  }

  var at_once = copy start
  at_once.read(whole, edit latest)
  played == latest and reader == at_once
}

// A reader that's given any bytes and checked at any times, with all the events that it has given.
pub type Input {
  reader: MidiReader = MidiReader(),
  pub readonly played: List<Event> = [],
  last_byte_at: Moment = Moment.epoch(),
  // Whether FE has come since a check last found the keyboard gone.
  is_sensing: Bool = false,
}
  claim panels_of(@reader).follows(Panels {}, @played)
  claim watches_from(@reader, if @is_sensing { @last_byte_at } else { none })

pub fn Input.new() -> Input { Input {} }

pub fn Input.read_at(edit self, bytes: [u8], now: Moment) {
  spec before = @reader
  var latest = List<Event>()
  @reader.read_at(bytes, now, edit latest)
  proof sounds_are_heard(panels_of(before), panels_of(@reader), @played, latest)
  @played.extend(latest)
  if not bytes.is_empty() { @last_byte_at = now }
  if bytes.has(0xfe) { @is_sensing = true }
}

pub fn Input.check_timeout(edit self, now: Moment) {
  // A keyboard that goes quiet leaves nothing down, and no other check does anything.
  claim if (old self).has_gone(now) { has_nothing_down(@played) } else { identical(self, old self) }

  spec before = @reader
  if @has_gone(now) { @is_sensing = false }
  var latest = List<Event>()
  @reader.check_timeout(now, edit latest)
  proof sounds_are_heard(panels_of(before), panels_of(@reader), @played, latest)
  @played.extend(latest)
}

fn Input.has_gone(self, now: Moment) -> Bool { @is_sensing and now - @last_byte_at > 330ms }
