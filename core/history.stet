// The sender's journal, and what it takes to trim it or start it over: the packet in which each
// key, knob and pedal last changed.

import ./bitmap { Bitmap, Member }
import ./events { Event, Knob, Level, Note, is_down }
import ./journal { Journal, PedalMove, Strike }
import ./packet { Header, Sequence }

pub type History {
  pub readonly journal: Journal = Journal {},
  // The journal has the changes that came after this packet.
  pub readonly checkpoint: Sequence = 0,
  pub readonly held: Bitmap = Bitmap(),
  pub readonly key_changed_in: [Sequence; 128] = [0; 128],
  pub readonly knob_changed_in: [Sequence; 128] = [0; 128],
  pub readonly pedals: [PedalHistory; 3] = [PedalHistory {}; 3],
}
  // The journal has everything that has changed since the checkpoint, and nothing else.
  claim every note: Note {
    is_recent = @key_changed_in[note] > @checkpoint
    @journal.pressed.has(note) == (is_recent and @held.has(note))
      and @journal.released.has(note) == (is_recent and not @held.has(note))
  }
  claim every knob: Knob {
    @journal.turned.has(knob) == (@knob_changed_in[knob] > @checkpoint)
  }
  claim every i in 0..3 { @journal.pedals[i] == @pedals[i].move_after(@checkpoint) }
  claim every note: Note {
    if @held.has(note) { @key_changed_in[note] > 0 }
  }

pub data PedalHistory { level: Level = 0, changed_in: Sequence = 0, lifted_in: Sequence = 0 }

fn PedalHistory.move_after(self, checkpoint: Sequence) -> PedalMove? {
  if @changed_in <= checkpoint { return none }
  PedalMove { level: @level, lifted_in: if @lifted_in > checkpoint { @lifted_in } else { none } }
}

pub fn History.new() -> History { History {} }

pub fn History.record(edit self, event: Event, header: Header) {
  require header.sequence > @checkpoint

  match event {
    :press(note, velocity) => {
      @held.add(note)
      @journal.released.remove(note)
      @journal.pressed.add(note)
      @journal.strikes[note] = Strike { velocity, packet: header.sequence, at: header.sent_at }
      @key_changed_in[note] = header.sequence
    }
    :release(note) => {
      @held.remove(note)
      @journal.pressed.remove(note)
      @journal.released.add(note)
      @key_changed_in[note] = header.sequence
    }
    :knob(knob, level) => {
      @journal.turned.add(knob)
      @journal.knobs[knob] = level
      @knob_changed_in[knob] = header.sequence
    }
    :pedal(pedal, level) => {
      edit past = @pedals[Int(pedal)]
      if pedal.holds_notes and is_down(past.level) and not is_down(level) {
        past.lifted_in = header.sequence
      }

      past.level = level
      past.changed_in = header.sequence
      @journal.pedals[Int(pedal)] = past.move_after(@checkpoint)
    }
  }
}

// Drops the changes that a receiver has once it has processed this packet.
pub fn History.trim(edit self, confirmed: Sequence) {
  if confirmed <= @checkpoint { return }
  @checkpoint = confirmed
  @journal.released = changed_after(confirmed, @journal.released, @key_changed_in)
  @journal.pressed = changed_after(confirmed, @journal.pressed, @key_changed_in)
  @journal.turned = changed_after(confirmed, @journal.turned, @knob_changed_in)
  for i in 0..3 { @journal.pedals[i] = @pedals[i].move_after(confirmed) }
}

// Puts back everything that has been trimmed.
pub fn History.rewind(edit self) {
  @checkpoint = 0
  @journal.released = changed_after(0, Bitmap.full().difference(@held), @key_changed_in)
  @journal.pressed = @held
  @journal.turned = changed_after(0, Bitmap.full(), @knob_changed_in)
  for i in 0..3 { @journal.pedals[i] = @pedals[i].move_after(0) }
}

fn changed_after(checkpoint: Sequence, among: Bitmap, changed_in: [Sequence; 128]) -> Bitmap {
  claim every member: Member {
    result.has(member) == (among.has(member) and changed_in[member] > checkpoint)
  }

  var changed = Bitmap()
  for member in copy among {
    invariant every other: Member {
      if _rest.has(other) { among.has(other) }
    }

    invariant every other: Member {
      changed.has(other)
        == (among.has(other) and not _rest.has(other) and changed_in[other] > checkpoint)
    }

    if changed_in[member] > checkpoint { changed.add(member) }
  }

  changed
}
