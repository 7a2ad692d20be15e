// The sender's journal, and what it takes to trim it: the packet in which each thing last changed.

import ./bitmap { Bitmap }
import ./events { Event }
import ./journal { Journal }
import ./packet { Header, Sequence }

pub type History {
  pub readonly journal: Journal = Journal {},
  // The journal has the changes that came after this packet.
  pub readonly checkpoint: Sequence = 0,
  key_changed_in: [Sequence; 128] = [0; 128],
}

pub fn History.new() -> History { History {} }

pub fn History.record(edit self, event: Event, header: Header) {
  @journal.record(event, header)
  match event {
    :press(note, _) | :release(note) => @key_changed_in[note] = header.sequence
    :pedal(_, _) | :knob(_, _) => {}
  }
}

// Drops the changes that a receiver has once it has processed this packet.
pub fn History.trim(edit self, confirmed: Sequence) {
  if confirmed <= @checkpoint { return }
  @checkpoint = confirmed
  @journal.released = changed_after(confirmed, @journal.released, @key_changed_in)
  @journal.pressed = changed_after(confirmed, @journal.pressed, @key_changed_in)
}

fn changed_after(checkpoint: Sequence, among: Bitmap, changed_in: [Sequence; 128]) -> Bitmap {
  var changed = Bitmap()
  for member in copy among {
    if changed_in[member] > checkpoint { changed.add(member) }
  }

  changed
}
