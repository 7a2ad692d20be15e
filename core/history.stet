// The last change to each of a channel's keys and controls, and the packet that it was in. The
// journal shows those after the checkpoint, and is kept up to date so that `send` needn't build it.
//
// No value is forgotten when it's confirmed, since the whole state may be asked for. The pedals and
// the tone are small, so they have records here, which the journal copies. The strikes and the
// knobs' levels are kept only in the journal's own tables, for speed: a second copy would be 3 KB
// more for each channel to set up, and to copy back for the whole state. So `trim` only takes them
// out of the journal's bitmaps, and its claim shows that their entries are left as they were.

import ./bitmap { Bitmap, Member }
import ./events { Action, Bend, Channel, Event, Knob, Level, Note, Pedal, center, is_engaged }
import ./journal { Journal, PedalMove, Strike }
import ./packet { Header, Sequence }
import ./patch { Bank, Patch, coarse_bank_knob, fine_bank_knob }
import ./score { Bar, Change, Control, Selection }
import ./tone { Tone }

pub type History {
  // Its tables have the strike of every held key and the level of every knob that has been turned,
  // whether or not they're confirmed.
  pub readonly journal: Journal = Journal {},
  // The journal has the changes that came after this packet.
  pub readonly checkpoint: Sequence = 0,
  pub readonly held: Bitmap = Bitmap(),
  // These are 0 for one that has never changed.
  pub readonly key_changed_in: [Sequence; 128] = [0; 128],
  pub readonly knob_changed_in: [Sequence; 128] = [0; 128],
  pub readonly pedals: [PedalHistory; 3] = [PedalHistory {}; 3],
  pub readonly tone: ToneHistory = ToneHistory {},
}
  // The journal has everything that has changed since the checkpoint, and nothing else.
  claim every note: Note {
    is_recent = @key_changed_in[note] > @checkpoint
    @journal.pressed.has(note) == (is_recent and @held.has(note))
      and @journal.released.has(note) == (is_recent and not @held.has(note))
  }
  claim every knob: Knob {
    @journal.turned.has(knob) == (@knob_changed_in[knob] > @checkpoint)
  }
  claim every i in 0..3 { @journal.pedals[i] == @pedals[i].move_after(@checkpoint) }
  claim every i in 0..3 { @pedals[i].changed_in > 0 or @pedals[i].level == 0 }
  claim @journal.tone == @tone.changes_after(@checkpoint)
  claim @tone.bend_changed_in > 0 or @tone.bend == center
  claim @tone.pressure_changed_in > 0 or @tone.pressure == 0
  claim (@tone.patch_changed_in == 0) == (@tone.patch is none)
  claim every note: Note {
    if @held.has(note) { @journal.strikes[note].packet == @key_changed_in[note] > 0 }
  }

pub data PedalHistory { level: Level = 0, changed_in: Sequence = 0, lifted_in: Sequence = 0 }

fn PedalHistory.move_after(self, checkpoint: Sequence) -> PedalMove? {
  if @changed_in <= checkpoint { return none }
  PedalMove { level: @level, lifted_in: if @lifted_in > checkpoint { @lifted_in } else { none } }
}

pub data ToneHistory {
  bend: Bend = center,
  bend_changed_in: Sequence = 0,
  pressure: Level = 0,
  pressure_changed_in: Sequence = 0,
  patch: Patch? = none,
  patch_changed_in: Sequence = 0,
}

fn ToneHistory.changes_after(self, checkpoint: Sequence) -> Tone {
  Tone {
    bend: if @bend_changed_in > checkpoint { @bend } else { none },
    pressure: if @pressure_changed_in > checkpoint { @pressure } else { none },
    patch: if @patch_changed_in > checkpoint { @patch } else { none },
  }
}

// The last thing that happened to a control, as far as the history knows.
pub spec fn History.last_change(self, control: Control) -> Change? {
  match control {
    :key(note) => {
      packet = @key_changed_in[note]
      strike = @journal.strikes[note]
      if packet == 0 { return none }
      if not @held.has(note) {
        return Change { action: :release(note), packet, pressed_at: none }
      }

      Change { action: :press(note, strike.velocity), packet, pressed_at: strike.at }
    }
    :knob(knob) => {
      packet = @knob_changed_in[knob]
      if packet == 0 { return none }
      Change { action: :knob(knob, @journal.knobs[knob]), packet, pressed_at: none }
    }
    :pedal(pedal) => {
      past = @pedals[Int(pedal)]
      if past.changed_in == 0 { return none }
      Change { action: :pedal(pedal, past.level), packet: past.changed_in, pressed_at: none }
    }
    :bend => {
      packet = @tone.bend_changed_in
      if packet == 0 { return none }
      Change { action: :bend(@tone.bend), packet, pressed_at: none }
    }
    :pressure => {
      packet = @tone.pressure_changed_in
      if packet == 0 { return none }
      Change { action: :pressure(@tone.pressure), packet, pressed_at: none }
    }
    :program => {
      chosen = @tone.patch else return none
      Change { action: :program(chosen.program), packet: @tone.patch_changed_in, pressed_at: none }
    }
  }
}

pub spec fn History.selection(self) -> Selection { Selection { bank: @bank(), patch: @tone.patch } }

// Whether it knows the last change to everything in the score.
pub spec fn History.remembers(self, played: [Bar], channel: Channel) -> Bool {
  (every control: Control {
    @last_change(control) == score.last_change(played, channel, control)
  })
    and @selection() == score.selection_in(played, channel)
    and @has_no_lift_after(played.size)
}

pub spec fn History.knows_same_as(self, other: History) -> Bool {
  (every control: Control { @last_change(control) == other.last_change(control) })
    and @pedals == other.pedals
    and @selection() == other.selection()
}

// Whether it knows what `before` did, and what these events of a later packet do to the channel.
pub spec fn History.adds(
  self,
  played: [Event],
  channel: Channel,
  header: Header,
  before: History,
) -> Bool {
  (every control: Control {
    @last_change(control)
      == if score.last_action(played, channel, control) is some(action) {
        some(score.change(action, header.sequence, header.sent_at))
      } else {
        before.last_change(control)
      }
  })
    and (if before.has_no_lift_after(header.sequence) { @has_no_lift_after(header.sequence) })
    and @selection() == score.selection_after(played, channel, before.selection())
}

pub spec fn History.has_no_lift_after(self, packet: Int) -> Bool {
  every i in 0..3 { @pedals[i].lifted_in <= packet }
}

pub proof fn journal_fits(history: History, played: [Bar], channel: Channel, header: Header) {
  require history.remembers(played, channel)
  require header.checkpoint == history.checkpoint, header.sequence == played.size + 1
  claim history.journal.fits(header)

  prove every note: Note {
    history.last_change(:key(note)) == score.last_change(played, channel, :key(note))
  }
}

pub proof fn journal_is_true(history: History, played: [Bar], channel: Channel) {
  require history.remembers(played, channel)
  claim history.journal.sums_up(played, channel, history.checkpoint)
}

pub proof fn knows_what_is_down(history: History, played: [Bar], channel: Channel) {
  require history.remembers(played, channel)
  claim history.has_any_down() == not score.is_at_rest(played, channel)

  prove history.last_change(:bend) == score.last_change(played, channel, :bend)
  prove history.last_change(:pressure) == score.last_change(played, channel, :pressure)
  prove every note: Note {
    history.held.has(note) == ((score.level_in(played, channel, :key(note)) else 0) != 0)
  }

  prove every pedal: Pedal {
    history.pedals[Int(pedal)].level == (score.level_in(played, channel, :pedal(pedal)) else 0)
  }
}

pub fn History.new(checkpoint: Sequence) -> History {
  claim (every channel: Channel { result.remembers([], channel) })
    and result.checkpoint == checkpoint

  History { checkpoint }
}

pub fn History.has_any_down(self) -> Bool {
  claim result
    == ((any note: Note { @held.has(note) })
      or (any pedal: Pedal { @pedals[Int(pedal)].level > 0 })
      or @tone.bend != center
      or @tone.pressure > 0)

  not @held.is_empty()
    or @pedals.any(pedal => pedal.level > 0)
    or @tone.bend != center
    or @tone.pressure > 0
}

fn History.bank(self) -> Bank {
  Bank { coarse: @knob(coarse_bank_knob), fine: @knob(fine_bank_knob) }
}

fn History.knob(self, knob: Knob) -> Level? {
  if @knob_changed_in[knob] > 0 { @journal.knobs[knob] } else { none }
}

// Adds an action of the next packet.
pub fn History.record(edit self, action: Action, header: Header) {
  require header.sequence > @checkpoint
  claim @checkpoint == old @checkpoint
  claim every control: Control {
    @last_change(control)
      == if control == score.control_of(action) {
        some(score.change(action, header.sequence, header.sent_at))
      } else {
        (old self).last_change(control)
      }
  }

  claim if (old self).has_no_lift_after(header.sequence) { @has_no_lift_after(header.sequence) }
  claim @selection() == (old self).selection().after(action)

  match action {
    :press(note, velocity) => {
      @held.add(note)
      @journal.released.remove(note)
      @journal.pressed.add(note)
      @journal.strikes[note] = Strike { velocity, packet: header.sequence, at: header.sent_at }
      @key_changed_in[note] = header.sequence
    }
    :release(note) => {
      @held.remove(note)
      @journal.pressed.remove(note)
      @journal.released.add(note)
      @key_changed_in[note] = header.sequence
    }
    :knob(knob, level) => {
      @journal.turned.add(knob)
      @journal.knobs[knob] = level
      @knob_changed_in[knob] = header.sequence
    }
    :pedal(pedal, level) => {
      edit past = @pedals[Int(pedal)]
      if pedal.holds_notes and is_engaged(past.level) and not is_engaged(level) {
        past.lifted_in = header.sequence
      }

      past.level = level
      past.changed_in = header.sequence
      @journal.pedals[Int(pedal)] = past.move_after(@checkpoint)
    }
    :bend(bend) => {
      @tone.bend = bend
      @tone.bend_changed_in = header.sequence
      @journal.tone.bend = bend
    }
    :pressure(level) => {
      @tone.pressure = level
      @tone.pressure_changed_in = header.sequence
      @journal.tone.pressure = level
    }
    :program(program) => {
      @tone.patch = Patch { program, bank: @bank() }
      @tone.patch_changed_in = header.sequence
      @journal.tone.patch = @tone.patch
    }
  }
}

// Drops the changes that a receiver has once it has processed this packet.
pub fn History.trim(edit self, confirmed: Sequence) {
  claim @checkpoint == max(old @checkpoint, confirmed)
  claim @knows_same_as(old self)

  if confirmed <= @checkpoint { return }
  @checkpoint = confirmed
  @journal.released = changed_after(confirmed, @journal.released, @key_changed_in)
  @journal.pressed = changed_after(confirmed, @journal.pressed, @key_changed_in)
  @journal.turned = changed_after(confirmed, @journal.turned, @knob_changed_in)
  for i in 0..3 { @journal.pedals[i] = @pedals[i].move_after(confirmed) }
  @journal.tone = @tone.changes_after(confirmed)
}

// Puts back everything that has been trimmed. The strikes and the knobs' levels never left.
pub fn History.rewind(edit self) {
  claim @checkpoint == 0
  claim @knows_same_as(old self)

  @checkpoint = 0
  @journal.released = changed_after(0, Bitmap.full().difference(@held), @key_changed_in)
  @journal.pressed = @held
  @journal.turned = changed_after(0, Bitmap.full(), @knob_changed_in)
  for i in 0..3 { @journal.pedals[i] = @pedals[i].move_after(0) }
  @journal.tone = @tone.changes_after(0)
}

fn changed_after(checkpoint: Sequence, among: Bitmap, changed_in: [Sequence; 128]) -> Bitmap {
  claim every member: Member {
    result.has(member) == (among.has(member) and changed_in[member] > checkpoint)
  }

  var changed = Bitmap()
  for member in copy among {
    invariant every other: Member {
      if _rest.has(other) { among.has(other) }
    }

    invariant every other: Member {
      changed.has(other)
        == (among.has(other) and not _rest.has(other) and changed_in[other] > checkpoint)
    }

    if changed_in[member] > checkpoint { changed.add(member) }
  }

  changed
}
