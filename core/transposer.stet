// Moves each channel's keys up or down, before the sender puts them in a packet. Here a key is what
// the player presses, and a note is what's sent for it.

import ./bitmap { Bitmap }
import ./events { Channel, Event, Note, channel_count }
import ./given {
  Given, Shifts, accounts_for, all_shifted, cuts_no_note, holder_after, holder_in, only_on,
  without_releases,
}
import ./histories { Histories }
import ./score { Bar, last_action, level_in }

// How far a channel's keys are moved, in semitones.
pub type Shift = Int where -48 <= it <= 48

pub type Transposer { pub shifts: Shifts = [0; channel_count], channels: List<HeldNotes> }
  where channels.size == channel_count

// It carries on from a history that had no shifts.
pub fn Transposer.new(history: Histories) -> Transposer {
  claim result.shifts == [0; channel_count]
  claim every channel: Channel, note: Note {
    result.holder(channel, note) == if history.held(channel).has(note) { some(note) } else { none }
  }

  Transposer { channels: List.filled_by(channel_count, i => HeldNotes(history.held(u8(i + 1)))) }
}

// Replaces what's in `moved` with the events to send for these.
pub fn Transposer.transpose(edit self, played: [Event], edit moved: List<Event>) {
  claim @shifts == old @shifts
  claim @holds_just_what_sounds(old self, moved)
  claim @keeps_holders(old self, played)
  claim (old self).shifts_rightly(played, moved)

  moved.clear()
  for i, event in played {
    invariant @shifts == old @shifts
    invariant @holds_just_what_sounds(old self, moved)
    invariant @keeps_holders(old self, played[..i])
    invariant (old self).shifts_rightly(played[..i], moved)
    invariant every channel: Channel {
      if (old self).is_steady(channel) { @is_steady(channel) }
    }

    spec earlier = moved
    @channels[event.channel - 1].play(event, @shifts[event.channel - 1], edit moved)
    prove moved == earlier + moved[earlier.size..]
    prove (old self).shifts_rightly([event], moved[earlier.size..])
    proof shifts_add_up(old self, played[..i], earlier, [event], moved[earlier.size..])
    prove played[..i + 1] == played[..i] + [event]
  }
}

// Which key holds each of a channel's notes. The shift may change while a key is down, so its note
// has to be remembered.
type HeldNotes {
  // The note that each key last started, which may have ended since.
  last_notes: [Note; 128] = [0; 128],
  // The key that's holding each note.
  holders: [Note?; 128] = [none; 128],
}
  claim every note: Note {
    if @holders[note] is some(key) { @last_notes[key] == note }
  }

fn HeldNotes.new(held: Bitmap) -> HeldNotes {
  claim every note: Note {
    result.holders[note] == if held.has(note) { some(note) } else { none }
  }

  var notes = HeldNotes {}
  for note in Note(0)..=127 {
    if held.has(note) { notes.hold(note, note) }
  }

  notes
}

fn HeldNotes.hold(edit self, key: Note, note: Note) {
  proved require (@note_held_by(key) else note) == note

  @last_notes[key] = note
  @holders[note] = key
}

fn HeldNotes.note_held_by(self, key: Note) -> Note? {
  if @holders[@last_notes[key]] == key { @last_notes[key] } else { none }
}

fn HeldNotes.play(edit self, event: Event, shift: Shift, edit moved: List<Event>) {
  match event.action {
    :press(key, velocity) => {
      note = Note.of(key + shift) else return

      // A key only holds one note, since it will only be released once.
      if @note_held_by(key) is some(earlier) and earlier != note {
        @holders[earlier] = none
        moved.push(Event(event.channel, :release(earlier)))
      }

      @hold(key, note)
      moved.push(Event(event.channel, :press(note, velocity)))
    }
    :release(key) => {
      note = @note_held_by(key) else Note.of(key + shift) else return

      // After a change of shift, a key that holds no note can land on another key's.
      if @holders[note] is some(holder) and holder != key { return }
      @holders[note] = none
      moved.push(Event(event.channel, :release(note)))
    }
    else => moved.push(event)
  }
}

// ## For proofs

pub spec fn Transposer.holder(self, channel: Channel, note: Note) -> Note? {
  @channels[channel - 1].holders[note]
}

// Whether the notes that have a holder are just those that `moved` leaves held.
pub spec fn Transposer.holds_just_what_sounds(self, before: Transposer, moved: [Event]) -> Bool {
  every channel: Channel, note: Note {
    (@holder(channel, note) is not none)
      == if last_action(moved, channel, :key(note)) is some(action) {
        action is :press(_, _)
      } else {
        before.holder(channel, note) is not none
      }
  }
}

// Whether each note's holder is the one that the player would name.
pub spec fn Transposer.keeps_holders(self, before: Transposer, played: [Event]) -> Bool {
  every channel: Channel, note: Note {
    @holder(channel, note) == holder_after(
      played,
      channel,
      note,
      before.shifts[channel - 1],
      before.holder(channel, note),
    )
  }
}

// Whether each of the channel's notes is where its key would land now.
pub spec fn Transposer.is_steady(self, channel: Channel) -> Bool {
  every note: Note {
    if @holder(channel, note) is some(key) { note == key + @shifts[channel - 1] }
  }
}

// Whether all but the releases are shifted as asked, and so are those on a steady channel.
pub spec fn Transposer.shifts_rightly(self, played: [Event], moved: [Event]) -> Bool {
  opaque
  plain = all_shifted(played, @shifts)
  without_releases(moved) == without_releases(plain)
    and (every channel: Channel {
      if @is_steady(channel) { only_on(channel, moved) == only_on(channel, plain) }
    })
    and if (every channel: Channel { @is_steady(channel) }) { moved == plain }
}

proof fn shifts_add_up(
  start: Transposer,
  played: [Event],
  moved: [Event],
  more: [Event],
  more_moved: [Event],
) {
  require start.shifts_rightly(played, moved), start.shifts_rightly(more, more_moved)
  claim start.shifts_rightly(played + more, moved + more_moved)
}

// ## Which key holds each note, over a whole session
// A sender has no transposer until a shift is set, and until then each key holds its own note.

pub spec fn shifts_in(transposer: Transposer?) -> Shifts {
  if transposer is some(moving) { moving.shifts } else { [0; channel_count] }
}

// Whether the score leaves just those notes held that a key holds, and any transposer knows which.
pub spec fn knows_holders(transposer: Transposer?, calls: [Given], score: [Bar]) -> Bool {
  opaque
  every channel: Channel, note: Note {
    holder = holder_in(calls, channel, note)
    (holder is not none) == (level_in(score, channel, :key(note)) == 127)
      and if transposer is some(moving) {
        moving.holder(channel, note) == holder
      } else {
        (holder else note) == note
      }
  }
}

pub proof fn holders_stay_known(
  before: Transposer?,
  calls: [Given],
  score: [Bar],
  played: [Event],
  sent: Bar,
  after: Transposer?,
) {
  require knows_holders(before, calls, score)
  require if before is some(earlier) {
    after is some(later)
      and later.holds_just_what_sounds(earlier, sent.played)
      and later.keeps_holders(earlier, played)
  } else {
    after is none and sent.played == played
  }

  claim knows_holders(after, calls + [Given { played, shifts: shifts_in(before) }], score + [sent])

  if before is none {
    prove every channel: Channel, note: Note {
      holder_after(played, channel, note, 0, holder_in(calls, channel, note))
        == if level_in(score + [sent], channel, :key(note)) == 127 { some(note) } else { none }
    } by {
      given.unshifted_keys_hold_their_own(played, channel, note, holder_in(calls, channel, note))
    }
  }
}

pub proof fn holders_account_for_notes(transposer: Transposer?, calls: [Given], score: [Bar]) {
  require knows_holders(transposer, calls, score)
  claim accounts_for(calls, score) and cuts_no_note(calls, score)
  claim every channel: Channel {
    if transposer is some(moving) and given.is_steady(calls, channel, moving.shifts[channel - 1]) {
      moving.is_steady(channel)
    }
  }

  prove every channel: Channel, note: Note {
    if holder_in(calls, channel, note) is some(key) {
      given.note_under(calls, channel, key) == note
    }
  } by {
    given.holder_is_down(calls, channel, note)
  }
}
