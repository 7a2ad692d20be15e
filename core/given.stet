// What the player gave `send`, before any shift, for claims to compare the code with. None of it is
// built, and it knows nothing of how a transposer remembers notes.

import ./events { Action, Channel, Event, Note, channel_count }
import ./score { Bar, level_in }
import ./transposer { Shift }

pub type Shifts = [Shift; channel_count]

// One call's events, and each channel's shift at the time.
pub data Given { played: List<Event>, shifts: Shifts }

// The event with the shift added to its key, unless that lands outside 0 to 127.
pub spec fn shifted(event: Event, shift: Shift) -> Event? {
  match event.action {
    :press(key, _) | :release(key) if not (0 <= key + shift <= 127) => none
    :press(key, velocity) => Event(event.channel, :press(u8(key + shift), velocity))
    :release(key) => Event(event.channel, :release(u8(key + shift)))
    else => event
  }
}

pub spec fn all_shifted(played: [Event], shifts: Shifts) -> List<Event> {
  claim if shifts == [0; channel_count] { result == played }

  played.filter_map(event => shifted(event, shifts[event.channel - 1]))
}

pub spec fn only_on(channel: Channel, played: [Event]) -> List<Event> {
  played.filter(event => event.channel == channel)
}

pub spec fn without_releases(played: [Event]) -> List<Event> {
  played.filter(event => event.action is not :release(_))
}

// The key's last release or press, ignoring a press that's left out.
pub spec fn last_stroke(played: [Event], channel: Channel, key: Note, shift: Shift) -> Action? {
  claim if shift == 0 { result == score.last_action(played, channel, :key(key)) }

  last = played.last() else return none
  counts = match last.action {
    :press(pressed, _) => pressed == key and 0 <= key + shift <= 127
    :release(released) => released == key
    else => false
  }

  if last.channel == channel and counts {
    last.action
  } else {
    last_stroke(played[..played.size - 1], channel, key, shift)
  }
}

// The note that a key landed on when it was pressed, unless the player has let go of it since.
pub spec fn note_under(calls: [Given], channel: Channel, key: Note) -> Int? {
  last = calls.last() else return none
  shift = last.shifts[channel - 1]
  match last_stroke(last.played, channel, key, shift) {
    some(:press(_, _)) => key + shift
    some(_) => none
    none => note_under(calls[..calls.size - 1], channel, key)
  }
}

pub spec fn has_a_key_down(calls: [Given], channel: Channel, note: Note) -> Bool {
  any key: Note { note_under(calls, channel, key) == note }
}

// Whether each note that the score leaves held was started by a key that's still down.
pub spec fn accounts_for(calls: [Given], score: [Bar]) -> Bool {
  opaque
  every channel: Channel, note: Note {
    if level_in(score, channel, :key(note)) == 127 { has_a_key_down(calls, channel, note) }
  }
}

// The key that holds a note after these events. It's the last whose press landed there, until the
// player lets go of it or presses it onto another note. No other key's release makes a difference.
pub spec fn holder_after(
  played: [Event],
  channel: Channel,
  note: Note,
  shift: Shift,
  before: Note?,
) -> Note? {
  last = played.last() else return before
  holder = holder_after(played[..played.size - 1], channel, note, shift, before)
  if last.channel != channel { return holder }
  match last.action {
    :press(key, _) if key + shift == note => key
    :press(key, _) if holder == key and 0 <= key + shift <= 127 => none
    :release(key) if holder == key => none
    else => holder
  }
}

pub spec fn holder_in(calls: [Given], channel: Channel, note: Note) -> Note? {
  last = calls.last() else return none
  before = holder_in(calls[..calls.size - 1], channel, note)
  holder_after(last.played, channel, note, last.shifts[channel - 1], before)
}

// Whether the score leaves each note held for as long as a key holds it.
pub spec fn cuts_no_note(calls: [Given], score: [Bar]) -> Bool {
  opaque
  every channel: Channel, note: Note {
    if holder_in(calls, channel, note) is not none { level_in(score, channel, :key(note)) == 127 }
  }
}

// Whether each of the channel's keys that's down was pressed at this shift.
pub spec fn is_steady(calls: [Given], channel: Channel, shift: Shift) -> Bool {
  every key: Note {
    if note_under(calls, channel, key) is some(note) { note == key + shift }
  }
}

// A note's holder is a key that's still down, and that landed on it.
pub proof fn holder_is_down(calls: [Given], channel: Channel, note: Note) {
  claim if holder_in(calls, channel, note) is some(key) { note_under(calls, channel, key) == note }

  if calls.last() is some(last) {
    earlier = calls[..calls.size - 1]
    holder_is_down(earlier, channel, note)
    before = holder_in(earlier, channel, note)
    holder_stays_down(last.played, channel, note, last.shifts[channel - 1], before)
  }
}

proof fn holder_stays_down(
  played: [Event],
  channel: Channel,
  note: Note,
  shift: Shift,
  before: Note?,
) {
  claim if holder_after(played, channel, note, shift, before) is some(key) {
    if last_stroke(played, channel, key, shift) is some(action) {
      action is :press(_, _) and note == key + shift
    } else {
      before == key
    }
  }

  if played.size > 0 {
    holder_stays_down(played[..played.size - 1], channel, note, shift, before)
  }
}

pub proof fn unshifted_keys_hold_their_own(
  played: [Event],
  channel: Channel,
  note: Note,
  before: Note?,
) {
  require (before else note) == note
  claim holder_after(played, channel, note, 0, before)
    == match score.last_action(played, channel, :key(note)) {
      some(:press(_, _)) => some(note)
      some(_) => none
      none => before
    }

  if played.size > 0 {
    unshifted_keys_hold_their_own(played[..played.size - 1], channel, note, before)
  }
}
